#!/usr/bin/env python3
# Draws the large scan at a slant, with its rock as a haze. A picture is then streamed, and a
# turntable is blended in the haze way, and the two have to agree.
from large_scan import FEW_SLICES, HAZY_ROCK, SIDE, run, write_scan, write_table
from png_reader import read_png


def without_margins(frame, width):
    size = 1 + 3 * width
    rows = [frame[at + 1 : at + size].strip(b"\0") for at in range(0, len(frame), size)]
    return [row for row in rows if row]


write_scan(FEW_SLICES)
write_table(HAZY_ROCK)
run("turntable", "-o", "spin", "--tilt", "20", "--light")
for number in (3, 11, 20, 28):
    run("draw", "-o", "view.png", "--turn", str(10 * number), "--tilt", "20", "--light")
    width, _, [frame] = read_png("view.png")
    alone = without_margins(frame, width)
    width, _, [frame] = read_png(f"spin/frame-{number:03}.png")
    together = without_margins(frame, width)

    # On the wider canvas, a row may have one more step, back to black.
    assert len(alone) == len(together) > SIDE // 2
    assert all(b.startswith(a) and len(b) <= len(a) + 5 for a, b in zip(alone, together)), number
