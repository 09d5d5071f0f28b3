#!/usr/bin/env python3
# Draws the large scan along an axis, with its rock as a haze. A picture, which is streamed, and a
# turntable's frame, which is blended in the haze way, both have to be the blend of each column.
from large_scan import FEW_SLICES, HAZY_ROCK, check_columns, run, write_scan, write_table
from png_reader import color_at, read_png

write_scan(FEW_SLICES)
write_table(HAZY_ROCK)
run("draw", "-o", "view.png")
run("turntable", "-o", "spin")
for path in ("view.png", "spin/frame-000.png"):
    width, height, [frame] = read_png(path)

    # The haze fills the block, so its corner is the first pixel that isn't black.
    pixels = ((x, y) for y in range(height) for x in range(width))
    left, top = next(pixel for pixel in pixels if any(color_at(frame, width, *pixel)))
    check_columns(HAZY_ROCK, frame, width, left, top, FEW_SLICES, lambda x, y, z: (x, y, z))
