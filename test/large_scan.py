"""A 16-bit scan of 512 x 512 x 512 samples, with boxes of crust and bone in its rock."""
import os
import random
import struct
import subprocess
import time

from png_reader import color_at

SIDE = 512
ROCK, CRUST, BONE = 9000, 30000, 50000

# A table has each density's opacity and color.
CLEAR_ROCK = {ROCK: (0, (0, 0, 0)), CRUST: (0.01, (40, 120, 250)), BONE: (1, (250, 230, 180))}
HAZY_ROCK = {**CLEAR_ROCK, ROCK: (0.002, (90, 150, 230))}

# Tests may run a slow build, so a haze is drawn from just 40 of the slices.
FEW_SLICES = range(0, SIDE, 13)


def boxes():
    rng = random.Random(1)
    for density in [CRUST, BONE] * 12:
        starts = [rng.randrange(SIDE - 150) for _ in range(3)]
        yield density, [range(start, start + rng.randrange(1, 150)) for start in starts]


BOXES = list(boxes())


def density_at(point):
    inside = [d for d, box in BOXES if all(place in span for place, span in zip(point, box))]
    return inside[-1] if inside else ROCK


def write_scan(slices=range(SIDE)):
    os.mkdir("scan")
    for z in slices:
        samples = bytearray(struct.pack(">H", ROCK) * (SIDE * SIDE))
        for density, (xs, ys, zs) in BOXES:
            for y in ys if z in zs else []:
                start = 2 * (y * SIDE + xs.start)
                samples[start : start + 2 * len(xs)] = struct.pack(">H", density) * len(xs)
        with open(f"scan/{z}.pgm", "wb") as file:
            file.write(b"P5 %d %d 65535\n" % (SIDE, SIDE) + samples)


def write_table(table):
    with open("table", "w") as file:
        for density, (opacity, color) in table.items():
            print(density, opacity, *color, file=file)


def run(command, *options):
    start = time.monotonic()
    subprocess.run([os.environ["PROGRAM"], command, "scan", "table", *options], check=True)
    print(command, *options, f"took {time.monotonic() - start:.2f} s")


def plain_blend(table, points):
    color, light = [0, 0, 0], 1
    for point in points:
        opacity, paint = table[density_at(point)]
        color = [so_far + light * opacity * channel for so_far, channel in zip(color, paint)]
        light *= 1 - opacity
    return color


def check_columns(table, frame, width, left, top, depths, point_at):
    rng, lit = random.Random(2), 0
    for _ in range(100):
        x, y = rng.randrange(SIDE), rng.randrange(SIDE)
        expected = plain_blend(table, (point_at(x, y, depth) for depth in depths))
        drawn = color_at(frame, width, left + x, top + y)
        assert all(abs(a - b) < 1 for a, b in zip(drawn, expected)), (x, y, drawn, expected)
        lit += any(drawn)
    assert lit >= 10
