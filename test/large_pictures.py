#!/usr/bin/env python3
# Draws the large scan with its rock transparent, along each axis and as a turntable.
from large_scan import CLEAR_ROCK, SIDE, check_columns, run, write_scan, write_table
from png_reader import read_png


def check_view(options, point_at):
    run("draw", "-o", "view.png", *options)
    width, height, [frame] = read_png("view.png")
    assert (width, height) == (SIDE, SIDE)
    check_columns(CLEAR_ROCK, frame, width, 0, 0, range(SIDE), point_at)


write_scan()
write_table(CLEAR_ROCK)
check_view([], lambda x, y, depth: (x, y, depth))
check_view(["--turn", "90"], lambda x, y, depth: (SIDE - 1 - depth, y, x))
check_view(["--tilt", "90"], lambda x, y, depth: (x, depth, SIDE - 1 - y))

run("turntable", "-o", "spin", "--tilt", "40", "--light")
width, height, frames = read_png("spin/turntable.png")
assert len(set(frames)) == 36
for number, frame in enumerate(frames):
    assert read_png(f"spin/frame-{number:03}.png") == (width, height, [frame])
