#!/usr/bin/env python3
# Measures the large scan, and compares each map with its columns and with the picture of that face.
import random

from large_scan import CLEAR_ROCK, ROCK, SIDE, density_at, run, write_scan, write_table
from png_reader import color_at, read_png

KEY = [
    (1, [255, 0, 0]),
    (2, [255, 160, 0]),
    (4, [255, 255, 120]),
    (8, [160, 230, 255]),
    (16, [60, 150, 255]),
    (float("inf"), [0, 40, 200]),
]


def check_map(face, options, step, point_at):
    """The rock fills the scan, so a column's cover is just the depth of its first bone."""
    run("draw", "-o", "view.png", *options)
    _, _, [picture] = read_png("view.png")
    width, height, [frame] = read_png(f"maps/{face}.png")
    assert (width, height) == (SIDE, SIDE)
    rng = random.Random(3)
    for _ in range(60):
        x, y = rng.randrange(SIDE), rng.randrange(SIDE)
        depth = next((d for d in range(SIDE) if density_at(point_at(x, y, d)) != ROCK), None)
        expected = [90, 90, 90]
        if depth is not None:
            expected = next(color for bands, color in KEY if depth * step < 5 * bands)
        assert color_at(frame, width, x, y) == expected, (face, x, y)
        assert any(color_at(picture, width, x, y)) == (depth is not None), (face, x, y)


write_scan()
write_table(CLEAR_ROCK)
run("cover", "-o", "maps", "--rock", str(ROCK), "--spacing", "0.25,0.5")
check_map("front", [], 0.5, lambda x, y, depth: (x, y, depth))
check_map("right", ["--turn=90"], 0.25, lambda x, y, depth: (SIDE - 1 - depth, y, x))
check_map("back", ["--turn=180"], 0.5, lambda x, y, depth: (SIDE - 1 - x, y, SIDE - 1 - depth))
check_map("left", ["--turn=270"], 0.25, lambda x, y, depth: (depth, y, SIDE - 1 - x))
check_map("top", ["--tilt=90"], 0.25, lambda x, y, depth: (x, depth, SIDE - 1 - y))
check_map("bottom", ["--tilt=-90"], 0.25, lambda x, y, depth: (x, SIDE - 1 - depth, y))
