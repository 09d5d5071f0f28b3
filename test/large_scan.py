#!/usr/bin/env python3
# Draws and measures a 16-bit scan of 512 x 512 x 512 samples, and reads the pictures back with
# Python's zlib.
import os
import random
import struct
import subprocess
import time
import zlib

SIDE = 512
ROCK, CRUST, BONE = 9000, 30000, 50000
MATERIALS = {ROCK: (0, (0, 0, 0)), CRUST: (0.01, (40, 120, 250)), BONE: (1, (250, 230, 180))}
KEY = [
    (1, [255, 0, 0]),
    (2, [255, 160, 0]),
    (4, [255, 255, 120]),
    (8, [160, 230, 255]),
    (16, [60, 150, 255]),
    (float("inf"), [0, 40, 200]),
]


def boxes():
    rng = random.Random(1)
    for density in [CRUST, BONE] * 12:
        starts = [rng.randrange(SIDE - 150) for _ in range(3)]
        yield density, [range(start, start + rng.randrange(1, 150)) for start in starts]


BOXES = list(boxes())


def density_at(point):
    inside = [d for d, box in BOXES if all(place in span for place, span in zip(point, box))]
    return inside[-1] if inside else ROCK


def write_scan():
    os.mkdir("scan")
    for z in range(SIDE):
        samples = bytearray(struct.pack(">H", ROCK) * (SIDE * SIDE))
        for density, (xs, ys, zs) in BOXES:
            for y in ys if z in zs else []:
                start = 2 * (y * SIDE + xs.start)
                samples[start : start + 2 * len(xs)] = struct.pack(">H", density) * len(xs)
        with open(f"scan/{z}.pgm", "wb") as file:
            file.write(b"P5 %d %d 65535\n" % (SIDE, SIDE) + samples)


def write_table():
    with open("table", "w") as file:
        for density, (opacity, color) in MATERIALS.items():
            print(density, opacity, *color, file=file)


def run(command, *options):
    start = time.monotonic()
    subprocess.run([os.environ["PROGRAM"], command, "scan", "table", *options], check=True)
    print(command, *options, f"took {time.monotonic() - start:.2f} s")


def read_png(path):
    """Returns the width, the height, and the filtered rows of each frame."""
    with open(path, "rb") as file:
        data = file.read()
    assert data[:8] == b"\x89PNG\r\n\x1a\n"
    at, frames = 8, []
    while at < len(data):
        size, kind = struct.unpack_from(">I4s", data, at)
        body = data[at + 8 : at + 8 + size]
        assert struct.unpack_from(">I", data, at + 8 + size)[0] == zlib.crc32(kind + body)
        if kind == b"IHDR":
            width, height = struct.unpack_from(">II", body)
        elif kind in (b"IDAT", b"fdAT"):
            frames.append(zlib.decompress(body if kind == b"IDAT" else body[4:]))
        at += 12 + size
    assert kind == b"IEND" and all(len(frame) == height * (1 + 3 * width) for frame in frames)
    return width, height, frames


def color_at(frame, width, x, y):
    start = y * (1 + 3 * width)
    assert frame[start] == 1
    return [sum(frame[start + 1 + k : start + 4 + 3 * x : 3]) % 256 for k in range(3)]


def plain_blend(points):
    color, light = [0, 0, 0], 1
    for point in points:
        opacity, paint = MATERIALS[density_at(point)]
        color = [so_far + light * opacity * channel for so_far, channel in zip(color, paint)]
        light *= 1 - opacity
    return color


def check_view(options, point_at):
    run("draw", "-o", "view.png", *options)
    width, height, [frame] = read_png("view.png")
    assert (width, height) == (SIDE, SIDE)
    check_columns(frame, width, 0, 0, SIDE, point_at)


def check_columns(frame, width, left, top, slices, point_at):
    rng, lit = random.Random(2), 0
    for _ in range(100):
        x, y = rng.randrange(SIDE), rng.randrange(SIDE)
        expected = plain_blend(point_at(x, y, depth) for depth in range(slices))
        drawn = color_at(frame, width, left + x, top + y)
        assert all(abs(a - b) < 1 for a, b in zip(drawn, expected)), (x, y, drawn, expected)
        lit += any(drawn)
    assert lit >= 10


def check_map(face, options, step, point_at):
    """The rock fills the scan, so a column's cover is just the depth of its first bone."""
    run("draw", "-o", "view.png", *options)
    _, _, [picture] = read_png("view.png")
    width, height, [frame] = read_png(f"maps/{face}.png")
    assert (width, height) == (SIDE, SIDE)
    rng = random.Random(3)
    for _ in range(60):
        x, y = rng.randrange(SIDE), rng.randrange(SIDE)
        depth = next((d for d in range(SIDE) if density_at(point_at(x, y, d)) != ROCK), None)
        expected = [90, 90, 90]
        if depth is not None:
            expected = next(color for bands, color in KEY if depth * step < 5 * bands)
        assert color_at(frame, width, x, y) == expected, (face, x, y)
        assert any(color_at(picture, width, x, y)) == (depth is not None), (face, x, y)


write_scan()
write_table()
check_view([], lambda x, y, depth: (x, y, depth))
check_view(["--turn", "90"], lambda x, y, depth: (SIDE - 1 - depth, y, x))
check_view(["--tilt", "90"], lambda x, y, depth: (x, depth, SIDE - 1 - y))

run("cover", "-o", "maps", "--rock", str(ROCK), "--spacing", "0.25,0.5")
check_map("front", [], 0.5, lambda x, y, depth: (x, y, depth))
check_map("right", ["--turn=90"], 0.25, lambda x, y, depth: (SIDE - 1 - depth, y, x))
check_map("back", ["--turn=180"], 0.5, lambda x, y, depth: (SIDE - 1 - x, y, SIDE - 1 - depth))
check_map("left", ["--turn=270"], 0.25, lambda x, y, depth: (depth, y, SIDE - 1 - x))
check_map("top", ["--tilt=90"], 0.25, lambda x, y, depth: (x, depth, SIDE - 1 - y))
check_map("bottom", ["--tilt=-90"], 0.25, lambda x, y, depth: (x, SIDE - 1 - depth, y))

run("turntable", "-o", "spin", "--tilt", "40", "--light")
width, height, frames = read_png("spin/turntable.png")
assert len(set(frames)) == 36
for number, frame in enumerate(frames):
    assert read_png(f"spin/frame-{number:03}.png") == (width, height, [frame])


def without_margins(frame, width):
    size = 1 + 3 * width
    rows = [frame[at + 1 : at + size].strip(b"\0") for at in range(0, len(frame), size)]
    return [row for row in rows if row]


# With the rock as a haze, a picture is streamed, and a turntable's views are blended in groups.
# Tests run a slow build, so this keeps just 40 of the slices.
MATERIALS[ROCK] = (0.002, (90, 150, 230))
write_table()
for z in range(SIDE):
    if z % 13:
        os.remove(f"scan/{z}.pgm")
run("turntable", "-o", "spin", "--tilt", "20", "--light")
for number in (3, 11, 20, 28):
    run("draw", "-o", "view.png", "--turn", str(10 * number), "--tilt", "20", "--light")
    width, _, [frame] = read_png("view.png")
    alone = without_margins(frame, width)
    width, _, [frame] = read_png(f"spin/frame-{number:03}.png")
    together = without_margins(frame, width)

    # On the wider canvas, a row may have one more step, back to black.
    assert len(alone) == len(together) > SIDE // 2
    assert all(b.startswith(a) and len(b) <= len(a) + 5 for a, b in zip(alone, together)), number

# Along an axis, the streamed picture and the grouped frame are both the blend of each column.
run("draw", "-o", "view.png")
run("turntable", "-o", "spin")
for path in ("view.png", "spin/frame-000.png"):
    width, height, [frame] = read_png(path)

    # The haze fills the block, so its corner is the first pixel that isn't black.
    pixels = ((x, y) for y in range(height) for x in range(width))
    left, top = next(pixel for pixel in pixels if any(color_at(frame, width, *pixel)))
    check_columns(frame, width, left, top, 40, lambda x, y, depth: (x, y, 13 * depth))

# Cores come upon these two damaged slices in any order, and the survey reads neither.
for z in (13 * 3, 13 * 39):
    os.truncate(f"scan/{z}.pgm", SIDE * SIDE)
for command in ("draw", "turntable"):
    words = [os.environ["PROGRAM"], command, "scan", "table", "-o", "refused", "--turn", "180"]
    result = subprocess.run(words, capture_output=True, text=True)
    assert result.stderr == "fossil: 39.pgm: it ends before its last sample\n", result
    assert result.returncode == 1 and not os.path.exists("refused")
