#!/usr/bin/env python3
# Measures the sample block with mistakes that would cost a fossil, and expects a warning of each.
import os
import subprocess
from pathlib import Path

subprocess.run([os.environ["PROGRAM"], "sample", "-o", "demo"], check=True)
DEPTH = len(os.listdir("demo/scan"))
SLICES = [Path(f"demo/scan/slice-{z}.pgm").read_bytes() for z in range(DEPTH)]
HEADER, AREA = b"P5 500 300 255\n", 500 * 300


def cover(slices, rock=50, table="demo/bone.txt", stderr=subprocess.PIPE):
    Path("scan").mkdir(exist_ok=True)
    for path in Path("scan").iterdir():
        path.unlink()
    for z, file in enumerate(slices):
        Path(f"scan/{z}.pgm").write_bytes(file)
    words = [os.environ["PROGRAM"], "cover", "scan", table, f"--rock={rock}", "--spacing=0.5"]
    return subprocess.run(
        [*words, "-o", "maps"], stdout=subprocess.PIPE, stderr=stderr, text=True, check=True
    )


def check(result, front_trim, warnings):
    assert result.stdout.splitlines()[1].endswith(f"trim {front_trim}"), result
    first_sentences = [line.split(". ")[0] for line in result.stderr.splitlines()]
    assert first_sentences == [f"fossil: the block {warning}" for warning in warnings], result


check(cover(SLICES), "29.50", [])

# The sample's first slice is all air, with the air's noise.
air = [SLICES[0]] * 60
every_face = "front, right, back, left, top, bottom"
check(cover(air + SLICES, rock=14), "61.50", [f"reaches the scan's edge: {every_face}"])

crumb = bytearray(AREA)
crumb[AREA // 2 + 250] = 90
air[10] = HEADER + crumb
check(cover(air + SLICES), "56.50", ["is in pieces: front to back"])

blanked = SLICES[:40] + [HEADER + bytes(AREA)] * 40 + SLICES[80:]
warned = cover(blanked)
check(warned, "38.00", ["is in pieces: front to back"])

# This table is for a 16-bit scan.
Path("wide.txt").write_text("32000 0\n37000 1\n")
boneless = cover(SLICES, table="wide.txt")
words = [os.environ["PROGRAM"], "draw", "scan", "wide.txt", "-o", "black.png"]
drawn = subprocess.run(words, capture_output=True, text=True, check=True)
assert boneless.stdout.endswith("no bone\n"), boneless
assert boneless.stderr == drawn.stderr and "hides every sample" in drawn.stderr, boneless

# A warning that can't be printed changes neither the report nor the exit code.
reader, closed_pipe = os.pipe()
os.close(reader)
for lost in (closed_pipe, os.open("/dev/full", os.O_WRONLY)):
    assert cover(blanked, stderr=lost).stdout == warned.stdout
