#!/usr/bin/env python3
# Measures the sample block with mistakes that would cost a fossil, and expects a warning of each.
import os
import subprocess
from pathlib import Path

from sample_block import HEIGHT, WIDTH, cover, make_sample, report_of, write_scan

SLICES = make_sample()
AREA = WIDTH * HEIGHT
AT_EVERY_EDGE = "the block reaches the scan's edge: front, right, back, left, top, bottom"
IN_PIECES = "the block is in pieces: front to back"


def check(result, front_trim, warnings):
    assert report_of(result, warnings).splitlines()[1].endswith(f"trim {front_trim}"), result


check(cover("demo/scan"), "29.50", [])

# The sample's first slice is all air, with the air's noise.
air = [SLICES[0]] * 60
write_scan("more-air", air + SLICES)
check(cover("more-air", rock=14), "61.50", [AT_EVERY_EDGE])

crumb = bytearray(AREA)
crumb[AREA // 2 + 250] = 90
write_scan("crumb", air[:10] + [crumb] + air[11:] + SLICES)
check(cover("crumb"), "56.50", [IN_PIECES])

write_scan("blanked", SLICES[:40] + [bytes(AREA)] * 40 + SLICES[80:])
warned = cover("blanked")
check(warned, "38.00", [IN_PIECES])

# A warning that can't be printed changes neither the report nor the exit code.
reader, closed_pipe = os.pipe()
os.close(reader)
for lost in (closed_pipe, os.open("/dev/full", os.O_WRONLY)):
    unwarned = cover("blanked", stderr=lost)
    assert (unwarned.returncode, unwarned.stdout) == (0, warned.stdout), unwarned

# This table is for a 16-bit scan.
Path("wide.txt").write_text("32000 0\n37000 1\n")
boneless = cover("demo/scan", table="wide.txt")
assert report_of(boneless, ["the table hides every sample"]).endswith("no bone\n"), boneless
words = [os.environ["PROGRAM"], "draw", "demo/scan", "wide.txt", "-o", "black.png"]
drawn = subprocess.run(words, capture_output=True, text=True, check=True)
assert boneless.stderr == drawn.stderr, boneless
