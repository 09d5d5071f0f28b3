#!/usr/bin/env python3
# Lays the sample block on 8 mm of foam and a 12 mm bed, and measures it with and without --bed.
import os
import re
import subprocess
from pathlib import Path

FOAM, BED = 10, 80
UNDERNEATH = [FOAM] * 16 + [BED] * 24


def cover(scan, *options):
    words = [os.environ["PROGRAM"], "cover", scan, "demo/bone.txt", "--rock=50", "--spacing=0.5"]
    return subprocess.run([*words, "-o", "maps", *options], capture_output=True, text=True)


def report(scan, *options):
    result = cover(scan, *options)
    assert result.returncode == 0 and result.stderr == "", result
    return result.stdout


subprocess.run([os.environ["PROGRAM"], "sample", "-o", "demo"], check=True)
os.mkdir("on-bed")
for path in Path("demo/scan").iterdir():
    file = path.read_bytes()
    header = re.match(rb"P5\s(\d+)\s(\d+)\s255\s", file)
    width, height = int(header[1]), int(header[2]) + len(UNDERNEATH)
    samples = file[header.end() :] + b"".join(bytes([density]) * width for density in UNDERNEATH)
    Path("on-bed", path.name).write_bytes(b"P5 %d %d 255\n" % (width, height) + samples)

# The lowest bone has 110 rows below it.
refused = cover("on-bed", "--bed", "111")
assert refused.returncode == 1 and refused.stderr.endswith("it can be at most 110\n"), refused
assert refused.stdout == "" and not os.path.exists("maps")

alone = report("demo/scan")
from_below = Path("maps/bottom.png").read_bytes()
assert alone.endswith("trim 32.50\n"), alone
with_bed = cover("on-bed")
assert with_bed.returncode == 0 and with_bed.stdout.endswith("trim 55.00\n"), with_bed
assert [line.split(". ")[0] for line in with_bed.stderr.splitlines()] == [
    "fossil: the block reaches the scan's edge: front, right, back, left, bottom",
    "fossil: the block is in pieces: top to bottom",
]
assert report("on-bed", "--bed", "40") == alone
assert Path("maps/bottom.png").read_bytes() == from_below
