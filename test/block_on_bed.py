#!/usr/bin/env python3
# Lays the sample block on 8 mm of foam and a 12 mm bed, and measures it with and without --bed.
import os
from pathlib import Path

from sample_block import WIDTH, cover, make_sample, report_of, write_scan

FOAM, BED = 10, 80
UNDERNEATH = bytes([FOAM]) * (16 * WIDTH) + bytes([BED]) * (24 * WIDTH)

write_scan("on-bed", [samples + UNDERNEATH for samples in make_sample()])

# The lowest bone has 110 rows below it.
refused = cover("on-bed", "--bed", "111")
assert refused.returncode == 1 and refused.stderr.endswith("it can be at most 110\n"), refused
assert refused.stdout == "" and not os.path.exists("maps")

alone = report_of(cover("demo/scan"))
from_below = Path("maps/bottom.png").read_bytes()
assert alone.endswith("trim 32.50\n"), alone

warnings = [
    "the block reaches the scan's edge: front, right, back, left, bottom",
    "the block is in pieces: top to bottom",
]
with_bed = report_of(cover("on-bed"), warnings)
assert with_bed.endswith("trim 55.00\n"), with_bed

assert report_of(cover("on-bed", "--bed", "40")) == alone
assert Path("maps/bottom.png").read_bytes() == from_below
