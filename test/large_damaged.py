#!/usr/bin/env python3
# Cuts two of the large scan's slices short. Cores come upon them in any order, and the survey reads
# neither, but it's the first that has to be named.
import os
import subprocess

from large_scan import FEW_SLICES, HAZY_ROCK, SIDE, write_scan, write_table

write_scan(FEW_SLICES)
write_table(HAZY_ROCK)
for z in (FEW_SLICES[3], FEW_SLICES[39]):
    os.truncate(f"scan/{z}.pgm", SIDE * SIDE)

for command in ("draw", "turntable"):
    words = [os.environ["PROGRAM"], command, "scan", "table", "-o", "refused", "--turn", "180"]
    result = subprocess.run(words, capture_output=True, text=True)
    assert result.stderr == "fossil: 39.pgm: it ends before its last sample\n", result
    assert result.returncode == 1 and not os.path.exists("refused")
