#!/usr/bin/env python3
# Gives each command generated outputs with .. in them. Just those that have it after a missing folder
# are refused for it, and the runtime denies nothing in any of the others.
import os
import random
import re
import shutil
import subprocess
from pathlib import Path

TOP = os.getcwd()
HERE = os.path.join(TOP, "world/1/2/3/4/5")
REFUSAL = b"fossil: --out has .. after a folder that doesn't exist\n"
DENIAL = re.compile(rb"\ALimits: denied a read of .*\n")
NAMES = ["..", "..", ".", "", "old", "old", "deep", "link", "\udcff", "new", "..new", "broken", "file"]
COMMANDS = [
    "draw scan table",
    "turntable scan table -n 1",
    "cover scan table --rock 60 --spacing 1",
    "sample --width 2",
]


def make_world():
    os.chdir(TOP)
    shutil.rmtree("world", ignore_errors=True)
    for folder in ("scan", "old/deep", "\udcff"):
        os.makedirs(os.path.join(HERE, folder))
    os.chdir(HERE)
    Path("scan/1.pgm").write_text("P5 1 1 255 x")
    Path("table").write_text("0 1\n")
    Path("file").touch()
    os.symlink("old/deep", "link")
    os.symlink("nowhere", "broken")


def is_missing(path):
    try:
        os.stat(path)
    except OSError as error:
        return isinstance(error, FileNotFoundError)
    return False


rng, exit_codes = random.Random(1), set()
for _ in range(300):
    make_world()
    way = rng.choice([HERE, *filter(None, NAMES)])
    way = "/".join([way, *rng.choices(NAMES, k=rng.randrange(3)), ".."])
    command, rest = rng.choice(COMMANDS), rng.choice(["", "/", "/out", "/out", "/a/b/out/"])
    is_mistyped, is_usable = is_missing(way), os.path.isdir(way)
    before = list(os.walk(f"{TOP}/world"))
    words = [os.environ["PROGRAM"], *command.split(), "-o", way + rest]
    result = subprocess.run(words, capture_output=True)
    exit_codes.add(result.returncode)
    if is_mistyped:
        message = DENIAL.sub(b"", result.stderr)
        assert (result.returncode, result.stdout, message) == (2, b"", REFUSAL), result
        assert list(os.walk(f"{TOP}/world")) == before, result
        continue

    assert result.stderr != REFUSAL and b"denied" not in result.stderr, result
    if not is_usable:
        assert result.returncode == 3 and result.stderr.endswith(b"it isn't a folder\n"), result
    elif rest == "/out" or (rest == "/a/b/out/" and not command.startswith("draw")):
        assert result.returncode == 0 and os.path.exists(way + rest), result

assert exit_codes == {0, 2, 3}
