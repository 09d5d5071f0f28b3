#!/usr/bin/env python3
# Draws generated scans whose slices are chains of real links. Only the built program shows what
# Stet's runtime adds to standard error when it won't follow one.
import os
import random
import subprocess
from pathlib import Path

LINK_OUT = "it's a link out of the folder, so copy the slices or use hard links"
COMMANDS = [(["draw"], "out"), (["turntable", "-n", "2"], "out/turntable.png")]
TOP = Path.cwd()


def run(command, scan, *options):
    words = [os.environ["PROGRAM"], *command, scan, "table", "-o", "out", *options]
    result = subprocess.run(words, capture_output=True, text=True, timeout=60)
    return result.returncode, result.stderr


def add_slice(rng, z, scan):
    """Makes a slice, and returns the message that it should be refused with, if any."""
    here, name, is_out = os.getcwd(), f"s{z}.pgm", False
    contents = f"P5 2 1 255 {z}{9 - z}"
    Path("plain", name).write_text(contents)

    place = f"scan/{name}"
    for hop in range(rng.randrange(4)):
        up = "../" * (place.count("/") - 1)
        if rng.random() < 0.07:
            # Another scan, whose folder and slices have the same names as this one's.
            target, is_out = f"demo/scan/{name}", True
            os.symlink(rng.choice([f"{up}../", f"{here}/", f"{up}above/"]) + target, place)
            place = target
            break

        inside = [up, f"./{up}sub/../", f"{up}deep/../..//", f"{up}whole/"]
        inside += [f"{here}/scan/", f"{here}/./scan/"]
        as_spelled = os.path.join(here, scan, "")
        out_and_back = [f"{up}../scan/", f"{up}above/scan/", f"{here}/demo/../scan/"]
        way = rng.choice(out_and_back if rng.random() < 0.04 else [*inside, as_spelled])
        is_out |= way not in inside
        target = rng.choice(["", "sub/", "sub/sub/"]) + f"é{z}-{hop}"
        os.symlink(way + target, place)
        place = f"scan/{target}"

    [end] = rng.choices(["whole", "hard link", "short", "missing", "loop"], [30, 5, 1, 1, 1])
    fault = None
    if end == "whole":
        Path(place).write_text(contents)
    elif end == "hard link":
        os.link(f"plain/{name}", place)
    elif end == "short":
        Path(place).write_text(contents[:-1])
        fault = f"{name}: it ends before its last sample"
    elif end == "missing":
        os.symlink("gone", place)
        fault = f"{name}: no such file or folder"
    else:
        os.symlink(os.path.basename(place), place)
        fault = f"{name}: the path or the operation is invalid"
    return f"{name}: {LINK_OUT}" if is_out else fault


def enter_new_folder(name):
    (TOP / name).mkdir()
    os.chdir(TOP / name)
    for folder in ("scan/sub/sub", "demo/scan", "plain"):
        os.makedirs(folder)
    os.symlink("scan", "alias")
    os.symlink("..", "scan/above")
    os.symlink("sub/sub", "scan/deep")
    os.symlink(os.path.abspath("scan"), "scan/whole")
    Path("table").write_text("48 0.2 255 0 0\n57 0.6 0 0 255\n")


drawn = refused = 0
for seed in range(300):
    rng = random.Random(seed)
    enter_new_folder(str(seed))
    scan = rng.choice(["scan", "./scan/", "alias", "demo/../scan", os.path.abspath("alias")])
    faults = [fault for z in range(rng.randrange(1, 7)) if (fault := add_slice(rng, z, scan))]
    (command, picture), options = rng.choice(COMMANDS), rng.choice([[], ["--light", "--turn=180"]])
    code, message = run(command, scan, *options)
    if faults:
        assert code == 1 and message.count("\n") == 1, (seed, code, message)
        assert message.endswith(faults[0] + "\n") and not os.path.lexists("out"), (seed, message)
        refused += LINK_OUT in message
    else:
        assert (code, message) == (0, ""), (seed, code, message)
        through_links = Path(picture).read_bytes()
        assert run(command, "plain", *options) == (0, "")
        assert Path(picture).read_bytes() == through_links, seed
        drawn += 1
assert min(drawn, refused) > 50, (drawn, refused)

# A link with a full path has to use the folder's real one, however the command line spells it.
for n, scan in enumerate(["alias", "./alias/", "demo/../alias", f"{TOP}/spelled-3/alias"]):
    enter_new_folder(f"spelled-{n}")
    Path("scan/s0.pgm").write_text("P5 1 1 255 0")
    os.symlink(os.path.join(os.getcwd(), scan, "s0.pgm"), "scan/s1.pgm")
    assert run(["draw"], scan) == (1, f"fossil: s1.pgm: {LINK_OUT}\n"), scan
    assert run(["draw"], "scan") == (1, f"fossil: s1.pgm: {LINK_OUT}\n"), scan

# Another folder of the same name isn't this one, though both have the file.
enter_new_folder("namesake")
for folder in ("scan", "demo/scan"):
    Path(folder, "s0.pgm").write_text("P5 1 1 255 0")
os.symlink(os.path.abspath("demo/scan/s0.pgm"), "scan/s1.pgm")
for scan in ("scan", "./scan/", os.path.abspath("scan")):
    assert run(["draw"], scan) == (1, f"fossil: s1.pgm: {LINK_OUT}\n"), scan
