"""Makes and measures the sample block, for the scripts that try altered copies of it."""
import os
import subprocess
from pathlib import Path

WIDTH, HEIGHT, DEPTH = 500, 300, 300


def header(height):
    return b"P5\n%d %d\n255\n" % (WIDTH, height)


def make_sample():
    """Writes the sample in demo, and returns the samples of each of its slices."""
    subprocess.run([os.environ["PROGRAM"], "sample", "-o", "demo"], check=True)
    files = [Path(f"demo/scan/slice-{z}.pgm").read_bytes() for z in range(DEPTH)]
    assert all(file.startswith(header(HEIGHT)) for file in files)
    return [file[len(header(HEIGHT)) :] for file in files]


def write_scan(folder, slices):
    os.mkdir(folder)
    for z, samples in enumerate(slices):
        Path(folder, f"{z}.pgm").write_bytes(header(len(samples) // WIDTH) + samples)


def cover(scan, *options, rock=50, table="demo/bone.txt", stderr=subprocess.PIPE):
    words = [os.environ["PROGRAM"], "cover", scan, table, f"--rock={rock}", "--spacing=0.5"]
    return subprocess.run(
        [*words, "-o", "maps", *options], stdout=subprocess.PIPE, stderr=stderr, text=True
    )


def report_of(result, warnings=()):
    """Returns the report of a run that succeeded, and whose warnings have these first sentences."""
    first_sentences = [line.split(". ")[0] for line in result.stderr.splitlines()]
    assert first_sentences == [f"fossil: {warning}" for warning in warnings], result
    assert result.returncode == 0, result
    return result.stdout
