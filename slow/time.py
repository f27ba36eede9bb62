#!/usr/bin/env python3
"""Times builds of the program on a character, in turns, and checks that they write the same bytes.

    python3 slow/time.py FOLDER PROGRAM... [--runs N] [--parts]

If FOLDER is missing, character.py makes it first, which takes a minute and 1.2 GB of disk.
With --parts, it's made in 200 parts, and the programs are told to keep to them.
"""
import argparse
import hashlib
import os
import statistics
import subprocess
import sys
import time

parser = argparse.ArgumentParser()
parser.add_argument("folder")
parser.add_argument("programs", nargs="+")
parser.add_argument("--runs", type=int, default=7)
parser.add_argument("--parts", action="store_true")
options = parser.parse_args()
folder = options.folder
if not os.path.exists(folder):
    maker = os.path.join(os.path.dirname(__file__), "character.py")
    subprocess.run([sys.executable, maker, folder] + ["--parts"] * options.parts, check=True)


def run(program, suffix):
    """Returns the seconds, the peak memory in MB and a hash of the outputs."""
    outputs = [f"{folder}/out.ply", f"{folder}/out.csv"]
    start = time.monotonic()
    child = subprocess.Popen([program, f"{folder}/original{suffix}", f"{folder}/simple{suffix}", "--exclude", "7",
                              "--out", outputs[0], "--report", outputs[1]] + ["--parts", "part"] * options.parts,
                             stdout=subprocess.DEVNULL)
    _, status, usage = os.wait4(child.pid, 0)
    seconds = time.monotonic() - start
    assert status == 0, program
    digest = hashlib.sha256()
    for path in outputs:
        with open(path, "rb") as file:
            while piece := file.read(1 << 16):
                digest.update(piece)
        os.remove(path)
    return seconds, usage.ru_maxrss / 1024, digest.digest()


for name, suffix in ("binary", ".ply"), ("text", ".txt.ply"):
    rounds = [[run(program, suffix) for program in options.programs] for _ in range(options.runs)]
    for program, results in zip(options.programs, zip(*rounds)):
        seconds, memory, _ = zip(*results)
        print(f"{name:6} {statistics.median(seconds):.3f} s (best {min(seconds):.3f}) {max(memory):5.0f} MB  {program}")
    assert len({digest for results in rounds for _, _, digest in results}) == 1, "the outputs differ"
