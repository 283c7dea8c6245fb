#!/usr/bin/env python3
"""Times builds in turn on the inputs in README.md's tables of speed: time_loads.py FOLDER PROGRAM...

The first run makes 5 GB of inputs in FOLDER, which takes a few minutes.
"""
import os
import shutil
import statistics
import subprocess
import sys
import time
from pathlib import Path

sys.path.insert(0, str(Path(__file__).resolve().parent.parent / "test"))
import loads

folder, programs = Path(sys.argv[1]), sys.argv[2:]


def seconds(program, name, options):
    os.sync()
    start = time.monotonic()
    subprocess.check_output([program, folder / name, folder / "out", *options])
    taken = time.monotonic() - start
    shutil.rmtree(folder / "out" / "shards")
    return taken


# Each load is cut by its own key, unless it has other options here.
RUNS = [
    ("events", 2, ""),
    ("web", 2, ""),
    ("words", 1, ""),
    ("web", 2, "-t , -k 6n"),
    ("web", 2, "-t , -k 3 -k 1nr"),
    ("words", 1, "-k 2n"),
    ("words", 1, "-k 2nr -k 1"),
]

for name, gigabytes, order in RUNS:
    key = order.split() or loads.LOADS[name][1]
    if not (folder / name).exists():
        loads.write(name, folder / name, gigabytes * 10**9)
    for cut in loads.CUTS:
        turns = [[seconds(program, name, cut.split() + key) for program in programs] for _ in range(5)]
        print(f"{name:7}{order:18}{cut:15}", *(f"{statistics.median(times):6.2f} s" for times in zip(*turns)), flush=True)
