#!/usr/bin/env python3
"""Times builds in turn on the tuning ticket's loads: time_loads.py FOLDER PROGRAM...

The first run makes 5 GB of inputs in FOLDER, which takes a few minutes.
"""
import os
import shutil
import statistics
import subprocess
import sys
import time
from pathlib import Path

sys.path.insert(0, str(Path(__file__).resolve().parent.parent / "test"))
import loads

folder, programs = Path(sys.argv[1]), sys.argv[2:]


def seconds(program, name, cut):
    os.sync()
    start = time.monotonic()
    subprocess.check_output([program, folder / name, folder / "out", *cut.split(), *loads.LOADS[name][1]])
    taken = time.monotonic() - start
    shutil.rmtree(folder / "out" / "shards")
    return taken


for name, gigabytes in [("events", 2), ("web", 2), ("words", 1)]:
    if not (folder / name).exists():
        loads.write(name, folder / name, gigabytes * 10**9)
    for cut in loads.CUTS:
        turns = [[seconds(program, name, cut) for program in programs] for _ in range(5)]
        print(f"{name:7}{cut:15}", *(f"{statistics.median(times):6.2f} s" for times in zip(*turns)), flush=True)
