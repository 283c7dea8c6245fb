#!/usr/bin/env python3
"""Checks that $PROGRAM writes the very shards and reports that it did before it was tuned."""
import hashlib
import os
import shutil
import subprocess
from pathlib import Path

import loads

# A digest for each of loads.CUTS. Only a change to how boundaries are chosen should alter them.
EXPECTED = {
    "events": ["6a4f59fe40047113", "a1349092604bacd3"],
    "web": ["1590a85229627dc4", "6ff4766c8ceb8e98"],
    "words": ["ecd4b9806ed0fa77", "dd1c2f048d472bd5"],
    "in-order": ["b207898dcf45dd40", "1562664666b72dd1"],
    "drifting": ["3d102d4a9105dfd6", "1fb7fb74756154b8"],
    "paths": ["757b762f8b816195", "1b9cf60d0b3a55e2"],
}


def digest(name, cut):
    command = [os.environ["PROGRAM"], "in", "out", *cut.split(), *loads.LOADS[name][1]]
    answer = hashlib.sha256(subprocess.check_output(command))
    for path in sorted(Path("out").rglob("*")):
        answer.update(bytes(path) + (path.read_bytes() if path.is_file() else b""))
    shutil.rmtree("out")
    return answer.hexdigest()[:16]


found = {}
for name in loads.LOADS:
    loads.write(name, "in", 12_000_000)
    found[name] = [digest(name, cut) for cut in loads.CUTS]
assert found == EXPECTED, found
