#!/usr/bin/env python3
"""Checks that the built program, $PROGRAM, takes little longer to make many shards than a few."""
import itertools
import os
import random
import shutil
import subprocess

FEW, MANY = 4, 1000

rng = random.Random(1)

# These have most of a file's bytes, so they're the keys that get counted. Each kind gives the key
# indexes another shape: bushy, leaning one way or the other, or as wide as a byte allows.
COUNTED = {
    "a common start": lambda size, _: b"m" * size + b"%d" % rng.randrange(10**9),
    "steps up": lambda size, number: b"m" * (size + number) + b"a",
    "steps down": lambda size, number: b"m" * (size + number) + b"z",
    "every first byte": lambda size, number: bytes([32 + number % 220]) + b"m" * size + b"%d" % number,
}

# These have most of its records, and so take most of the searches.
OTHERS = {"below": b"", "among": b"mm", "above": b"\xff"}


def seconds_per_pass(shards):
    """Only the program's own work is timed, so a slow disk or a busy machine matters little."""
    command = [os.environ["PROGRAM"], "in", "out", "-n", str(shards), "-e", "0"]
    run = subprocess.Popen(command, stdout=subprocess.PIPE)
    passes = run.stdout.read().count(b"\nround ") + 1
    _, status, usage = os.wait4(run.pid, 0)
    assert status == 0
    shutil.rmtree("out")
    return usage.ru_utime / passes


slow = []

# A key of the first size is held whole, and one of the second isn't.
for kind, size, place in itertools.product(COUNTED, [900, 2100], OTHERS):
    with open("in", "wb") as file:
        for number in rng.sample(range(4000), 4000):
            file.write(COUNTED[kind](size, number) + b"\n" + (OTHERS[place] + b"\n") * 500)

    few, many = seconds_per_pass(FEW), seconds_per_pass(MANY)
    if many > 5 * few + 0.1:
        slow.append(f"{kind}, {size} bytes, others {place}: a pass went from {few:.2f} s to {many:.2f} s")

assert not slow, "\n".join(slow)
