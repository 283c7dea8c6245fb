#!/usr/bin/env python3
"""Checks that the built program, $PROGRAM, takes little longer to make many shards than a few."""
import os
import random
import shutil
import subprocess

FEW, MANY = 4, 1000

rng = random.Random(1)


def seconds_per_pass(shards):
    """Only the program's own work is timed, so a slow disk or a busy machine matters little."""
    command = [os.environ["PROGRAM"], "in", "out", "-n", str(shards), "-e", "0"]
    run = subprocess.Popen(command, stdout=subprocess.PIPE)
    passes = run.stdout.read().count(b"\nround ") + 1
    _, status, usage = os.wait4(run.pid, 0)
    assert status == 0
    shutil.rmtree("out")
    return usage.ru_utime / passes


with open("in", "w") as file:
    for _ in range(6000):
        file.write(f"{'m' * 2100}{rng.randrange(10**9)}\n" + "z\n" * 500)

few, many = seconds_per_pass(FEW), seconds_per_pass(MANY)
assert many <= 5 * few + 0.1, f"a pass took {many:.2f} s for {MANY} shards, and {few:.2f} s for {FEW}"
