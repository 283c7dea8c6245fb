#!/usr/bin/env python3
"""Checks that the built program, $PROGRAM, takes far less memory than the file that it cuts."""
import itertools
import os
import random
import shutil
import subprocess
from pathlib import Path

MB = 1_000_000
FILE_BYTES = 200 * MB

rng = random.Random(1)


def write(make_text):
    with open("in", "w") as file:
        while file.tell() < FILE_BYTES:
            file.write(make_text() + "\n")


def write_with_huge_lines(start, size, offsets):
    """Puts lines of `start` and `size` more bytes among short ones, at about these offsets."""
    filler = "\n".join(short_lines) + "\n"
    with open("in", "w") as file:
        for offset in offsets:
            while file.tell() < offset:
                file.write(filler)
            file.writelines([start, *["x" * MB] * (size // MB), "\n"])
        while file.tell() < FILE_BYTES:
            file.write(filler)


def check_order_and_balance(paths):
    """Long keys take their own way through the program. Here each is a whole line, of about 100 KB."""
    even, position, highest = os.path.getsize("in") / len(paths), 0, b""
    for number, path in enumerate(paths, 1):
        keys = sorted(path.read_bytes().splitlines())
        if keys:
            assert highest <= keys[0], path
            highest = keys[-1]
        position += path.stat().st_size
        assert abs(position - even * number) <= even / 100 + 100_010, path


def check(name, options, most_bytes, checks_order=True):
    """A child's peak starts at this script's own, about 10 MB, so this never holds much either."""
    run = subprocess.Popen([os.environ["PROGRAM"], "in", "out", *options.split()], stdout=subprocess.DEVNULL)
    _, status, usage = os.wait4(run.pid, 0)
    assert status == 0, (name, options)
    paths = sorted(Path("out/shards").iterdir())
    assert sum(path.stat().st_size for path in paths) == os.path.getsize("in")
    if checks_order:
        check_order_and_balance(paths)
    peak = usage.ru_maxrss * 1024
    assert peak <= most_bytes, f"{name}, {options}: the peak was {peak // MB} MB"
    shutil.rmtree("out")


def number():
    return rng.randrange(1_000_000)


short_lines = [f"{int(2 ** (rng.random() * 30))}\t{'x' * rng.randrange(60)}" for _ in range(10_000)]
write(lambda: "\n".join(rng.sample(short_lines, 1000)))
check("short keys", "-n 256 -e 0", 30 * MB, checks_order=False)

# Without --memory, these shards' buffers would take 64 MB.
check("short keys", "-n 2000 --samples 2 --memory 2M", 30 * MB, checks_order=False)

write(lambda: "x" * 100_000 + str(number()))
check("a long common start", "-n 256", 40 * MB)
check("a long common start", "-n 2000 --memory 2M", 40 * MB)

write(lambda: f"{rng.randrange(250):03}" + "x" * 100_000 + str(number()))
check("many long common starts", "-n 256", 40 * MB)

write(lambda: "x" * 4000 + rng.randbytes(48_000).hex())
check("long keys that part early", "-n 256", 40 * MB)

# Memory may grow by three times the longest line, wherever that is and whichever field is long.
# The sizes are on both sides of a power of two, where anything that doubles is at its worst.
PLACES = {"first": [0], "last": [FILE_BYTES], "in the middle": [80 * MB], "three times": [50 * MB] * 3}
for start, size, place in itertools.product(["5\t", "5"], [33 * MB, 34 * MB], PLACES):
    write_with_huge_lines(start, size, PLACES[place])
    check(f"{start!r} and {size // MB} MB more, {place}", "-e 0", 3 * size, checks_order=False)
