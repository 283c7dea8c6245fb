"""Writes large inputs, and checks the peak memory of the built program, $PROGRAM, on them."""
import os
import random
import shutil
import subprocess
from pathlib import Path

MB = 1_000_000
FILE_BYTES = 200 * MB

rng = random.Random(1)


def write(make_text):
    with open("in", "w") as file:
        while file.tell() < FILE_BYTES:
            file.write(make_text() + "\n")


def write_with_huge_lines(start, size, offsets):
    """Puts lines of `start` and `size` more bytes among short ones, at about these offsets."""
    filler = "\n".join(short_lines) + "\n"
    with open("in", "w") as file:
        for offset in offsets:
            while file.tell() < offset:
                file.write(filler)
            file.writelines([start, *["x" * MB] * (size // MB), "\n"])
        while file.tell() < FILE_BYTES:
            file.write(filler)


def check_order_and_balance(paths):
    """Long keys take their own way through the program. Here each is a whole line, of about 100 KB."""
    even, position, highest = os.path.getsize("in") / len(paths), 0, b""
    for number, path in enumerate(paths, 1):
        keys = sorted(path.read_bytes().splitlines())
        if keys:
            assert highest <= keys[0], path
            highest = keys[-1]
        position += path.stat().st_size
        assert abs(position - even * number) <= even / 100 + 100_010, path


def check(name, options, most_bytes, checks_order=True):
    """A child's peak starts at this script's own, about 10 MB, so this never holds much either."""
    run = subprocess.Popen([os.environ["PROGRAM"], "in", "out", *options.split()], stdout=subprocess.DEVNULL)
    _, status, usage = os.wait4(run.pid, 0)
    assert status == 0, (name, options)
    paths = sorted(Path("out/shards").iterdir())
    assert sum(path.stat().st_size for path in paths) == os.path.getsize("in")
    if checks_order:
        check_order_and_balance(paths)
    peak = usage.ru_maxrss * 1024
    assert peak <= most_bytes, f"{name}, {options}: the peak was {peak // MB} MB"
    shutil.rmtree("out")


def number():
    return rng.randrange(1_000_000)


short_lines = [f"{int(2 ** (rng.random() * 30))}\t{'x' * rng.randrange(60)}" for _ in range(10_000)]
