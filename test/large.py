#!/usr/bin/env python3
"""Runs the built program, $PROGRAM, on a million skewed records, and checks it against sort(1)."""
import bisect
import functools
import itertools
import os
import random
import re
import resource
import subprocess
from decimal import Decimal
from fractions import Fraction
from pathlib import Path


def make_input(path):
    rng = random.Random(1)
    with open(path, "w") as file:
        for number in range(1_000_000):
            rank = int(2 ** (rng.random() * rng.random() * 30))
            key = f"https://example.org/{rank}" if number % 3 == 0 else rank
            padding = 700_000 if number % 250_000 == 0 else rng.randrange(60)
            file.write(f"{key}\t{number}\t{'x' * padding}\n")


def make_readings(path):
    """Each has a name and a number that's spelled in one of many ways. A few of both are long."""
    rng = random.Random(1)
    with open(path, "w") as file:
        for number in range(300_000):
            name, value = (int(2 ** (rng.random() * rng.random() * 70)) for _ in range(2))
            before = rng.choice(["", "", " ", "00", "-", " -0", ".", "+"])
            after = rng.choice(["", "", ".", ".00", ".50", "kg", "e3"])
            long = "7" * 3000 if number % 1000 == 0 else ""
            file.write(f"{long}{name:x}\t{before}{value}{after}\t{before}{long}{value}\n")


def sort(path, order):
    options = [f"-k{field.rstrip('nr')},{field}" for field in order.split()]
    command = ["sort", "-s", "-t", "\t", *options, path]
    return subprocess.check_output(command, env={**os.environ, "LC_ALL": "C"})


def allow_few_open_files():
    resource.setrlimit(resource.RLIMIT_NOFILE, (32, 32))


def value_of(line, field):
    text = line[:-1].split(b"\t")[int(field.rstrip("nr")) - 1]
    if "n" not in field:
        return text
    sign, digits = re.match(r" *(-?)(\d*\.?\d*)", text.decode()).groups()
    return Decimal(f"{sign}0{digits}")


@functools.lru_cache(1)
def sorted_input(path, order):
    """Returns the sorted text, where its lines start, and the lines at which its keys do."""
    text = sort(path, order)
    lines = text.splitlines(keepends=True)
    keys = [[value_of(line, field) for field in order.split()] for line in lines]
    starts = [0, *itertools.accumulate(map(len, lines))]
    return text, starts, [0, *(i for i in range(1, len(keys)) if keys[i - 1] != keys[i]), len(keys)]


def is_close_enough(starts, edge, target, slack):
    """Whether a boundary before line number `edge` is within the slack, give or take one record."""
    one_fewer, one_more = starts[max(edge - 1, 0)], starts[min(edge + 1, len(starts) - 1)]
    return one_more >= target - slack and one_fewer <= target + slack


def check(shards, percent, memory, source="in", order="1"):
    expected, starts, key_edges = sorted_input(source, order)
    out = f"out-{shards}"
    command = [os.environ["PROGRAM"], source, out, "-n", str(shards), "-e", percent, "--memory", memory]
    command += [f"-k{field}" for field in order.split()]
    run = subprocess.run(command, text=True, capture_output=True, preexec_fn=allow_few_open_files)
    assert (run.returncode, run.stderr) == (0, ""), run.stderr
    report = run.stdout
    paths = sorted(Path(out, "shards").iterdir())
    assert len(paths) == shards
    assert b"".join(sort(path, order) for path in paths) == expected

    sizes = [path.stat().st_size for path in paths]
    even = Fraction(len(expected), shards)
    slack = even * Fraction(percent) / 100
    divided = 0
    for number, position in enumerate(itertools.accumulate(sizes[:-1]), 1):
        edge = bisect.bisect_left(starts, position)
        assert is_close_enough(starts, edge, even * number, slack), number
        after = bisect.bisect_left(key_edges, edge)
        if key_edges[after] != edge:
            divided += 1
            for key_edge in key_edges[after - 1 : after + 1]:
                assert not is_close_enough(starts, key_edge, even * number, slack), number
    assert divided > 0

    rows = [line.split() for line in report.splitlines()]
    listed = [(row[0], int(row[2].replace(",", ""))) for row in rows[-shards:]]
    assert listed == [(path.name, size) for path, size in zip(paths, sizes)]
    written = next(row for row in rows if row[:2] == ["as", "written"])
    assert written[3] == f"{float(max(sizes) / even):.3f}x"


make_input("in")
check(16, "1", "64M")
check(50, "0", "1M")
check(500, "0.25", "2M")
check(40, "0", "64M", order="1nr")

make_readings("readings")
check(60, "0", "64M", "readings", "2n")
check(70, "0.1", "64M", "readings", "3nr")
check(80, "0", "64M", "readings", "1r")
check(900, "0", "64M", "readings", "2nr 1")
