#!/usr/bin/env python3
"""Runs the built program, $PROGRAM, on a million skewed records, and checks it against sort(1)."""
import bisect
import itertools
import os
import random
import resource
import subprocess
from fractions import Fraction
from pathlib import Path


def make_input(path):
    rng = random.Random(1)
    with open(path, "w") as file:
        for number in range(1_000_000):
            rank = int(2 ** (rng.random() * rng.random() * 30))
            key = f"https://example.org/{rank}" if number % 3 == 0 else rank
            padding = 700_000 if number % 250_000 == 0 else rng.randrange(60)
            file.write(f"{key}\t{number}\t{'x' * padding}\n")


def sort(path):
    command = ["sort", "-s", "-t", "\t", "-k1,1", path]
    return subprocess.check_output(command, env={**os.environ, "LC_ALL": "C"})


def allow_few_open_files():
    resource.setrlimit(resource.RLIMIT_NOFILE, (32, 32))


make_input("in")
expected = sort("in")
lines = expected.splitlines(keepends=True)
keys = [line.split(b"\t")[0] for line in lines]
starts = [0, *itertools.accumulate(map(len, lines))]
key_edges = [0, *(i for i in range(1, len(keys)) if keys[i - 1] != keys[i]), len(keys)]


def is_close_enough(edge, target, slack):
    """Whether a boundary before lines[edge] is within the slack, give or take one record."""
    one_fewer, one_more = starts[max(edge - 1, 0)], starts[min(edge + 1, len(lines))]
    return one_more >= target - slack and one_fewer <= target + slack


def check(shards, percent, memory):
    out = f"out-{shards}"
    command = [os.environ["PROGRAM"], "in", out, "-n", str(shards), "-e", percent, "--memory", memory]
    run = subprocess.run(command, text=True, capture_output=True, preexec_fn=allow_few_open_files)
    assert (run.returncode, run.stderr) == (0, ""), run.stderr
    report = run.stdout
    paths = sorted(Path(out, "shards").iterdir())
    assert len(paths) == shards
    assert b"".join(map(sort, paths)) == expected

    sizes = [path.stat().st_size for path in paths]
    even = Fraction(len(expected), shards)
    slack = even * Fraction(percent) / 100
    divided = 0
    for number, position in enumerate(itertools.accumulate(sizes[:-1]), 1):
        edge = bisect.bisect_left(starts, position)
        assert is_close_enough(edge, even * number, slack), number
        after = bisect.bisect_left(key_edges, edge)
        if key_edges[after] != edge:
            divided += 1
            for key_edge in key_edges[after - 1 : after + 1]:
                assert not is_close_enough(key_edge, even * number, slack), number
    assert divided > 0

    rows = [line.split() for line in report.splitlines()]
    listed = [(row[0], int(row[2].replace(",", ""))) for row in rows[-shards:]]
    assert listed == [(path.name, size) for path, size in zip(paths, sizes)]
    written = next(row for row in rows if row[:2] == ["as", "written"])
    assert written[3] == f"{float(max(sizes) / even):.3f}x"


check(16, "1", "64M")
check(50, "0", "1M")
check(500, "0.25", "2M")

# A pipe can't be read twice, so it's refused without waiting for a writer.
os.mkfifo("pipe")
refused = subprocess.run([os.environ["PROGRAM"], "pipe", "out"], capture_output=True, timeout=60)
assert refused.returncode == 1 and not os.path.exists("out")

# A report that can't be written is a failed write like any other. The shards are whole by then.
Path("small").write_text("b\na\n")
with open("/dev/full", "w") as full:
    lost = subprocess.run([os.environ["PROGRAM"], "small", "full", "-n", "1"], stdout=full, stderr=subprocess.PIPE)
assert lost.returncode == 1 and b"the shards are finished" in lost.stderr, lost
assert Path("full/shards/part-0").read_text() == "b\na\n"

# A reader that has gone, as after `| head`, ends the program quietly.
reader, writer = os.pipe()
os.close(reader)
unread = subprocess.run([os.environ["PROGRAM"], "small", "head", "-n", "1"], stdout=writer, stderr=subprocess.PIPE)
assert (unread.returncode, unread.stderr) == (141, b""), unread
assert Path("head/shards/part-0").read_text() == "b\na\n"
