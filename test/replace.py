#!/usr/bin/env python3
"""Checks --replace in the built program, $PROGRAM, on a real disk: links, kills and many shards."""
import os
import subprocess
import time
from pathlib import Path

from folders import contents

PROGRAM = os.environ["PROGRAM"]


def run(arguments, **options):
    return subprocess.run([PROGRAM, *arguments.split()], capture_output=True, **options)


def check_refused(arguments, code, **options):
    before = contents(".")
    refused = run(arguments, **options)
    assert (refused.returncode, refused.stdout) == (code, b""), refused
    assert contents(".") == before, arguments
    return refused.stderr


Path("small").write_text("b\na\nc\n")
assert run("small out").returncode == 0

# A link named shards is refused wherever it leads, and --replace isn't suggested.
Path("linked/real").mkdir(parents=True)
Path("linked/real/part-0").write_text("a\n")
for target in ["real", "real/part-0", "nowhere", "../out/shards"]:
    os.symlink(target, "linked/shards")
    for source in ["small", "linked/real/part-0"]:
        for option in ["", "--replace"]:
            assert b"--replace" not in check_refused(f"{source} linked {option}", 1)
    os.remove("linked/shards")

# Write-protected shards stay, even if this is run as root.
os.chmod("out/shards", 0o577)
assert b'"out/shards" is write-protected' in check_refused("small out --replace", 1)
os.chmod("out/shards", 0o755)

# An input among the earlier shards is noticed, however it's reached.
os.symlink("out/shards/part-00", "shard")
os.symlink("out", "also-out")
for arguments in ["shard out", "also-out/shards/part-00 out", "out/shards/part-00 also-out"]:
    check_refused(f"{arguments} --replace", 2)
check_refused("part-00 .. --replace", 2, cwd="out/shards")
with open("shard") as shard:
    check_refused("/dev/stdin out --replace", 2, stdin=shard)

# So is a link among them on the way to the input, even one whose name isn't UTF-8.
odd = os.fsdecode(b"out/shards/\xff")
os.symlink("../../small", odd)
os.symlink(odd, "by-odd")
for source in [odd, "by-odd"]:
    check_refused(f"{source} out --replace", 2)

# Any other link is followed, and stays.
os.symlink("../small", "out/in")
direct = run("small direct -n 2")
with open("small") as small:
    for source in ["in", "/dev/stdin", "shards/../in"]:
        linked = run(f"{source} . -n 2 --replace", cwd="out", stdin=small)
        assert (linked.returncode, linked.stdout, linked.stderr) == (0, direct.stdout, b""), linked
        assert contents("out") == {**contents("direct"), "in": Path("../small")}
os.remove("out/in")

# A link among them goes, and what it leads to stays. The run may be started from in there.
os.symlink("../../linked/real", "out/shards/link")
assert run("../../small .. -n 1 --replace", cwd="out/shards").returncode == 0
assert contents("out") == {"shards": True, "shards/part-0": b"b\na\nc\n"}
assert contents("linked/real") == {"part-0": b"a\n"}

# Many shards are replaced by just what a run into a new folder makes.
Path("large").write_text("".join(f"{number * 7919 % 100_003}\t{number}\n" for number in range(500_000)))
cut_earlier, cut_again = "large out -n 300 -k 2 --replace", "large out -n 40 --replace"
fresh = run("large new -n 40")
assert run(cut_earlier).returncode == 0
earlier, new = contents("out"), contents("new")
start = time.monotonic()
replaced = run(cut_again)
seconds = time.monotonic() - start
assert (replaced.returncode, replaced.stdout, replaced.stderr) == (0, fresh.stdout, b"")
assert contents("out") == new

# Whenever a run is killed, the shards are all earlier or all new, and the next run tidies up.
for tenths in range(12):
    assert run(cut_earlier).returncode == 0
    assert contents("out") == earlier
    with subprocess.Popen([PROGRAM, *cut_again.split()], stdout=subprocess.DEVNULL) as child:
        time.sleep(seconds * tenths / 10)
        child.kill()
    left = {name: held for name, held in contents("out").items() if name.startswith("shards")}
    assert left in (earlier, new), tenths
