#!/usr/bin/env python3
"""Removes or moves DIR under a run of the built program, $PROGRAM, and starts another there."""
import os
import resource
import shutil
import signal
import subprocess
import time
from pathlib import Path

from folders import contents

PROGRAM = os.environ["PROGRAM"]
MOVED = (1, b"", b'even-shards: "out" was removed or moved during the run\n')


def few_files():
    resource.setrlimit(resource.RLIMIT_NOFILE, (64, 64))


def stopped_run(arguments, cwd="."):
    """Starts a run, and stops it once it has made its first shard's file."""
    command = [PROGRAM, *arguments.split()]
    child = subprocess.Popen(command, cwd=cwd, stdout=subprocess.PIPE, stderr=subprocess.PIPE, preexec_fn=few_files)
    while not any(Path("out/.unfinished-shards").glob("part-*")):
        assert child.poll() is None
        time.sleep(0.001)
    child.send_signal(signal.SIGSTOP)
    os.waitid(os.P_PID, child.pid, os.WSTOPPED)
    return child


def finish(child):
    child.send_signal(signal.SIGCONT)
    stdout, stderr = child.communicate()
    return child.returncode, stdout, stderr


with open("in", "w") as file:
    subprocess.run(["seq", "8000000"], stdout=file, check=True)

# With 100 shards, most of the files are opened again for each write.
for shards, option, is_moved in [(4, "", False), (100, "", True), (100, "--replace", False), (4, "--replace", True)]:
    alone = subprocess.run([PROGRAM, *f"in alone -n {shards} -k 1nr --replace".split()], capture_output=True)
    if option:
        Path("out/shards").mkdir(parents=True)
        Path("out/shards/part-0").write_text("earlier\n")

    first, second = stopped_run(f"in out -n {shards} -k 1n {option}"), None
    try:
        if is_moved:
            os.rename("out", "old")
        else:
            shutil.rmtree("out")
        second = stopped_run(f"in out -n {shards} -k 1nr")
        unfinished = contents("out")
        assert (failed := finish(first)) == MOVED, failed
        assert contents("out") == unfinished
        assert finish(second) == (0, alone.stdout, b"")
    finally:
        for child in filter(None, [first, second]):
            child.kill()

    assert contents("out") == contents("alone")
    shutil.rmtree("out")
    if is_moved:
        assert contents("old") == ({"shards": True, "shards/part-0": b"earlier\n"} if option else {})
        shutil.rmtree("old")

# DIR may be the working folder, which "." still leads to once it's removed.
Path("out").mkdir()
first = stopped_run("../in . -k 1n", cwd="out")
shutil.rmtree("out")
assert finish(first) == (1, b"", b'even-shards: "." was removed or moved during the run\n')
