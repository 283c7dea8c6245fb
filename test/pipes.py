#!/usr/bin/env python3
"""Gives the built program, $PROGRAM, a pipe as its input, and nowhere to write its report."""
import os
import subprocess
from pathlib import Path

PROGRAM = os.environ["PROGRAM"]

# A pipe can't be read twice, so it's refused without waiting for a writer.
os.mkfifo("pipe")
refused = subprocess.run([PROGRAM, "pipe", "out"], capture_output=True, timeout=60)
assert refused.returncode == 1 and not os.path.exists("out")

# A report that can't be written is a failed write like any other. The shards are whole by then.
Path("small").write_text("b\na\n")
with open("/dev/full", "w") as full:
    lost = subprocess.run([PROGRAM, "small", "full", "-n", "1"], stdout=full, stderr=subprocess.PIPE)
assert lost.returncode == 1 and b"the shards are finished" in lost.stderr, lost
assert Path("full/shards/part-0").read_text() == "b\na\n"

# A reader that has gone, as after `| head`, ends the program quietly.
reader, writer = os.pipe()
os.close(reader)
unread = subprocess.run([PROGRAM, "small", "head", "-n", "1"], stdout=writer, stderr=subprocess.PIPE)
assert (unread.returncode, unread.stderr) == (141, b""), unread
assert Path("head/shards/part-0").read_text() == "b\na\n"
