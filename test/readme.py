#!/usr/bin/env python3
"""Runs README.md's examples with the built program, $PROGRAM, and checks the report that it shows."""
import os
import re
import subprocess
import textwrap
from pathlib import Path

readme = (Path(__file__).resolve().parent.parent / "README.md").read_text()
blocks = [textwrap.dedent(block) for block in re.findall(r"(?<=\n\n)(?:    .*\n|\n(?=    ))+", readme)]
(report,) = [block for block in blocks if block.startswith("Cut ")]
examples = "".join(block for block in blocks if not block.startswith(("Cut ", "even-shards FILE")))

# The first line builds the program, which has been done.
build, commands = examples.split("\n", 1)
assert build.startswith("stet build")
os.symlink(os.environ["PROGRAM"], "even-shards")

printed = subprocess.check_output(["sh", "-ec", commands], text=True)
assert printed.startswith(f"{report}same\n"), printed
assert printed.splitlines().count("same") == 2, printed
