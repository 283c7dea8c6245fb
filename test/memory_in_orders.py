#!/usr/bin/env python3
"""Holds numeric, reversed and several fields to the limits that memory.py sets for a plain one."""
from peaks import MB, check, number, rng, short_lines, write, write_with_huge_lines

# Lines with no tab sort as they do by default, but each has a sort key of three times its size.
SAME_ORDER = "-k 2nr -k 1 -k 1r -k 0"

write(lambda: "\n".join(rng.sample(short_lines, 1000)))
check("short keys", "-n 256 -e 0 -k 1nr -k 2", 30 * MB, checks_order=False)

write(lambda: "x" * 100_000 + str(number()))
check("a long common start", f"-n 256 {SAME_ORDER}", 40 * MB)

write(lambda: f"{rng.randrange(250):03}" + "x" * 100_000 + str(number()))
check("many long common starts", f"-n 256 -k 1n {SAME_ORDER}", 40 * MB)

write(lambda: "x" * 4000 + rng.randbytes(48_000).hex())
check("long keys that part early", f"-n 256 {SAME_ORDER}", 40 * MB)

write(lambda: "-" + "7" * 100_000 + f"{number():06}")
check("long numbers", "-n 256 -k 1nr", 40 * MB)

for start in ["5\t", "5"]:
    write_with_huge_lines(start, 34 * MB, [50 * MB] * 3)
    check(f"{start!r} and 34 MB more", "-e 0 -k 0r -k 0 -k 1 -k 2", 3 * 34 * MB, checks_order=False)
