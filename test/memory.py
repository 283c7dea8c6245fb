#!/usr/bin/env python3
"""Checks that the built program, $PROGRAM, takes far less memory than the file that it cuts."""
import itertools

from peaks import FILE_BYTES, MB, check, number, rng, short_lines, write, write_with_huge_lines

write(lambda: "\n".join(rng.sample(short_lines, 1000)))
check("short keys", "-n 256 -e 0", 30 * MB, checks_order=False)

# Without --memory, these shards' buffers would take 64 MB.
check("short keys", "-n 2000 --samples 2 --memory 2M", 30 * MB, checks_order=False)

write(lambda: "x" * 100_000 + str(number()))
check("a long common start", "-n 256", 40 * MB)
check("a long common start", "-n 2000 --memory 2M", 40 * MB)

write(lambda: f"{rng.randrange(250):03}" + "x" * 100_000 + str(number()))
check("many long common starts", "-n 256", 40 * MB)

write(lambda: "x" * 4000 + rng.randbytes(48_000).hex())
check("long keys that part early", "-n 256", 40 * MB)

# Memory may grow by three times the longest line, wherever that is and whichever field is long.
# The sizes are on both sides of a power of two, where anything that doubles is at its worst.
PLACES = {"first": [0], "last": [FILE_BYTES], "in the middle": [80 * MB], "three times": [50 * MB] * 3}
for start, size, place in itertools.product(["5\t", "5"], [33 * MB, 34 * MB], PLACES):
    write_with_huge_lines(start, size, PLACES[place])
    check(f"{start!r} and {size // MB} MB more, {place}", "-e 0", 3 * size, checks_order=False)
