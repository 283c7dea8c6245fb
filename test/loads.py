"""Makes inputs of any size: events, a web log and word counts, and some unusual ones."""
import random

SITES = [f"{host}.{name}.{end}" for host, end in [("www", "com"), ("shop", "net"), ("news", "org"), ("m", "io")]
         for name in ["acme", "example", "globex", "initech", "umbrella"]]
SECTIONS = ["articles", "img", "items", "p", "search", "users"]
SYLLABLES = [start + vowel for start in ["", *"bcdfghklmnprstvw", "st", "th", "ch"] for vowel in "aeiou"]


def below(rng, limit):
    # Only random() is promised to stay the same in every version of Python.
    return int(rng.random() * limit)


def zipf(rng):
    """Returns a rank and a hash of it. Each of 22 powers of two is as likely as the next."""
    low = 1 << below(rng, 22)
    rank = low + below(rng, low)
    return rank, rank * 0x9E3779B97F4A7C15 % 2**64 >> 8


def event(rng, number):
    return f"u{zipf(rng)[1] % 10**10:010}\t{number}\t".ljust(59 + below(rng, 81), "x")


def web_line(rng, number):
    key = zipf(rng)[1]
    url = f"https://{SITES[key % 20]}/{SECTIONS[key // 20 % 6]}/{key >> 20:x}"
    return f"{1_700_000_000 + number // 50},10.0.{below(rng, 256)}.{below(rng, 256)},{url},GET,200,{below(rng, 50_000)},Mozilla/5.0"


def word(rng, _number):
    rank, key = zipf(rng)
    syllables = [SYLLABLES[key // 100**i % 100] for i in range(2 + rank.bit_length() // 6)]
    return f"{''.join(syllables)}\t{1 + below(rng, 20)}"


def in_order(rng, number):
    return f"{number // 3:012}\t{below(rng, 1000)}"


def drifting(rng, number):
    return f"{below(rng, 1_000_000) + number // 4:08}\t{number}"


def deep_path(rng, number):
    folders = [["a", "library", "a-rather-long-name-for-a-folder-to-have"][below(rng, 3)] for _ in range(below(rng, 16))]
    return f"/{'shared/' * 12}{'/'.join(folders)}\t{number}"


# Each load's maker of lines, and the options that choose its key.
LOADS = {
    "events": (event, []),
    "web": (web_line, ["-t", ",", "-k", "3"]),
    "words": (word, []),
    "in-order": (in_order, []),
    "drifting": (drifting, []),
    "paths": (deep_path, ["-k", "0"]),
}

CUTS = ["-n 64", "-n 256 -e 0.1"]


def write(name, path, size):
    rng, number = random.Random(1), 0
    with open(path, "w") as file:
        while size > 0:
            size -= file.write(LOADS[name][0](rng, number) + "\n")
            number += 1
