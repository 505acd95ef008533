#!/usr/bin/env python3
"""Checks that any list of up to 100 bytes is quick, and that this costs quick ones no exactness."""

import random

from support.ask import built, translate

COUNT = 60
SECONDS = 6
SOURCES = ["path_glob", "path_glob", "caseless_glob", "loose_glob"]
TARGETS = ["path_glob", "flat_glob", "groupless_glob", "groups", "sql_like", "sqlite_glob", "prefix"]

# Each of these multiplies a rule's branches or its spellings, or hides how it starts and ends.
RANGES = ["{1..12}", "{01..31}", "{1..100}", "{000..255}", "{1..1000}"]
OTHERS = ["*", "*", "/", "/**/", "?", "a", "[0-9]", "[\u0100-\u04e0]", "{,a}", "{*a*,b}", "{*,a/}"]

rng = random.Random(1)


def some_list():
    """Rules that are much alike overlap the most."""
    count = rng.choice([1, 2, 2, 3])
    pieces = [rng.choice(rng.choice([RANGES, OTHERS])) for _ in range(12 // count)]
    lines = []
    for _ in range(count):
        pieces[rng.randrange(len(pieces))] = rng.choice(RANGES)
        start = rng.choice(["", "!", "!"]) + rng.choice(["**/", "**/", "*", ""])
        lines.append(start + "".join(pieces) + rng.choice(["/**", "*", ""]))
    text = "\n".join(lines)
    hides_globstar = "}**" in text or "**{" in text
    return text if len(text.encode()) <= 100 and not hides_globstar else some_list()


with built() as program:
    for _ in range(COUNT):
        source, target = rng.choice(SOURCES), rng.choice(TARGETS)
        translate(program, some_list(), source, target, SECONDS, is_list=True)

    # These need much comparing to be exact, and have always been done in about a second.
    for text, target, max_patterns in [
        ("**/r{1..40}/s{1..40}/**\n!**/r{1..40}/s{2..40}/**", "path_glob", 16),
        ("**/*{1..30}-{1..70}*\n!**/*{2..30}-{1..70}*", "path_glob", 16),
        ("*{1..999}/{1..2}*\n!*{1..999}/{2..2}*", "path_glob", 16),
        ("l/**\n!**/r{2..300}/**/s{1..3}.log\n**/r{1..300}/**/s{1..3}.log", "path_glob", 16),
        ("!**/r{1..40}/s{1..40}/**\n!**/r{2..40}/s{2..40}/**", "groups", 40),
    ]:
        limits = {"is_list": True, "max_patterns": max_patterns}
        assert translate(program, text, "path_glob", target, SECONDS, **limits)["is_exact"]
