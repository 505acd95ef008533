#!/usr/bin/env python3
"""Checks that long lists, and lists whose rules multiply out, are quick."""

import random
import string

from support.ask import NO_LIMIT, built, translate_list

ENDS = [("", "*"), ("!", "*x")]

rng = random.Random(1)


def words(count, size):
    return ["".join(rng.choices(string.ascii_lowercase, k=size)) for _ in range(count)]


def group(options):
    return "{" + ",".join(options) + "}"


with built() as program:
    lines = [line for n in range(1000) for line in [f"p{n}/**", f"!p{n}/build/**"]]
    answer = translate_list(program, lines, "path_glob", "sql_like", 5, max_patterns=NO_LIMIT)
    assert answer["is_exact"]
    assert answer["patterns"] == [f"p{n}/%" for n in range(1000)]
    assert answer["leave_out"] == [f"p{n}/build/%" for n in range(1000)]

    answer = translate_list(program, lines, "path_glob", "sql_like", 5)
    assert not answer["is_exact"] and len(answer["patterns"] + answer["leave_out"]) <= 16

    # The ceiling is for both kinds together, and the whole list's alternatives raise it.
    lines = ["a[0-9][0-9][0-9]/**", "!**/[0-9][0-9][0-9][0-9]x"]
    answer = translate_list(program, lines, "path_glob", "sql_like", 10, max_patterns=NO_LIMIT)
    assert answer["lost"] == ["exclusion"]
    assert (len(answer["patterns"]), len(answer["leave_out"])) == (1000, 9000)

    lines = [f"!a{n}" for n in range(6000)] + ["!" + group(f"b{n}" for n in range(6000))]
    answer = translate_list(program, lines, "path_glob", "sql_like", 10, max_patterns=NO_LIMIT)
    assert answer["is_exact"] and len(answer["leave_out"]) == 12_000

    lines.append("!c[0-9]")
    answer = translate_list(program, lines, "path_glob", "sql_like", 10, max_patterns=NO_LIMIT)
    assert answer["lost"] == ["exclusion"] and len(answer["leave_out"]) == 12_001

    # Each of these has thousands of spellings, and few of them can be sent whole.
    for shape, target in [("!%s/**", "sql_like"), ("!**/%s/**", "prefix"), ("!{*%s,1}", "sql_like")]:
        lines = [shape % word for word in words(1000, 11)]
        answer = translate_list(program, lines, "caseless_glob", target, 10, max_patterns=NO_LIMIT)
        assert answer["lost"] == ["exclusion"]

    # Each of these has 4,096 branches, which together would take gigabytes.
    lines = [f"{mark}p{n}/" + "{ab,cd}" * 12 + end for n in range(500) for mark, end in ENDS]
    answer = translate_list(program, lines, "groups", "sql_like", 10)
    assert "exclusion" in answer["lost"]

    # Each alternative of one large group isn't compared with all those of another.
    names = words(15_000, 6)
    lines = [group(names[:10_000]) + "/**", "!" + group(names[5000:]) + "/x/**"]
    answer = translate_list(program, lines, "path_glob", "sql_like", 10, max_patterns=NO_LIMIT)
    assert answer["is_exact"] and len(answer["leave_out"]) == 5000
