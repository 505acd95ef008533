#!/usr/bin/env python3
"""Checks that large limits don't make a short pattern slow."""

from support.ask import NO_LIMIT, built, translate

PHRASE = "%quarterly report for the northern region%"

with built() as program:
    answer = translate(program, PHRASE, "sqlite_like", "sql_like", 5, max_patterns=10_000)
    assert answer["lost"] == ["letter_case"] and len(answer["patterns"]) == 2**13

    # Each of these becomes thousands of patterns that have much in common. They take a second or
    # two, and would take far longer if any stage compared every pair.
    for piece in ["a", "a?", "[01]", "[01]-", "[01]*", "{a?,?b}"]:
        for target in ["sql_like", "substring"]:
            pattern = "**/*" + piece * 15 + "*/**"
            translate(program, pattern, "caseless_glob", target, 10, max_patterns=10_000)

    for limit in [10_000, 100_000, NO_LIMIT]:
        answer = translate(program, "[0-9]" * 10, "path_glob", "sql_like", 5, max_patterns=limit)
        assert answer["lost"] == ["class"]
        assert answer["patterns"] == [f"{number:04}______" for number in range(10_000)]

    answer = translate(program, PHRASE, "sqlite_like", "sql_like", 5, max_patterns=NO_LIMIT)
    assert answer["lost"] == ["letter_case"] and len(answer["patterns"]) == 2**13

    # Alternatives that were typed raise the ceiling to their number.
    names = [f"n{number}" for number in range(20_000)]
    group = "{" + ",".join(names) + "}"
    answer = translate(program, group, "path_glob", "literal", 10, max_patterns=NO_LIMIT)
    assert answer["is_exact"] and answer["patterns"] == names

    answer = translate(program, group + "{x,y}", "path_glob", "sql_like", 10, max_patterns=NO_LIMIT)
    assert answer["lost"] == ["class"] and answer["patterns"] == [f"{name}_" for name in names]

    cases = [("sql_like", "max_patterns", "_.c"), ("groups", "max_length", "?.c")]
    for target, limit, wider in cases:
        answer = translate(program, "?.c", "path_glob", target, 0.1, **{limit: NO_LIMIT})
        assert answer["lost"] == ["separator"] and answer["patterns"] == [wider]

    # Respelling a row of groups whose stars meet mustn't copy the row for each of them.
    for group in ["{,/**}", "{,a/}", "{*a*,b}", "{*,a/}*x"]:
        pattern = "*" + group * 3000 + "*"
        answer = translate(program, pattern, "loose_glob", "loose_glob", 1, max_length=NO_LIMIT)
        assert answer["is_exact"]
