#!/usr/bin/env python3
"""Checks that large limits don't make a short pattern slow."""

from support.ask import built, translate

PHRASE = "%quarterly report for the northern region%"

with built() as program:
    answer = translate(program, PHRASE, "sqlite_like", "sql_like", 5, max_patterns=10_000)
    assert answer["lost"] == ["letter_case"] and len(answer["patterns"]) == 2**13

    # Each of these becomes thousands of patterns that have much in common. They take a second or
    # two, and would take far longer if any stage compared every pair.
    for piece in ["a", "a?", "[01]", "[01]-", "[01]*", "{a?,?b}"]:
        for target in ["sql_like", "substring"]:
            pattern = "**/*" + piece * 15 + "*/**"
            translate(program, pattern, "caseless_glob", target, 10, max_patterns=10_000)
