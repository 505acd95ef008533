#!/usr/bin/env python3
"""Checks that large limits don't make a short pattern slow."""

from support.ask import built, translate

PHRASE = "%quarterly report for the northern region%"

with built() as program:
    answer = translate(program, PHRASE, "sqlite_like", "sql_like", 5, max_patterns=10_000)
    assert answer["lost"] == ["letter_case"] and len(answer["patterns"]) == 2**13
