#!/usr/bin/env python3
"""Checks that a 10 KB filter is cheap, however many characters its classes have."""

from support.ask import built, translate

CLASS = "[\u0100-\u04e0]"

with built() as program:
    answer = translate(program, CLASS * 1400, "path_glob", "groups", 2)
    assert answer["lost"] and set(answer["lost"]) <= {"class", "length"}
    assert translate(program, CLASS, "path_glob", "groups", 2)["is_exact"]
