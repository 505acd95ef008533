#!/usr/bin/env python3
"""Checks that the stack which a pattern needs doesn't grow with its length."""

from support.ask import ask, built

# There are more pieces than the stack has room for calls, and an end can cancel or absorb them all.
COUNT = 700_000
PIECES = ["a", "?", "*?", "{,a}", "**/"]
ENDS = ["*", "[/]"]

with built() as program:
    for piece in PIECES:
        for end in ENDS:
            print(f"{piece} repeated, and then {end}", flush=True)
            pattern = piece * COUNT + end
            [answer] = ask(
                program, [{"pattern": pattern, "source": "path_glob", "target": "sqlite_glob"}]
            )
            assert "translated" in answer
