#!/usr/bin/env python3
"""Checks the two SQLite dialects against SQLite itself, as sources and as targets."""

import itertools
import sqlite3
import sys

from support.ask import ask, built

QUERIES = {"sqlite_glob": "select ? glob ?", "sqlite_like": r"select ? like ? escape '\'"}
TEXTS = ["", *"!*,-./?[\\]^_`%aAbéÉ", "aa", "a]", "-]", "]a", "a/a", "%a", "é_"]

database = sqlite3.connect(":memory:")


def finds(dialect, pattern, text):
    return database.execute(QUERIES[dialect], (text, pattern)).fetchone() == (1,)


def words(alphabet, longest):
    for size in range(longest + 1):
        yield from map("".join, itertools.product(alphabet, repeat=size))


def mistakes(question, answer):
    pattern, source, target = question["pattern"], question["source"], question["target"]
    if "refused" in answer:
        # SQLite matches nothing with a pattern that's cut short. NOTES.md refuses backward ranges.
        if source in QUERIES and answer["refused"] != "backward_range":
            yield from (f"is refused, but finds {t!r}" for t in TEXTS if finds(source, pattern, t))
        return

    answer = answer["translated"]
    for text, is_wanted in zip(TEXTS, answer["matches"]):
        if source in QUERIES and finds(source, pattern, text) != is_wanted:
            yield f"isn't read as SQLite reads it, for {text!r}"

        is_found = any(finds(target, written, text) for written in answer["patterns"])
        if is_found != is_wanted and (is_wanted or answer["is_exact"]):
            yield f"becomes {answer['patterns']} in {target}, which is wrong for {text!r}"


patterns = [f"[{body}]" for body in words("]^-!a\\", 5)] + list(words("*?%_\\[]/aAé", 3))
questions = [
    {"pattern": pattern, "source": source, "target": target, "texts": TEXTS}
    for pattern in patterns
    for source in [*QUERIES, "stars", "path_glob"]
    for target in QUERIES
]

with built() as program:
    answers = ask(program, questions)

found = [
    f"{question['pattern']} in {question['source']} {mistake}"
    for question, answer in zip(questions, answers)
    for mistake in mistakes(question, answer)
]
if found:
    sys.exit("\n".join([f"{len(found)} mistakes, such as:", *found[:5]]))
