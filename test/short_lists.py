#!/usr/bin/env python3
"""Checks that a list of up to 100 bytes is quick, however its groups multiply."""

from support.ask import ask, built, translate_list

SECONDS = 3

with built() as program:

    def any_matches(patterns, dialect, text):
        common = {"source": dialect, "target": "prefix", "texts": [text]}
        answers = ask(program, [{"pattern": pattern, **common} for pattern in patterns])
        return any(answer["translated"]["matches"][0] for answer in answers)

    def finds(answer, target, text):
        is_found = any_matches(answer["patterns"], target, text)
        return is_found and not any_matches(answer["leave_out"], target, text)

    lines = ["**/{2000..2026}/{01..12}/{01..31}/**", "!**/{2000..2023}/{01..12}/{01..31}/**"]
    texts = ["a/2024/01/31/x", "a/2023/01/31/x"]
    answer = translate_list(program, lines, "path_glob", "sql_like", SECONDS, texts=texts)
    assert not answer["is_exact"] and answer["matches"] == [True, False]
    assert finds(answer, "sql_like", "a/2024/01/31/x") and not finds(answer, "sql_like", "a/b.txt")

    lines = ["logs/**", "!**/run-{1..100}/step-{1..100}/**", "**/run-{1..100}/step-{90..100}/**"]
    answer = translate_list(program, lines, "path_glob", "sql_like", SECONDS)
    assert finds(answer, "sql_like", "logs/a") and finds(answer, "sql_like", "logs/run-7/step-95/a")
    assert not finds(answer, "sql_like", "tmp/a")

    lines = ["**/run-{1..100}/step-{1..100}/**", "!**/run-{1..50}/step-{1..50}/**"]
    answer = translate_list(program, lines, "path_glob", "prefix", SECONDS, can_exclude=False)
    assert not answer["is_exact"] and answer["patterns"] == [""]

    lines = ["!**/run-{1..500}/**/step-{1..500}.log"]
    answer = translate_list(program, lines, "path_glob", "path_glob", SECONDS)
    assert finds(answer, "path_glob", "run-501/step-1.log")
    assert not finds(answer, "path_glob", "run-1/step-1.log")

    answer = translate_list(program, lines, "path_glob", "path_glob", SECONDS, max_patterns=33)
    assert answer["is_exact"]

    lines = ["!**/*{1..1000}*{1..1000}*"]
    answer = translate_list(program, lines, "path_glob", "path_glob", SECONDS, texts=["a/b7c8.txt"])
    assert finds(answer, "path_glob", "a/b7.txt") and answer["matches"] == [False]

    # A plain exclude is still sent after the comparing has been given up.
    lines = ["**/run-{1..100}/step-{1..100}/**", "!**/run-{1..50}/step-{1..50}/**", "!**/*.key"]
    answer = translate_list(program, lines, "path_glob", "sql_like", SECONDS)
    assert "%.key" in answer["leave_out"] and "exclusion" in answer["lost"]

    # With their other cases, these classes have so many ranges that they're slow to compare.
    some, others = "[\u0100-\u04e0]", "[!\u0100-\u04e0]"
    start = "**/{1..99}" + others + some
    lines = ["!" + start + "{1..99}" + others, start + "{1..50}[!a-\u04e0]" + others + "?"]
    assert "exclusion" in translate_list(program, lines, "unicode_glob", "stars", SECONDS)["lost"]
