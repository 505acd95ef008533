#!/usr/bin/env python3
"""Checks that a 10 KB filter is cheap, however many characters its classes have."""

from support.ask import built, translate

CLASS = "[\u0100-\u04e0]"

with built() as program:
    answer = translate(program, CLASS * 1400, "path_glob", "groups", 2)
    assert answer["lost"] and set(answer["lost"]) <= {"class", "length"}
    assert translate(program, CLASS, "path_glob", "groups", 2)["is_exact"]

    # Wherever the classes are, and whether or not spelling each one out would succeed.
    classes = [f"[{chr(0x100 + at)}-{chr(0x4E0 + at)}]" for at in range(1000)]
    shapes = [
        "".join(classes),
        "*".join(classes),
        "{" + ",".join(f"{each}x" for each in classes) + "}",
        "".join(f"{{{each}x,y}}" for each in classes[:800]),
        "[0-~]" * 2000,
    ]
    for pattern in shapes:
        for source in ["path_glob", "caseless_glob"]:
            for limits in [{}, {"max_length": 900}]:
                assert not translate(program, pattern, source, "groups", 4, **limits)["is_exact"]

    # Classes that the limits have room for are all spelled out.
    assert translate(program, CLASS * 100, "path_glob", "groups", 4, max_length=300_000)["is_exact"]

    # A large limit mustn't bring the cost back, where no number of patterns would do.
    for target in ["groups", "sql_like"]:
        answer = translate(program, CLASS * 300, "path_glob", target, 10, max_patterns=10_000)
        assert answer["lost"] == ["class"]
