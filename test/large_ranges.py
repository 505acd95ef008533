#!/usr/bin/env python3
"""Checks that the largest ranges are quick, and count as one alternative each for the ceiling."""

from support.ask import NO_LIMIT, built, translate

LONGEST = "{999999999999999000..999999999999999999}"

with built() as program:
    for pattern in ["{1..1000}" * 100, LONGEST * 25]:
        for target in ["prefix", "sql_like", "path_glob"]:
            answer = translate(program, pattern, "path_glob", target, 10)
            assert not answer["is_exact"] and len(answer["patterns"]) <= 16

    def without_limit(text, **more):
        return translate(program, text, "path_glob", "sql_like", 10, max_patterns=NO_LIMIT, **more)

    ranges = [f"{n}000..{n}999" for n in range(10, 21)]
    numbers = [str(number) for number in range(10_000, 21_000)]
    for divider, is_list in [(",", False), ("}\n{", True)]:
        answer = without_limit("{" + divider.join(ranges[:10]) + "}", is_list=is_list)
        assert answer["is_exact"] and answer["patterns"] == numbers[:10_000]

        answer = without_limit("{" + divider.join(ranges) + "}", is_list=is_list)
        assert not answer["is_exact"] and len(answer["patterns"]) <= 10_000

    # 10,000 numbers and a range are 10,001 alternatives.
    typed = "{" + ",".join(numbers[:10_000])
    assert len(without_limit(typed + ",50..50}")["patterns"]) == 10_001
    assert len(without_limit(typed + ",50..51}")["patterns"]) <= 10_001

    answer = without_limit("a/{1..1000}/**\n!a/{2..999}/**", is_list=True)
    assert answer["is_exact"] and answer["patterns"] == ["a/1/%", "a/1000/%"]
