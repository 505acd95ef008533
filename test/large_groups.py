#!/usr/bin/env python3
"""Checks that no stage compares each alternative of a large group with all the others."""

import random
import string

from support.ask import ask, built

# Each takes a second or two, and would take over half a minute if it compared every pair.
COUNT = 20_000
SECONDS = 20
SHAPES = ["%s", "*.%s", "*%s*", "src/**/%s/*.c"]

rng = random.Random(1)
words = ["".join(rng.choices(string.ascii_lowercase, k=6)) for _ in range(COUNT)]

with built() as program:
    for shape in SHAPES:
        pattern = "{" + ",".join(shape % word for word in words) + "}"
        for source in ["path_glob", "caseless_glob"]:
            for target in ["stars", "prefix", "substring"]:
                print(f"{shape} from {source} to {target}", flush=True)
                question = {"pattern": pattern, "source": source, "target": target}
                [answer] = ask(program, [question], timeout=SECONDS)
                assert "translated" in answer

    # Looking for the end of the group from each globstar is quick, so it takes more to show.
    print("globstars that end their alternatives", flush=True)
    pattern = "{" + ",".join(f"{number}/**" for number in range(5 * COUNT)) + "}"
    question = {"pattern": pattern, "source": "path_glob", "target": "prefix"}
    [answer] = ask(program, [question], timeout=SECONDS)
    assert "translated" in answer
