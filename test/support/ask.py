"""Builds tests/ask.stet, and puts questions to it."""

import contextlib
import json
import subprocess
import tempfile


@contextlib.contextmanager
def built():
    with tempfile.TemporaryDirectory() as folder:
        program = f"{folder}/ask"
        subprocess.run(["stet", "build", "tests/ask.stet", "-o", program], check=True)
        yield program


def ask(program, questions, timeout=None):
    lines = "".join(json.dumps(question) + "\n" for question in questions)
    output = subprocess.run(
        [program], input=lines.encode(), stdout=subprocess.PIPE, timeout=timeout, check=True
    ).stdout
    answers = [json.loads(line) for line in output.splitlines()]
    assert len(answers) == len(questions)
    return answers
