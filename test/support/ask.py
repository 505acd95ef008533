"""Builds tests/ask.stet, and puts questions to it."""

import contextlib
import json
import resource
import subprocess
import tempfile

NO_LIMIT = 1_000_000_000


@contextlib.contextmanager
def built():
    with tempfile.TemporaryDirectory() as folder:
        program = f"{folder}/ask"
        subprocess.run(["stet", "build", "tests/ask.stet", "-o", program], check=True)
        yield program


def ask(program, questions, timeout=None):
    lines = "".join(json.dumps(question) + "\n" for question in questions)
    output = subprocess.run(
        [program], input=lines.encode(), stdout=subprocess.PIPE, timeout=timeout, check=True
    ).stdout
    answers = [json.loads(line) for line in output.splitlines()]
    assert len(answers) == len(questions)
    return answers


def translate(program, pattern, source, target, seconds, **limits):
    """Fails unless the translation takes less than this much of the processor's time."""
    print(f"{pattern[:50]} from {source} to {target} {limits}", flush=True)
    question = {"pattern": pattern, "source": source, "target": target, **limits}
    before = resource.getrusage(resource.RUSAGE_CHILDREN)
    [answer] = ask(program, [question], timeout=4 * seconds + 2)
    after = resource.getrusage(resource.RUSAGE_CHILDREN)
    spent = after.ru_utime + after.ru_stime - before.ru_utime - before.ru_stime
    assert spent < seconds, f"took {spent:.1f} s"
    return answer["translated"]


def translate_list(program, lines, source, target, seconds, **limits):
    return translate(program, "\n".join(lines), source, target, seconds, is_list=True, **limits)
