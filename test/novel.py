#!/usr/bin/env python3
"""Runs the built program, $PROGRAM, on a novel's worth of text, and on the worst text there is."""
import os
import random
import subprocess
from pathlib import Path

# Each run takes a second or two at most, so this only catches one that has become far slower.
TIME_LIMIT = 30


def run(*arguments, given=b""):
    command = [os.environ["PROGRAM"], *arguments]
    return subprocess.run(
        command, input=given, stdout=subprocess.PIPE, check=True, timeout=TIME_LIMIT
    ).stdout


def check_round_trips(passage):
    """Returns the size of the packed file."""
    packed = run("pack", "-", "-o", "-", given=passage)
    assert run("unpack", "-", given=packed) == passage
    assert run("rebuild", "-", given=run("ranks", "-", given=passage)) == passage
    return len(packed)


rng = random.Random(1)

# English words in a random order, and about as many as War and Peace has.
words = (Path(__file__).parent.parent / "src/training.txt").read_text().split()
lines = (" ".join(rng.choices(words, k=12)) for _ in range(52_000))
novel = "\r\n".join(lines).replace("'", "’").encode()
assert len(novel) > 3_000_000
assert check_round_trips(novel) < len(novel) * 0.35

# A student who knows the novel by heart plays all of it.
Path("novel").write_bytes(novel)
report = run("play", "novel", given=novel)
assert b"You win!" in report and report.endswith(novel + b"\n")

# The report's ranks come from the plain guesser. This is where the fast one meets real threads, real
# vectors and full tables.
assert b":\n" + run("ranks", "novel") + b"\nThey pack into" in report

# Every character once, so that no guess from a context is ever right.
everything = [chr(code) for code in range(0x110000) if not 0xD800 <= code <= 0xDFFF]
rng.shuffle(everything)
check_round_trips("".join(everything).encode())

assert check_round_trips(b"a" * 3_000_000) < 30_000
