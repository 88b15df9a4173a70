#!/usr/bin/env python3
"""Runs the built program, $PROGRAM, on a novel's worth of text, and on the worst text there is."""
import os
import random
import shutil
import subprocess
from concurrent.futures import ThreadPoolExecutor
from pathlib import Path

# Each run takes a second or two at most, so this only catches one that has become far slower.
TIME_LIMIT = 30


def run(*arguments, given=b""):
    command = [os.environ["PROGRAM"], *arguments]
    return subprocess.run(
        command, input=given, stdout=subprocess.PIPE, check=True, timeout=TIME_LIMIT
    ).stdout


def check_round_trips(passage):
    """Returns the size of the packed file."""
    packed = run("pack", "-", "-o", "-", given=passage)
    assert run("unpack", "-", given=packed) == passage
    assert run("rebuild", "-", given=run("ranks", "-", given=passage)) == passage
    return len(packed)


def count_instructions(arguments):
    """On one core, no thread waits for another, so the count doesn't depend on the machine's load."""
    counts = Path("-".join(arguments) + ".counts")
    valgrind = ["valgrind", "--tool=cachegrind", "--cache-sim=no", f"--cachegrind-out-file={counts}"]
    subprocess.run(
        [*valgrind, os.environ["PROGRAM"], *arguments],
        env={**os.environ, "STET_CORES": "1"},
        capture_output=True,
        check=True,
    )
    return int(counts.read_text().split("summary:")[1])


def work_for(name, passage):
    """Returns how many instructions each command takes for this passage."""
    Path(name).write_bytes(passage)
    Path(f"{name}.nl").write_bytes(run("pack", name, "-o", "-"))
    Path(f"{name}.ranks").write_bytes(run("ranks", name))
    commands = [
        ["pack", name, "-o", "-"],
        ["unpack", f"{name}.nl"],
        ["ranks", name],
        ["rebuild", f"{name}.ranks"],
    ]
    with ThreadPoolExecutor() as pool:
        counts = pool.map(count_instructions, commands)
        return {command[0]: count for command, count in zip(commands, counts)}


rng = random.Random(1)

# English words in a random order, and about as many as War and Peace has.
words = (Path(__file__).parent.parent / "src/training.txt").read_text().split()
lines = (" ".join(rng.choices(words, k=12)) for _ in range(52_000))
novel = "\r\n".join(lines).replace("'", "’").encode()
assert len(novel) > 3_000_000
assert check_round_trips(novel) < len(novel) * 0.35

# A student who knows the novel by heart plays all of it.
Path("novel").write_bytes(novel)
report = run("play", "novel", given=novel)
assert b"You win!" in report and report.endswith(novel + b"\n")

# The report's ranks come from the plain guesser. This is where the fast one meets real threads, real
# vectors and full tables.
assert b":\n" + run("ranks", "novel") + b"\nThey pack into" in report

# That student stops halfway, and carries on.
half = novel.index(b" the ", len(novel) // 2)
run("play", "novel", "--save", "ann.game", given=novel[:half])
assert run("play", "novel", "--save", "ann.game", given=novel[half:]) == report
won, lost = report.split(b"\nLetters won")[1].split(maxsplit=2)[:2]
standing = run("class", "novel", "ann.game").split(b"\n    1  ann")[1]
assert standing.split()[:3] == [b"won", won, lost]

# Another is given all but the last word. The ranks and the rebuilt text still have the whole novel.
*opening, last_word = novel.split()
late = run("play", "novel", "--given", str(len(opening)), "--save", "ben.game", given=last_word)
assert late.split(b"The program's ranks")[1] == report.split(b"The program's ranks")[1]
assert late.split(b"\nRight first time")[1].split()[0] == b"%d" % len(last_word.decode())
both = run("class", "novel", "ben.game", "ann.game")
assert both.count(b"  won  ") == 2
assert b"places count only the last %d letters." % len(last_word.decode()) in both

# Forty games of 2,000 characters, trained on the novel.
Path("lesson").write_text(" ".join(words)[:2000])
run("play", "lesson", "-t", "novel", "--save", "game", given=b"\t" * 2000)
forty = [str(shutil.copy("game", str(number))) for number in range(40)]
assert run("class", "lesson", "-t", "novel", *forty).count(b"  lost  ") == 40

# Every character once, so that no guess from a context is ever right.
everything = [chr(code) for code in range(0x110000) if not 0xD800 <= code <= 0xDFFF]
rng.shuffle(everything)
check_round_trips("".join(everything).encode())

assert check_round_trips(b"a" * 3_000_000) < 30_000

# More different characters than there are ids for hand the novel to the plain guesser. The fast one
# needs 0.4 to 0.5 of its instructions.
if shutil.which("valgrind"):
    too_varied = "".join(chr(0x4E00 + at) for at in range(3967)).encode()
    fast, plain = work_for("fast", novel), work_for("plain", too_varied + novel)
    shares = {command: round(fast[command] / plain[command], 2) for command in fast}
    assert max(shares.values()) < 0.7, f"shares of the plain guesser's work: {shares}"

    # A class only trains the guesser once, however many games it has.
    few, many = (count_instructions(["class", "lesson", "-t", "novel", *forty[:n]]) for n in (1, 40))
    assert many < 1.5 * few, f"one game takes {few} instructions, and forty take {many}"
else:
    Path(os.environ["SKIP_FILE"]).write_text("the rest passed, but counting work needs valgrind")
