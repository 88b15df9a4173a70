#!/usr/bin/env python3
"""Times builds of the program on a novel, taking turns, and checks that they agree.

Each command runs with the built-in training text, and again trained on the book.

usage: load.py NOVEL BOOK PROGRAM...
"""
import statistics
import subprocess
import sys
import tempfile
import time
from pathlib import Path

ROUNDS = 9

novel, book, *programs = [str(Path(name).resolve()) for name in sys.argv[1:]]


def run(command, output):
    """Returns the milliseconds that the command took, and its peak memory in MB."""
    # A child of Python would be charged for Python's memory, so GNU time measures it.
    measured = ["/usr/bin/time", "-f", "%M", *command]
    with open(output, "wb") as file:
        start = time.perf_counter()
        done = subprocess.run(measured, stdout=file, stderr=subprocess.PIPE, check=True)
        return 1000 * (time.perf_counter() - start), int(done.stderr.split()[-1]) / 1024


with tempfile.TemporaryDirectory() as folder:
    steps = {
        "pack": [novel, "-o", "-"],
        "unpack": [f"{folder}/pack"],
        "ranks": [novel],
        "rebuild": [f"{folder}/ranks"],
    }

    results = {program: {} for program in programs}
    expected = {}
    for _ in range(ROUNDS):
        for program in programs:
            for training in [(), ("--train", book)]:
                for step, arguments in steps.items():
                    output = Path(folder, step)
                    result = run([program, step, *arguments, *training], output)
                    results[program].setdefault((step, training), []).append(result)
                    written = output.read_bytes()
                    assert expected.setdefault((step, training), written) == written, (program, step)

for program, by_step in results.items():
    times = {key: statistics.median(ms for ms, _ in runs) for key, runs in by_step.items()}
    peak = max(mb for runs in by_step.values() for _, mb in runs)
    each = ", ".join(f"{step} {ms:.0f}" for (step, _), ms in times.items())
    print(f"{Path(program).name}: {sum(times.values()):.0f} ms, {peak:.1f} MB ({each})")
