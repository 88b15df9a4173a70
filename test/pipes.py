#!/usr/bin/env python3
"""Checks that a command is refused exactly when it would read a pipe twice."""
import itertools
import os
import subprocess
import tempfile
from pathlib import Path

PROGRAM = os.environ["PROGRAM"]

# This is a passage, a training text, a list of ranks and a game's keys.
TEXT = b"1 2 3\n"

STANDARD_INPUT = ["/dev/stdin", "/dev/fd/0", "link"]
COMMANDS = [["play"], ["pack", "-o", "saved"], ["unpack"], ["ranks"], ["rebuild"]]


def run(command, given, training, is_piped):
    """Returns the exit code, the output, the message and whatever was saved."""
    with tempfile.TemporaryDirectory(dir=".") as name:
        folder = Path(name)
        (folder / "text").write_bytes(TEXT)
        (folder / "link").symlink_to("/dev/stdin")
        arguments = [PROGRAM, *command, given] + (["-t", training] if training else [])
        with open(folder / "text") as file:
            source = {"input": TEXT} if is_piped else {"stdin": file}
            done = subprocess.run(arguments, cwd=folder, capture_output=True, timeout=30, **source)

        saved = [each.read_bytes() for each in folder.iterdir() if each.name not in ("text", "link")]
        return done.returncode, done.stdout, done.stderr, saved


def is_right(command, given, training, is_piped):
    code, output, message, saved = run(command, given, training, is_piped)
    readers = (given != "text") + (training in STANDARD_INPUT) + (command == ["play"])
    if is_piped and readers > 1:
        is_one_message = b"standard input" in message and message.count(b"\n") == 1
        return (code, output, saved) == (2, b"", []) and is_one_message

    # Otherwise it does what it would with ordinary files. `unpack` finds that this one isn't packed.
    _, usual_output, _, usual_saved = run(command, "text", training and "text", is_piped=False)
    return (code, output, saved) == (int(command == ["unpack"]), usual_output, usual_saved)


cases = [
    (command, given, training, is_piped)
    for command, given, training, is_piped in itertools.product(
        COMMANDS, ["text", "-", *STANDARD_INPUT], [None, "text", *STANDARD_INPUT], [True, False]
    )
    if (command, given) != (["play"], "-")
]

wrong = [str(case) for case in cases if not is_right(*case)]
assert not wrong, f"{len(wrong)} of {len(cases)} went wrong:\n" + "\n".join(wrong)

# A named pipe is the same, and two different pipes are fine.
for script, expected in [
    ('mkfifo named; echo a > named & "$PROGRAM" ranks - -t named < named', 2),
    ('echo a | { echo b | "$PROGRAM" ranks - -t /dev/fd/3; } 3<&0', 0),
    # A game counts as one more reader.
    ('echo a > text; echo a | "$PROGRAM" play text --save game', 0),
    ('cat game | "$PROGRAM" play text --save /dev/stdin', 2),
    ('cat game | "$PROGRAM" class text game /dev/stdin', 0),
    ('cat text | "$PROGRAM" class /dev/stdin game', 0),
    ('cat game | "$PROGRAM" class text /dev/fd/0 /dev/stdin', 2),
    ('cat text | "$PROGRAM" class /dev/stdin game /dev/fd/0', 2),
    ('cat text | "$PROGRAM" class text /dev/stdin -t /dev/stdin', 2),
    ('cat text | "$PROGRAM" class /dev/stdin game -t /dev/stdin', 2),
    ('"$PROGRAM" class text /dev/fd/0 /dev/stdin < game', 0),
]:
    code = subprocess.run(script, shell=True, capture_output=True, timeout=30).returncode
    assert code == expected, (script, code)

# So is a pipe that isn't on standard input, for any two inputs and under any two names. Nobody
# writes to the named one, so a command that opened it would hang.
Path("named_link").symlink_to("named")
for arguments, names in itertools.product(
    [
        *(" ".join(command) + " {} -t {}" for command in COMMANDS),
        "play {} --save {}",
        "play text -t {} --save {}",
        "class {} {}",
        "class {} game -t {}",
        "class text {} game {}",
        "class text {} -t {}",
    ],
    [("/dev/fd/3",) * 2, ("/dev/fd/3", "/dev/fd/4"), ("named",) * 2, ("./named", "named_link")],
):
    script = f'echo 1 | timeout 30 "$PROGRAM" {arguments.format(*names)} 3<&0 4<&0 < /dev/null'
    done = subprocess.run(script, shell=True, capture_output=True)
    assert (done.returncode, done.stdout) == (2, b""), (script, done)
    assert b"is a pipe, so" in done.stderr and not Path("saved").exists(), (script, done)
