#!/usr/bin/env python3
"""Checks that `pack` refuses an output exactly when it's an input, however each of them is named."""
import itertools
import subprocess
import tempfile
from pathlib import Path

TEXT = b"A title\nThe cat sat.\n"

# Each of these reads the file `text`, as the passage or as the training text.
COMMANDS = [
    '"$PROGRAM" pack text -o {}',
    '"$PROGRAM" pack soft_link -o {}',
    '"$PROGRAM" pack - -o {} < text',
    '"$PROGRAM" pack - -o {} <> text',
    '(read title; "$PROGRAM" pack - -o {}) < text',
    '"$PROGRAM" pack /dev/stdin -o {} < text',
    '"$PROGRAM" pack - -t text -o {} < /dev/null',
    '"$PROGRAM" pack /dev/null -t /dev/stdin -o {} < text',
]
SAME_FILE = ["text", "./text", "soft_link", "hard_link"]
ELSEWHERE = ["copy", "new", "-", "/dev/null"]


def run(command):
    """Returns the exit code, and whether the file is as it was under each of its names."""
    with tempfile.TemporaryDirectory(dir=".") as name:
        folder = Path(name)
        (folder / "text").write_bytes(TEXT)
        (folder / "copy").write_bytes(TEXT)
        (folder / "soft_link").symlink_to("text")
        (folder / "hard_link").hardlink_to(folder / "text")
        done = subprocess.run(command, shell=True, cwd=folder, capture_output=True, timeout=30)
        return done.returncode, all((folder / each).read_bytes() == TEXT for each in SAME_FILE)


expected = {
    command.format(out): 1 if out in SAME_FILE else 0
    for command, out in itertools.product(COMMANDS, SAME_FILE + ELSEWHERE)
}

# Writing to a device, such as the terminal that the passage was typed at, replaces nothing.
expected['"$PROGRAM" pack - -o /dev/null < /dev/null'] = 0

wrong = [command for command, code in expected.items() if run(command) != (code, True)]
assert not wrong, f"{len(wrong)} of {len(expected)} went wrong:\n" + "\n".join(wrong)
