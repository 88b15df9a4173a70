#!/usr/bin/env python3
"""Checks that `pack` replaces neither an input nor another passage, however each is named."""
import itertools
import subprocess
import tempfile
from pathlib import Path

TEXT = b"A title\nThe cat sat.\n"

# Each of these reads the file `text`, as the passage or as the training text.
COMMANDS = [
    '"$PROGRAM" pack text -o {}',
    '"$PROGRAM" pack soft_link -o {}',
    '"$PROGRAM" pack - -o {} < text',
    '"$PROGRAM" pack - -o {} <> text',
    '(read title; "$PROGRAM" pack - -o {}) < text',
    '"$PROGRAM" pack /dev/stdin -o {} < text',
    '"$PROGRAM" pack - -t text -o {} < /dev/null',
    '"$PROGRAM" pack /dev/null -t /dev/stdin -o {} < text',
]
SAME_FILE = ["text", "./text", "soft_link", "hard_link"]
OTHER_PASSAGE = ["copy", "copy_link"]
KEPT = SAME_FILE + OTHER_PASSAGE
ELSEWHERE = ["empty", "packed", "new", "-", "/dev/null", "/dev/stdout"]


def run(command):
    """Returns the exit code, and whether the passages are as they were under each of their names."""
    with tempfile.TemporaryDirectory(dir=".") as name:
        folder = Path(name)
        (folder / "text").write_bytes(TEXT)
        (folder / "copy").write_bytes(TEXT)
        (folder / "copy_link").symlink_to("copy")
        (folder / "empty").touch()
        (folder / "packed").write_bytes(b"\x89NL")
        (folder / "soft_link").symlink_to("text")
        (folder / "hard_link").hardlink_to(folder / "text")
        done = subprocess.run(command, shell=True, cwd=folder, capture_output=True, timeout=30)
        return done.returncode, all((folder / each).read_bytes() == TEXT for each in KEPT)


expected = {
    command.format(out): 1 if out in KEPT else 0
    for command, out in itertools.product(COMMANDS, KEPT + ELSEWHERE)
}

# Writing to a device, such as the terminal that the passage was typed at, replaces nothing.
expected['"$PROGRAM" pack - -o /dev/null < /dev/null'] = 0

# Nor does adding to a file through a standard stream, but naming that file would.
for out in ["- >>", "/dev/stdout >>", "/dev/fd/1 >>", "stream >>", "/dev/stderr 2>>"]:
    expected[f'ln -s /dev/stdout stream; echo a > log; "$PROGRAM" pack text -o {out} log'] = 0
for out in OTHER_PASSAGE:
    expected[f'"$PROGRAM" pack text -o {out} >> copy'] = 1

wrong = [command for command, code in expected.items() if run(command) != (code, True)]
assert not wrong, f"{len(wrong)} of {len(expected)} went wrong:\n" + "\n".join(wrong)
