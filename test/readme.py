#!/usr/bin/env python3
"""Runs the example in README.md, and checks that each command prints just what's shown there."""
import os
import re
import subprocess
from pathlib import Path

page = (Path(__file__).parent.parent / "README.md").read_text()
session = "".join(re.findall(r"^```console\n(.*?)^```$", page, re.DOTALL | re.MULTILINE))
steps = re.split(r"^\$ ", session, flags=re.MULTILINE)[1:]
assert steps, "README.md has no example"

Path("nextletter").symlink_to(os.environ["PROGRAM"])
env = {**os.environ, "PATH": f"{Path.cwd()}:{os.environ['PATH']}"}
for step in steps:
    command, shown = step.split("\n", 1)
    printed = subprocess.check_output(
        command, shell=True, env=env, stderr=subprocess.STDOUT, text=True, timeout=30
    )
    assert printed == shown, f"{command}\nprinted:\n{printed}"
