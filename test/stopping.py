#!/usr/bin/env python3
"""Stops a saved game in each way, on a real terminal and on a pipe, and then carries on with it."""
import fcntl
import os
import pty
import signal
import struct
import subprocess
import termios
import time
from pathlib import Path

PLAY = [os.environ["PROGRAM"], "play", "lesson"]
SAVED = [*PLAY, "--save", "game"]
SIGNALS = [signal.SIGINT, signal.SIGTERM, signal.SIGHUP]
OTHER_SIGNALS = [signal.SIGUSR1, signal.SIGALRM]
FIRST_KEYS, LAST_KEYS = b"t\te z", b"cat."


def report(command, keys):
    return subprocess.run(command, input=keys, capture_output=True, check=True).stdout


def check_carrying_on(how):
    assert report(SAVED, LAST_KEYS) == report(PLAY, FIRST_KEYS + LAST_KEYS), how
    Path("game").unlink()
    assert os.listdir() == ["lesson"], how


def read_until(terminal, text):
    shown = b""
    while text not in shown:
        shown += os.read(terminal, 4096)


def start_in_terminal(command):
    """Returns the process, and the terminal's two ends."""
    terminal, device = pty.openpty()
    pid = os.fork()
    if pid == 0:
        os.login_tty(device)
        fcntl.ioctl(0, termios.TIOCSWINSZ, struct.pack("4H", 24, 80, 0, 0))
        os.execve(command[0], command, {**os.environ, "TERM": "xterm"})

    return pid, terminal, device


def stop_in_terminal(how, is_stalled=False):
    pid, terminal, device = start_in_terminal(SAVED)
    read_until(terminal, b"begin?")
    os.write(terminal, FIRST_KEYS)
    read_until(terminal, b"z")
    if is_stalled:
        termios.tcflow(device, termios.TCOOFF)
    os.close(device)
    if how == "close":
        os.close(terminal)
    elif isinstance(how, bytes):
        os.write(terminal, how)
    else:
        os.kill(pid, how)
    os.waitpid(pid, 0)


def close_far_behind():
    """With a novel on the screen, a key that's held down arrives faster than it can be drawn."""
    Path("novel").write_text("It was a dark and stormy night.\n" * 100_000)
    command = [os.environ["PROGRAM"], "play", "novel", "--given", "699000"]
    pid, terminal, device = start_in_terminal([*command, "--save", "game"])
    os.close(device)
    read_until(terminal, b"next?")
    os.write(terminal, b"was a darkz")
    read_until(terminal, b"z")
    os.write(terminal, b"z" * 500)
    time.sleep(0.2)
    os.close(terminal)
    os.waitpid(pid, 0)
    assert report([*command, "--save", "game"], b" ") == report(command, b"was a darkz ")


def stop_on_pipe(how):
    with subprocess.Popen(SAVED, stdin=subprocess.PIPE, stdout=subprocess.DEVNULL) as game:
        os.write(game.stdin.fileno(), FIRST_KEYS)
        while fcntl.ioctl(game.stdin, termios.FIONREAD, bytes(4)) != bytes(4):
            time.sleep(0.01)  # The keys haven't been read yet.
        game.send_signal(how)
        assert game.wait() == -how


# A signal that's ignored here, as under nohup, would be ignored by the game too.
for each in SIGNALS + OTHER_SIGNALS:
    signal.signal(each, signal.SIG_DFL)

signal.alarm(120)
Path("lesson").write_text("The cat.\n")
for how in ["close", b"\x03", b"\x1b", *SIGNALS]:
    stop_in_terminal(how)
    check_carrying_on(how)

for how in ["close", *SIGNALS, *OTHER_SIGNALS]:
    stop_in_terminal(how, is_stalled=True)
    check_carrying_on(f"{how}, with the screen stalled")

for how in SIGNALS:
    stop_on_pipe(how)
    check_carrying_on(how)

close_far_behind()
