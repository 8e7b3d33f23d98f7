#!/usr/bin/env python3
"""Holds keys down in the built program, $PROGRAM, on the largest floor, and then interrupts it.

Run it in an empty folder. It takes about three minutes.
"""
import fcntl
import json
import os
import pty
import select
import shutil
import signal
import struct
import subprocess
import termios
import time

from arrow_floor import write_inputs


def watch(keyboard, seconds, expected=None):
    """Takes the output as a terminal would, until the text comes or the program ends."""
    deadline, output = time.monotonic() + seconds, b""
    while select.select([keyboard], [], [], max(deadline - time.monotonic(), 0))[0]:
        try:
            output += os.read(keyboard, 65536)
        except OSError:
            break  # On Linux, this is how a read says that the program has closed the terminal.
        if expected and expected in output:
            return
    assert not expected, f"no {expected} in {output}"


def read_layouts(folder):
    with open(f"{folder}/layouts.json") as file:
        return json.load(file)["layouts"]


def check(folder, stop):
    """With no signal to stop it, this presses Ctrl-C."""
    shutil.copytree("plant", folder)
    keyboard, terminal = pty.openpty()
    fcntl.ioctl(terminal, termios.TIOCSWINSZ, struct.pack("4H", 24, 80, 0, 0))
    command = [os.environ["PROGRAM"], "week.csv", folder]
    program = subprocess.Popen(command, stdin=terminal, stdout=terminal)
    os.close(terminal)
    try:
        watch(keyboard, 120, b"empty)")
        os.write(keyboard, b"e")
        watch(keyboard, 120, b"(unsaved)")
        for key in "L" * 45 + "J" * 45 + "H" * 30:
            os.write(keyboard, key.encode())
            watch(keyboard, 1 / 30)

        if stop:
            watch(keyboard, 30)
            program.send_signal(stop)
        else:
            os.write(keyboard, b"\x03")

        started = time.monotonic()
        watch(keyboard, 60)
        assert program.wait(max(started + 60 - time.monotonic(), 0)) == (-stop if stop else 130)
        print(f"{folder}: {time.monotonic() - started:.2f} s")
    finally:
        program.kill()

    [original] = read_layouts("plant")
    before, recovered = read_layouts(folder)
    assert (before["name"], before["floor"]) == (original["name"], original["floor"])
    assert before["stations"] == [{**each, "is_bolted": False} for each in original["stations"]]
    assert recovered["name"] == "Recovered" and recovered["floor"][0][0] == "."


write_inputs()
check("term", signal.SIGTERM)
check("hangup", signal.SIGHUP)
check("ctrl-c", None)
