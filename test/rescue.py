#!/usr/bin/env python3
"""Interrupts the built program, $PROGRAM, while it's busy, and checks that it saves the work.

A simulated program is never busy, since its computing takes no time.
"""
import fcntl
import json
import os
import pty
import select
import signal
import struct
import subprocess
import termios
import time

EXTENT = 250
STATIONS = 200
BUSY_SECONDS = 8


def write_inputs():
    floor = ["." * EXTENT] + ["#" * EXTENT] * (EXTENT - 1)
    spot = {"top": 0, "width": 1, "height": 1, "pickup": "south", "drop_off": "south"}
    stations = [{"name": f"S{i}", "spot": {"left": i, **spot}} for i in range(STATIONS)]
    os.mkdir("plant")
    with open("plant/layouts.json", "w") as file:
        json.dump({"layouts": [{"name": "Before", "floor": floor, "stations": stations}]}, file)
    with open("week.csv", "w") as file:
        route = ">".join(station["name"] for station in stations)
        file.write(f"product,daily_quantity,cart_size,route\nWasher,1,1,{route}\n")


def press(keys, expected):
    started, output = time.monotonic(), b""
    os.write(keyboard, keys)
    while expected not in output:
        assert select.select([keyboard], [], [], 120)[0], f"no {expected} in {output}"
        output += os.read(keyboard, 65536)
    return time.monotonic() - started


write_inputs()
keyboard, terminal = pty.openpty()
fcntl.ioctl(terminal, termios.TIOCSWINSZ, struct.pack("4H", 24, 80, 0, 0))
command = [os.environ["PROGRAM"], "week.csv", "plant"]
program = subprocess.Popen(command, stdin=terminal, stdout=terminal)
os.close(terminal)
try:
    press(b"", b"Before")
    seconds_a_square = press(b"JJe", b"unsaved")

    # The planner holds an arrow down, and then closes the terminal that has stopped answering.
    os.write(keyboard, b"l" * min(int(BUSY_SECONDS / seconds_a_square), EXTENT))
    time.sleep(0.2)
    os.close(keyboard)
    program.send_signal(signal.SIGHUP)
    assert program.wait(120) == -signal.SIGHUP
finally:
    program.kill()

with open("plant/layouts.json") as file:
    layouts = json.load(file)["layouts"]

assert [layout["name"] for layout in layouts] == ["Before", "Recovered"]
assert layouts[1]["floor"][10].startswith(".")
