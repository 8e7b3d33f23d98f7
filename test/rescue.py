#!/usr/bin/env python3
"""Interrupts the built program, $PROGRAM, while it's busy, and checks that it saves the work.

A simulated program is never busy, since its computing takes no time. Here each kind of slow key is
held down for a quarter of an hour's work or more, and the program still has to end within a minute.
"""
import fcntl
import json
import os
import pty
import select
import signal
import struct
import subprocess
import termios
import time

EXTENT = 250
STATIONS = 200
REPEATS = 10_000

# The keys that come first, and those that are then held down.
SLOW_KEYS = {
    "brush": (b"o", b"\x1b[1;2C\x1b[1;2D"),
    "carry": (b"\x1bKK\r", b"]["),
    "undo": (b"elu", b"Uu"),
    "bolt": (b"\x1bKK", b"b"),
    "swaps": (b"", b"s\x1b"),
    "compare": (b"", b"c\x1b"),
    "mix": (b"", b"m"),
}
STOPS = ["close", signal.SIGTERM, signal.SIGINT, signal.SIGQUIT]


def write_inputs(folder):
    floor = ["." * EXTENT] + ["#" * EXTENT] * (EXTENT - 1)
    spot = {"top": 0, "width": 1, "height": 1, "pickup": "south", "drop_off": "south"}
    stations = [{"name": f"S{i}", "spot": {"left": i, **spot}} for i in range(STATIONS)]
    os.mkdir(folder)
    with open(f"{folder}/layouts.json", "w") as file:
        json.dump({"layouts": [{"name": "Before", "floor": floor, "stations": stations}]}, file)
    with open("week.csv", "w") as file:
        route = ">".join(station["name"] for station in stations)
        file.write(f"product,daily_quantity,cart_size,route\nWasher,1,1,{route}\n")
    return floor


def press(keyboard, keys, expected):
    output = b""
    os.write(keyboard, keys)
    while expected not in output:
        assert select.select([keyboard], [], [], 120)[0], f"no {expected} in {output}"
        output += os.read(keyboard, 65536)


def relay(keyboard, keys, seconds):
    """Passes on keys as fast as they're taken, and takes the output, until the program ends."""
    deadline = time.monotonic() + seconds
    os.set_blocking(keyboard, False)
    while (left := deadline - time.monotonic()) > 0:
        has_output, has_room, _ = select.select([keyboard], [keyboard] if keys else [], [], left)
        try:
            if has_output:
                os.read(keyboard, 65536)
            if has_room:
                keys = keys[os.write(keyboard, keys):]
        except BlockingIOError:
            pass
        except OSError:
            return  # On Linux, this is how a read says that the program has closed the terminal.


def check(folder, first_keys, held_keys, stop):
    floor = write_inputs(folder)
    keyboard, terminal = pty.openpty()
    fcntl.ioctl(terminal, termios.TIOCSWINSZ, struct.pack("4H", 24, 80, 0, 0))
    command = [os.environ["PROGRAM"], "week.csv", folder]
    program = subprocess.Popen(command, stdin=terminal, stdout=terminal)
    os.close(terminal)
    try:
        press(keyboard, b"", b"Before")
        press(keyboard, b"JJJeekkkkk", b"unsaved")
        keys = first_keys + held_keys * REPEATS
        if stop != "ctrl-c":
            relay(keyboard, keys, 0.5)

        started = time.monotonic()
        if stop == "ctrl-c":
            relay(keyboard, keys + b"\x03", 60)
        elif stop == "close":
            os.close(keyboard)
            program.send_signal(signal.SIGHUP)
        else:
            program.send_signal(stop)
            relay(keyboard, b"", 60)

        status = program.wait(max(started + 60 - time.monotonic(), 0))
        print(f"{folder}: {time.monotonic() - started:.2f} s")
        assert status == (130 if stop == "ctrl-c" else -signal.SIGHUP if stop == "close" else -stop)
    finally:
        program.kill()

    with open(f"{folder}/layouts.json") as file:
        layouts = json.load(file)["layouts"]

    assert [layout["name"] for layout in layouts] == ["Before", "Recovered"]
    assert layouts[0]["floor"] == floor and layouts[1]["floor"][15].startswith(".")


# Each kind of key gets Ctrl-C, which waits behind it, and the other stops take turns.
for i, (kind, (first_keys, held_keys)) in enumerate(SLOW_KEYS.items()):
    check(f"{kind}-ctrl-c", first_keys, held_keys, "ctrl-c")
    check(f"{kind}-signal", first_keys, held_keys, STOPS[i % len(STOPS)])
