#!/usr/bin/env python3
"""Interrupts the built program, $PROGRAM, while it's busy, and checks that it saves the work.

A simulated program is never busy, since its computing takes no time. Here each kind of slow key is
held down for a quarter of an hour's work or more, and the program still has to end within a minute.
"""
import signal

from driver import CTRL_C, Planner
from plant_files import read_layouts, write_layout, write_mix

EXTENT = 250
STATIONS = 200
REPEATS = 10_000

# The keys that come first, and those that are then held down.
SLOW_KEYS = {
    "brush": (b"o", b"\x1b[1;2C\x1b[1;2D"),
    "carry": (b"\x1bKK\r", b"]["),
    "undo": (b"elu", b"Uu"),
    "bolt": (b"\x1bKK", b"b"),
    "swaps": (b"", b"s\x1b"),
    "compare": (b"", b"c\x1b"),
    "mix": (b"", b"m"),
}

# A hangup comes with the closing of the terminal.
SIGNALS = [signal.SIGHUP, signal.SIGTERM, signal.SIGINT, signal.SIGQUIT]

floor = ["." * EXTENT] + ["#" * EXTENT] * (EXTENT - 1)
spot = {"top": 0, "width": 1, "height": 1, "pickup": "south", "drop_off": "south"}
stations = [{"name": f"S{i}", "spot": {"left": i, **spot}} for i in range(STATIONS)]


def check(folder, keys, stop):
    """With no signal to stop it, this presses Ctrl-C."""
    print(folder)
    write_layout(floor, stations, folder)
    with Planner(folder) as planner:
        planner.press(b"", b"Before")
        planner.press(b"JJJeekkkkk", b"unsaved")
        if stop:
            planner.relay(keys, 0.5)
            if stop == signal.SIGHUP:
                planner.close_terminal()
            assert planner.finish(60, signal=stop) == -stop
        else:
            assert planner.finish(60, keys=keys + CTRL_C) == 130

    layouts = read_layouts(folder)
    assert [layout["name"] for layout in layouts] == ["Before", "Recovered"]
    assert layouts[0]["floor"] == floor and layouts[1]["floor"][15].startswith(".")


write_mix([("Washer", 1, 1, range(STATIONS))])

# Each kind of key gets Ctrl-C, which waits behind it, and the signals take turns.
for i, (kind, (first_keys, held_keys)) in enumerate(SLOW_KEYS.items()):
    keys = first_keys + held_keys * REPEATS
    check(f"{kind}-ctrl-c", keys, None)
    check(f"{kind}-signal", keys, SIGNALS[i % len(SIGNALS)])
