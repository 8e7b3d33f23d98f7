#!/usr/bin/env python3
"""Holds keys down in the built program, $PROGRAM, on the largest floor, and then interrupts it.

Run it in an empty folder. It takes about three minutes.
"""
import signal
import sys
from pathlib import Path

sys.path.append(str(Path(__file__).resolve().parent.parent / "test"))

from arrow_floor import floor, products, stations
from driver import CTRL_C, Planner
from plant_files import read_layouts, write_layout, write_mix


def check(folder, stop):
    """With no signal to stop it, this presses Ctrl-C."""
    print(folder)
    write_layout(floor, stations, folder)
    [original] = read_layouts(folder)
    with Planner(folder) as planner:
        planner.press(b"", b"empty)")
        planner.press(b"e", b"(unsaved)")
        for key in "L" * 45 + "J" * 45 + "H" * 30:
            planner.relay(key.encode(), 1 / 30)

        if stop:
            planner.relay(b"", 30)
            assert planner.finish(60, signal=stop) == -stop
        else:
            assert planner.finish(60, keys=CTRL_C) == 130

    before, recovered = read_layouts(folder)
    assert (before["name"], before["floor"]) == (original["name"], original["floor"])
    assert before["stations"] == [{**each, "is_bolted": False} for each in original["stations"]]
    assert recovered["name"] == "Recovered" and recovered["floor"][0][0] == "."


write_mix(products, carts_return=True)
check("term", signal.SIGTERM)
check("hangup", signal.SIGHUP)
check("ctrl-c", None)
