#!/usr/bin/env python3
"""Types into the built program, $PROGRAM, on the largest floor with arrows and returning carts.

Run it in an empty folder. The figures that it saves are checked by a search of this script's own,
which takes a minute or two.
"""
import sys
from pathlib import Path

sys.path.append(str(Path(__file__).resolve().parent.parent / "test"))

from arrow_floor import EXTENT, floor, products, stations
from driver import Planner
from plant_files import read_comparison, read_layouts, write_layout, write_mix


def expected_feet(layout):
    # The floor is one string, in which a newline is the wall at each end of a row.
    width = EXTENT + 1
    marks = "\n".join(layout["floor"]) + "\n" * (width + 1)
    moves = [(-width, ".\nv"), (1, ".\n<"), (width, ".\n^"), (-1, ".\n>")]
    squares = [each["spot"]["top"] * width + each["spot"]["left"] for each in layout["stations"]]

    def lengths(start, ends):
        steps, queue = {start: 0}, [start]
        for here in queue:
            for move, barred in moves:
                if here + move not in steps and marks[here + move] not in barred:
                    steps[here + move] = steps[here] + 1
                    queue.append(here + move)
        return [steps[end] for end in ends]

    pickups, drop_offs = [at + width for at in squares], [at - width for at in squares]
    loaded = [lengths(start, drop_offs) for start in pickups]
    empty = [lengths(start, pickups) for start in drop_offs]
    feet = [
        carts * 10 * sum(loaded[a][b] + empty[b][a] for a, b in zip(route, route[1:]))
        for _, carts, _, route in products  # Each cart holds one.
    ]
    return feet + [sum(feet)]


write_layout(floor, stations)
write_mix(products, carts_return=True)
with Planner() as planner:
    planner.press(b"", b"empty)")
    planner.press(b"jol", b"unsaved")
    planner.press(b"s", b"Suggested")
    planner.press(b"\r", b"Swapped")
    planner.press(b"\x1bw\x15After\r", b"product.")
    planner.press(b"c", b"On screen")

before, after = read_layouts()
(_, feet_before), (_, feet_after) = read_comparison()
assert after["floor"][1] == ">" + before["floor"][1][1:]
assert feet_before == expected_feet(before)
assert feet_after == expected_feet(after)
assert feet_after[-1] < feet_before[-1]
