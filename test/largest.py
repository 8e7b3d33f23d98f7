#!/usr/bin/env python3
"""Types into the built program, $PROGRAM, on the largest floor, and checks what it saves.

The floor is all aisle, which is the most that a search can have to cover. It has 400 stations, and
the mix has 200 products that visit 20 of them each.
"""
import random

from driver import Planner
from plant_files import read_comparison, read_layouts, write_layout, write_mix

EXTENT = 250
rng = random.Random(1)

stations = [
    {
        "name": f"S{i}",
        "spot": {
            "left": 1 + i % 20 * 12, "top": 1 + i // 20 * 12, "width": 1, "height": 1,
            "pickup": "south", "drop_off": "south",
        },
        "is_bolted": i % 3 == 2,
    }
    for i in range(400)
]
products = [
    (f"Model {i}", rng.randint(0, 900), rng.randint(1, 12), rng.choices(range(400), k=20))
    for i in range(200)
]


def write_inputs():
    floor = [["#"] * EXTENT for _ in range(EXTENT)]
    for station in stations:
        floor[station["spot"]["top"]][station["spot"]["left"]] = "."
    write_layout(floor, stations)
    write_mix(products)


def squares_between(one, other):
    across, down = abs(one["left"] - other["left"]), abs(one["top"] - other["top"])
    # Within a column, the cart has to go round the southern station.
    return across + down + (2 if across == 0 and down > 0 else 0)


def expected_feet(layout):
    spots = {station["name"]: station["spot"] for station in layout["stations"]}
    feet = []
    for _, quantity, cart_size, route in products:
        squares = sum(squares_between(spots[f"S{a}"], spots[f"S{b}"]) for a, b in zip(route, route[1:]))
        feet.append(-(-quantity // cart_size) * squares * 10)
    return feet + [sum(feet)]


write_inputs()
with Planner() as planner:
    planner.press(b"", b"Before")
    planner.press(b"e", b"unsaved")
    planner.press(b"u", b"n new")
    planner.press(b"s", b"Suggested")
    planner.press(b"\r", b"Swapped")
    planner.press(b"\x1bw\x15After\r", b"product.")
    planner.press(b"c", b"On screen")
    planner.press(b"xy", b"Deleted")
    assert [layout["name"] for layout in read_layouts()] == ["Before"]
    assert [heading for heading, _ in read_comparison()] == ["Before (feet a day)"]
    planner.press(b"\x1bwAfter\r", b"product.")
    assert planner.finish(60, keys=b"\x1bq") == 0

before, after = read_layouts()
assert before["stations"] == stations
assert [feet for _, feet in read_comparison()] == [expected_feet(before), expected_feet(after)]
assert expected_feet(after)[-1] < expected_feet(before)[-1]
moved = [old for old, new in zip(stations, after["stations"]) if old != new]
assert len(moved) == 2 and not any(station["is_bolted"] for station in moved), moved
