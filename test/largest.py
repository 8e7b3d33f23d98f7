#!/usr/bin/env python3
"""Types into the built program, $PROGRAM, on the largest floor, and checks what it saves.

The floor is all aisle, which is the most that a search can have to cover. It has 400 stations, and
the mix has 200 products that visit 20 of them each.
"""
import csv
import fcntl
import json
import os
import pty
import random
import select
import struct
import subprocess
import termios
import time

EXTENT = 250
rng = random.Random(1)

stations = [
    {
        "name": f"S{i}",
        "spot": {
            "left": 1 + i % 20 * 12, "top": 1 + i // 20 * 12, "width": 1, "height": 1,
            "pickup": "south", "drop_off": "south",
        },
        "is_bolted": i % 3 == 2,
    }
    for i in range(400)
]
products = [
    (f"Model {i}", rng.randint(0, 900), rng.randint(1, 12), rng.choices(range(400), k=20))
    for i in range(200)
]


def write_inputs():
    floor = [["#"] * EXTENT for _ in range(EXTENT)]
    for station in stations:
        floor[station["spot"]["top"]][station["spot"]["left"]] = "."
    layout = {"name": "Before", "floor": ["".join(row) for row in floor], "stations": stations}
    os.mkdir("plant")
    with open("plant/layouts.json", "w") as file:
        json.dump({"layouts": [layout]}, file)
    with open("week.csv", "w") as file:
        file.write("product,daily_quantity,cart_size,route\n")
        for name, quantity, cart_size, route in products:
            file.write(f"{name},{quantity},{cart_size},{' > '.join(f'S{i}' for i in route)}\n")


def squares_between(one, other):
    across, down = abs(one["left"] - other["left"]), abs(one["top"] - other["top"])
    # Within a column, the cart has to go round the southern station.
    return across + down + (2 if across == 0 and down > 0 else 0)


def expected_feet(layout):
    spots = {station["name"]: station["spot"] for station in layout["stations"]}
    feet = []
    for _, quantity, cart_size, route in products:
        squares = sum(squares_between(spots[f"S{a}"], spots[f"S{b}"]) for a, b in zip(route, route[1:]))
        feet.append(-(-quantity // cart_size) * squares * 10)
    return feet + [sum(feet)]


def press(keys, expected):
    started, output = time.monotonic(), b""
    os.write(keyboard, keys)
    while expected not in output:
        assert select.select([keyboard], [], [], 120)[0], f"no {expected} in {output}"
        output += os.read(keyboard, 65536)
    print(f"{keys}: {time.monotonic() - started:.2f} s")


write_inputs()
keyboard, terminal = pty.openpty()
fcntl.ioctl(terminal, termios.TIOCSWINSZ, struct.pack("4H", 24, 80, 0, 0))
command = [os.environ["PROGRAM"], "week.csv", "plant"]
program = subprocess.Popen(command, stdin=terminal, stdout=terminal)
os.close(terminal)
try:
    press(b"", b"Before")
    press(b"e", b"unsaved")
    press(b"u", b"n new")
    press(b"s", b"Suggested")
    press(b"\r", b"Swapped")
    press(b"\x1bw\x15After\r", b"product.")
    press(b"c", b"On screen")
    press(b"xy", b"Deleted")
    with open("plant/layouts.json") as file:
        assert [layout["name"] for layout in json.load(file)["layouts"]] == ["Before"]
    with open("plant/comparison.csv", encoding="utf-8-sig") as file:
        assert next(csv.reader(file))[2:] == ["Before (feet a day)"]
    press(b"\x1bwAfter\r", b"product.")
    os.write(keyboard, b"\x1bq")
    try:
        while select.select([keyboard], [], [], 120)[0] and os.read(keyboard, 65536):
            pass
    except OSError:
        pass  # On Linux, this is how a read says that the program has closed the terminal.
    assert program.wait(10) == 0
finally:
    program.kill()

with open("plant/layouts.json") as file:
    before, after = json.load(file)["layouts"]
with open("plant/comparison.csv", encoding="utf-8-sig") as file:
    rows = list(csv.reader(file))[1:]

assert before["stations"] == stations
assert [int(row[2]) for row in rows] == expected_feet(before)
assert [int(row[3]) for row in rows] == expected_feet(after)
assert expected_feet(after)[-1] < expected_feet(before)[-1]
moved = [old for old, new in zip(stations, after["stations"]) if old != new]
assert len(moved) == 2 and not any(station["is_bolted"] for station in moved), moved
