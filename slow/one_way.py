#!/usr/bin/env python3
"""Types into the built program, $PROGRAM, on the largest floor with arrows and returning carts.

Run it in an empty folder. The figures that it saves are checked by a search of this script's own,
which takes a minute or two.
"""
import csv
import fcntl
import json
import os
import pty
import select
import struct
import subprocess
import termios
import time

from arrow_floor import EXTENT, products, stations, write_inputs


def expected_feet(layout):
    # The floor is one string, in which a newline is the wall at each end of a row.
    width = EXTENT + 1
    marks = "\n".join(layout["floor"]) + "\n" * (width + 1)
    moves = [(-width, ".\nv"), (1, ".\n<"), (width, ".\n^"), (-1, ".\n>")]
    squares = [each["spot"]["top"] * width + each["spot"]["left"] for each in layout["stations"]]

    def lengths(start, ends):
        steps, queue = {start: 0}, [start]
        for here in queue:
            for move, barred in moves:
                if here + move not in steps and marks[here + move] not in barred:
                    steps[here + move] = steps[here] + 1
                    queue.append(here + move)
        return [steps[end] for end in ends]

    pickups, drop_offs = [at + width for at in squares], [at - width for at in squares]
    loaded = [lengths(start, drop_offs) for start in pickups]
    empty = [lengths(start, pickups) for start in drop_offs]
    feet = [
        carts * 10 * sum(loaded[a][b] + empty[b][a] for a, b in zip(route, route[1:]))
        for _, carts, route in products
    ]
    return feet + [sum(feet)]


def press(keys, expected):
    started, output = time.monotonic(), b""
    os.write(keyboard, keys)
    while expected not in output:
        assert select.select([keyboard], [], [], 120)[0], f"no {expected} in {output}"
        output += os.read(keyboard, 65536)
    print(f"{keys}: {time.monotonic() - started:.2f} s")


write_inputs()
keyboard, terminal = pty.openpty()
fcntl.ioctl(terminal, termios.TIOCSWINSZ, struct.pack("4H", 24, 80, 0, 0))
command = [os.environ["PROGRAM"], "week.csv", "plant"]
program = subprocess.Popen(command, stdin=terminal, stdout=terminal)
os.close(terminal)
try:
    press(b"", b"empty)")
    press(b"jol", b"unsaved")
    press(b"s", b"Suggested")
    press(b"\r", b"Swapped")
    press(b"\x1bw\x15After\r", b"product.")
    press(b"c", b"On screen")
finally:
    program.kill()

with open("plant/layouts.json") as file:
    before, after = json.load(file)["layouts"]
with open("plant/comparison.csv", encoding="utf-8-sig") as file:
    rows = list(csv.reader(file))[1:]

assert after["floor"][1] == ">" + before["floor"][1][1:]
assert [int(row[2]) for row in rows] == expected_feet(before)
assert [int(row[3]) for row in rows] == expected_feet(after)
assert int(rows[-1][3]) < int(rows[-1][2])
