"""The largest floor, with arrows scattered over it, and a mix whose carts return."""
import json
import os
import random

EXTENT = 250
rng = random.Random(1)

stations = [
    {
        "name": f"S{i}",
        "spot": {
            "left": 2 + i % 20 * 12, "top": 2 + i // 20 * 12, "width": 1, "height": 1,
            "pickup": "south", "drop_off": "north",
        },
    }
    for i in range(400)
]

# With 19 legs each, and the way back, these make just under a billion trips.
products = [(f"Model {i}", 131_578, rng.choices(range(400), k=20)) for i in range(200)]


def write_inputs():
    floor = [rng.choices("######^>v<", k=EXTENT) for _ in range(EXTENT)]
    for station in stations:
        x, y = station["spot"]["left"], station["spot"]["top"]
        for row in floor[y - 1:y + 2]:
            row[x - 1:x + 2] = "###"
        floor[y][x] = "."
    layout = {"name": "Before", "floor": ["".join(row) for row in floor], "stations": stations}
    os.mkdir("plant")
    with open("plant/layouts.json", "w") as file:
        json.dump({"layouts": [layout]}, file)
    with open("week.csv", "w") as file:
        file.write("product,daily_quantity,cart_size,route,carts_return\n")
        for name, carts, route in products:
            file.write(f"{name},{carts},1,{' > '.join(f'S{i}' for i in route)},yes\n")
