"""The largest floor, with arrows scattered over it, and a mix whose carts return."""
import random

EXTENT = 250
rng = random.Random(1)

stations = [
    {
        "name": f"S{i}",
        "spot": {
            "left": 2 + i % 20 * 12, "top": 2 + i // 20 * 12, "width": 1, "height": 1,
            "pickup": "south", "drop_off": "north",
        },
    }
    for i in range(400)
]

# With 19 legs each, and the way back, these make just under a billion trips.
products = [(f"Model {i}", 131_578, 1, rng.choices(range(400), k=20)) for i in range(200)]

floor = [rng.choices("######^>v<", k=EXTENT) for _ in range(EXTENT)]
for station in stations:
    x, y = station["spot"]["left"], station["spot"]["top"]
    for row in floor[y - 1:y + 2]:
        row[x - 1:x + 2] = "###"
    floor[y][x] = "."
