"""Writes the files that the program starts on, and reads those that it saves."""
import csv
import json
import os


def write_mix(products, carts_return=False):
    """Each product is its name, quantity, cart size and route. A stop of 7 is the station S7."""
    column, answer = (",carts_return", ",yes") if carts_return else ("", "")
    with open("week.csv", "w") as file:
        file.write(f"product,daily_quantity,cart_size,route{column}\n")
        for name, quantity, cart_size, route in products:
            stops = " > ".join(f"S{stop}" for stop in route)
            file.write(f"{name},{quantity},{cart_size},{stops}{answer}\n")


def write_layout(floor, stations, folder="plant"):
    """Makes a folder with one layout, named Before."""
    layout = {"name": "Before", "floor": ["".join(row) for row in floor], "stations": stations}
    os.mkdir(folder)
    with open(f"{folder}/layouts.json", "w") as file:
        json.dump({"layouts": [layout]}, file)


def read_layouts(folder="plant"):
    with open(f"{folder}/layouts.json") as file:
        return json.load(file)["layouts"]


def read_comparison(folder="plant"):
    """Returns each layout's heading and its feet a day, for each product and then for them all."""
    with open(f"{folder}/comparison.csv", encoding="utf-8-sig") as file:
        columns = list(zip(*csv.reader(file), strict=True))
    return [(heading, [int(feet) for feet in cells]) for heading, *cells in columns[2:]]
