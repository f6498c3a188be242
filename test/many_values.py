#!/usr/bin/env python3
"""Has the built program, $PROGRAM, count, remedy and replace the values in a large store."""
import json
from collections import Counter

from helpers import run, write_records

HOUSES = 20_000
ESTATE_WALLS = 200_000
CODES = 20_000
DEPTHS = [4, 5, "6", "none", True, 7, 4]
REMEDIES = {'"6"': 6, '"none"': 0, "true": 1}


def tally(values):
    counts = Counter(json.dumps(value) for value in values)
    in_order = sorted(counts, key=lambda value: (-counts[value], value))
    return "".join(f"{counts[value]} {value}\n" for value in in_order)


def wall(n):
    return {"depth": DEPTHS[n % len(DEPTHS)], "code": n}


def reversed_code(code):
    return CODES - 1 - code if code < CODES else code


run("init")
houses = [[wall(n)] for n in range(HOUSES)] + [[wall(n) for n in range(ESTATE_WALLS)]]
write_records({f"house-{n}": {"walls": house} for n, house in enumerate(houses)})

walls = [each for house in houses for each in house]
depths = [each["depth"] for each in walls]
run("add-step", "1", "convert", "walls[].depth", "cm", "mm")
assert run("values", "walls[].depth", "--before", "1").output == tally(depths)
for old, new in REMEDIES.items():
    run("add-remedy", "1", old, str(new))
assert run("values", "walls[].depth").output == tally(
    10 * REMEDIES.get(json.dumps(depth), depth) for depth in depths
)

pairs = [value for code in range(CODES) for value in (f"{code}.0", str(reversed_code(code)))]
run("add-step", "2", "replace", "walls[].code", *pairs)
codes = [reversed_code(each["code"]) for each in walls]
assert run("values", "walls[].code").output == tally(codes)

run("withdraw-remedy", "1", '"6"')
stuck = sum(any(each["depth"] == "6" for each in house) for house in houses)
assert run("values", "nowhere").output == f"records left out: {stuck}\n"
