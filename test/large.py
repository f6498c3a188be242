#!/usr/bin/env python3
"""Runs the built program, $PROGRAM, on many records and steps, and on one very large record."""
import json

from helpers import run, write_records

RECORDS = 50_000
STEPS = 50
WALLS = 200_000


def house(version, depths):
    return {"version": version, "fields": {"walls": [{"depth": depth} for depth in depths]}}


# The steps convert back and forth, so after an even number of them each depth is as it began.
run("init")
for number in range(1, STEPS + 1):
    units = ("inch", "mm") if number % 2 else ("mm", "inch")
    run("add-step", str(number), "convert", "walls[].depth", *units)

write_records({f"house-{n}": house(0, [n])["fields"] for n in range(RECORDS)})
assert json.loads(run("read", "house-7").output) == house(STEPS, [7])
lines = run("list").output.splitlines()
assert len(lines) == RECORDS
assert [line for line in lines if " version 0 " not in line] == [
    f"house-7 is at version {STEPS} of {STEPS}"
]

run("add-step", str(STEPS + 1), "remove", "walls")
run("withdraw-step", str(STEPS + 1))

# To warn of this one, add-step has to take every record through all of its missing steps.
warning = run("add-step", str(STEPS + 1), "remove", "walls[].dpeth", "--if-present").errors
assert warning.startswith("surveys: warning:") and warning.count("\n") == 1, warning
run("withdraw-step", str(STEPS + 1))

run("save", "estate", stdin=json.dumps(house(STEPS - 2, range(WALLS))))
assert json.loads(run("read", "estate").output) == house(STEPS, range(WALLS))
