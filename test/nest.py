#!/usr/bin/env python3
"""Has the built program, $PROGRAM, nest the fields of a large record, and one field many times."""
import json

from helpers import run

WALLS = 200_000
LEVELS = 20_000

flat = {"walls": [{"fill_depth": n, "fill_type": "wool"} for n in range(WALLS)]}
gathered = {"house": {"walls": [{"fill": {"depth": n, "type": "wool"}} for n in range(WALLS)]}}
run("init")
run("save", "estate", stdin=json.dumps({"version": 0, "fields": flat}))
run("add-step", "1", "nest", "walls[].fill_depth", "fill", "depth")
run("add-step", "2", "nest", "walls[].fill_type", "fill", "type")
run("add-step", "3", "nest", "walls", "house", "walls")
assert json.loads(run("read", "estate").output) == {"version": 3, "fields": gathered}

# Each of these makes the record a level deeper. They're written directly, since a durable save of
# each would take minutes.
with open("survey-store/steps.json") as file:
    steps = json.load(file)["steps"]
for field, holder in [("house", "site"), ("site", "house")] * (LEVELS // 2):
    steps.append({"field": field, "change": {"nest": {"object": holder, "name": field}}})
with open("survey-store/steps.json", "w") as file:
    json.dump({"steps": steps}, file)

problem = (
    f"estate is left as it was: at version {len(steps)} it would be too large to read back, "
    "with fields nested over 100 levels deep\n"
)
assert run("list", exit_code=3) == (problem, "")
assert run("read", "estate", exit_code=3) == ("", f"surveys: {problem}")
counted = run("values", "site", "--before", str(len(steps))).output
assert counted.count('"house"') == LEVELS // 2
assert json.loads(run("inspect", "estate").output) == {"version": 3, "fields": gathered}
