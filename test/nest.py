#!/usr/bin/env python3
"""Has the built program, $PROGRAM, nest the fields of a large record, and one field many times."""
import json
import os
import subprocess

PROGRAM = os.environ["PROGRAM"]
WALLS = 200_000
LEVELS = 20_000


def run(*arguments, stdin=None):
    done = subprocess.run([PROGRAM, *arguments], input=stdin, capture_output=True, text=True)
    return done.returncode, done.stdout, done.stderr


flat = {"walls": [{"fill_depth": n, "fill_type": "wool"} for n in range(WALLS)]}
gathered = {"house": {"walls": [{"fill": {"depth": n, "type": "wool"}} for n in range(WALLS)]}}
assert run("init")[0] == 0
assert run("save", "estate", stdin=json.dumps({"version": 0, "fields": flat}))[0] == 0
assert run("add-step", "1", "nest", "walls[].fill_depth", "fill", "depth")[0] == 0
assert run("add-step", "2", "nest", "walls[].fill_type", "fill", "type")[0] == 0
assert run("add-step", "3", "nest", "walls", "house", "walls")[0] == 0
assert json.loads(run("read", "estate")[1]) == {"version": 3, "fields": gathered}

# Each of these makes the record a level deeper. They're written directly, since a durable save of
# each would take minutes.
with open("survey-store/steps.json") as file:
    steps = json.load(file)["steps"]
for field, holder in [("house", "site"), ("site", "house")] * (LEVELS // 2):
    steps.append({"field": field, "change": {"nest": {"object": holder, "name": field}}})
with open("survey-store/steps.json", "w") as file:
    json.dump({"steps": steps}, file)

problem = (
    f"estate is left as it was: at version {len(steps)} it would be too large to read back, "
    "with fields nested over 100 levels deep\n"
)
assert run("list") == (3, problem, "")
assert run("read", "estate") == (3, "", f"surveys: {problem}")
code, counted, _ = run("values", "site", "--before", str(len(steps)))
assert code == 0 and counted.count('"house"') == LEVELS // 2
assert json.loads(run("inspect", "estate")[1]) == {"version": 3, "fields": gathered}
