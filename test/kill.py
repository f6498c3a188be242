#!/usr/bin/env python3
"""Kills the built program, $PROGRAM, at random moments while it upgrades a large record."""
import json
import os
import random
import subprocess
import time
from decimal import Decimal

from helpers import PROGRAM, run

WALLS = 10_000
KILLS = 60


def record(command):
    return json.loads(run(command, "mill").output, parse_float=Decimal)


# The long note gives a kill more time to land inside the write.
note = "x" * 2_000_000
old = {"version": 0, "fields": {"note": note, "walls": [{"depth": n} for n in range(WALLS)]}}
new_walls = [{"depth_mm": n * Decimal("25.4")} for n in range(WALLS)]
new = {"version": 2, "fields": {"note": note, "walls": new_walls}}
old_json = json.dumps(old)

run("init")
run("add-step", "1", "convert", "walls[].depth", "inch", "mm")
run("add-step", "2", "rename", "walls[].depth", "depth_mm")
run("save", "mill", stdin=old_json)
start = time.monotonic()
run("read", "mill")
read_time = time.monotonic() - start

left_old = 0
for _ in range(KILLS):
    run("save", "mill", stdin=old_json)
    reader = subprocess.Popen([PROGRAM, "read", "mill"], stdout=subprocess.DEVNULL)
    time.sleep(random.uniform(0, 1.2 * read_time))
    reader.kill()
    reader.wait()

    stored = record("inspect")
    assert stored in (old, new), "the record is neither the old one nor the new one"
    left_old += stored == old
    assert record("read") == new, "the next read didn't convert each depth once"

assert os.listdir("survey-store/records") == ["mill.json"], "a killed save left a file for good"
print(f"{left_old} of {KILLS} kills left the old record, and the rest the new one")
