#!/usr/bin/env python3
"""Has the built program, $PROGRAM, upgrade a small record to more than JSON's reader accepts."""
import json

from helpers import run

NOTE_BYTES = 100_000
WALLS = 2**30 // NOTE_BYTES + 1

record = {"version": 0, "fields": {"age": 90, "walls": [{}] * WALLS}}
run("init")
run("save", "mill", stdin=json.dumps(record))
run("add-step", "1", "default", "walls[].note", json.dumps("x" * NOTE_BYTES))

problem = "mill is left as it was: at version 1 it would be too large to read back\n"
assert run("list", exit_code=3) == (problem, "")
assert run("read", "mill", exit_code=3) == ("", f"surveys: {problem}")
assert run("values", "age") == ("records left out: 1\n", "")
assert json.loads(run("inspect", "mill").output) == record

# A later step could shrink the record again, so it's still judged for the warning, and counted.
warning = run("add-step", "2", "remove", "walls[].ntoe", "--if-present").errors
assert warning.startswith("surveys: warning:"), warning
assert run("values", "age", "--before", "2") == ("1 90\n", "")
run("withdraw-step", "2")
run("withdraw-step", "1")
