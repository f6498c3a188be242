#!/usr/bin/env python3
"""Has the built program, $PROGRAM, upgrade a small record to more than JSON's reader accepts."""
import json
import os
import subprocess

PROGRAM = os.environ["PROGRAM"]
NOTE_BYTES = 100_000
WALLS = 2**30 // NOTE_BYTES + 1


def run(*arguments, stdin=None):
    done = subprocess.run([PROGRAM, *arguments], input=stdin, capture_output=True, text=True)
    return done.returncode, done.stdout, done.stderr


record = {"version": 0, "fields": {"age": 90, "walls": [{}] * WALLS}}
assert run("init")[0] == 0
assert run("save", "mill", stdin=json.dumps(record))[0] == 0
assert run("add-step", "1", "default", "walls[].note", json.dumps("x" * NOTE_BYTES))[0] == 0

problem = "mill is left as it was: at version 1 it would be too large to read back\n"
assert run("list") == (3, problem, "")
assert run("read", "mill") == (3, "", f"surveys: {problem}")
assert run("values", "age") == (0, "records left out: 1\n", "")
assert json.loads(run("inspect", "mill")[1]) == record

# A later step could shrink the record again, so it's still judged for the warning, and counted.
code, _, warning = run("add-step", "2", "remove", "walls[].ntoe", "--if-present")
assert code == 0 and warning.startswith("surveys: warning:"), warning
assert run("values", "age", "--before", "2") == (0, "1 90\n", "")
assert run("withdraw-step", "2")[0] == 0
assert run("withdraw-step", "1")[0] == 0
