#!/usr/bin/env python3
"""Checks that a long step costs the built program, $PROGRAM, no more when records don't fit it."""
import json
import os

from helpers import run, write_records

RECORDS = 50_000
LENGTH = 20_000

# What follows the field, in each kind of step that can be long.
LONG_STEPS = {
    "replace": [str(value) for n in range(1, LENGTH + 1) for value in (n, n + 1)],
    "default": [json.dumps([[0]] * LENGTH)],
}


def timed(*arguments, exit_code=0):
    """Returns the output and the processor time, which a busy machine hardly changes."""
    before = os.times()
    output = run(*arguments, exit_code=exit_code).output
    after = os.times()
    seconds = after.children_user + after.children_system
    return output, seconds - before.children_user - before.children_system


def timed_commands(kind, fits):
    """Runs each command that takes every record through the step, and yields its time."""
    run("add-step", "1", kind, "loft.code" if fits else "lfot.code", *LONG_STEPS[kind])

    output, seconds = timed("values", "depth")
    assert output == (f"{RECORDS} 4\n" if fits else f"records left out: {RECORDS}\n")
    yield "values", seconds

    yield "add-step", timed("add-step", "2", "remove", "nowhere", "--if-present")[1]
    run("withdraw-step", "2")

    # A failed default is shown whole, so there the list itself is long.
    if kind == "replace":
        status = "is at version 0 of 1" if fits else (
            "is left at version 0: step 1 (replace lfot.code: 1 with 2, 2 with 3, 3 with 4, "
            "and 19997 more) failed: lfot is missing"
        )
        output, seconds = timed("list", exit_code=0 if fits else 3)
        assert output == "".join(f"house-{n:05} {status}\n" for n in range(RECORDS))
        yield "list", seconds

    run("withdraw-step", "1")


run("init")
write_records({f"house-{n:05}": {"depth": 4, "loft": {"code": 1}} for n in range(RECORDS)})

for kind in LONG_STEPS:
    fitting = dict(timed_commands(kind, fits=True))
    for command, seconds in timed_commands(kind, fits=False):
        assert seconds <= 2 * fitting[command] + 1, (
            f"{command} took {seconds:.1f} s past a failed {kind}, "
            f"and {fitting[command]:.1f} s past one that fits"
        )
