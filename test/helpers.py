"""What the scripts share. They try the built program, $PROGRAM, in an empty folder."""
import json
import os
import subprocess
from collections import namedtuple

PROGRAM = os.environ["PROGRAM"]

Reply = namedtuple("Reply", ["output", "errors"])


def run(*arguments, stdin=None, exit_code=0):
    """Runs a command, checks its exit code, and returns its standard output and standard error."""
    done = subprocess.run([PROGRAM, *arguments], input=stdin, capture_output=True, text=True)
    assert done.returncode == exit_code, f"exit code {done.returncode}: {done.stderr}"
    return Reply(done.stdout, done.stderr)


def write_records(fields_by_id):
    """Writes records at version 0 straight to disk, since saving each would take minutes."""
    for record_id, fields in fields_by_id.items():
        with open(f"survey-store/records/{record_id}.json", "w") as file:
            json.dump({"version": 0, "fields": fields}, file)
