# surveys

A file-based store for house survey records. When the shape of the records changes, you register a
numbered step. Each record goes through the steps that it's missing when it's next read, and the
rest stay as they are. The program can be killed at any moment, and no step is ever applied twice.

Build it with `stet build`, and put `tmp/main` on your PATH as `surveys`.

```console
$ surveys init
$ echo '{"version":0,"fields":{"loft":{"depth":4},"walls":[{}]}}' | surveys save mill-lane
saved mill-lane at version 0
$ echo '{"version":0,"fields":{"loft":{"depth":"thin"}}}' | surveys save old-barn
saved old-barn at version 0
$ surveys add-step 1 convert loft.depth inch mm
registered step 1: convert loft.depth from inch to mm
$ surveys add-step 2 rename loft.depth depth_mm
registered step 2: rename loft.depth to depth_mm
$ surveys add-step 3 default 'walls[].cavity' false --if-present
registered step 3: default walls[].cavity to false, if present
$ surveys read mill-lane
{"version":3,"fields":{"loft":{"depth_mm":101.6},"walls":[{"cavity":false}]}}
$ surveys read old-barn
surveys: old-barn is left at version 0: step 1 (convert loft.depth from inch to mm) failed: loft.depth is the text "thin", not a number
$ surveys inspect old-barn
{"version":0,"fields":{"loft":{"depth":"thin"}}}
```

A record always carries its version, which is the number of the last step that it has been through.
So you can edit what `read` or `inspect` prints and `save` it, even after more steps have been
added. That's also how to mend a record that doesn't fit.

## Commands
Each takes `--store DIR`, which is `survey-store` by default.

| Command | What it does |
|-|-|
| `init` | Makes an empty store |
| `save ID [FILE]` | Adds or replaces a record, from the file or standard input |
| `read ID` | Upgrades a record to the latest version, saves it and prints it |
| `inspect ID` | Prints a record as it's stored, and changes nothing |
| `list` | Shows each record's version and any step that it doesn't fit, and changes nothing |
| `add-step N STEP` | Registers the next step. Repeating the same command is harmless |
| `withdraw-step N` | Takes back the last step, if no stored record has been through it |
| `steps` | Lists the steps |

Run `list` after `add-step` to see what the step would trip over, while it can still be withdrawn.

The exit code is 1 if the store refuses (no such record, a step number that's taken), 2 for a bad
command line or input, 3 if a record doesn't fit a step, and 4 for a damaged file or a disk error.

## Steps
| Step | What it does | A record doesn't fit if |
|-|-|-|
| `rename FIELD NAME` | Renames a field within its object | the field is missing, or the name is taken |
| `default FIELD JSON` | Sets a field where it's missing | the object that would hold it is missing |
| `remove FIELD` | Drops a field | the field is missing |
| `convert FIELD FROM TO` | Converts among `mm`, `cm`, `m`, `inch` and `foot` | it's missing or not a number, or the result would need rounding |

`loft.depth` is a field of an object, and `walls[].depth` is that field in each item of a list. Put
a backslash before a `.`, `[`, `]` or `\` that's part of a name. With `--if-present`, a step passes
over a place where the field or its object is missing, such as a house with no loft. With
`--round PLACES`, a conversion rounds to that many decimal places, with halves going away from zero.

## Files and crashes
A store holds `steps.json` and a `records/ID.json` for each record. A record's version and fields
are in the same file, which is only ever replaced whole, by a synced write and a rename. A crash
leaves the old pair or the new pair, so there's nothing to recover. Runs take turns by a lock on the
folder. Back the folder up whole, since the versions mean nothing without the steps.

## What's proved, and what's tested
Proved, for every input:
- An upgrade applies exactly the steps that a record is missing, in order and once each, and ends at
  the latest version. If it fails, it names the step that failed, with that step's reason.
- `read` saves nothing but that upgrade of the stored record, so a record that doesn't fit isn't
  written. No command writes a record other than the one that it was asked to read or save, or at a
  version that has no step. A run saves at most one file.
- A step that succeeds keeps every value but the field that it names. A rename keeps that value too,
  and neither a rename nor a default overwrites one. Which data a step refuses is only tested.
- A conversion's arithmetic gives the same length, or with `--round` one within half of the last
  place. The units' sizes, and reading and writing the digits, are only tested.
- Registering only adds the next step or recognizes a repeat. Only the last step can be withdrawn,
  and only if none of the records' versions has reached it. Finding those versions is only tested.

Only tested:
- Surviving a crash. A simulation tries a kill, a power cut and a failing disk at each file
  operation of each command that writes, and a script kills the real program mid-upgrade.
- Commands that run at the same time.
- That records and steps read back from their files as they were written, and the command line.
- Whole histories of saves, steps and reads, against a plain model, and a store of 50,000 records.
