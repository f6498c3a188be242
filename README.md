# surveys

`surveys` keeps house survey records in files, for surveyors whose records keep changing shape. For
each change, such as a renamed field or a depth in a new unit, you register a numbered step. A
record goes through the steps that it's missing when it's next read, and the rest stay as they are.
The program can be killed at any moment, and no step is ever applied twice.

## Getting started
Build the program in this folder, and put it on your PATH.

```sh
stet build -o tmp/surveys
export PATH="$PWD/tmp:$PATH"
```

Then make a store, save a record, register three steps and read the record back. The store is a
folder called `survey-store`, inside the one that you're in.

```console
$ surveys init
$ echo '{"version":0,"fields":{"loft":{"depth":4},"walls":[{}]}}' | surveys save mill-lane
saved mill-lane at version 0
$ surveys add-step 1 convert loft.depth inch mm
registered step 1: convert loft.depth from inch to mm
$ surveys add-step 2 rename loft.depth depth_mm
registered step 2: rename loft.depth to depth_mm
$ surveys add-step 3 default 'walls[].cavity' false --if-present
registered step 3: default walls[].cavity to false, if present
$ surveys list
mill-lane is at version 0 of 3
$ surveys read mill-lane
{"version":3,"fields":{"loft":{"depth_mm":101.6},"walls":[{"cavity":false}]}}
```

A record always carries its version, which is the number of the last step that it has been through.
Run `list` after `add-step`, to see what the step would trip over. You can withdraw the last step
until a record has been through it.

## When a record doesn't fit
The program never guesses a value. If a record doesn't fit a step, `read` leaves it untouched, and
says which step failed and why.

```console
$ echo '{"version":0,"fields":{"loft":{"depth":"thin"}}}' | surveys save old-barn
saved old-barn at version 0
$ surveys read old-barn
surveys: old-barn is left at version 0: step 1 (convert loft.depth from inch to mm) failed: loft.depth is the text "thin", not a number
$ surveys inspect old-barn
{"version":0,"fields":{"loft":{"depth":"thin"}}}
```

To mend or change a record, edit what `inspect` or `read` prints, and `save` it. That works even
after more steps have been added, but take care over two things:
- The version has to be given, and is taken on trust. So leave it as it is, and throw away any copy
  that has been through a step that you withdraw.
- `save` replaces a record without asking, even with one at an older version. It doesn't notice if
  the record has changed since you read it, so of two edits, the later drops the earlier.

If many records are stuck at a conversion, you needn't edit each one. See what the surveyors typed,
and add a remedy, which says what length to take in its place.

```console
$ surveys values loft.depth --before 1
1 "thin"
records left out: 1
$ surveys add-remedy 1 '"thin"' 1
step 1 now takes "thin" as 1
$ surveys read old-barn
{"version":3,"fields":{"loft":{"depth_mm":25.4}}}
```

The record that was left out of the count is mill-lane, which is already past step 1.

## Commands
Each command takes `--store DIR`, to use another folder than `survey-store`.

| Command | What it does |
|-|-|
| `init` | Makes an empty store, and leaves an existing one alone |
| `save ID [FILE]` | Adds or replaces a record, from the file or standard input |
| `read ID` | Upgrades a record to the latest version, saves it and prints it |
| `inspect ID` | Prints a record as it's stored, and changes nothing |
| `list` | Shows each record's version and any step that it doesn't fit, and changes nothing |
| `values FIELD [--before N]` | Counts the values that a field holds, and changes nothing |
| `add-step N STEP` | Registers the next step. Retrying the same command is harmless |
| `withdraw-step N` | Takes back the last step, if no stored record has been through it |
| `add-remedy N OLD NEW` | Has conversion N take a length that doesn't fit as another |
| `withdraw-remedy N OLD` | Takes back a remedy at any time. Upgraded records keep their values |
| `steps` | Lists the steps, each with its remedies, oldest first |

| Exit code | What it means |
|-|-|
| 1 | The store refuses: there's no such record, step or remedy, a step's number is taken, a field would be converted twice, steps have been lost, or a remedy can't be added |
| 2 | The command line or the input is bad |
| 3 | A record doesn't fit a step, or would grow too large or deep to read back |
| 4 | A file is damaged, there are records but no steps.json, or the disk failed |

## Steps
| Step | What it does | A record doesn't fit if |
|-|-|-|
| `rename FIELD NAME` | Renames a field within its object | the field is missing, or the name is taken |
| `default FIELD JSON` | Sets a field where it's missing | the object that would hold it is missing |
| `remove FIELD` | Drops a field | the field is missing |
| `convert FIELD FROM TO` | Converts among `mm`, `cm`, `m`, `inch` and `foot` | it's missing or not a number, or the result would need rounding |
| `replace FIELD OLD NEW [OLD NEW ...]` | Changes each value that matches an OLD to its NEW | the field is missing |
| `nest FIELD OBJECT NAME` | Moves a field into the object beside it, as NAME | the field is missing, OBJECT is there but isn't an object, or NAME is taken in it |

`loft.depth` is a field of an object, and `walls[].depth` is that field in each item of a list. Put
a backslash before a `.`, `[`, `]` or `\` that's part of a name. With `--if-present`, a step passes
over a place where the field or its object is missing, such as a house with no loft.

### Converting
A conversion is exact, unless you give `--round PLACES`. It then rounds to that many decimal places,
with halves going away from zero.

`add-step` refuses a *reconversion*, which is a new conversion with the same FIELD and FROM as that
field's latest one, and gives the earlier step's number. Their TO, their options and the steps in
between make no difference. Add `--again` if you mean it. That option lifts no other refusal, isn't
part of the step, and is harmless where it isn't needed.

This check doesn't follow a field through a `rename` or a `nest`. Under its new name the field can
be converted again with no objection, and another field that takes its old name counts as the same
one.

### Replacing
OLD and NEW are each a JSON text, number, `true`, `false` or `null`. Texts match exactly. Numbers
match by value, so `4` matches `4.0` and `40e-1`, but never `"4"`. A number beyond a conversion's
limits matches only its own spelling.

A `replace` step changes a value once at most, so `1 2 2 1` swaps two codes, and no two of its OLDs
may match. It never passes over a field that's there, even a null one.

Where `read` or `list` names a failed `replace` of over three pairs, it shows the first three and
counts the rest, as in `1 with 2, 2 with 3, 3 with 4, and 19997 more`. `steps` and `add-step` show
every pair. A failed `default` is shown whole, however long it is.

### Nesting
`nest loft_depth loft depth` turns `{"loft_depth":4,"built":1930}` into
`{"built":1930,"loft":{"depth":4}}`. A missing object is made at the end of the one that held the
field, but not in a place that's passed over. One that's there stays where it is, and gets NAME at
its end. OBJECT and NAME are each one name, and only NAME may be the field's own.

Check their spelling before a record is read. A misspelled one fits, and no step moves a field out
of an object.

### The warning about a misspelled field
With `--if-present`, a step whose field is misspelled fits every record, so `list` wouldn't show the
mistake. So if such a step has nothing to work on in any record, `add-step` warns you on standard
error. The step is still registered.

- Each record is judged as it would be after its missing steps. Any that can't get that far are
  left out.
- There's nothing to work on in a place that the step passes over. Nor is there where an object or a
  list on the way to the field is something else, though such a record still doesn't fit.
- A field that's there counts as work, even if it doesn't fit.
- There's no warning if no record is left to judge, for a step that was already registered, or with
  `--lost`.

## Values and remedies
`values FIELD` prints `COUNT VALUE` for each value that the field holds, counting places and
skipping those that lack it. The commonest comes first, ties go by the value's bytes, and `4` and
`4.0` get a line each. It takes each record as it would be at the latest version, or with
`--before N` just before step N. If any are damaged, can't be opened, can't get that far or are
already further, it ends with `records left out: COUNT`, and still exits with 0.

`add-remedy N OLD NEW` frees the records that are stuck at conversion N, even if others have been
through it. Where that step finds a length that doesn't fit and matches OLD, it goes on as if NEW
were stored there, so NEW is in the old unit. OLD and NEW are written and matched as in a `replace`.
The remedy is refused if OLD already fits, if NEW doesn't, or if OLD already has another NEW. So
null is a good NEW only with `--if-present`. Retrying the same command is harmless.

`read`, `list`, `values` and the warning of `add-step` all apply remedies. A remedy is like mending
by hand, and isn't part of its step. Retrying the `add-step` keeps it, and `withdraw-step` drops it.

## Files, crashes and backups
A store holds `steps.json`, which has the steps and their remedies, and a `records/ID.json` for each
record. A record's version and fields are in the same file, which is only ever replaced whole, by a
synced write and a rename. A crash leaves the old pair or the new pair, so there's nothing to
recover.

- Back the folder up and restore it whole, while no command is running, since the versions mean
  nothing without the steps. An older steps.json also brings back its remedies, with no warning.
- Use a store from one computer at a time. Runs take turns by a lock on the folder, and on a network
  drive that lock may not keep out the other computers.
- Don't rename the files in `records/`. Every command silently ignores one that isn't named as an id
  and `.json`, such as `a (1).json`. So it doesn't stop a step that it has been through from being
  withdrawn, and doesn't show that steps were lost.

### If steps are lost
If a record is beyond the latest version, steps have been lost. `add-step` then refuses a new step,
and names the first such record. It goes past a record that's damaged or can't be opened, with no
warning, so that one could be converted twice once it's restored.

Type each lost step again with `--lost`, which says that it's the very step that had that number.
That's taken on trust, and with the wrong step a depth could be converted twice. Nor can a mistyped
one be withdrawn, even at once, while a record has reached its number. `--lost` lifts no other
refusal, isn't part of the step, and is harmless if nothing was lost.

If a folder has records but no steps.json, put that file back, or type the steps again from step 1.
`add-step` with `--lost` answers there as if the store had no steps. Every other command, `init`
too, exits with 4 and changes nothing.

## What's proved, and what's tested
It's **proved**, for every input, that a read applies just the steps that a record is missing, in
order and once each. Each step changes its field as it says and keeps every other value, and a
record that doesn't fit isn't written. A run saves at most one file, and replaces it whole.

It's **only tested** that the store survives a crash, that commands can run at the same time, and
that a record reads back from its file as it was written. So "never twice" is proved within one run,
and rests on tests from one run to the next.

The proofs take a record's version and steps.json on trust, and they begin once your command has
been read. So it's also only tested that a step or a remedy is the one that you typed, that an id
names the right file, and that the right thing is printed.

To check all of this, run `stet prove --thorough` and `stet test --thorough --scripts`. The rest of
this page has the details.

### Proved about steps
- An upgrade applies exactly the steps that a record is missing, in order and once each, and ends at
  the latest version. If a step fails, `read` fails with that step and that step's reason.
- A step that succeeds changes its field as it says, and keeps every other value. Neither a rename
  nor a default overwrites one. The order of an object's members is only tested.
- After a `nest` step, each value of its field is in OBJECT as NAME, unchanged, and is gone from its
  old place. Nothing is overwritten, and OBJECT keeps its other members. No object is made where the
  field is missing.
- A `convert` step converts each length that it names exactly once. The result is the same length,
  or with `--round` the nearest at that many places, with halves going away from zero. Reading a
  number's digits, the limit on them and writing them out again are only tested.
- A `replace` step changes each value that matches an OLD to that OLD's NEW, and leaves the rest.
- In a `replace` or a remedy, a value always matches itself, and two different values can only match
  if both are numbers. Which numbers match, such as `4` and `4.0`, is only tested.
- A conversion uses one of its own remedies just where a length doesn't fit and matches the OLD. If
  a record fits the step without remedies, they make no difference to it.
- A step refuses a record just for the reasons under Steps, for a length with too many digits, or
  because an object or a list on the way to the field is something else. It doesn't refuse a place
  that `--if-present` passes over or a remedy mends. A length "would need rounding" only if no
  number of places would hold it. A refusal gives the first place that doesn't fit, and why.
- For the warning of `add-step`, a step with `--if-present` counts as finding nothing in a record
  just when its field is nowhere in it. A null length counts as none, and a default only needs its
  object. If such a record fits, no value would change. Which records are judged, and whether the
  warning is then given, is only tested.

### Proved about what's written
- `read` saves nothing but the stored record's upgrade, so a record that doesn't fit isn't written.
- `save` writes nothing but the record that it was given, and has written it if it succeeds.
- No other command writes a record. These two write only the one that they were asked for, and never
  at a version that has no step.
- Only these commands write steps.json:
  - `init` writes an empty list, and only if it finds no steps.json and no records.
  - `add-step` adds one step at the end, unless it has that number already, and keeps every remedy.
    Without `--lost`, it first checks that no record has reached that number, apart from any that
    are damaged or can't be opened. If it says that steps were lost, the record that it names has
    reached that number.
  - `withdraw-step` drops the last step and its remedies, and keeps the rest. It first inspects
    every record, and checks that none has reached that step.
  - `add-remedy` adds one remedy, and only to a conversion that its NEW fits and its OLD doesn't.
    No two of a step's OLDs match. `withdraw-remedy` takes one away. Neither changes anything else.
- Without `--again`, no new step converts a field from the same unit as its latest conversion. Just
  such a step is refused as a reconversion, and the refusal has that conversion's number.
- `add-step`, `add-remedy` and `withdraw-remedy` write nothing if they refuse.
- Only `init` and `add-step --lost` save a file without having read steps.json, and `--lost` only
  starts from no steps if it finds no such file. A folder is only said to have no store if no
  records were found in it.
- A run saves at most one file, by a save that's synced and replaces the file whole.
- Before any record is inspected or written, the run locks the store, syncs its folders and then
  reads the steps. That the lock is kept to the end is only tested.

### Checked before every write
- A record is small and shallow enough to be read back. So `read` can refuse one that fits every
  step, as when `nest` would take it over 100 levels deep.
- The text of steps.json reads back as the same steps.

### Only tested
- To test crashes, a simulation tries a kill, a power cut and a failing disk at each file operation
  of each command that writes, and then a power cut after the command that comes next. A script
  kills the real program mid-upgrade.
- Simulations run commands at the same time, and check that they act as if they took turns.
- Records with generated names and values are written, and have to read back the same.
- Generated histories of every command but `init`, with older copies of steps.json put back, are
  compared with a plain model.
- Tests check the exit codes, and that a sound command isn't refused. They also check what `list`
  says of each record, all that `values` counts and leaves out, and that `add-step` names the first
  record that shows lost steps.
- Scripts try a store of 50,000 records, a `replace` of 20,000 pairs, and a `nest` in each of
  200,000 walls. One checks that `values`, `list` and `add-step` take about as long when records
  don't fit a long `replace` as when they do.
