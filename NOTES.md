# Notes

## Open questions
- **Should a record that can't be opened hold up `add-step` after all?** The ticket says no, so it
  doesn't. But its file may be sound, and only out of reach for now. If it's the one record that has
  been through a lost step, the loss goes unnoticed. So rule 7 leaves it out, like a damaged one.

## Rules that must always hold
1. Whenever the program is killed, each record is still readable, under one version, with the
   contents of that version. What a command has reported as saved stays saved.
2. A record goes through the steps that it's missing, in order, and through each of them once. A
   depth is never converted twice.
3. A record that doesn't fit a step is left exactly as it was, without even the earlier steps that
   it did fit, and I'm told which step and why.
4. No value is guessed or lost. A step changes only the field that it names, never overwrites
   another, and doesn't round unless it was asked to.
5. Records that nobody reads stay as they are.
6. A step can't change while any record in the store has been through it, and trying a
   registration again never registers the step twice.
7. Without `--lost`, no new step is given a number that a stored record has already been through,
   unless that record is damaged or can't be opened.
8. `add-step` never changes a record, and a refused one changes nothing.

## Other rules
- An id is 1 to 250 ASCII letters, digits, `-`, `_` or `.`, and doesn't begin with `.`. It's a file's
  name, so on a disk that ignores case, so do ids.
- A save's version is taken on trust, so it has to be given, and never defaults to the latest.
- A record says how many steps it has been through, and has no fingerprint of which.
- A length with no exact value in the new unit doesn't fit, unless the step says how far to round.
- `withdraw-step` is the only way to take a step back, and only the last one.
- `save` replaces a record without asking, even with one at an older version. The last save wins.
- `save` refuses JSON that repeats a name, has anything beside `version` and `fields`, or has fields
  nested over 100 levels deep. A default that would nest deeper than that is refused as a step, and
  a stored record that does is damaged. Each message gives the depth as its reason.
- A record whose upgraded fields would take 1 GiB or more couldn't be read back. It's left as it
  was, and `read` and `list` report it as they do a misfit, with the version and not one step.
- A number keeps its digits as they were written, until it's converted. A converted one has no
  exponent and no trailing zeros.
- A number with over 1,000 digits, or an exponent beyond ±1,000, doesn't fit a conversion.
- A null field is a value: a default leaves it, a rename moves it, and it doesn't fit a conversion.
  With `--if-present`, a step passes over a null length, and a null in place of an object or a list.
- A renamed or defaulted field goes at the end of its object.
- `convert` takes a field that ends in `[]`, for a list of lengths. The other steps don't.
- `add-step` refuses a name or a value that isn't UTF-8, as `save` does.
- `steps`, `list` and `add-step` show each control character in a step as U+FFFD, and the step keeps
  the real name. Other error messages spell one out, as in `\x0a`.
- A step that renames a field to its own name, or converts a unit to itself, is refused.
- `list` goes on past a record that can't be read, and exits with the highest code that `read` would
  give for any. It ignores files in records/ that aren't named as an id and `.json`.
- `add-step` only says that steps have been lost when nothing else is wrong with the command.
- For the warning about `--if-present`, an empty list has no places, so a store with only empty ones
  gets it. A place that doesn't fit isn't passed over, and nor is a field that a default finds set.
  A record that the earlier steps would make too large to save is still judged, since the new step
  could shrink it again.
- `withdraw-step` refuses while any record is damaged, since that one's version is unknown.
- Every command syncs the store before it looks, so what it shows outlasts a power cut. On a disk
  whose syncs fail, even `inspect` fails, though the files can still be read as plain JSON.
- `init` leaves an existing store alone, and refuses a folder that has records but no steps.json.
- A record whose version is beyond the last step can be inspected, but not read.
