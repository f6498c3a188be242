# Notes

## Rules that must always hold
1. Whenever the program is killed, each record is still readable, under one version, with the
   contents of that version. What a command has reported as saved stays saved, until a later one
   replaces it.
2. A record goes through the steps that it's missing, in order, and through each of them once. So
   no step converts a depth twice. That goes by the record's version, which is taken on trust.
3. A record that doesn't fit a step is left exactly as it was, without even the earlier steps that
   it did fit, and I'm told which step and why.
4. No step guesses or loses a value. It changes only the field that it names, and the object that a
   `nest` moves it into. It never overwrites another, and doesn't round unless it was asked to. A
   value is only exchanged for another where a `replace` step or a remedy names both.
5. Records that nobody reads stay as they are.
6. No command changes a step while any record in the store has been through it, and trying a
   registration again under the same number never registers the step twice.
7. Without `--lost`, no new step is given a number that a stored record has already been through,
   unless that record is damaged or can't be opened.
8. `add-step` never changes a record, and a refused one changes nothing.
9. A remedy never changes the upgrade of a record that fits without it.
10. `replace` changes only matching values in its field, each once.
11. `values`, `add-remedy` and `withdraw-remedy` never change a record, and change nothing at all
    when they refuse.
12. In an upgraded record, each value that a `nest` step moved is at its new place and gone from its
    old one.
13. Without `--again`, no new step converts a field from the unit that its latest conversion already
    took it out of.
14. A record with nothing for a step to work on never silences its warning.
15. Without `--lost`, nothing writes to a folder that has records but no steps.json.

## Other rules
- An id is 1 to 250 ASCII letters, digits, `-`, `_` or `.`, and doesn't begin with `.`. It's a file's
  name, so on a disk that ignores case, so do ids.
- In a store, a file in records/ is only a record if it's named as an id and `.json`. Every command
  ignores any other in silence, even `withdraw-step` and the check for lost steps.
- A save's version is taken on trust, so it has to be given, and never defaults to the latest.
- A record says how many steps it has been through, and has no fingerprint of which.
- A length with no exact value in the new unit doesn't fit, unless the step says how far to round.
- `withdraw-step` is the only way to take a step back, and only the last one.
- `save` replaces a record without asking, even with one at an older version. The last save wins.
- `save` refuses JSON that repeats a name, has anything beside `version` and `fields`, or has fields
  nested over 100 levels deep. A default that would nest deeper than that is refused as a step, and
  a stored record that does is damaged. Each message gives the depth as its reason.
- A record whose upgraded fields would take 1 GiB or more couldn't be read back. It's left as it
  was, and `read` and `list` report it as they do a misfit, with the version and not one step.
- So it is with a record that `nest` steps would leave over 100 levels deep, and the message gives
  the depth as its reason. Every command counts it as too large, so a later `remove` can free it.
- A number keeps its digits as they were written, until it's converted. A converted one has no
  exponent and no trailing zeros.
- A number with over 1,000 digits, or an exponent beyond ±1,000, doesn't fit a conversion.
- A null field is a value: a default leaves it, a rename moves it, and it doesn't fit a conversion.
  With `--if-present`, a step passes over a null length, and a null in place of an object or a list
  on the way to its field.
- A field doesn't fit a `nest` if OBJECT is null, or has a null called NAME, even with
  `--if-present`, since that null would be overwritten. Where the field is missing, OBJECT isn't
  looked at.
- A renamed or defaulted field goes at the end of its object.
- `convert`, `replace` and `values` take a field that ends in `[]`. The other steps don't.
- An OLD of null matches a null field or item. It doesn't match a missing one, or a null in place of
  the object or the list that would hold it.
- `-0` matches `0`. Texts are matched once their JSON escapes are read, so `"\u0041"` matches `"A"`.
- Where `read` or `list` names a failed `default`, its value is shown whole, however long it is.
- A `replace` step only counts as repeated if it has the same pairs in the same order, with their
  numbers spelled the same. An OLD may match its own NEW, so `4 4` respells `4.0`.
- `withdraw-remedy` takes any OLD that matches, and prints the remedy as it was first given.
- `values` counts a null, a list or an object as a value. It skips a place whose holder is of the
  wrong kind, and still counts the rest of that record.
- `values` leaves out a record that would be too large at the latest version, as `read` refuses it.
  With `--before` its size doesn't matter, since the next step could shrink it again.
- To `values --before`, `add-remedy` and `withdraw-remedy`, an N below 1 is a step that isn't there,
  so they exit with 1.
- Every command refuses a name or a value that isn't UTF-8.
- `steps`, `list` and `add-step` show each control character in a step or a remedy as U+FFFD, and
  the real one is kept. So do `add-remedy` and `withdraw-remedy` when they refuse with 1. Other
  error messages spell one out, as in `\x0a`.
- A step that renames a field to its own name, or converts a unit to itself, is refused.
- `list` goes on past a record that can't be read, and exits with the highest code that `read` would
  give for any, short of saving it. It tries no save, so it calls a record readable whose upgrade
  `read` can't save, as when its file is a link.
- `add-step` only says that steps have been lost when nothing else is wrong with the command, so a
  repeated conversion is refused for that first.
- For the warning about `--if-present`, an empty list has no places, so a store with only empty ones
  gets it. A default has something to work on wherever its object is there, even if the field is
  already set. A record that the earlier steps would make too large to save is still judged, since
  the new step could shrink it again.
- `withdraw-step` refuses while any record is damaged, since that one's version is unknown.
- Every command syncs the store before it looks, so what it shows outlasts a power cut. On a disk
  whose syncs fail, even `inspect` fails, though the files can still be read as plain JSON.
- `init` leaves an existing store alone.
- Where there's no steps.json, anything in records/ counts as a record, whatever its name. A bad
  command line or input still exits with 2 there, since it's refused before the folder is looked at.
- A record whose version is beyond the last step can be inspected, but not read.
- A steps.json that has a remedy for anything but one of its conversions is damaged.
- A build from before remedies, `replace` or `nest` takes steps.json for damaged while it has one.
- Putting back an older steps.json puts back its remedies too, and nothing warns of that.
