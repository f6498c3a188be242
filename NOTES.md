# Notes

## Rules that must always hold
1. Whenever the program is killed, each record is still readable, under one version, with the
   contents of that version. What a command has reported as saved stays saved, until a later one
   replaces it.
2. A record goes through the steps that it's missing, in order, and through each of them once. So
   no step converts a depth twice. That goes by the record's version, which is taken on trust.
3. A record that doesn't fit a step is left exactly as it was, without even the earlier steps that
   it did fit, and I'm told which step and why.
4. No step guesses or loses a value. It changes only the field that it names, and the object that a
   `nest` moves it into. A moved value is at its new place and gone from its old one, and never
   overwrites another. Nothing is rounded unless that was asked for. A value is only exchanged for
   another where a `replace` step or a remedy names both, and then only once.
5. Only `read` and `save` change a record, and only the one that they name, so records that nobody
   reads stay as they are. When `add-step`, `add-remedy`, `withdraw-remedy` or `values` refuses, it
   changes nothing at all.
6. No command changes a step while any record in the store has been through it, and retrying a
   registration under the same number never registers the step twice.
7. Without `--lost`, nothing writes to a folder that has records but no steps.json, and no new step
   is given a number that a stored record has already been through, unless that record is damaged
   or can't be opened.
8. Without `--again`, no new step converts a field from the unit that its latest conversion already
   took it out of.
9. A remedy never changes the upgrade of a record that fits without it.
10. A record with nothing for a step to work on never silences its warning.

## Other rules
### Records
- An id is 1 to 250 ASCII letters, digits, `-`, `_` or `.`, and doesn't begin with `.`. It's a
  file's name, so on a disk that ignores case, so do ids.
- `save` refuses JSON that repeats a name, or has anything beside `version` and `fields`.
- Fields may nest 100 levels deep. `save` refuses deeper ones, `add-step` refuses a default that
  would be deeper, and a stored record that's deeper is damaged. Each gives the depth as its reason.
- A record whose upgraded fields would take 1 GiB or more, or be over 100 levels deep, couldn't be
  read back. It's left as it was, and `values` leaves it out. `read` and `list` report it as they do
  a misfit, with the version and not one step, and give the depth if that's the reason.
- Those two limits only hold at the latest version, since a later step can shrink a record again.
  So `values --before` still counts such a record, and the warning of `add-step` still judges it.
- A record whose version is beyond the last step can be inspected, but not read.

### Steps and remedies
- A number keeps its digits as they were written, until it's converted. A converted one has no
  exponent and no trailing zeros. One with over 1,000 digits, or an exponent beyond ±1,000, doesn't
  fit a conversion.
- A null field is a value: a default leaves it, a rename moves it, an OLD of null matches it, and it
  doesn't fit a conversion. With `--if-present`, a step passes over a null length, and a null in
  place of an object or a list on the way to its field. No OLD matches a null on the way, or a
  missing field.
- A field doesn't fit a `nest` if OBJECT is null, or has a null called NAME, even with
  `--if-present`, since that null would be overwritten. Where the field is missing, OBJECT isn't
  looked at.
- A renamed or defaulted field goes at the end of its object.
- `convert`, `replace` and `values` take a field that ends in `[]`. The other steps don't.
- A step that renames a field to its own name, or converts a unit to itself, is refused.
- `-0` matches `0`. Texts are matched once their JSON escapes are read, so `"\u0041"` matches `"A"`.
  An OLD may match its own NEW, so `4 4` respells `4.0`.
- Adding a `replace` step only counts as a retry if it has the same pairs in the same order, with
  their numbers spelled the same.
- For the warning about `--if-present`, an empty list has no places, so a store with only empty ones
  gets it. A default has something to work on wherever its object is there, even if the field is
  already set.

### Commands
- `add-step` only says that steps have been lost when nothing else is wrong with the command, so a
  reconversion is refused as that first.
- `withdraw-step` refuses while any record is damaged, since that one's version is unknown.
- `withdraw-remedy` takes any OLD that matches, and prints the remedy as it was first given.
- `values` counts a null, a list or an object as a value. It skips a place whose holder is of the
  wrong kind, and still counts the rest of that record.
- To `values --before`, `add-remedy` and `withdraw-remedy`, an N below 1 is a step that isn't there,
  so they exit with 1.
- `list` goes on past a record that can't be read, and exits with the highest code that `read` would
  give for any, short of saving it. It tries no save, so it calls a record readable whose upgrade
  `read` can't save, as when its file is a link.
- Every command refuses a name or a value that isn't UTF-8.
- `steps`, `list` and `add-step` show each control character in a step or a remedy as U+FFFD, and
  the real one is kept. So do `add-remedy` and `withdraw-remedy` when they refuse with 1. Other
  error messages spell one out, as in `\x0a`.

### The store's files
- Every command syncs the store before it looks, so what it shows outlasts a power cut. On a disk
  whose syncs fail, even `inspect` fails, though the files can still be read as plain JSON.
- Where there's no steps.json, anything in records/ counts as a record, whatever its name. A bad
  command line or input still exits with 2 there, since it's refused before the folder is looked at.
- A steps.json that has a remedy for anything but one of its conversions is damaged. A build from
  before remedies, `replace` or `nest` also takes it for damaged while it has one of those.
