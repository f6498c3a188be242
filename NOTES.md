# Notes

## Open questions
- **Should a save check that a record has the shape of the version that it names?** Steps describe
  changes and not whole shapes, so there's nothing complete to check against. The version is taken
  on trust, and for that reason it has to be given: it never defaults to the latest.
- **May a conversion round?** 100 mm has no exact length in decimal inches. Rounding unasked seemed
  like guessing a value, so such a record doesn't fit unless the step says how far to round.
- **If step 3 doesn't fit, should steps 1 and 2 be saved?** "Leaves it untouched" is read as no.
- **What undoes a mistaken step?** The spec doesn't say, and a misspelled field would stop every
  record for good. So the last step can be withdrawn while no stored record has been through it.
  The store can't know of a copy that's kept outside it at that version.

## Rules that must always hold
1. Whenever the program is killed, each record is still readable, under one version, with the
   contents of that version. What a command has reported as saved stays saved.
2. A record goes through the steps that it's missing, in order, and through each of them once. A
   depth is never converted twice.
3. A record that doesn't fit a step is left exactly as it was, and I'm told which step and why.
4. No value is guessed or lost. A step changes only the field that it names, never overwrites
   another, and doesn't round unless it was asked to.
5. Records that nobody reads stay as they are.
6. A step can't change while any record in the store has been through it, and trying a
   registration again never registers the step twice.
