# Reviews
Nothing in the two reviews of 2027-01-06 is still open. Five findings have been fixed: the repeated
conversion, the silenced warning, the long `replace`, the deleted steps.json and the `rename`
message. The owner has settled that the program stays as it is in the rest.

## 2027-01-06, at a97b8a9, after `nest`
No wrong answer, lost data or panic was found, outside the gaps listed for the owner below. There's
one bug of speed and memory, and two small ones.

### What was tried
All of it was run on the built program.
- About 170,000 generated commands, against a model written for this review. They covered all six
  steps, remedies, `values`, withdrawals, repeats and the `--if-present` warning. None differed.
- `nest` with nulls, taken names, escaped names and bad arguments, and at 100 and 101 levels.
- Fields of 1 GiB and of one byte less, an object of 500,000 members, odd numbers, texts and ids.
- 180 kills during `read`, beside other runs, and 100 races of `read` with `withdraw-step`.
- Files cut short, links, a named pipe, a store inside a store, a full output, and `read | save`.

### Bugs, worst first
**1. When many records don't fit a long `replace`, `values` takes a minute and `list` takes
gigabytes.** It needs both of the sizes that README.md says are tested, and one misspelled field.

```sh
surveys init
for n in $(seq 50000); do
  echo '{"version":0,"fields":{"depth":4,"code":1}}' > survey-store/records/h$n.json
done
surveys add-step 1 replace cdoe $(for n in $(seq 20000); do echo $n $((n+1)); done)
surveys values depth
surveys list
```

- Right: each answers in seconds. With the same number of records and pairs, both take 0.3 s when
  the records fit, and `list` is how README.md says to find a misspelled step.
- Seen: `values` took 54 s to print `records left out: 50000`, and an `inspect` had to wait for it.
  With the store cut to 5,000 records, `list` took 11 s and 1.7 GB of memory, and printed 1.7 GB,
  with all 20,000 pairs on every line. It wasn't run on all 50,000, which would come to 17 GB. Even
  with 300 pairs, `list` prints 200 MB for 50,000 records.

**2. `list` calls a record readable that `read` refuses, if its file is a link.** Save `a` at
version 0, add a step that it fits, and run `ln -s a.json survey-store/records/b.json`.
- Right: NOTES.md says that `list` exits with the highest code that `read` would give for any.
- Seen: `list` prints `b is at version 0 of 1` and exits with 0. `read b` says "access is denied"
  and exits with 4. Nothing is lost.

**3. A `rename` misfit names the wrong field, if the new name has a dot.** Save the fields
`{"d":1,"a.b":2}`, run `add-step 1 rename d 'a\.b'`, and read the record.
- Right: "`a\.b` is already there", since README.md says that `a.b` is a field of the object `a`.
- Seen: "`a.b` is already there", though the record has no `a`.

### For the owner to decide
Each was tried, and none gave a warning. README.md or NOTES.md names all but the first.
- **Should there be a way back from a misspelled OBJECT?** On
  `{"loft":{"type":"wool"},"loft_depth":4}`, `nest loft_depth lfot depth` fits, so `list` shows
  nothing wrong. After one `read` the step can't be withdrawn. No step moves a field out of an
  object, and `rename lfot loft` doesn't fit where there's a `loft`. So the records that have been
  read can only be mended by hand.
- **Should `add-step` warn when it goes past a damaged record?** Convert a depth of 4 inches to mm
  as step 1, and read the record. Put back the older steps.json, and cut the record's file short.
  Add another step 1, and the conversion as step 2, and then restore the record. It reads as
  2580.64 and not 101.6, so it has been converted twice, without `--lost`.
- **Should a record say which steps it has been through?** Keep a copy of a record after
  `convert depth inch cm`. Save the original again, withdraw the step, add `convert depth inch mm`
  and save the copy. Its 4 inches then read as 10.16 mm, and not 101.6.
- **Should putting back an older steps.json be noticed when only its remedies differ?** Correct a
  remedy from `"thin"` as 10 to `"thin"` as 1, and put back the earlier file. The next `read` saves
  254 mm and not 25.4, and the record no longer shows that it said `"thin"`.

## 2027-01-06, at 56d3d58, where the review above didn't look
One small bug was found, in a message. There was no wrong answer, lost data or panic, outside the
gaps listed for the owner below. The code hasn't changed, so the findings above still stand.

### What was tried
All of it was run on the built program.
- The command line: negative values, `--`, ids and fields that look like options, extreme step
  numbers, odd `--store` paths, and a pipe as FILE.
- Every Unicode character but NUL, as a name and a value in steps and remedies. Odd defaults, and
  ones at the depth limit. A steps.json that's missing, or was edited by hand.
- 170,000 conversions against exact fractions, for every pair of units, exact and at up to 1,000
  places. None differed.
- 500 steps over 20,000 records, 20,000 steps on one record, 20,000 remedies over 50,000 records,
  and 2 million different values. The slowest command took under 5 s.
- 480 runs of the six commands that change a store, each sent SIGHUP, SIGINT, SIGTERM or SIGKILL at
  a random moment. Each left the old files or the new ones.
- Twelve callers at once, from `init` to `read`, 40 times. Stalled, closed and non-blocking output,
  hard links, file modes, and limits on a file's size and on open files.

Not tried: a store that several users share or that's read-only, and a disk that ignores case.

### Bugs
**1. A refused remedy command hides a control character that it should spell out.** After
`add-step 1 convert d inch mm`, run `withdraw-remedy 1 '"4\u007f"'` or
`add-remedy 1 '"x"' '"4\u007f"'`.
- Right: the message has `"4\x7f"`, as `read`'s does for that value. NOTES.md gives U+FFFD to
  `steps`, `list` and `add-step`, and says that other error messages spell the character out.
- Seen: `step 1 has no remedy for "4�"`, and `"4�" doesn't fit step 1 either`. Nothing is lost.

### For the owner to decide
Each was tried, and they're worst first. None breaks a rule of README.md or NOTES.md about the
command that's used.
- **Should `add-step` warn of the same conversion under the next number?** Add
  `convert depth inch mm` as step 1, and again as step 2, as a retry would if it worked out the next
  number afresh. Both are registered in silence, and 4 inches read as 2580.64. They count as two
  steps, but NOTES.md also says flatly that a depth is never converted twice.
- **Should a mistyped `--lost` step be correctable?** Save `a` and `b` with a depth of 4, convert
  from inch to mm as step 1, read `a`, and put back the older steps.json. Then type
  `add-step 1 convert depth inch m --lost`. Even at once, `withdraw-step 1` is refused because of
  `a`, and the right step is refused because its number is taken. Unless steps.json is edited by
  hand, `b` reads as 0.1016 beside `a`'s 101.6.
- **Should one odd record silence the warning about a misspelled field?** With
  `{"loft":{"depth":4}}` and `{"loft":"none"}` stored, `convert loft.dpeth inch mm --if-present`
  gets no warning. `list` blames only the second record, and is clean once its loft is null. After
  `rename loft.depth depth_mm --if-present`, the 4 inches read as a `depth_mm` of 4.
- **Should a record with a missing field have a remedy?** Add `convert loft.depth inch mm`,
  forgetting `--if-present`, and read one house with a loft. The step can no longer be withdrawn,
  and no remedy matches a missing field, so each flat with no loft has to be mended by hand.
- **Should `--lost` work when steps.json itself is lost?** Delete it from a store with records.
  `inspect` and `add-step --lost` say "there's no store at survey-store (init makes one)", and
  `init` refuses. Writing `{"steps":[]}` by hand gets past that, but nothing says so.
- **Should a record's file with a bad name be reported?** Rename an upgraded `a.json` to
  `a (1).json`, as a sync tool might. `list` omits it, `values` doesn't count it as left out, and
  `withdraw-step` takes back the step that it has been through.
- **Should `save` notice that the record has changed since it was read?** Read a record twice,
  correct its depth in one copy and add a field in the other, and save both. The correction is lost
  in silence.
- **Should a run notice that its folder was replaced?** Move a backup into the store's place during
  a slow `read`, which README.md says not to do. The `read` exits with 0, and has overwritten the
  backup's record with the upgrade of the old folder's.
