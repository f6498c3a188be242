#!/bin/sh
# Tries the built program, $PROGRAM, on a real disk. It runs in an empty folder.
set -eu

expect_output() {
  expected=$1
  shift
  got=$("$PROGRAM" "$@")
  [ "$got" = "$expected" ] || { echo "$*: expected $expected, but got $got"; exit 1; }
}

"$PROGRAM" init
record='{"version":0,"fields":{"loft":{"depth":4}}}'
longest_id=$(printf '%0250d' 0)
for id in mill "$longest_id"; do
  echo "$record" | "$PROGRAM" save "$id"
  expect_output "$record" inspect "$id"
done

# Neither end of a pipe may hold the store while it waits for the other.
(sleep 0.2; "$PROGRAM" inspect mill) | timeout 20 "$PROGRAM" save copy
expect_output "$record" inspect copy
