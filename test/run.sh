#!/bin/sh
# Tests the output and exit codes of the built program, $PROGRAM. It runs in an empty folder.
set -eu

# Runs a command, saves what it prints in the files out and err, and checks its exit code.
expect_exit() {
  expected_code=$1
  shift
  code=0
  "$@" > out 2> err || code=$?
  if [ "$code" != "$expected_code" ]; then
    echo "$*: expected exit code $expected_code, but got $code: $(cat err)"
    exit 1
  fi
}

expect_exit 2 "$PROGRAM" missing
grep -q 'no such file or folder' err

expect_exit 0 "$PROGRAM" --help
grep -q usage out

example="$(dirname "$0")/../examples/small.json"
expect_exit 1 "$PROGRAM" "$example" --wait 3s
grep -q '^Rehoused 2 of 5 meetings' out

# One organizer never answers, so the run is still waiting when the signal comes.
expect_exit 143 timeout --preserve-status 3 "$PROGRAM" "$example" --wait 1h
grep -q '^The run was interrupted' out
