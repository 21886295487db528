#!/bin/sh
# Tests the output and exit codes of the built program, $PROGRAM.
set -eu

# It works in a folder of its own, so that a run by hand leaves no files behind.
PROGRAM=$(realpath "$PROGRAM")
scratch=$(mktemp -d)
trap 'rm -rf "$scratch"' EXIT
cd "$scratch"

# Runs a command, saves what it prints in the files out and err, and checks its exit code.
expect_exit() {
  expected_code=$1
  shift
  code=0
  "$@" > out 2> err || code=$?
  if [ "$code" != "$expected_code" ]; then
    echo "$*: expected exit code $expected_code, but got $code: $(cat err)"
    exit 1
  fi
}

expect_text() {
  grep -qF -- "$2" "$1" || { echo "expected '$2' in $1, but got: $(cat "$1")"; exit 1; }
}

printf '1\n-0.5,1\n-0.5,-0.5,1\n' > singular.csv
expect_exit 0 "$PROGRAM" singular.csv
expect_text out 'rank 2 of 3'

printf '1\n-0.5,1\n-0.5,-0.500000000000000000000001,1\n' > impossible.csv
expect_exit 1 "$PROGRAM" < impossible.csv
expect_text out 'exactly -0.000000000000000000000002,'

# With --repair-only, a table that can't be written is lost output, but a report isn't.
expect_exit 3 sh -c '"$PROGRAM" --repair-only singular.csv > /dev/full'
expect_text err 'the output is incomplete'
expect_exit 1 sh -c '"$PROGRAM" --repair-only impossible.csv 2> /dev/full'
mv out repaired.csv
expect_exit 0 "$PROGRAM" repaired.csv

expect_exit 2 "$PROGRAM" missing
expect_text err 'no such file or folder'

expect_exit 0 "$PROGRAM" --help
expect_text out usage
