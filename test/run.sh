#!/bin/sh
# Tests the output and exit codes of the built program, $PROGRAM. It runs in an empty folder.
set -eu

# Runs a command, saves what it prints in the files out and err, and checks its exit code.
expect_exit() {
  expected_code=$1
  shift
  code=0
  "$@" > out 2> err || code=$?
  if [ "$code" != "$expected_code" ]; then
    echo "$*: expected exit code $expected_code, but got $code: $(cat err)"
    exit 1
  fi
}

expect_text() {
  grep -qF -- "$2" "$1" || { echo "expected '$2' in $1, but got: $(cat "$1")"; exit 1; }
}

printf 'stope,aliases,fired\n' > stopes.csv
: > empty.mbox
expect_exit 0 "$PROGRAM" empty.mbox stopes.csv
expect_text out 'Rows: 0 accepted, 0 rejected'

expect_exit 2 "$PROGRAM" missing stopes.csv
expect_text err 'no such file or folder'

expect_exit 0 "$PROGRAM" --help
expect_text out 'MAILBOX REGISTER'

# A report that can't be written isn't mistaken for a finished one.
if [ -w /dev/full ]; then
  expect_exit 3 sh -c '"$PROGRAM" empty.mbox stopes.csv > /dev/full'
  expect_text err 'the report is incomplete'
fi
