#!/bin/sh
# Tests the output and exit codes of the built program, $PROGRAM. It runs in an empty folder.
set -eu

# Runs a command, saves what it prints in the files out and err, and checks its exit code.
expect_exit() {
  expected_code=$1
  shift
  code=0
  "$@" > out 2> err || code=$?
  if [ "$code" != "$expected_code" ]; then
    echo "$*: expected exit code $expected_code, but got $code: $(cat err)"
    exit 1
  fi
}

expect_text() {
  grep -qF -- "$2" "$1" || { echo "expected '$2' in $1, but got: $(cat "$1")"; exit 1; }
}

cat > site <<END
grid 5900-6200 step 5
protect 6000
transmitter north channels 5900-6100
transmitter beacon fixed 5950
END

printf 'north 5905\nbeacon 5950\n' > good
expect_exit 0 "$PROGRAM" audit site good
expect_text out clear

printf 'north 5900\nbeacon 5950\n' > bad
expect_exit 1 "$PROGRAM" audit site - < bad
expect_text out 'lands on protected 6000'

expect_exit 2 "$PROGRAM" audit site missing
expect_text err 'no such file or folder'

if [ -w /dev/full ]; then
  expect_exit 4 sh -c '"$PROGRAM" audit site good > /dev/full'
  expect_text err 'the output is incomplete'
fi

expect_exit 0 "$PROGRAM" --help
expect_text out usage
