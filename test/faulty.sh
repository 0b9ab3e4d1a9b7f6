#!/bin/sh
# Tests that the built program, $PROGRAM, answers in good time on large sites that are full of
# faults. Each run should take a few seconds at most, on the build that `stet test --thorough`
# makes. Without that flag, the build is less optimized, and an audit can take four times as long.
. "$(dirname "$0")/tools.sh"
limit=20

# Writes a site of $1 fixed broadcasts that last $2 minutes each, with a margin of $3 kHz, and their
# assignment.
draw() {
  awk_with_span '
  function below(n) { state = state * 16807 % 2147483647; return state % n }
  BEGIN {
    state = count + minutes
    print "grid 5900-7900 step 5\nprotect 6000\nmargin " margin > "site"
    for (i = 0; i < count; i++) {
      start = below(1440)
      frequency = 5900 + 5 * below(401)
      print "transmitter t" i, "fixed", frequency, "hours", span(start, minutes) > "site"
      print "t" i, frequency > "assignment"
    }
  }' -v count="$1" -v minutes="$2" -v margin="$3"
}

# It takes the same arguments as `draw`.
faults_are_found() {
  draw "$@"
  timeout $limit "$PROGRAM" audit site assignment | head -n 100000 > faults
  grep -q ' faults$' faults || [ "$(wc -l < faults)" -eq 100000 ] \
    || fail "the audit neither finished nor listed 100,000 faults"

  expect_exit 1 timeout $limit "$PROGRAM" plan site
}

# These go from a few on air at once, with a few faults, to all of them, with billions.
check faults_are_found 5000 1 0
check faults_are_found 20000 1 0
check faults_are_found 10000 5 0
check faults_are_found 5000 60 0
check faults_are_found 1000 1439 0
check faults_are_found 5000 1439 0
check faults_are_found 20000 1 10
check faults_are_found 5000 60 10
check faults_are_found 5000 1439 100
finish
