#!/bin/sh
# Tests that the built program, $PROGRAM, answers in good time on large sites that are full of
# faults. Each run should take a second or two at most.
set -eu
limit=20

# Writes a site of $1 fixed broadcasts that last $2 minutes each, and their assignment.
draw() {
  awk -v count="$1" -v minutes="$2" '
  function below(n) { state = state * 16807 % 2147483647; return state % n }
  function clock(minute) { return sprintf("%02d%02d", minute % 1440 / 60, minute % 60) }
  BEGIN {
    state = count + minutes
    print "grid 5900-7900 step 5\nprotect 6000" > "site"
    for (i = 0; i < count; i++) {
      start = below(1440)
      frequency = 5900 + 5 * below(401)
      print "transmitter t" i, "fixed", frequency,
        "hours", clock(start) "-" clock(start + minutes) > "site"
      print "t" i, frequency > "assignment"
    }
  }'
}

failures=0
complain() {
  echo "$*"
  failures=$((failures + 1))
}

draw 20000 1
timeout $limit "$PROGRAM" audit site assignment | tail -n 1 | grep -q ' faults$' \
  || complain "the audit of a day of short broadcasts didn't finish"

draw 1000 1439
code=0
timeout $limit "$PROGRAM" plan site --time 0s 2> /dev/null || code=$?
[ $code = 1 ] || complain "the plan of 1,000 clashing broadcasts ended with $code"

[ $failures = 0 ]
