#!/bin/sh
# Tests that the built program, $PROGRAM, answers in good time on large sites that are full of
# faults. Each run should take a few seconds at most.
set -eu
limit=20

# Writes a site of $1 fixed broadcasts that last $2 minutes each, with a margin of $3 kHz, and their
# assignment.
draw() {
  awk -v count="$1" -v minutes="$2" -v margin="$3" '
  function below(n) { state = state * 16807 % 2147483647; return state % n }
  function clock(minute) { return sprintf("%02d%02d", minute % 1440 / 60, minute % 60) }
  BEGIN {
    state = count + minutes
    print "grid 5900-7900 step 5\nprotect 6000\nmargin " margin > "site"
    for (i = 0; i < count; i++) {
      start = below(1440)
      frequency = 5900 + 5 * below(401)
      print "transmitter t" i, "fixed", frequency,
        "hours", clock(start) "-" clock(start + minutes) > "site"
      print "t" i, frequency > "assignment"
    }
  }'
}

failures=0
complain() {
  echo "$count broadcasts of $minutes minutes, with margin $margin: $*"
  failures=$((failures + 1))
}

# These go from a few on air at once, with a few faults, to all of them, with billions.
while read -r count minutes margin; do
  draw "$count" "$minutes" "$margin"

  timeout $limit "$PROGRAM" audit site assignment | head -n 100000 > out
  grep -q ' faults$' out || [ "$(wc -l < out)" -eq 100000 ] \
    || complain "the audit neither finished nor listed 100,000 faults"

  code=0
  timeout $limit "$PROGRAM" plan site 2> /dev/null || code=$?
  [ $code = 1 ] || complain "the plan ended with $code"
done <<END
5000 1 0
20000 1 0
10000 5 0
5000 60 0
1000 1439 0
5000 1439 0
20000 1 10
5000 60 10
5000 1439 100
END

[ $failures = 0 ]
