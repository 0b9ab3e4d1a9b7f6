#!/bin/sh
# Tests that the built program, $PROGRAM, answers in good time on grids of millions of channels.
# Each run should take under a second.
set -eu
limit=5
failures=0

# Plans the site on standard input, and expects exit code $1.
expect_answer() {
  cat > site
  code=0
  timeout $limit "$PROGRAM" plan site > out 2> err || code=$?
  if [ $code != "$1" ]; then
    echo "expected exit code $1, but got $code, for: $(head -n 5 site | tr '\n' ';')"
    failures=$((failures + 1))
  fi
}

expect_answer 0 <<END
grid 3200-26100 step 0.001
transmitter north channels 3200-26100
transmitter east channels 3200-26100
END

expect_answer 1 <<END
grid 3200-26100 step 0.001
protect 6000
transmitter north channels 3200-26100
transmitter east channels 3200-26100
transmitter beacon fixed 5950
transmitter news channels 5900 5975
END

expect_answer 0 <<END
grid 3000-30000 step 0.01
spacing 10
$(printf 'transmitter %s channels 3000-30000\n' a b c d)
$(for hour in $(seq 0 23); do
  printf 'transmitter h%d channels 5900-6200 hours %02d00-%02d00\n' "$hour" "$hour" $((hour + 1))
done)
END

# A placement may take a few of the others' channels, millions of them or all that they have, and
# the others may be alike or not.
for last in 26100 26099.999; do
  for spacing in 0 10 7000; do
    expect_answer 0 <<END
grid 3200-26100 step 0.001
spacing $spacing
transmitter north channels 3200-26100
transmitter east channels 3200-$last
END
  done

  expect_answer 1 <<END
grid 3200-26100 step 0.001
transmitter broad fixed 15000 spacing 12000
transmitter north channels 3200-26100
transmitter east channels 3200-$last
END
done

[ $failures = 0 ]
