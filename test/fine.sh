#!/bin/sh
# Tests that the built program, $PROGRAM, answers in good time on grids of millions of channels.
# Each run should take under a second.
. "$(dirname "$0")/tools.sh"
limit=5

hourly_broadcasts() {
  for hour in $(seq 0 23); do
    printf 'transmitter h%d channels 5900-6200 hours %02d00-%02d00\n' "$hour" "$hour" $((hour + 1))
  done
}

# Expects exit code $1 from planning the site whose text is $2.
plan_exits_with() {
  echo "$2" > site
  expect_exit "$1" timeout $limit "$PROGRAM" plan site
}

check plan_exits_with 0 "
  grid 3200-26100 step 0.001
  transmitter north channels 3200-26100
  transmitter east channels 3200-26100"

check plan_exits_with 1 "
  grid 3200-26100 step 0.001
  protect 6000
  transmitter north channels 3200-26100
  transmitter east channels 3200-26100
  transmitter beacon fixed 5950
  transmitter news channels 5900 5975"

check plan_exits_with 0 "
  grid 3000-30000 step 0.01
  spacing 10
  $(printf 'transmitter %s channels 3000-30000\n' a b c d)
  $(hourly_broadcasts)"

# A placement may take a few of the others' channels, millions of them or all that they have, and
# the others may be alike or not.
for last in 26100 26099.999; do
  for spacing in 0 10 7000; do
    check plan_exits_with 0 "
      grid 3200-26100 step 0.001
      spacing $spacing
      transmitter north channels 3200-26100
      transmitter east channels 3200-$last"
  done

  check plan_exits_with 1 "
    grid 3200-26100 step 0.001
    transmitter broad fixed 15000 spacing 12000
    transmitter north channels 3200-26100
    transmitter east channels 3200-$last"
done

finish
