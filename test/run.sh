#!/bin/sh
# Tests the output and exit codes of the built program, $PROGRAM. The checks are listed at the end.
. "$(dirname "$0")/tools.sh"

bands='3200-3400 4750-5060 5900-6200 7200-7450 9400-9900 11600-12100 15100-15800 25670-26100'

# No frequency in these is twice another, so no false signal is below zero.
octave='11600-12100 13570-13870 15100-15800 17480-17900 21450-21850'

small_site() {
  cat <<END
grid 5900-6200 step 5
protect 6000
transmitter north channels 5900-6100
transmitter beacon fixed 5950
END
}

# Writes an assignment for the small site, with north on $1.
small_assignment() { printf 'north %s\nbeacon 5950\n' "$1"; }

# Writes a site with $1 transmitters that are always on air, on 1000 kHz and the $2 channels above.
ruler_site() {
  echo "grid 1000-$((1000 + $2)) step 1"
  for i in $(seq "$1"); do echo "transmitter t$i channels 1000-$((1000 + $2))"; done
}

# Writes a schedule of $1 broadcasts that start on the half hour, each with up to two of the bands
# in $2.
schedule() {
  awk_with_span 'BEGIN {
    n = split(bands, band)
    print "grid 3200-26100 step 5"
    for (i = 0; i < 4 * n; i++) print "protect", band[i % n + 1] + 5 * ((i * i * 7 + 3) % 41)
    for (i = 0; i < count; i++) {
      print "transmitter t" i, "channels", band[i % n + 1], band[i % 7 % n + 1],
        "hours", span(30 * (i * i * 7 % 1439), 30 * (1 + i * 5 % 11 % 8))
    }
  }' -v count="$1" -v bands="$2"
}

# Writes 60 broadcasts, with ten protected channels, a spacing and a margin.
spaced_site() {
  schedule 60 "$bands" | awk '$1 != "protect" || ++count <= 10'
  printf 'spacing 10\nmargin 10\n'
}

microphone_site() {
  printf 'grid 470000-534000 step 25\nspacing 350\nmargin 100\n'
  for i in $(seq 16); do echo "transmitter m$i channels 470000-534000"; done
}

# Fifteen microphones overfill their band, among 20,000 short broadcasts with ranges of their own.
overfilled_site() {
  awk_with_span 'BEGIN {
    print "grid 470000-694000 step 25"
    for (i = 0; i < 20000; i++) {
      low = 470000 + 25 * (i * 37 % 4000)
      print "transmitter t" i, "channels", low "-" low + 100000, "spacing", 100 + i % 700,
        "hours", span(i, 2)
    }
    for (i = 1; i <= 15; i++) {
      print "transmitter mic" i, "channels 606000-614000 spacing 600 hours 2300-2400"
    }
  }'
}

# Writes 1,000 ten-minute broadcasts, each with two of the shortwave bands to choose from.
busy_site() {
  awk_with_span 'BEGIN {
    split(bands, band)
    print "grid 3200-26100 step 5\nprotect 5000 10000 15000 20000 25000"
    for (i = 0; i < 1000; i++) {
      print "transmitter t" i, "channels", band[i % 8 + 1], band[i % 7 + 1],
        "hours", span(i * i * 7 % 1439, 10)
    }
  }' -v bands="$bands"
}

# Adds a broadcast to the top of site $1 and drops t0, and checks that nobody else in plan $2 moves.
expect_kept() {
  sed 's/^transmitter t0 .*/transmitter new channels 5900-6200 9400-9900 hours 1100-1300/' "$1" \
    > next
  expect_exit 0 timeout 5 "$PROGRAM" plan next --keep "$2" --time 1s --stats
  expect_text err "clearfreq: $2:1: skipping t0, which isn't in the site"
  expect_text err placements
  [ "$(sed 1d out)" = "$(sed 1d "$2")" ] || fail "a broadcast was moved"
  mv out fitted
  expect_exit 0 "$PROGRAM" audit next fitted
}

help_is_printed() {
  expect_exit 0 "$PROGRAM" --help
  expect_text out usage
}

small_site_is_audited() {
  small_site > site
  small_assignment 5905 > good
  expect_exit 0 "$PROGRAM" audit site good
  expect_text out clear

  small_assignment 5900 > bad
  expect_exit 1 "$PROGRAM" audit site - < bad
  expect_text out 'lands on protected 6000'

  expect_exit 2 "$PROGRAM" audit site missing
  expect_text err 'no such file or folder'
}

small_site_is_planned() {
  small_site > site
  expect_exit 0 "$PROGRAM" plan site
  mv out planned
  expect_exit 0 "$PROGRAM" audit site planned
}

clash_is_the_reason() {
  { small_site; echo 'transmitter twin fixed 5950'; } > site
  expect_exit 1 "$PROGRAM" plan site
  expect_text err 'beacon (5950) shares its channel with twin'
}

lost_output_is_reported() {
  [ -w /dev/full ] || return 0
  small_site > site
  small_assignment 5905 > good
  for command in 'plan site' 'audit site good'; do
    expect_exit 4 sh -c "\"\$PROGRAM\" $command > /dev/full"
    expect_text err 'the output is incomplete'
  done
}

# These do fit, but it took years of computing to find out how.
hard_site_uses_its_time() {
  ruler_site 27 553 > site
  start=$(date +%s)
  expect_exit 3 "$PROGRAM" plan site --time 2s --stats
  seconds=$(($(date +%s) - start))
  expect_text err 'out of time after 2s'
  [ "$seconds" -ge 2 ] && [ "$seconds" -le 10 ] || fail "2s took $seconds seconds"
  tried=$(sed -n 's/.*tried \([0-9]*\) placements.*/\1/p' err)
  [ "$tried" -ge 2000000 ] || fail "only $tried placements were tried in 2s"
}

# Ten fit, but only with one of them on 1001 or 1054. It takes many rounds to rule out the rest.
tight_site_is_ruled_out() {
  { ruler_site 10 55; echo 'protect 1001 1054'; } > site
  expect_exit 1 "$PROGRAM" plan site --time 1h
  expect_text err 'every assignment has been ruled out'
}

# Only the search of its bottleneck can settle this in time.
bottleneck_is_ruled_out() {
  { ruler_site 13 112; echo 'protect 1030 1070'; } > site
  expect_exit 1 "$PROGRAM" plan site --time 30s
  expect_text err 'every assignment has been ruled out'
}

# Expects a plan with checksum $1, for the site that the rest of the arguments write.
plan_is_unchanged() {
  checksum=$1
  shift
  "$@" > site
  for cores in 1 4; do
    expect_exit 0 env STET_CORES=$cores "$PROGRAM" plan site --time 1h
    [ "$(cksum < out)" = "$checksum" ] || fail "the plan changed, on $cores cores"
  done
}

# The arguments are a command that writes the site.
first_round_is_enough() {
  "$@" > site
  expect_exit 0 timeout 5 "$PROGRAM" plan site --time 0s
  mv out planned
  expect_exit 0 "$PROGRAM" audit site planned
}

roomy_site_is_planned_at_once_and_kept() {
  schedule 100 "$bands" > site
  expect_exit 0 "$PROGRAM" plan site --time 0s
  mv out planned
  expect_kept site planned
}

busy_site_is_planned_and_kept() {
  busy_site > site
  expect_exit 0 "$PROGRAM" plan site --time 1h
  mv out planned
  [ "$(wc -l < planned)" -eq 1000 ] || fail "the plan is incomplete"
  expect_exit 0 "$PROGRAM" audit site planned
  expect_kept site planned
}

# It costs no more than the grid's own width.
widest_margin_is_quick() {
  printf 'grid 0-1 step 0.001\nmargin 3000000000\n' > site
  printf 'transmitter %s channels 0-1\n' a b >> site
  expect_exit 1 timeout 20 "$PROGRAM" plan site

  printf 'a 0.1\nb 1\n' > apart
  expect_exit 1 timeout 20 "$PROGRAM" audit site apart
  expect_text out 'a (0.1) is 0.9 kHz from b (1) but needs 3000000000 kHz'
}

overfill_is_found_quickly() {
  overfilled_site > site
  echo 'mic1 606000' > first
  for keep in '' '--keep first'; do
    expect_exit 1 timeout 5 "$PROGRAM" plan site $keep
    expect_text err 'mic15 are all on air 2300-2400, so their spacing needs 8400 kHz'
  done
}

check help_is_printed
check small_site_is_audited
check small_site_is_planned
check clash_is_the_reason
check lost_output_is_reported
check hard_site_uses_its_time
check tight_site_is_ruled_out
check bottleneck_is_ruled_out

# Each of these takes several rounds. The checksums are of the plans that the plain search gave.
check plan_is_unchanged '1832021151 5250' schedule 210 "$bands"
check plan_is_unchanged '774318626 4000' schedule 160 "$octave"
check plan_is_unchanged '3447851033 1380' schedule 60 9400-9900
check plan_is_unchanged '2013085443 299' ruler_site 13 122
check plan_is_unchanged '3125692597 322' ruler_site 14 150

check first_round_is_enough spaced_site
check first_round_is_enough microphone_site
check roomy_site_is_planned_at_once_and_kept
check busy_site_is_planned_and_kept
check widest_margin_is_quick
check overfill_is_found_quickly
finish
