#!/bin/sh
# Tests the output and exit codes of the built program, $PROGRAM. It runs in an empty folder.
set -eu

# Runs a command, saves what it prints in the files out and err, and checks its exit code.
expect_exit() {
  expected_code=$1
  shift
  code=0
  "$@" > out 2> err || code=$?
  if [ "$code" != "$expected_code" ]; then
    echo "$*: expected exit code $expected_code, but got $code: $(cat err)"
    exit 1
  fi
}

expect_text() {
  grep -qF -- "$2" "$1" || { echo "expected '$2' in $1, but got: $(cat "$1")"; exit 1; }
}

cat > site <<END
grid 5900-6200 step 5
protect 6000
transmitter north channels 5900-6100
transmitter beacon fixed 5950
END

printf 'north 5905\nbeacon 5950\n' > good
expect_exit 0 "$PROGRAM" audit site good
expect_text out clear

printf 'north 5900\nbeacon 5950\n' > bad
expect_exit 1 "$PROGRAM" audit site - < bad
expect_text out 'lands on protected 6000'

expect_exit 2 "$PROGRAM" audit site missing
expect_text err 'no such file or folder'

expect_exit 0 "$PROGRAM" plan site
mv out planned
expect_exit 0 "$PROGRAM" audit site planned

echo 'transmitter twin fixed 5950' | cat site - > clashing
expect_exit 1 "$PROGRAM" plan clashing
expect_text err 'beacon (5950) shares its channel with twin'

# Writes a site with $1 transmitters that are always on air, on 1000 kHz and the $2 channels above.
ruler_site() {
  echo "grid 1000-$((1000 + $2)) step 1"
  for i in $(seq "$1"); do echo "transmitter t$i channels 1000-$((1000 + $2))"; done
}

# These do fit, but it took years of computing to find out how.
ruler_site 27 553 > hard
start=$(date +%s)
expect_exit 3 "$PROGRAM" plan hard --time 2s --stats
seconds=$(($(date +%s) - start))
expect_text err 'out of time after 2s'
[ "$seconds" -ge 2 ] && [ "$seconds" -le 10 ] || { echo "2s took $seconds seconds"; exit 1; }
tried=$(sed -n 's/.*tried \([0-9]*\) placements.*/\1/p' err)
[ "$tried" -ge 2000000 ] || { echo "only $tried placements were tried in 2s"; exit 1; }

# Ten fit, but only with one of them on 1001 or 1054. It takes many rounds to rule out the rest.
{ ruler_site 10 55; echo 'protect 1001 1054'; } > tight
expect_exit 1 "$PROGRAM" plan tight --time 1h
expect_text err 'every assignment has been ruled out'

# Writes a schedule of $1 broadcasts that start on the half hour, each with up to two of the bands
# in $2.
schedule() {
  awk -v count="$1" -v bands="$2" '
  function clock(half) { return sprintf("%02d%02d", half % 48 / 2, half % 2 * 30) }
  BEGIN {
    n = split(bands, band)
    print "grid 3200-26100 step 5"
    for (i = 0; i < 4 * n; i++) print "protect", band[i % n + 1] + 5 * ((i * i * 7 + 3) % 41)
    for (i = 0; i < count; i++) {
      start = i * i * 7 % 1439
      print "transmitter t" i, "channels", band[i % n + 1], band[i % 7 % n + 1],
        "hours", clock(start) "-" clock(start + 1 + i * 5 % 11 % 8)
    }
  }'
}

bands='3200-3400 4750-5060 5900-6200 7200-7450 9400-9900 11600-12100 15100-15800 25670-26100'

# Each of these takes several rounds. The checksums are of the plans that the plain search gave.
expect_plan() {
  for cores in 1 4; do
    expect_exit 0 env STET_CORES=$cores "$PROGRAM" plan "$1" --time 1h
    [ "$(cksum < out)" = "$2" ] || { echo "the plan for $1 changed, on $cores cores"; exit 1; }
  done
}

schedule 210 "$bands" > station
expect_plan station '1832021151 5250'
schedule 160 '11600-12100 13570-13870 15100-15800 17480-17900 21450-21850' > octave
expect_plan octave '774318626 4000'
schedule 60 9400-9900 > band
expect_plan band '3447851033 1380'
ruler_site 13 122 > narrow
expect_plan narrow '2013085443 299'
ruler_site 14 150 > wider
expect_plan wider '3125692597 322'

# A roomy station is planned in the first round.
schedule 100 "$bands" > roomy
expect_exit 0 "$PROGRAM" plan roomy --time 0s

# Adds a broadcast to the top of site $1 and drops t0, and checks that nobody else in plan $2 moves.
expect_kept() {
  sed 's/^transmitter t0 .*/transmitter new channels 5900-6200 9400-9900 hours 1100-1300/' "$1" \
    > next
  expect_exit 0 timeout 5 "$PROGRAM" plan next --keep "$2" --time 1s --stats
  expect_text err "clearfreq: $2:1: skipping t0, which isn't in the site"
  expect_text err placements
  [ "$(sed 1d out)" = "$(sed 1d "$2")" ] || { echo "a broadcast of $1 was moved"; exit 1; }
  mv out fitted
  expect_exit 0 "$PROGRAM" audit next fitted
}

mv out planned
expect_kept roomy planned

# Roomy sites with a spacing and a margin are planned in the first round too.
{ schedule 60 "$bands" | awk '$1 != "protect" || ++count <= 10'; printf 'spacing 10\nmargin 10\n'; } \
  > spaced
printf 'grid 470000-534000 step 25\nspacing 350\nmargin 100\n' > microphones
for i in $(seq 16); do echo "transmitter m$i channels 470000-534000"; done >> microphones
for name in spaced microphones; do
  expect_exit 0 timeout 5 "$PROGRAM" plan $name --time 0s
  mv out planned
  expect_exit 0 "$PROGRAM" audit $name planned
done

# The widest margin costs no more than the grid's own width.
printf 'grid 0-1 step 0.001\nmargin 3000000000\n' > widest
printf 'transmitter %s channels 0-1\n' a b >> widest
expect_exit 1 timeout 20 "$PROGRAM" plan widest
printf 'a 0.1\nb 1\n' > apart
expect_exit 1 timeout 20 "$PROGRAM" audit widest apart
expect_text out 'a (0.1) is 0.9 kHz from b (1) but needs 3000000000 kHz'

# Only the search of its bottleneck can settle this in time.
{ ruler_site 13 112; echo 'protect 1030 1070'; } > full
expect_exit 1 "$PROGRAM" plan full --time 30s
expect_text err 'every assignment has been ruled out'

# Fifteen microphones overfill their band, among 20,000 short broadcasts with ranges of their own.
awk 'function clock(minute) { return sprintf("%02d%02d", minute % 1440 / 60, minute % 60) }
BEGIN {
  print "grid 470000-694000 step 25"
  for (i = 0; i < 20000; i++) {
    low = 470000 + 25 * (i * 37 % 4000)
    print "transmitter t" i, "channels", low "-" low + 100000, "spacing", 100 + i % 700,
      "hours", clock(i) "-" clock(i + 2)
  }
  for (i = 1; i <= 15; i++) {
    print "transmitter mic" i, "channels 606000-614000 spacing 600 hours 2300-2400"
  }
}' > overfull
echo 'mic1 606000' > first
for keep in '' '--keep first'; do
  expect_exit 1 timeout 5 "$PROGRAM" plan overfull $keep
  expect_text err 'mic15 are all on air 2300-2400, so their spacing needs 8400 kHz'
done

# A day of 1,000 ten-minute broadcasts, each with two of the shortwave bands to choose from.
awk 'function clock(minute) { return sprintf("%02d%02d", minute % 1440 / 60, minute % 60) }
BEGIN {
  split("3200-3400 4750-5060 5900-6200 7200-7450 9400-9900 11600-12100 15100-15800 25670-26100", band)
  print "grid 3200-26100 step 5\nprotect 5000 10000 15000 20000 25000"
  for (i = 0; i < 1000; i++) {
    start = i * i * 7 % 1439
    print "transmitter t" i, "channels", band[i % 8 + 1], band[i % 7 + 1],
      "hours", clock(start) "-" clock(start + 10)
  }
}' > day
expect_exit 0 "$PROGRAM" plan day --time 1h
mv out planned
[ "$(wc -l < planned)" -eq 1000 ] || { echo "the day's plan is incomplete"; exit 1; }
expect_exit 0 "$PROGRAM" audit day planned
expect_kept day planned

if [ -w /dev/full ]; then
  expect_exit 4 sh -c '"$PROGRAM" plan site > /dev/full'
  expect_exit 4 sh -c '"$PROGRAM" audit site good > /dev/full'
  expect_text err 'the output is incomplete'
fi

expect_exit 0 "$PROGRAM" --help
expect_text out usage
