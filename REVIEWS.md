# Reviews

## 2027-01-08, at 593c971
One small bug. I saw no bad plan, wrong audit, false "impossible" or panic.

### Bug: a zero-width space in an old plan gets its transmitter moved
With this site.txt:

    grid 5900-6200 step 5
    transmitter north channels 5900-6200

and U+200B after the name, as text pasted from a web page may have:

    $ printf 'north\u200b 6100\n' | clearfreq plan site.txt --keep -
    clearfreq: standard input:1: skipping north, which isn't in the site
    north  5900  # 0000-2400

- **Right answer:** refuse line 1 and exit with 2, as it does for a no-break space or U+FEFF there.
  NOTES.md says that a name has no "kind of space", and that a skipped line needs such a name.
- **What it did:** moved north from 6100 to 5900, and exited with 0. The note has the character in
  it unseen, so it seems to say that north isn't in the site.
- A soft hyphen (U+00AD) and a word joiner (U+2060) do the same. A site also accepts `north` with and
  without U+200B as two transmitters. U+200C and U+200D get north moved too, but Persian and Sinhala
  names need those, and work today.

### For the owner to decide
These are known or deliberate, but could hurt.
1. **`plan site.txt --keep old.txt > old.txt` loses the old plan without a word.** The shell empties
   the file, so everyone may move, and it exits with 0. README.md warns of it, and the ticket allows
   an empty old plan. Should one get a note on standard error?
2. **`--keep a.txt --keep b.txt` ignores a.txt without a word.** A transmitter listed only there
   moved, with exit code 0. Should that be refused?
3. **A name that's spelled another way counts as dropped.** `North` for `north`, or `café` with its
   accent as a separate character, is skipped with a note, and the transmitter moves. Should it also
   say which transmitters were placed afresh?
4. **A site that only its spacing rules out may not be settled.** 15 transmitters anywhere in
   `grid 606000-614000 step 25`, with `spacing 600`, need 8,400 kHz and have 8,000. After
   `--time 2m`, it still said to try longer. Eight in `grid 87500-108000 step 100`, with
   `spacing 3000`, outlast the default 10 seconds. Is that worth a quick answer?
5. **An old plan's plain fault can take all of `--time` to report.** On a nearly full station, a kept
   frequency that was protected took 0.5 seconds with `--time 0.5s`, and 5 with `--time 5s`. And
   "can't be kept" doesn't say when the search of the bare site ran out of time. Keeping ten of the
   15 above gives "no room around it", though letting them move can't help. Should it say so?
6. **Harmonics aren't looked at,** as README.md says: 5900 with 11800 protected is `clear`.

### What I tried
- 5,548 random sites of up to nine transmitters, against a model of my own that works in hertz. They
  had spacings and margins at their edges, results below zero, hours past midnight, channels at the
  ends of words, and grids from 0 Hz to 3,000 GHz. Every plan was good, with and without `--keep`,
  and every audit had the model's lines, in some order. Trying everything confirmed about 5,400
  answers of "impossible" or "can't be kept". 612 more were too large for that, and 15 runs weren't
  settled in 0.3 seconds.
- Drawn stations: the same plan on one core as on four, a plan kept whole and in part, and the same
  answers as the build from before `--keep` on the 62 of 80 that it settled in half a second.
- Odd numbers, hours, names and time limits. Old plans that were empty, cut short, doubled, linked
  or piped from `plan`. A full disk and a closed output.
- 20,000 broadcasts with `--keep`, 100,000 in one band, 50,000 protected channels, a 1 Hz grid, and
  24 tight shifts in one site.

## 2027-01-08, second review, at 44946a5
The code is the same as above, and that bug is still there. I found one more, which is about speed.
I saw no bad plan, wrong audit line or panic.

### Bug: two transmitters with the same channels and hours run out of time on a fine grid
With this site.txt, whose grid lets any frequency be given to the hertz:

    grid 3200-26100 step 0.001
    transmitter north channels 3200-26100
    transmitter east  channels 3200-26100

it takes 20 seconds to say:

    $ clearfreq plan site.txt --stats
    clearfreq: tried 1 placements in 20093 ms
    clearfreq: out of time after 10s: there may still be an assignment, so try a longer --time

- **Right answer:** a plan, at once, since almost any two channels will do. Take one channel away
  from east, with `3200-26099.999`, and it prints one in 0.13 seconds, which passes this site's audit.
  README.md and NOTES.md only warn that a fine grid takes memory, and this run took 43 MB.
- **What it did:** printed no plan, and exited with 3. With `--time 1s` it took 19 seconds to give up.
  With `--time 5m` it found a plan in 41 seconds, and took 83 for four such transmitters.
- A 10 Hz grid is enough. Take `grid 3000-30000 step 0.01` and `spacing 10`, with four transmitters
  on all day anywhere in it, and one in 5900-6200 for each of the 24 hours. That runs out of the
  default time. With the four ranges ending 1 kHz apart, it's planned in 0.4 seconds.
- It takes a grid of millions of channels. 16 transmitters alike in `grid 470000-694000 step 0.1`
  took three seconds, and 30 in `grid 470000-862000 step 1` took 0.13.

### For the owner to decide
The six above still stand. These two are smaller.
1. **A few all-day transmitters make a huge station's audit slow, once it has a fault.** With 10,000
   two-minute broadcasts and one line changed in their plan, it takes 0.03 seconds. With five all-day
   transmitters too, it takes 8, and with 20,000 broadcasts, 31. Saying why such an old plan can't be
   kept is as slow. With 1,000 broadcasts it's 0.2 seconds. Is any real station large enough to care?
2. **`cat site.txt | clearfreq plan - --keep /dev/stdin` isn't refused,** as `--keep -` is. The old
   plan is read as empty, and it exits with 0. A note for an empty old plan (item 1 above) would show
   this too.

### What I tried
- 24,274 random sites of 10 to 120 transmitters in up to 10,000 channels, against a model of my own
  in hertz. They had several bands, spacings, margins, grids near 0 Hz and transmitters alike.
  - All 8,330 plans were good, with the right hours. So were the plans around a shuffled part of
    each, apart from one that ran out of its 0.2 seconds.
  - With up to two frequencies changed, every audit had the model's lines in the model's order, and
    so did 6,811 reasons why an old plan can't be kept.
  - 12,455 were called impossible, and listed just the fixed faults and shut-out transmitters that
    the model found. I didn't confirm the verdict where it found none. 3,489 weren't settled in 0.2
    seconds.
- 3,010 small impossible sets, each put in a roomy station. All were still called impossible, the
  slowest in 2.7 seconds.
- Nearly every Unicode character, as a name and inside one. Each was refused or printed unchanged.
- `--time 2s` on 40 drawn sites was never overrun by more than 0.02 seconds. A minute's search took no
  more memory than two seconds'. SIGINT, SIGTERM and SIGHUP stop a search at once.
- `--keep` with a folder, an empty path, closed input and swapped columns. Numbers with a sign or an
  exponent, a site with no transmitters, and a reason that names 200 of them.
