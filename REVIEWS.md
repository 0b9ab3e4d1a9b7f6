# Reviews

## 2027-01-08, at 593c971
One small bug. I saw no bad plan, wrong audit, false "impossible" or panic.

### Bug: a zero-width space in an old plan gets its transmitter moved
With this site.txt:

    grid 5900-6200 step 5
    transmitter north channels 5900-6200

and U+200B after the name, as text pasted from a web page may have:

    $ printf 'north\u200b 6100\n' | clearfreq plan site.txt --keep -
    clearfreq: standard input:1: skipping north, which isn't in the site
    north  5900  # 0000-2400

- **Right answer:** refuse line 1 and exit with 2, as it does for a no-break space or U+FEFF there.
  NOTES.md says that a name has no "kind of space", and that a skipped line needs such a name.
- **What it did:** moved north from 6100 to 5900, and exited with 0. The note has the character in
  it unseen, so it seems to say that north isn't in the site.
- A soft hyphen (U+00AD) and a word joiner (U+2060) do the same. A site also accepts `north` with and
  without U+200B as two transmitters. U+200C and U+200D get north moved too, but Persian and Sinhala
  names need those, and work today.

### For the owner to decide
These are known or deliberate, but could hurt.
1. **`plan site.txt --keep old.txt > old.txt` loses the old plan without a word.** The shell empties
   the file, so everyone may move, and it exits with 0. README.md warns of it, and the ticket allows
   an empty old plan. Should one get a note on standard error?
2. **`--keep a.txt --keep b.txt` ignores a.txt without a word.** A transmitter listed only there
   moved, with exit code 0. Should that be refused?
3. **A name that's spelled another way counts as dropped.** `North` for `north`, or `café` with its
   accent as a separate character, is skipped with a note, and the transmitter moves. Should it also
   say which transmitters were placed afresh?
4. **A site that only its spacing rules out may not be settled.** 15 transmitters anywhere in
   `grid 606000-614000 step 25`, with `spacing 600`, need 8,400 kHz and have 8,000. After
   `--time 2m`, it still said to try longer. Eight in `grid 87500-108000 step 100`, with
   `spacing 3000`, outlast the default 10 seconds. Is that worth a quick answer?
5. **An old plan's plain fault can take all of `--time` to report.** On a nearly full station, a kept
   frequency that was protected took 0.5 seconds with `--time 0.5s`, and 5 with `--time 5s`. And
   "can't be kept" doesn't say when the search of the bare site ran out of time. Keeping ten of the
   15 above gives "no room around it", though letting them move can't help. Should it say so?
6. **Harmonics aren't looked at,** as README.md says: 5900 with 11800 protected is `clear`.

### What I tried
- 5,548 random sites of up to nine transmitters, against a model of my own that works in hertz. They
  had spacings and margins at their edges, results below zero, hours past midnight, channels at the
  ends of words, and grids from 0 Hz to 3,000 GHz. Every plan was good, with and without `--keep`,
  and every audit had the model's lines, in some order. Trying everything confirmed about 5,400
  answers of "impossible" or "can't be kept". 612 more were too large for that, and 15 runs weren't
  settled in 0.3 seconds.
- Drawn stations: the same plan on one core as on four, a plan kept whole and in part, and the same
  answers as the build from before `--keep` on the 62 of 80 that it settled in half a second.
- Odd numbers, hours, names and time limits. Old plans that were empty, cut short, doubled, linked
  or piped from `plan`. A full disk and a closed output.
- 20,000 broadcasts with `--keep`, 100,000 in one band, 50,000 protected channels, a 1 Hz grid, and
  24 tight shifts in one site.
