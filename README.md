# clearfreq

Transmitters that share a site can mix, and make false signals. clearfreq chooses their channels so
that, among those on air together, neither 2a − b nor a + b − c lands on a channel that's in use or
protected. It can keep a spacing between transmitters and a margin from false signals, and can also
audit an assignment that you already have.

A result below zero is a signal on that frequency without its sign, so 3200 and 15000 make one on
8600. An audit writes that as `high (15000) - 2 x low (3200)`. Without a margin, a signal only
counts if it's exactly on a channel, and on some grids those from below zero fall between them.

**Harmonics, plain sums and differences, and other orders aren't looked at.** A plan that's `clear`
may still have 2a, a + b or 3a − 2b on one of your channels.

Build it with `stet build -o clearfreq`, and describe your site in a file such as site.txt:

    grid 5900-6200 step 5
    protect 6000 6085-6095    # a neighbor, and our own monitoring receiver
    transmitter north  channels 5900-6100       hours 0600-1200 2200-0200
    transmitter east   channels 5900-5950 6100  hours 1000-2300
    transmitter beacon fixed 5950

Then ask for a plan, or for an audit. A file named `-` is standard input.

    $ ./clearfreq plan site.txt
    north   5910  # 0600-1200 2200-0200
    east    5905  # 1000-2300
    beacon  5950  # 0000-2400, fixed

    $ printf 'north 5900\neast 5905\nbeacon 5950\n' | ./clearfreq audit site.txt -
    2 x beacon (5950) - north (5900) lands on protected 6000, 0600-1200 2200-0200
    1 fault

`plan` searches for up to 10 seconds, or as long as you say, as in `--time 5m`. With `--stats`, it
says how many placements it tried.

| Exit code | Meaning |
|-|-|
| 0 | An assignment was found, or the audit found no faults |
| 1 | No assignment exists, or the audit found faults |
| 2 | There's a mistake in the command or in a file, or the old plan can't be kept |
| 3 | Time ran out, and there may still be an assignment |
| 4 | The plan or the audit couldn't be written |
| 101 | There was an internal error, or the help couldn't be written |
| 102 | Memory ran out |
| 141 | The output was a pipe that closed early, as with `head` |

## Keeping an old plan
Planning a changed site afresh may move anyone. With `--keep`, the transmitters in an old plan stay
on its frequencies, and the others are fitted around them:

    $ ./clearfreq plan site.txt > old.txt
    $ echo 'transmitter news channels 5900-6100 hours 1100-1130' >> site.txt
    $ ./clearfreq plan site.txt --keep old.txt
    north   5910  # 0600-1200 2200-0200
    east    5905  # 1000-2300
    beacon  5950  # 0000-2400, fixed
    news    5920  # 1100-1130
    clearfreq: placed afresh: news

- That last line is on standard error. It names those that are neither fixed nor in the old plan, in
  the site's order, and is left out if there are none. Past 100 names, it ends like
  `b100, and 7 more`. Names have to match exactly, so `North 6100` leaves north to be placed afresh.
- The old plan is an assignment that may leave out any transmitters. It may be `-`, unless the site
  is. Save the new plan under another name, since `> old.txt` would empty it before it's read.
- A second `--keep` is refused.
- A line for a name that the site no longer has is skipped, whatever its frequency, with a note on
  standard error. It holds no channel.
- Any other mistake is refused with its line. So is a frequency that isn't one of its transmitter's
  channels, or that would move a fixed one.

If no plan agrees with the old one, none is printed. `plan` says why, and exits with 2:

    clearfreq: the old plan can't be kept: there's no room around it for the other transmitters

To let a transmitter move, take its line out of the old plan. Before it gives that answer, `plan`
searches the site without the old plan, for up to the rest of `--time`. If that shows the site itself
to be impossible, it says so instead, and exits with 1.

## Spacing and margin
A broadcast has width, so a near miss still whistles. A site can say how far is far enough:

    spacing 15
    margin 10
    transmitter digital channels 5900-6200 spacing 25

- A transmitter's spacing is its own if it has one, even a smaller one, and otherwise the site's.
  It's raised to the margin if that's larger.
- Two on air together keep the larger of their spacings between them, and every transmitter, even a
  fixed one, keeps its spacing from every protected channel.
- A false signal misses every used or protected channel by the margin, even if it's from below zero,
  between two channels or outside the grid. The margin is for the whole site only.

Each is in kHz, with up to three decimals, and needn't be a multiple of the step. Exactly the
distance is far enough. The two lines may stand anywhere after the grid, once each, and are 0 if left
out. An audit says how near each miss is:

    north (6005) is 5 kHz from protected 6000 but needs 15 kHz
    north (5910) is 5 kHz from east (5905) but needs 15 kHz, 1000-1200
    2 x beacon (5950) - north (5905) lands 5 kHz from protected 6000, 0600-1200

Take any transmitters that are on air together. If their number less one, times the smallest of their
spacings, is more than the distance from their lowest allowed frequency to their highest, `plan` says
so without a search, with or without `--keep`, and exits with 1:

    clearfreq: impossible: a, b, c are all on air 1800-2300, so their spacing needs 1200 kHz, but 606000-607000 has only 1000 kHz

**A site that's less plainly overfull may still run out of time,** however long you give it. That sum
leaves out false signals, protected channels, gaps in the allowed ones, the larger spacings of a
mixed set, and rounding up to the grid's step.

## The files
- Frequencies are in kHz, with up to three decimals, and have to be on the grid, which comes first.
- A transmitter needs `channels`, or a `fixed` frequency, or both. A range includes both its ends.
- `hours` are the same every day, and are all day if left out. A span stops just before its end, so
  0600-1200 can hand a channel over to 1200-1800. It may run past midnight.
- An assignment has a name and a frequency on each line, for every transmitter. A plan is one.
- `#` starts a comment.

## Speed
For each set of transmitters that are on air together, the search keeps their channels, sums and
differences as rows of bits. Four shifts of those rows rule out every candidate that a placement
spoils (src/mixer.stet), apart from a few whose signals are below zero (src/images.stet). Four
searches run at once, each in its own style. On four cores:

| Site | Placements a second |
|-|-|
| 12 transmitters, always on air, in 100 channels | 130 million |
| The same, where the highest channel is more than twice the lowest | 35 million |
| 80 broadcasts a day, in one band of 101 channels | 25 million |
| 200 broadcasts a day, across the shortwave bands, on a grid of 4,581 channels | 5 million |
| The same, with spacing 10 and margin 10 | 1 million |
| 24 radio microphones in 2,561 channels of 25 kHz, with spacing 350 and margin 100 | 7 million |

Between their rounds, a different search takes the transmitters that are confined to one band of up
to 256 channels, and tries to show that they can't fit (src/refuter.stet). That usually settles an
overfull band in well under a second. It leaves out results below zero, the margin, and the spacing
between transmitters. Unless its spacing plainly overfills it, as above, a site that only those make
impossible has to be settled by the main search, and may run out of time instead.

A plain overfill is reported in a few milliseconds, or in 0.2 seconds among 20,000 broadcasts. It can
take a second on a grid of 200 million channels, or with several hundred on air at once. `--keep` may
double those times.

Results below zero cost nothing where no allowed or fixed frequency is more than twice another.
Across the shortwave bands, they take about a fifth off the placements a second, and leave less
room: of 40 drawn stations, 26 are planned within a second, and 30 would be without them.

A roomy site, such as 100 broadcasts a day across eight bands, is planned in a few milliseconds, and
10,000 two-minute broadcasts in 0.15 seconds. A site that's nearly full can still outlast any time
limit, and so can one that's overfull across several bands. A hard site of 210 broadcasts needs
9 MB. Memory grows with the number of channels: 200 broadcasts on a 100 Hz grid, each with two of
the shortwave bands, need 200 MB. Placements take longer too: two transmitters anywhere in
`grid 3200-26100 step 0.001`, which has 23 million channels, are planned in 0.15 seconds.

Roomy sites with a spacing and a margin are as quick. 60 broadcasts a day over eight bands, with ten
protected channels, spacing 10 and margin 10, take 2 ms. So do 16 radio microphones, always on,
anywhere in `grid 470000-534000 step 25`, with spacing 350 and margin 100. But such sites fill up
sooner. 22 microphones take 10 ms, and 24 aren't settled in two seconds. Of 40 drawn stations with
60 to 200 broadcasts, 29 are planned within a second, including all with up to 130. Placements get
slower as the margin covers more channels.

Adding one broadcast with `--keep` takes about 4 ms in a roomy station of 100, and under three
seconds in one of 20,000.

An audit of 10,000 two-minute broadcasts with faults all day takes 0.4 seconds, and one of 20,000
takes two.

To time two builds on drawn sites, and check that they give the same answers:

    python3 bench/draw.py tmp/sites
    python3 bench/run.py tmp/sites 3s ./old ./clearfreq

## How far to trust it
**Proved,** for the files as they were read, against the rules in src/validity.stet. The proofs
don't say that a run finishes, or that it can't stop with an internal error.
- A site that has an assignment is never called impossible, with or without `--keep`, however soon
  time runs out. This assumes that the published figures are right for how few channels up to 28
  transmitters can fit in. They're the lengths of the shortest Golomb rulers (`records_stand`, in
  src/golomb.stet).
- On the same assumption, if any assignment agrees with an old plan, the search either finds one or
  runs out of time. It never decides that the old plan can't be kept.
- `plan` exits with 1 exactly when it finds the site impossible, and with 0 exactly when it has
  printed a plan. It exits with 3 exactly when it gives up with no answer, which it doesn't do before
  `--time` has passed.
- If its output is written, `audit` prints just `clear` and exits with 0 exactly when every
  transmitter is on an allowed channel that isn't protected, no fixed one has moved, every spacing
  is kept, and no false signal, above or below zero, lands on a used or protected channel or less
  than the margin from one. Otherwise it ends with a count of faults, and exits with 1.
- In an assignment that passes, no two transmitters are on one channel at the same time, and none is
  on air with one on three times its frequency. Nor are two on air less than the margin apart, or
  nearer than a spacing that either has asked for.
- When `--keep` gives a plan, every transmitter is fixed, on its old frequency, or in the list of
  those placed afresh. Printing that list, and counting those past 100, is only tested.
- A plan has a row for each transmitter, with its name and the exact frequency of its channel.
  Lining the rows up in columns isn't proved, so the text is checked, as below.

**Checked on every run,** before a plan is printed. It's proved that `plan` can't succeed unless
both checks pass, and it would stop with an error sooner than print a bad plan.
- The search's assignment goes through the same audit. That the search only finds good ones isn't
  proved. With `--keep`, the kept transmitters are audited as if they were fixed, so a plan that
  moves one can't pass.
- The text of the plan is read back as `audit` would read it, and has to give the audited channels.

**Only tested:**
- That the search finds an assignment if there is one, and that it can show a site to be impossible.
  Small random sites are compared with trying everything. Large, nearly full ones are drawn around
  a known assignment (src/planted.tests).
- That every plain overfill is found. Small random sites are compared with trying every set of their
  transmitters.
- The published rulers. test/records.stet tries every shorter one for up to 12 marks, and has been
  run by hand for 14. The planner itself ruled out shorter ones for 15 and 16, in a build with those
  two lengths lowered by one. For 17 to 28, the tests only show that a ruler of that length exists.
- That the tuned search takes the same steps as the plain one in src/plain_search.tests, and so gives
  the same plan.
- Reading the files, refusing their mistakes, and skipping an old plan's dropped names. A transmitter
  is only kept if its name is exactly the same in both files. If it differs, even just in how an
  accent is encoded, its line is skipped, and it's placed afresh.
- When `plan` exits with 2, as for an old plan that can't be kept, and that an empty old plan changes
  no answer.
- Which faults an audit lists and how many, their wording and order, the hours that are printed, and
  the reason that's given for an impossible site, like all else that goes to standard error.
- Speed. No claim limits time or memory, or says how soon after `--time` the search stops.

The proof of the first point starts from src/solution.stet, which says what an assignment is to the
searches. Each search claims that while it `is_hopeful`, with an assignment still ahead of it, it
doesn't give up. The lemmas are in src/proofs/.
