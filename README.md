# clearfreq

Transmitters that share a site can mix, and make false signals. Two on frequencies a and b make one
on 2a − b, and three make one on a + b − c. clearfreq is a command that chooses a channel for each
transmitter, so that no such signal lands on a channel that's in use or that you've protected. It can
also audit an assignment that you already have.

**It doesn't look at harmonics, plain sums and differences, or other orders.** A plan that's `clear`
may still have 2a, a + b or 3a − 2b on one of your channels.

## Planning a site
Build the command, and describe your site in a file:

    $ stet build -o clearfreq
    $ cat > site.txt <<END
    grid 5900-6200 step 5
    protect 6000 6085-6095    # a neighbor, and our own monitoring receiver
    transmitter north  channels 5900-6100       hours 0600-1200 2200-0200
    transmitter east   channels 5900-5950 6100  hours 1000-2300
    transmitter beacon fixed 5950
    END

Then ask for a plan, which gives each transmitter a frequency in kHz:

    $ ./clearfreq plan site.txt
    north   5910  # 0600-1200 2200-0200
    east    5905  # 1000-2300
    beacon  5950  # 0000-2400, fixed

`plan` searches for up to 10 seconds, or as long as you say, as in `--time 5m`. If it has no plan by
then, it says either that the site is impossible or that time ran out. With `--stats`, it also says
how many placements it tried.

To check frequencies that you chose yourself, ask for an audit. A file named `-` is standard input.

    $ printf 'north 5900\neast 5905\nbeacon 5950\n' | ./clearfreq audit site.txt -
    2 x beacon (5950) - north (5900) lands on protected 6000, 0600-1200 2200-0200
    1 fault

## The files
A site's file has these kinds of line, and the grid has to come first.

| Line | Meaning |
|-|-|
| `grid 5900-6200 step 5` | These are the site's evenly spaced channels. |
| `protect 6000 6085-6095` | No transmitter or false signal may ever be on these channels. |
| `transmitter north …` | This adds a transmitter, with a name and the settings below. |
| `spacing 15` | Transmitters stay this far from each other, and from protected channels. |
| `margin 10` | False signals stay this far from used and protected channels. |

A transmitter needs `channels`, or a `fixed` frequency, or both.

| Setting | Meaning |
|-|-|
| `channels 5900-5950 6100` | It may use any of these channels. |
| `fixed 5950` | It has to stay on this frequency. |
| `hours 0600-1200 2200-0200` | It's on air at these times every day. Without this, it's on all day. |
| `spacing 25` | It has this spacing in place of the site's. |

Frequencies are in kHz, with up to three decimals, and have to be on the grid. A range includes both
its ends. A span of hours may run past midnight. It stops just before its end, so 0600-1200 can hand
a channel over to 1200-1800.

An assignment has a line for every transmitter, with its name and its frequency. A printed plan is
an assignment. In any file, `#` starts a comment.

## Which false signals count
A false signal only counts if the transmitters that make it, and any that it lands on, are all on air
in the same minute.

A result below zero is a signal on that frequency without its sign, so 3200 and 15000 make one on
8600. An audit writes that as `high (15000) - 2 x low (3200)`. Without a margin, a signal only
counts if it's exactly on a channel, and on some grids those from below zero fall between them.

## Spacing and margin
A broadcast has width, so a near miss still whistles. A spacing and a margin say how far is far
enough.

- A transmitter's spacing is its own if it has one, even a smaller one, and otherwise the site's.
  It's raised to the margin if that's larger.
- Two on air together keep the larger of their spacings between them, and every transmitter, even a
  fixed one, keeps its spacing from every protected channel.
- A false signal misses every used or protected channel by the margin, even if it's from below zero,
  between two channels or outside the grid. The margin is for the whole site only.

Each is in kHz, with up to three decimals, and needn't be a multiple of the step. Exactly the
distance is far enough. The site's two lines may stand anywhere after the grid, once each, and are 0
if left out. An audit says how near each miss is, in lines like these:

    north (6005) is 5 kHz from protected 6000 but needs 15 kHz
    north (5910) is 5 kHz from east (5905) but needs 15 kHz, 1000-1200
    2 x beacon (5950) - north (5905) lands 5 kHz from protected 6000, 0600-1200

## Keeping an old plan
Planning a changed site afresh may move anyone. With `--keep`, the transmitters in an old plan stay
on its frequencies, and the others are fitted around them:

    $ ./clearfreq plan site.txt > old.txt
    $ echo 'transmitter news channels 5900-6100 hours 1100-1130' >> site.txt
    $ ./clearfreq plan site.txt --keep old.txt
    north   5910  # 0600-1200 2200-0200
    east    5905  # 1000-2300
    beacon  5950  # 0000-2400, fixed
    news    5920  # 1100-1130
    clearfreq: placed afresh: news

**Save the new plan under another name,** since `> old.txt` would empty the old one before it's read.

That last line is on standard error. It names those that are neither fixed nor in the old plan, in
the site's order, and is left out if there are none. Past 100 names, it ends like `b100, and 7 more`.

- The old plan is an assignment that may leave out any transmitters. It may be `-`, unless the site
  is. A second `--keep` is refused.
- A line for a name that the site no longer has is skipped, whatever its frequency, with a note on
  standard error. It holds no channel.
- Names have to match exactly, even in how an accent is encoded. So `North 6100` is skipped, and
  north is placed afresh.
- Any other mistake is refused with its line. So is a frequency that isn't one of its transmitter's
  channels, or that would move a fixed one.

## When there's no plan
`plan` gives one of three answers on standard error, and prints no plan.

**The site is impossible.** No assignment exists, and `plan` names the cause if it can:

    clearfreq: impossible: a, b, c are all on air 1800-2300, so their spacing needs 1200 kHz, but 606000-607000 has only 1000 kHz

That one is an *overfill*, which is found without a search, with or without `--keep`. Transmitters
that are on air together overfill their band if their number less one, times the smallest of their
spacings, is more than the distance from their lowest allowed frequency to their highest.

**Time ran out.** There may still be an assignment, and a longer `--time` may find it. But a site
that's nearly full, or less plainly overfull, can outlast any limit. The sum for an overfill leaves
out false signals, protected channels, gaps in the allowed ones, the larger spacings of a mixed set,
and rounding up to the grid's step.

**The old plan can't be kept.** No assignment agrees with it:

    clearfreq: the old plan can't be kept: there's no room around it for the other transmitters

To let a transmitter move, take its line out of the old plan. Before it gives this answer, `plan`
searches the site without the old plan, for up to the rest of `--time`. If that shows the site itself
to be impossible, it says so instead. If that search runs out of time, the answer is still that the
old plan can't be kept.

## Exit codes
| Code | Meaning |
|-|-|
| 0 | An assignment was found, or the audit found no faults. |
| 1 | No assignment exists, or the audit found faults. |
| 2 | There's a mistake in the command or in a file, or the old plan can't be kept. |
| 3 | Time ran out, and there may still be an assignment. |
| 4 | The plan or the audit couldn't be written. |
| 101 | There was an internal error, or the help couldn't be written. |
| 102 | Memory ran out. |
| 141 | The output was a pipe that closed early, as with `head`. |

## Speed
How full a site is matters more than how large it is. A roomy one, such as 100 broadcasts a day
across eight bands, is planned in a few milliseconds. On a hard one, four cores try from about one
million to over 50 million placements a second. Wide grids and margins are at the slow end.

A finer grid takes more time and memory. A hard site of 200 broadcasts needs about 10 MB in steps of
5 kHz, and 200 MB in steps of 100 Hz. Listing the faults of a huge station is slow too: with 20,000
broadcasts, it takes from a few seconds to half a minute or more.

## How far to trust it
### What's proved
These hold for every site, as its files were read. The proofs don't say that a run finishes, or that
it can't stop with an internal error.

- A site that has an assignment is never called impossible, with or without `--keep`, however soon
  time runs out. This assumes that the published figures are right for how few channels up to 28
  transmitters can fit in, which are the lengths of the shortest Golomb rulers.
- On the same assumption, if any assignment agrees with an old plan, the search either finds one or
  runs out of time. It never decides that the old plan can't be kept.
- `plan` exits with 1 exactly when it finds the site impossible, and with 0 exactly when it has
  printed a plan. It exits with 3 exactly when it gives up with no answer, which it doesn't do before
  `--time` has passed.
- If its output is written, `audit` prints just `clear` and exits with 0 exactly when every
  transmitter is on an allowed channel that isn't protected, no fixed one has moved, every spacing
  is kept, and no false signal, above or below zero, lands on a used or protected channel or less
  than the margin from one. Otherwise it ends with a count of faults, and exits with 1.
- In an assignment that passes, no two transmitters are on one channel at the same time, and none is
  on air with one on three times its frequency. Nor are two on air less than the margin apart, or
  nearer than a spacing that either has asked for.
- When `--keep` gives a plan, every transmitter is fixed, on its old frequency, or in the list of
  those placed afresh. Printing that list, and counting those past 100, is only tested.
- A plan has a row for each transmitter, with its name and the exact frequency of its channel.
  Lining the rows up in columns isn't proved, so the text is checked, as below.

### What's checked on every run
It isn't proved that the search only finds good assignments, so each plan is checked twice before
it's printed. It is proved that `plan` can't succeed unless both checks pass, so it would stop with
an error sooner than print a bad plan.

- The assignment goes through the audit. With `--keep`, the kept transmitters are audited as if they
  were fixed, so a plan that moves one can't pass.
- The text of the plan is read back as `audit` would read it, and has to give the audited channels.

### What's only tested
- The search finds an assignment if there is one, and can show a site to be impossible.
- Every overfill is found.
- The files are read correctly, their mistakes are refused, and an old plan's dropped names are
  skipped.
- `plan` exits with 2 when it should, and an empty old plan changes no answer.
- An audit lists the right faults and counts them, in the right words and order.
- The hours that are printed are right. So is all that goes to standard error, such as the reason
  that a site is impossible.
- The published figures are right for up to 12 transmitters. Those up to 16 were checked once. For
  17 to 28, the tests only show that so many channels are enough.
- The program is fast. No proof limits time or memory, or says how soon after `--time` it stops.

## Working on it
SPEC.md is the owner's brief. NOTES.md has the rules that must always hold, and the finer points of
behavior. Check a change with `stet prove --thorough`, and then `stet test --thorough --scripts`. The
scripts have time limits, which need the optimized build that `--thorough` makes.

### The code
These files are in src/.

| Files | Job |
|-|-|
| main, parse, naming, report | They read the command line and the files, and word the answers. |
| site, grid, hours, margin, keep | They describe a site and an old plan. |
| audit, screen | They find an assignment's faults by plain arithmetic. |
| planner, problem, layout | They restate a site for the search, and run that against the clock. |
| crowding, overfill | They spot an impossible site without a search. |
| engine, search, uniform, style, blame, board | They run the main search, in four styles at once. |
| mixer, images, row | They work out which channels a placement rules out. |
| refuter, bottleneck, ruler | They try to show that one band is too full. |

For each set of transmitters that are on air together, the search keeps their channels, sums and
differences as rows of bits. Four shifts of those rows rule out every candidate that a placement
spoils, apart from a few whose signals are below zero.

Between the search's rounds, the refuter takes the transmitters that are confined to one band of up
to 256 channels, and tries to show that they can't fit. It leaves out results below zero, the margin,
and the spacing between transmitters, so it can't settle a site that only those make impossible.

### The proofs
The claims are proved against the rules in src/validity.stet. The proof that a possible site is never
called impossible starts from src/solution.stet, which says what an assignment is to the searches.
Each search claims that while it `is_hopeful`, with an assignment still ahead of it, it doesn't give
up. The assumption about rulers is `records_stand`, in src/golomb.stet, and the lemmas are in
src/proofs/.

### The tests
A module's own tests are beside it. Those in src/main.tests and src/end_to_end/ run the whole command
on a simulated machine, and the scripts in test/ run the built program, mostly on large sites.

Some code is there to check the rest, so never merge it with what it checks. That goes for the spec
functions, the separate tables of rulers, and these:

- src/model.tests answers small random sites by trying everything.
- src/planted.tests draws large, nearly full sites around a known assignment.
- src/plain_search.tests is a plain search, with its own board and mixer. The tuned one has to take
  the same steps, and so give the same plan.
- test/records.stet looks for a ruler that's shorter than the published one, for up to 12 marks. It
  has been run by hand for 14. The planner itself ruled out shorter ones for 15 and 16, in a build
  with those two lengths lowered by one.

To time an earlier build, saved as `old`, against this one on drawn sites, and check that they give
the same answers, run:

    python3 bench/draw.py tmp/sites
    python3 bench/run.py tmp/sites 3s ./old ./clearfreq
