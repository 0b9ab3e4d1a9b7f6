# Notes

## Open questions
None.

## Rules that must always hold
1. Among transmitters that are on air together, neither twice one channel minus another, nor two added minus a third, lands on a channel that's in use or protected. A result below zero is a signal on that frequency without its sign.
2. Every transmitter gets one of its allowed channels, and never a protected one, even if it's fixed.
3. A fixed assignment never moves.
4. Two transmitters that are on air together keep the larger of their spacings between them. Every transmitter, even a fixed one, keeps its spacing from every protected channel. A false signal misses every used or protected channel by the margin. Exactly the distance is far enough.
5. I'm only told that it's impossible if no assignment exists. Running out of time is never reported as impossibility.
6. An audit passes an assignment exactly when it keeps rules 1 to 4.
7. A mistake in my file is refused, with its line, and never guessed at.
8. When the site has a plan that agrees with the old one given by `--keep`, nobody in the old one is moved.
9. When `--keep` gives a plan, every transmitter is fixed, on its old frequency, or named or counted as placed afresh.

## Other rules
### Files
- A line ends with LF or CR LF. Any other line break within one, such as a lone CR, is refused, even in a comment.
- A name is one word, and no two transmitters have the same one. It can't have an unseen character, which is a zero-width space (U+200B), a soft hyphen (U+00AD) or a word joiner (U+2060). Nor can it have a control character, a byte order mark or any kind of space. U+200C and U+200D are allowed, as Persian names need them. In any file, the message names the first unseen character if there is one. In an audit's assignment, any other bad name is just one that the site doesn't have.
- Frequencies, spacings and margins go from 0 up to 3,000 GHz, where radio ends. There's no limit on the number of channels or transmitters, so a grid that's far too fine runs out of memory.
- A span with equal ends, such as 0600-0600, is refused, since it could mean always or never. All day is 0000-2400.
- A fixed frequency outside the transmitter's own `channels` is a mistake in the file. Fixed transmitters that clash are no mistake, and make the site impossible.
- An old plan's skipped line still has to be two words, with a name that a site could have, but that name may come twice. Skipped lines are only reported if the old plan has no mistake.

### Faults
- A false signal may land on one of the transmitters that make it: 3200 and 9600 make one on 3200. So a transmitter on 0 kHz can't be on air with any other.
- A result below zero is one fault. It stands in an audit where `2 x low - high` or `low + mid - high` would, and the two that are taken away in `high - low - mid` are in the site's order.
- A near miss is one fault, and stands in an audit where its exact hit would. A transmitter or a signal that's near several protected channels gets one line for them, which names the nearest, or the lower on a tie. A signal also gets a line for each transmitter that it's too near. Where two transmitters share a channel, or are less than the margin apart, the pair is listed, but no signal that adds one of them and takes away the other. A pair that only breaks its spacing hides no signal.

### Plans
- A plan is the first assignment that's found, and isn't the best by any measure. Within one version, the same file always gets the same plan, on any number of cores, given the time. A new version may give it a different one.
- An old plan that lists only fixed or dropped transmitters gets the same plan, or the same reason, as no `--keep`.
- `--time` bounds only the search. Reading the file, setting up and auditing the answer always run to the end, and so does the search's first round, even with `--time 0s`.
- `--stats` counts the placements of every search, including those that only try to show that a band is overfull, or that a site is impossible even without its old plan.

### Reasons for no plan
- The reason for an impossible site names any transmitter that isn't fixed and whose channels are all protected, or all protected or too near a protected one. It also lists the first 100 faults among the fixed ones, and says if there are more. Failing that, it names a set that's too crowded for its false signals, or else an overfill, if it found one.
- An overfill goes by the ends of each transmitter's `channels`, even if those are protected, but a fixed transmitter counts only its fixed frequency. If several sets are overfilled, one is named, with all the hours in which that set is on air.
- The reason that an old plan can't be kept lists the first 100 faults among the transmitters that are kept or fixed, and says if there are more. Failing that, it says that there's no room for the others.
