# Notes

## Open questions
None.

## Rules that must always hold
1. Among transmitters that are on air together, neither twice one channel minus another, nor two added minus a third, lands on a channel that's in use or protected. A result below zero is a signal on that frequency without its sign.
2. Every transmitter gets one of its allowed channels, and never a protected one, even if it's fixed.
3. A fixed assignment never moves.
4. Two transmitters that are on air together keep the larger of their spacings between them. Every transmitter, even a fixed one, keeps its spacing from every protected channel. A false signal misses every used or protected channel by the margin. Exactly the distance is far enough.
5. I'm only told that it's impossible if no assignment exists. Running out of time is never reported as impossibility.
6. An audit passes an assignment exactly when it keeps rules 1 to 4.
7. A mistake in my file is refused, with its line, and never guessed at.
8. When the site has a plan that agrees with the old one given by `--keep`, nobody in the old one is moved.
9. Without `--keep`, that option changes no answer and slows nothing.
10. When `--keep` gives a plan, every transmitter is fixed, on its old frequency, or named or counted as placed afresh.

## Other rules
- A false signal is worked out on the frequencies themselves, and is a fault if it's exactly on a used or protected channel, or less than the margin from one. That includes a signal that's between two channels, or outside the grid.
- A transmitter's spacing is its own if it has one, even a smaller one, and otherwise the site's. It's raised to the margin if that's larger.
- A spacing or a margin that's given twice, or before the grid, is a mistake, even with the same value. So is one that's missing, negative or above 3,000 GHz, and a margin on a transmitter's line.
- A false signal may land on one of the transmitters that make it: 3200 and 9600 make one on 3200. So a transmitter on 0 kHz can't be on air with any other.
- A channel isn't in use while its transmitter is off the air. A false signal only counts if the transmitters that make it, and the one that it lands on, are all on air in the same minute. A protected channel is protected all day.
- Harmonics, plain sums and differences, and other orders aren't looked at.
- An audit's line for a result below zero begins with the high transmitter, as in `high - 2 x low` or `high - low - mid`, with two that are taken away in the site's order. It's one fault, and stands where `2 x low - high` or `low + mid - high` would.
- A near miss is one fault, and stands in an audit where its exact hit would. A transmitter or a signal that's near several protected channels gets one line for them, which names the nearest, or the lower on a tie. A signal also gets a line for each transmitter that it's too near.
- Looking for near misses mustn't slow a site that has no spacing or margin, or change its answers.
- Looking for results below zero mustn't slow a site where no allowed or fixed frequency is more than twice another.
- A plan is the first assignment that's found, and isn't the best by any measure. Within one version, the same file always gets the same plan, on any number of cores, given the time. A new version may give it a different one.
- `--time` bounds only the search. Reading the file, setting up and auditing the answer always run to the end, and so does the search's first round, even with `--time 0s`.
- `--stats` counts the placements of every search, including those that only try to show that a band is overfull, or that a site is impossible even without its old plan.
- When a site is impossible, the reason goes to standard error. It names any transmitter that isn't fixed and whose channels are all protected, or all protected or too near a protected one, lists the first 100 faults among the fixed ones, and says if there are more. Failing that, it names a set that's too crowded for its false signals, or else one that its spacing overfills, if it found one.
- An overfill goes by the ends of each transmitter's `channels`, even if those are protected, but a fixed transmitter counts only its fixed frequency. If several sets are overfilled, one is named, with all the hours in which that set is on air.
- A fixed frequency outside the transmitter's own `channels` is a mistake in the file. Fixed transmitters that clash are no mistake, and make the site impossible.
- A line of an old plan that would move a fixed transmitter, or put one outside its `channels`, is a mistake in that file.
- A skipped line's frequency isn't read at all, and its name may come twice. It still has to be two words, with a name that a site could have. Skipped lines are only reported if the old plan has no mistake.
- When an old plan can't be kept, nobody is moved to make room. Standard error lists the first 100 faults among the transmitters that are kept or fixed, and says if there are more. Failing that, it says that there's no room for the others.
- An old plan that lists only fixed or dropped transmitters gets the same plan, or the same reason, as no `--keep`.
- A span with equal ends, such as 0600-0600, is refused, since it could mean always or never. All day is 0000-2400.
- A line ends with LF or CR LF. Any other line break within one, such as a lone CR, is refused, even in a comment.
- A name is one word, without any kind of space, control characters or a byte order mark, and no two transmitters have the same one.
- A name with a zero-width space (U+200B), a soft hyphen (U+00AD) or a word joiner (U+2060) is a mistake in any file, and the message says which comes first in it. U+200C and U+200D are allowed, as Persian names need them.
- Where two transmitters share a channel, or are less than the margin apart, an audit lists the pair, but no signal that adds one of them and takes away the other. A pair that only breaks its spacing hides no signal.
- Frequencies go up to 3,000 GHz, where radio ends. There's no limit on the number of channels or transmitters, so a grid that's far too fine runs out of memory.
