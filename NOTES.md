# Notes

## Open questions
- **May a transmitter use a protected channel itself?** SPEC.md only keeps false signals off those channels. A real signal there would do more harm than a false one, so it's refused too, even for a fixed transmitter.
- **Is a channel "used" while its transmitter is off the air?** Here it isn't. A false signal only counts if the transmitters that make it, and the one that it lands on, are all on air in the same minute. A protected channel is protected all day.
- **What about a result below zero?** 2 × 3200 − 15000 is −8600, which is no channel, so it's ignored, as SPEC.md's wording has it. A real mixer would put that signal on 8600 kHz. It can only happen where one frequency is more than twice another, but there it's usual: each of 30 plans for bench/draw.py's stations had such signals on used or protected channels, 47 on average. Counting them would change those plans, and make some sites impossible. Harmonics, plain sums and higher orders aren't looked at either.
- **May a new version give a file a different plan?** Here it may not, so the search still tries channels in the order that it always has. A better order might plan nearly full sites far sooner, but replanning would then move people's frequencies.

## Rules that must always hold
1. Among transmitters that are on air together, neither twice one channel minus another, nor two added minus a third, lands on a channel that's in use or protected.
2. Every transmitter gets one of its allowed channels, and never a protected one.
3. A fixed assignment never moves.
4. I'm only told that it's impossible if no assignment exists. Running out of time is never reported as impossibility.
5. An audit passes an assignment exactly when it keeps rules 1 to 3.
6. A mistake in my file is refused, with its line, and never guessed at.

## Other rules
- A plan is the first assignment that's found, and isn't the best by any measure. The same file always gets the same plan, on any number of cores, given the time.
- `--time` bounds only the search. Reading the file, setting up and auditing the answer always run to the end, and so does the search's first round, even with `--time 0s`.
- `--stats` counts the placements of every search, including those that only try to show that a band is overfull.
- When a site is impossible, the reason goes to standard error. It names any transmitter whose channels are all protected, lists the first 100 faults among the fixed ones, and says if there are more. Failing that, it names a set that's too crowded, if it found one.
- A fixed frequency outside the transmitter's own `channels` is a mistake in the file. Fixed transmitters that clash are no mistake, and make the site impossible.
- A span with equal ends, such as 0600-0600, is refused, since it could mean always or never. All day is 0000-2400.
- A line ends with LF or CR LF. Any other line break within one, such as a lone CR, is refused, even in a comment.
- A name is one word, without any kind of space, control characters or a byte order mark, and no two transmitters have the same one.
- An audit lists a shared channel once, and not again for each false signal that follows from it.
- Frequencies go up to 3,000 GHz, where radio ends. There's no limit on the number of channels or transmitters, so a grid that's far too fine runs out of memory.
