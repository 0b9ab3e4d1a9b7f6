// Ways to search. No one of them suits every site. A style only changes the order in which things
// are tried, and never whether there's an answer.
import random { Rng }

// A wobble picks among this many channels.
const wobble_width = 4

// - `patience` is how many dead ends the first attempt puts up with.
// - `growth` is how many times as patient each attempt is as the last. It's more than 1.
// - `grudge` is how much of the blame for dead ends is carried over to the next attempt.
// - `both_ends` picks from the highest open channels as well as the lowest. Channels in the middle
//   come last, since they rule out more of the rest.
// - `wobble` is the chance of picking any of the few channels at the end, and not the very first.
// - `remembers` goes back to a transmitter's last good channel, so that an attempt keeps the parts
//   of the last one that worked.
pub table Style | patience: F64 | growth: F64 | grudge: F64 | both_ends: Bool | wobble: F64
    | remembers: Bool {
  thorough  | 1000.0 | 2.0   | 0.5  | false | 0.0  | false
  mending   | 20.0   | 1.001 | 0.99 | true  | 0.25 | true
  spreading | 100.0  | 1.01  | 0.9  | true  | 0.25 | false
  packing   | 100.0  | 1.01  | 0.9  | false | 0.25 | false
}

// Chooses one of `count` open channels. `nth` finds one by its rank, with the lowest as 0, and
// `ends` is a quicker way to the lowest and the highest.
pub inline fn Style.choose(
  self,
  edit rng: Rng,
  count: fn() -> Size,
  nth: fn(Int) -> Int,
  ends: fn() -> (Int, Int),
) -> Int {
  if @wobble > 0.0 and rng.chance(@wobble) {
    rank = rng.below(min(wobble_width, count()))
    return nth(@either_end(edit rng, (rank, count() - 1 - rank)))
  }

  @either_end(edit rng, ends())
}

// The choice is too random for a branch. The top bit is what `rng.chance(0.5)` would go by.
inline fn Style.either_end(self, edit rng: Rng, ends: (Int, Int)) -> Int {
  (low, high) = ends
  if @both_ends { high ^ ((low ^ high) & (Int.wrap(rng.next()) >> 63)) } else { low }
}
