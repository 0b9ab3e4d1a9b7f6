// How many dead ends each kind has had a part in, and so which kind to place next.
import masks
import ./row

// Kinds are scored this many at a time, so lists by kind are padded to a multiple of it.
pub const batch_size = 32

// A product with a reciprocal is within a few parts in 10^16 of the quotient.
const tolerance = 1.000_000_000_001

// Each weight is 1 / (1 + share).
pub type Blame { shares: List<F64>, weights: List<F64> }

pub fn Blame.new(kinds: Size) -> Blame {
  size = kinds.round_up(batch_size)
  Blame { shares: List.filled(size, 0.0), weights: List.filled(size, 1.0) }
}

pub inline fn Blame.add(edit self, kind: Size) {
  @shares[kind] += 1.0
  @weights[kind] = 1.0 / (1.0 + @shares[kind])
}

pub simd fn Blame.fade(edit self, factor: F64) {
  for kind in 0..@shares.size {
    @shares[kind] *= factor
    @weights[kind] = 1.0 / (1.0 + @shares[kind])
  }
}

// Returns the kind with the fewest channels to spare, for the trouble that it has caused. The
// lowest position wins a tie. A kind with infinitely many to spare isn't waiting.
pub inline fn Blame.tightest(self, spare: [F64], positions: [Size]) -> Size? {
  require spare.size == @weights.size

  // Dividing is slow, so it's left for the few kinds whose estimates are about the least.
  limit = @least_estimate(spare) * tolerance
  if limit == F64.infinity() { return none }

  var best: Size = 0, least_score = F64.infinity(), at: Size = 0
  while at + batch_size <= spare.size {
    row.each_bit(masks.bitmask_x32(k => spare[at + k] * @weights[at + k] <= limit), k => {
      kind = at + k
      score = spare[kind] / (1.0 + @shares[kind])
      if score < least_score or (score == least_score and positions[kind] < positions[best]) {
        (best, least_score) = (kind, score)
      }
    })

    at += batch_size
  }

  best
}

inline fn Blame.least_estimate(self, spare: [F64]) -> F64 {
  require spare.size == @weights.size

  var least = [[F64.infinity(); 8]; batch_size / 8], at: Size = 0
  while at + batch_size <= spare.size {
    for part in 0..batch_size / 8 {
      for k in 0..8 {
        kind = at + 8 * part + k
        least[part][k] = lesser(least[part][k], spare[kind] * @weights[kind])
      }
    }

    at += batch_size
  }

  var lanes = copy least[0], half = [0.0; 4]
  for part in 1..batch_size / 8 {
    for k in 0..8 { lanes[k] = lesser(lanes[k], least[part][k]) }
  }

  for k in 0..4 { half[k] = lesser(lanes[k], lanes[k + 4]) }
  lesser(lesser(half[0], half[1]), lesser(half[2], half[3]))
}

// Unlike `min`, this is one instruction, since it needn't look for a NaN.
inline fn lesser(a: F64, b: F64) -> F64 {
  if a < b { a } else { b }
}
