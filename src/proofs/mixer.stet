part of mixer

pub spec fn fits_window(size: Int, rest: Marks) -> Bool {
  is_ruler(rest.list) and lie_within(rest.list, 0, 64 * size - 1)
}

spec fn singles_allow(size: Int, singles: [u64], rest: Marks) -> Bool {
  every bit in 0..64 * singles.size {
    if row.has(singles, bit) { spares(rest.list, channel_of(size, bit)) }
  }
}

spec fn pairs_allow(size: Int, pairs: [u64], rest: Marks) -> Bool {
  every a in rest.list {
    every b in rest.list { a == b or not is_paired(size, pairs, a, b) }
  }
}

// Whether the rows have the difference or the sum of a and b.
spec fn is_paired(size: Int, pairs: [u64], a: Int, b: Int) -> Bool {
  row.has(pairs, 64 * size + a - b) or row.has(pairs, 128 * size + a + b)
}

spec fn is_ruled_out(size: Int, singles: [u64], pairs: [u64], y: Int, x: Int) -> Bool {
  n = 64 * size
  is_paired(size, pairs, x, y)
    or row.has(singles, 5 * n - 1 - 2 * y + x)
    or row.has(singles, (if y & 1 == 0 { 6 * n } else { 8 * n }) + ((n - y) >> 1) + x)
}

spec fn only_gain(singles: [u64], before: [u64], size: Int, t: Int) -> Bool {
  every bit in 0..64 * singles.size {
    if row.has(singles, bit) { row.has(before, bit) or channel_of(size, bit) == t }
  }
}

spec fn are_pairs_with(y: Int, size: Int, singles: [u64], before: [u64], after: [u64]) -> Bool {
  n = 64 * size
  (every i in 0..2 * n {
    row.has(after, i)
      == (row.has(before, i) or row.has(singles, y + i) or row.has(singles, 4 * n - 1 - y + i))
  })
    and every i in 0..2 * n {
      row.has(after, 2 * n + i)
        == (row.has(before, 2 * n + i) or row.has(singles, n - y + i) or i == 2 * y)
    }
}

// Whether no two of the marks are one of these distances apart.
pub spec fn are_unused(distances: u64, marks: [Int]) -> Bool {
  every a in marks {
    every b in marks { a <= b or not has_bit(distances, a - b) }
  }
}

// No bit of the singles stands for where a signal of the rest lands, or for one of them.
proof fn single_is_clear(size: Int, singles: [u64], rest: Marks, bit: Int, a: Int, b: Int, c: Int) {
  require singles_allow(size, singles, rest), rest.list.has(a), rest.list.has(b), rest.list.has(c)
  require channel_of(size, bit) == a + b - c
  claim not row.has(singles, bit)
}

proof fn none_is_ruled_out(size: Int, singles: [u64], pairs: [u64], rest: Marks, y: Int) {
  require fits_window(size, rest), singles_allow(size, singles, rest)
  require pairs_allow(size, pairs, rest), rest.list.has(y)
  claim every x in rest.list { x == y or not is_ruled_out(size, singles, pairs, y, x) } by {
    // In the doubles, x would stand for a taken 2y - x, and in the midpoints for a taken 2x - y.
    n = 64 * size
    single_is_clear(size, singles, rest, 5 * n - 1 - 2 * y + x, y, y, x)
    half = if y & 1 == 0 { 6 * n } else { 8 * n }
    single_is_clear(size, singles, rest, half + ((n - y) >> 1) + x, x, x, y)
  }
}

proof fn pairs_follow(size: Int, singles: [u64], before: [u64], after: [u64], rest: Marks, y: Int) {
  require fits_window(size, rest), singles_allow(size, singles, rest), rest.list.has(y)
  require pairs_allow(size, before, rest), are_pairs_with(y, size, singles, before, after)
  claim pairs_allow(size, after, rest.without(y))

  n = 64 * size
  prove every a in rest.list {
    every b in rest.list {
      a == b or a == y or b == y or not is_paired(size, after, a, b)
    }
  } by {
    single_is_clear(size, singles, rest, y + n + a - b, y, a, b)
    single_is_clear(size, singles, rest, 5 * n - 1 - y + a - b, y, b, a)
    single_is_clear(size, singles, rest, n - y + a + b, a, b, y)
  }
}

proof fn singles_follow(size: Int, before: [u64], after: [u64], rest: Marks, y: Int) {
  require fits_window(size, rest), singles_allow(size, before, rest), rest.list.has(y)
  require only_gain(after, before, size, y)
  claim fits_window(size, rest.without(y)), singles_allow(size, after, rest.without(y))
}

proof fn distances_are_unused(
  size: Int,
  singles: [u64],
  pairs: [u64],
  rest: Marks,
  y: Int,
  distances: u64,
) {
  require fits_window(size, rest), singles_allow(size, singles, rest)
  require pairs_allow(size, pairs, rest), rest.list.has(y)

  spec n = 64 * size

  require every d in 0..64 {
    if has_bit(distances, d) {
      row.has(pairs, n + d) or row.has(singles, n + y + d) or row.has(singles, 5 * n - 1 - y + d)
    }
  }

  claim are_unused(distances, rest.list)
}
