// Rows of bits. Bit i of a row is bit i % 64 of word i / 64.
part proofs/row

import masks
import ./golomb { are_distinct }
import ./grid { Channels, Run }

pub type BitCount = Int where 0 <= it < 64

// As much of a row as one vector instruction handles.
pub const block_size = 4
pub const block_bits = 64 * block_size
pub type Block = [u64; block_size]

pub spec fn has(row: [u64], i: Int) -> Bool {
  0 <= i < 64 * row.size and has_bit(row[i / 64], i % 64)
}

pub spec fn has_all(row: [u64], bits: [Int]) -> Bool {
  every i in bits { has(row, i) }
}

pub spec fn ones(row: [u64]) -> Int { row.sum(word => word.count_ones()) }

// Returns bit i's place in its word.
pub inline fn bit(i: Int) -> u64 { u64(1) << (i & 63) }

pub inline fn is_set(row: [u64], i: Int) -> Bool {
  claim result == has(row, i)

  row[i >> 6] & bit(i) != 0
}

pub inline fn set(edit row: [u64], i: Int) {
  claim every j in 0..64 * row.size { has(row, j) == (has(old row, j) or j == i) }

  row[i >> 6] |= bit(i)
}

pub inline fn clear(edit row: [u64], i: Int) {
  claim every j in 0..64 * row.size { has(row, j) == (has(old row, j) and j != i) }

  row[i >> 6] &= ~bit(i)
}

pub inline fn count<n>(row: [u64; n]) -> Int {
  claim result == ones(row)

  var total = 0
  for k in 0..n { total += row[k].count_ones() }
  total
}

pub inline fn is_empty<n>(row: [u64; n]) -> Bool { filled_words(row) == 0 }

pub inline fn without<n>(row: [u64; n], other: [u64; n]) -> [u64; n] {
  claim every i in 0..64 * n { has(result, i) == (has(row, i) and not has(other, i)) }

  var left = row
  for k in 0..n { left[k] &= ~other[k] }
  left
}

// Adds a row's words from `at` on to a block.
pub inline fn add_block(edit block: Block, row: [u64], at: Size) {
  claim every i in 0..block_bits {
    has(block, i) == (has(old block, i) or has(row, 64 * at + i))
  }

  words = row[at..at + block_size]
  for k in 0..block_size { block[k] |= words[k] }
}

// Returns a row with just bit i, or with none if i is outside it.
pub inline fn only<n>(i: Int) -> [u64; n] {
  claim every j in 0..64 * n { has(result, j) == (j == i) }

  var row = [u64(0); n]
  for k in 0..n {
    row[k] = if k == i >> 6 { bit(i) } else { 0 }
  }

  row
}

// Returns a row with just those of its bits that are in first..=last.
pub inline fn span<n>(first: Int, last: Int) -> [u64; n] {
  claim every i in 0..64 * n { has(result, i) == (first <= i <= last) }

  var row = [u64(0); n]
  for k in 0..n {
    row[k] = bits_from(first - 64 * k) & ~bits_from(last + 1 - 64 * k)
  }

  row
}

inline fn bits_from(first: Int) -> u64 {
  claim every i in 0..64 { has_bit(result, i) == (first <= i) }

  if first < 64 { u64.max_value() <<% max(first, 0) } else { 0 }
}

pub inline fn with_bit<n>(row: [u64; n], i: Int) -> [u64; n] {
  claim every j in 0..64 * n { has(result, j) == (has(row, j) or j == i) }

  var both = only<n>(i)
  for k in 0..n { both[k] |= row[k] }
  both
}

pub inline fn holds<n>(row: [u64; n], i: Int) -> Bool {
  var both = only<n>(i)
  for k in 0..n { both[k] &= row[k] }
  not is_empty(both)
}

// Returns the place of a set bit, counting the lowest as 0. The row has to have that many. The rank
// is too random for a branch.
pub inline fn pick<n>(row: [u64; n], rank: Int) -> Int {
  var at = 0, below = 0, total = 0
  for k in 0..n - 1 {
    total += row[k].count_ones()
    at += Int(total <= rank)
    below += Int(total <= rank) * row[k].count_ones()
  }

  64 * at + pick_in_word(row[at], rank - below)
}

const each_byte: u64 = 0x0101_0101_0101_0101

// At 8 * byte + rank, the place of that one of the byte's set bits.
const places_in_byte: List<u8> = List.filled_by(8 * 256, i => place_in_byte(u8(i / 8), i % 8))

fn place_in_byte(byte: u8, rank: Int) -> u8 {
  var left = byte
  for _ in 0..rank { left &= left -% 1 }
  u8(left.trailing_zeros())
}

// Keeps a running count of bits in each byte, and compares all of those with the rank at once.
inline fn pick_in_word(word: u64, rank: BitCount) -> Int {
  in_twos = word -% ((word >> 1) & (0x55 * each_byte))
  in_fours = (in_twos & (0x33 * each_byte)) + ((in_twos >> 2) & (0x33 * each_byte))
  totals = ((in_fours + (in_fours >> 4)) & (0x0f * each_byte)) *% each_byte
  passed = ((u64(rank + 0x80) * each_byte) -% totals) & (0x80 * each_byte)
  start = 8 * passed.count_ones()
  left = rank - Int(((totals <<% 8) >> start) & 0xff)
  start + places_in_byte[8 * Int((word >> start) & 0xff) + left]
}

pub inline fn lowest<n>(row: [u64; n]) -> Int {
  claim every i in 0..result { not has(row, i) }

  var zeros = 0
  for k in reverse 0..n { zeros = zeros_from(row[k].trailing_zeros(), zeros) }
  zeros
}

pub inline fn highest<n>(row: [u64; n]) -> Int {
  claim every i in result + 1..64 * n { not has(row, i) }

  var zeros = 0
  for k in 0..n { zeros = zeros_from(row[k].leading_zeros(), zeros) }
  64 * n - 1 - zeros
}

// The zeros beyond a word only count if all 64 of its own bits are zeros.
inline fn zeros_from(in_word: Int, beyond: Int) -> Int { in_word + (-(in_word >> 6) & beyond) }

inline fn filled_words<n>(row: [u64; n]) -> u64 {
  var filled: u64 = 0
  for k in 0..n {
    filled |= if row[k] != 0 { u64(1) << k } else { 0 }
  }

  filled
}

// Calls `visit` with the place of each bit that's set, from the lowest up.
pub inline fn each_bit(word: u64, visit: fn(BitCount)) {
  var left = word
  while left != 0 {
    invariant every i in 0..64 {
      if has_bit(left, i) { has_bit(word, i) }
    }

    visit(masks.first_set_bit(left))
    left = masks.clear_first_set_bit(left)
  }
}

// Returns word `index` of a row that has just this run's channels. The run has to reach that word.
pub fn word_of(run: Run, index: Int) -> u64 {
  claim every i in 0..64 {
    has_bit(result, i) == (run.first <= 64 * index + i <= run.last)
  }

  (low, high) = (max(run.first - 64 * index, 0), min(run.last - 64 * index, 63))
  (u64.max_value() <<% low) & (u64.max_value() >> (63 - high))
}

// Calls `visit` with each of the channels that's from `first` up to, but not including, `end`.
pub fn each_channel(channels: Channels, first: Int, end: Int, visit: fn(Int)) {
  for run in channels.runs {
    for channel in max(run.first, first)..min(run.last + 1, end) { visit(channel) }
  }
}

// A row as it would be if it were shifted down. Each word is only worked out when it's read, so one
// loop can combine several shifted rows without storing any of them.
pub type Shifted { words: [u64], by: BitCount }

pub spec fn Shifted.has(self, i: Int) -> Bool { has(@words, @by + i) }

// Returns `size` words' worth of the row, from bit `start`. The row needs one word to spare.
pub inline fn shifted(row: [u64], start: Int, size: Size) -> Shifted {
  claim result.words.size == size + 1
  claim every i in 0..64 * size { result.has(i) == has(row, start + i) }

  first = start >> 6
  Shifted { words: row[first..first + size + 1], by: start & 63 }
}

// Adds its words from `at` on to a row.
pub inline fn Shifted.add_to<n>(self, edit row: [u64; n], at: Size) {
  claim at + n < @words.size
  claim every i in 0..64 * n { has(row, i) == (has(old row, i) or @has(64 * at + i)) }

  words = @words[at..at + n + 1]
  for k in 0..n { row[k] |= straddle(words[k], words[k + 1], @by) }
}

// Returns the 64 bits that begin partway through one word, and run on into the next.
pub inline fn straddle(low: u64, high: u64, by: BitCount) -> u64 {
  claim every i in 0..64 {
    has_bit(result, i)
      == if i + by < 64 { has_bit(low, i + by) } else { has_bit(high, i + by - 64) }
  } by bits

  // A word can't be shifted by 64, so the high one goes in two steps.
  (low >> by) | ((high <<% 1) <<% (63 - by))
}
