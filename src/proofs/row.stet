part of row

// A row that has all of these bits has at least as many as that.
pub proof fn count_is_enough(row: [u64], bits: [Int]) {
  require are_distinct(bits), has_all(row, bits)
  claim ones(row) >= bits.size
  decreases bits.size

  if bits.size == 0 { return }
  i = bits[bits.size - 1]
  fewer = row.with_item_at(i / 64, row[i / 64] & ~(u64(1) <<% (i % 64)))
  count_is_enough(fewer, bits[..bits.size - 1])
}
