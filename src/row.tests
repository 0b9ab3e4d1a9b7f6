test "a row's bits are found as a bit at a time would find them" (words: Block, blank: [Bool; 4]) {
  var block = words
  for k in 0..block_size {
    if blank[k] { block[k] = 0 }
  }

  places = List.filled_by(block_bits, i => i).filter(i => (block[i / 64] >> (i % 64)) & 1 == 1)
  expect count(block) == places.size and is_empty(block) == places.is_empty()
  for rank, place in places { expect pick(block, rank) == place and holds(block, place) }
  if not places.is_empty() {
    expect lowest(block) == places[0] and highest(block) == places[places.size - 1]
  }
}
