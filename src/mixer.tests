import random
import ./grid { Grid, Run }
import ./model

// Places and takes back channels at random. After each step, the channels that haven't been ruled
// out have to be exactly those that the model would accept.
test "the shifted rows rule out what the rule does, and no more" (seed: u32) {
  var rng = random.new(seed)
  (first_word, size) = (rng.below(4), block_size * rng.between(1, 2))
  window = List.filled_by(64 * size, i => 64 * first_word + i)
  var protected = List<Int>()
  for _ in 0..rng.below(5) { protected.push(rng.below(64 * (first_word + 3 * size))) }
  runs = protected.map(channel => Run { first: channel, last: channel })

  // Results below zero are on the first two grids, between the third's channels, and too low for
  // the last to have any.
  first = each(0, 2 * rng.below(100), 1, 10_000)
  grid = Grid.of(first, first + 8000, 4) else panic("it ends on a step")
  protected_hertz = protected.map(channel => first + 4 * channel)
  margin = each(0, rng.between(1, 5), rng.between(5, 40))

  stretches = List.filled_by(size / block_size, i => Size(i))
  first_words = stretches.map(i => Size(first_word + block_size * i))
  var mixer = WideMixer.new(0, first_words, stretches, Channels { runs }, Margin.of(grid, margin))
  var placed = List<Int>()
  var ruled_out = List.filled(stretches.size, [u64(0); block_size])
  usable = window.filter(channel => {
    protected.all(other => channel != other and 4 * (channel - other).abs() >= margin)
  })

  var open = [usable].map(channels => copy channels)
  for _ in 0..12 {
    candidates = copy open[placed.size]
    if candidates.is_empty() or (not placed.is_empty() and rng.chance(0.3)) {
      mixer.undo()
      _ = placed.pop()
      _ = open.pop()
      continue
    }

    // The ends of the window make the longest shifts.
    at = [0, candidates.size - 1, rng.below(candidates.size), rng.below(candidates.size)]
    placed.push(candidates[at[rng.below(4)]])
    mixer.rule_out(placed[placed.size - 1], edit ruled_out)
    mixer.place(placed[placed.size - 1])

    // A spacing is at least the margin, and it's the board that keeps that.
    spaced =
      candidates.filter(channel => not (0 < 4 * (channel - placed[placed.size - 1]).abs() < margin))
    open.push(spaced.filter(channel => {
      word = channel / 64 - first_word
      (ruled_out[word / block_size][word % block_size] >> (channel % 64)) & 1 == 0
    }))

    expect open[placed.size] == window.filter(channel => {
      hertz = (placed + [channel]).map(each => first + 4 * each)
      usable.has(channel) and model.is_clear(hertz, protected_hertz, margin)
    })
  }
}

// Returns those of the open channels that a placement leaves, as a board would, and places it.
fn WideMixer.leaves(edit self, channel: Int, open: [Int]) -> List<Int> {
  var ruled_out = [[u64(0); block_size]]
  @rule_out(channel, edit ruled_out)
  @place(channel)
  open.filter(x => (x - channel).abs() > @margin.steps and not row.holds(ruled_out[0], x))
}

// Down here, a margin reaches from a channel's image to the other side of 0 Hz.
test "margins near 0 Hz are kept, even after one that overlaps them is taken back" {
  (first, margin, low) = (each(0..4), each(3, 4, 9, 30), each(0..10))
  grid = Grid.of(first, first + 8000, 4) else panic("it ends on a step")
  var mixer = WideMixer.new(0, [0], [0], Channels {}, Margin.of(grid, margin))
  window = List.filled_by(row.block_bits, i => i)
  var open = copy window, placed = List<Int>()
  for rank in [low, 20, 50] {
    if rank >= open.size { break }

    // The second of these builds the first one's layer.
    for tried in [low + 1, 200] { _ = mixer.leaves(tried, []) }
    while mixer.placed.size > placed.size { mixer.undo() }

    placed.push(open[rank])
    open = mixer.leaves(open[rank], open)
    expect open == window.filter(channel => {
      model.is_clear((placed + [channel]).map(each => first + 4 * each), [], margin)
    })
  }
}

test "a protected channel counts from as far away as a signal can reach" {
  far = Channels { runs: [Run { first: 1, last: 1 }, Run { first: 766, last: 766 }] }
  var mixer = WideMixer.new(256, [0], [0], far, Margin { steps: 0 })
  var ruled_out = [[u64(0); block_size]]
  mixer.rule_out(each(0, 255), edit ruled_out)
  expect ruled_out[0] == [1, 0, 0, 1 << 63]
}

// The window is from 1 Hz to 256 Hz, and 2 x 1 - 256 is -254.
test "so does the image of a protected channel" {
  far = Channels { runs: [Run { first: 254, last: 254 }] }
  var mixer = WideMixer.new(1, [0], [0], far, Margin { steps: 0, first_sum: 0, last_sum: 0 })
  var ruled_out = [[u64(0); block_size]]
  (y, x) = each((0, 255), (255, 0))
  mixer.rule_out(y, edit ruled_out)
  expect row.holds(ruled_out[0], x)
}

// The window's signals are from 745 to 1510.
test "a margin reaches in from a protected channel that's further away than that" {
  far = Channels { runs: [Run { first: 245, last: 245 }, Run { first: 2010, last: 2010 }] }
  var mixer = WideMixer.new(1000, [0], [0], far, Margin { steps: 500 })
  var ruled_out = [[u64(0); block_size]]
  mixer.rule_out(each(0, 255), edit ruled_out)
  expect ruled_out[0] == [1, 0, 0, 1 << 63]
}
