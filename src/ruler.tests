import random
import ./grid { Channel, Channels, Run }
import ./model
import ./parse
import ./problem { Problem }

// Pauses often, since that mustn't change the answer.
fn fits<size>(part: Bottleneck, shares: Size) -> Bool {
  for is_mirrored in [false, true] {
    for number in 0..shares {
      var search = new<size>(part, Share { is_mirrored, number, of: shares })
      var finding = Finding.paused
      while finding is :paused { finding = search.run(3) }
      if finding is :fits { return true }
    }
  }

  false
}

// Tries every set of `count` more of the candidates.
fn plain_fits(placed: [Int], candidates: [Int], count: Int, protected: [Int]) -> Bool {
  if not model.is_clear(placed, protected) { return false }
  if count == 0 { return true }
  for i in 0..candidates.size - count + 1 {
    if plain_fits(placed + [candidates[i]], candidates[i + 1..], count - 1, protected) {
      return true
    }
  }

  false
}

fn bottleneck_of(count: Size, candidates: [Int], fixed: [Int], protected: [Int]) -> Bottleneck {
  Bottleneck {
    count,
    candidates: candidates.map(channel => Channel(channel)),
    fixed: fixed.map(channel => Channel(channel)),
    protected: Channels { runs: protected.map(channel => Run { first: channel, last: channel }) },
  }
}

test "as many fit as when trying everything, and no more" (seed: u32) {
  var rng = random.new(seed)
  width = [14, 24, 40, 128, 256][rng.below(5)]
  drawn = rng.sample(List.filled_by(width, i => 1000 + i), rng.between(3, 10)).sorted()
  fixed = rng.sample(drawn[1..drawn.size - 1], rng.below(2))
  nearby = rng.sample(List.filled_by(3 * width, i => 1000 - width + i), rng.below(5))
  protected = nearby.filter(channel => not drawn.has(channel))
  candidates = drawn.filter(channel => not fixed.has(channel))
  for count in 1..=candidates.size + 1 {
    part = bottleneck_of(count, candidates, fixed, protected)
    expected = plain_fits(fixed, candidates, count, protected)
    expect fits<4>(part, rng.between(1, 4)) == expected
    expect width > 128 or fits<2>(part, rng.between(1, 4)) == expected
    if not expected { break }
  }
}

test "the shortest rulers fit whichever way round they have to lie, and no shorter ones do" {
  (marks, length) = each((8, 34), (9, 44))
  channels = List.filled_by(length + 1, i => i)
  missing = each(1, length - 1)
  expect fits<2>(bottleneck_of(marks, channels.filter(channel => channel != missing), [], []), 4)
  neither = channels.filter(channel => channel != 1 and channel != length - 1)
  expect not fits<2>(bottleneck_of(marks, neither, [], []), 4)
}

test "every bottleneck of a site that has an assignment fits" (seed: u32) {
  sample = model.random_model(seed)
  parts = bottleneck.find_all(Problem.of(parse.site(sample.text())))
  expect parts.all(part => fits<2>(part, 2)) or not sample.can_complete([])
}
