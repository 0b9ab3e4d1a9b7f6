// Finds parts of a site that are small enough to search in full. Each asks less than the site does,
// so if one has no assignment, neither has the site.
import ./golomb { Marks, is_ruler, spares_all }
import ./grid { Channel, Channels, Run }
import ./problem { Problem, Reach, Word }
import ./row { block_bits }
import ./solution { rise }

// `count` transmitters that are on air together, and with others that are on the `fixed` channels.
// Each may have any of the candidates, which are in order and fit in a block.
pub data Bottleneck {
  count: Size,
  candidates: List<Channel>,
  fixed: List<Channel>,
  protected: Channels,
}

// Whether these channels, from the lowest up, are an assignment for it.
pub spec fn Bottleneck.fits(self, marks: Marks) -> Bool {
  are_clear(marks, @count, @fixed, @protected)
    and every mark in marks.list { is_in(@candidates, mark) }
}

spec fn are_clear(marks: Marks, count: Int, fixed: [Int], protected: Channels) -> Bool {
  marks.list.size == count
    and rise(marks.list)
    and is_ruler(marks.list + fixed)
    and spares_all(marks.list + fixed, protected)
}

spec fn is_in(channels: [Int], channel: Int) -> Bool { channels.has(channel) }

pub fn find_all(problem: Problem) -> List<Bottleneck> {
  var largest = Map<(List<Word>, List<Channel>), Size>()
  for group in problem.groups {
    reaches = problem.reaches_in(group)
    fixed = reaches.filter(reach => reach.first == reach.last).map(reach => reach.first)
    free = reaches.filter(reach => 0 < reach.last - reach.first < block_bits)
    for (first, last) in bands_of(free) {
      inside = free.filter(reach => first <= reach.first and reach.last <= last)
      edit count = largest.get_or_insert((candidates_of(problem, inside), copy fixed), 0)
      count = max(count, inside.sum(reach => problem.kinds[reach.kind].transmitters.size))
    }
  }

  largest.map((key, count) => {
    Bottleneck { count, candidates: channels_in(key.0), fixed: key.1, protected: problem.protected }
  })
}

// Returns the ends of each reach, and of all of them together if that fits in a block.
fn bands_of(reaches: [Reach]) -> Set<(Channel, Channel)> {
  var bands = Set.of(reaches.map(reach => (reach.first, reach.last)))
  first = reaches.map(reach => reach.first).min() else return bands
  last = reaches.map(reach => reach.last).max() else return bands
  if last - first < block_bits { bands.add((first, last)) }
  bands
}

fn candidates_of(problem: Problem, reaches: [Reach]) -> List<Word> {
  var words = Map<Size, u64>()
  for reach in reaches {
    for word in problem.kinds[reach.kind].candidates {
      words.get_or_insert(word.index, 0) |= word.bits
    }
  }

  words.map((index, bits) => Word { index, bits }).sorted_by(word => word.index)
}

fn channels_in(words: [Word]) -> List<Channel> {
  var channels = List<Channel>()
  for word in words {
    row.each_bit(word.bits, bit => channels.push(64 * word.index + bit))
  }

  channels
}
