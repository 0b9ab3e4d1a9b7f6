// Finds parts of a site that are small enough to search in full. Each asks less than the site does,
// so if one has no assignment, neither has the site.
part proofs/bottleneck

import ./golomb { Marks, is_ruler, rise, spares_all }
import ./grid { Channel, Channels, Run }
import ./problem { Group, Problem, Reach, Word, is_listed }
import ./row { block_bits }
import ./solution { Solution, has_solution, solves }

// `count` transmitters that are on air together, and with others that are on the `fixed` channels.
// Each may have any of the candidates, which are in order and fit in a block.
pub data Bottleneck {
  count: Size,
  candidates: List<Channel>,
  fixed: List<Channel>,
  protected: Channels,
} where count >= 1

pub spec fn Bottleneck.has_room(self) -> Bool {
  opaque
  any marks: Marks { @fits(marks) }
}

// Whether these channels, from the lowest up, are an assignment for it.
pub spec fn Bottleneck.fits(self, marks: Marks) -> Bool {
  are_clear(marks, @count, @fixed, @protected)
    and every mark in marks.list { is_in(@candidates, mark) }
}

spec fn are_clear(marks: Marks, count: Int, fixed: [Int], protected: Channels) -> Bool {
  marks.list.size == count
    and rise(marks.list)
    and is_ruler(marks.list + fixed)
    and spares_all(marks.list + fixed, protected)
}

spec fn is_in(channels: [Int], channel: Int) -> Bool { channels.has(channel) }

pub fn find_all(problem: Problem) -> List<Bottleneck> {
  claim if has_solution(problem) {
    every part in result { part.has_room() }
  }

  var largest = Map<(List<Word>, List<Channel>), Size>()
  for group in problem.groups {
    invariant if has_solution(problem) { all_have_room(largest, problem.protected) }

    reaches = problem.reaches_in(group)
    fixed = reaches.filter(reach => reach.band.size() == 1).map(reach => reach.band.first)
    free = reaches.filter(reach => 1 < reach.band.size() <= block_bits)
    for band in bands_of(free) {
      invariant if has_solution(problem) { all_have_room(largest, problem.protected) }

      inside = free.filter(reach => band.includes(reach.band))
      words = candidates_of(problem, inside)
      count = inside.sum(reach => problem.kinds[reach.kind].transmitters.size)
      prove if has_solution(problem) { problem.are_reaches(free, group) }
      proof if has_solution(problem) {
        band_has_room(problem, group, reaches, inside, fixed, words)
      }

      prove count == problem.count_in(inside)
      edit most = largest.get_or_insert((words, copy fixed), count)
      most = max(most, count)
    }
  }

  largest.map((key, count) => bottleneck_of(count, key.0, key.1, problem.protected))
}

fn bottleneck_of(count: Size, words: [Word], fixed: [Channel], protected: Channels) -> Bottleneck {
  claim if have_room(words, count, fixed, protected) { result.has_room() }

  Bottleneck { count, candidates: channels_in(words), fixed, protected }
}

// Returns the band of each reach, and that of all of them together if it fits in a block.
fn bands_of(reaches: [Reach]) -> Set<Run> {
  var bands = Set.of(reaches.map(reach => reach.band))
  var whole = reaches.first()?.band else return bands
  for band in bands { whole = whole.spanning(band) }
  if whole.size() <= block_bits { bands.add(whole) }
  bands
}

fn candidates_of(problem: Problem, reaches: [Reach]) -> List<Word> {
  claim list_all(result, problem, reaches)

  var words = Map<Size, u64>()
  for at, reach in reaches {
    invariant every done in reaches[..at] {
      0 <= done.kind < problem.kinds.size and include(words, problem.kinds[done.kind].candidates)
    }

    merge(edit words, problem.kinds[reach.kind].candidates)
  }

  words.map((index, bits) => Word { index, bits }).sorted_by(word => word.index)
}

fn merge(edit words: Map<Size, u64>, more: [Word]) {
  claim include(words, more)
  claim every channel: Channel {
    if is_mapped(old words, channel) { is_mapped(words, channel) }
  }

  for at, word in more {
    invariant include(words, more[..at])
    invariant every channel: Channel {
      if is_mapped(old words, channel) { is_mapped(words, channel) }
    }

    words.get_or_insert(word.index, 0) |= word.bits
  }
}

fn channels_in(words: [Word]) -> List<Channel> {
  claim every channel: Channel {
    if is_listed(words, channel) { result.has(channel) }
  }

  var channels = List<Channel>()
  for word in words { channels.append(channels_of(word)) }

  channels
}

fn channels_of(word: Word) -> List<Channel> {
  claim every channel: Channel {
    if word.has(channel) { result.has(channel) }
  }

  var channels = List<Channel>()
  for bit in 0..64 {
    invariant every done in 0..bit {
      if has_bit(word.bits, done) { channels.has(64 * word.index + done) }
    }

    if word.bits & row.bit(bit) != 0 { channels.push(64 * word.index + bit) }
  }

  channels
}
