// Restates a site for the search, with groups in place of hours and bit rows in place of ranges.
import ./grid { Channel, Channels, Run }
import ./hours { Hours, minutes_per_day }
import ./row
import ./site { Site, Transmitter }
import ./validity

pub data Problem { kinds: List<Kind>, groups: List<Group>, protected: Channels }

// Transmitters that could swap channels in any assignment. The search never tells them apart, which
// saves trying every order of them.
pub data Kind { transmitters: List<Int>, candidates: List<Word>, groups: List<Int> }

// Channels from 64 * index on. A kind's candidates are in a few narrow bands of a wide grid, so it
// only lists the words of its row that have any, in order.
pub data Word { index: Size, bits: u64 }

pub spec fn Word.has(self, channel: Int) -> Bool { has_bit(@bits, channel - 64 * @index) }

pub spec fn is_listed(words: [Word], channel: Int) -> Bool {
  any word in words { word.has(channel) }
}

pub spec fn are_in_order(words: [Word]) -> Bool {
  every j in 0..words.size {
    every i in 0..j { words[i].index < words[j].index }
  }
}

// Transmitters that are all on air together, and that nobody else ever joins. Whatever is on air in
// any minute is part of some group, so it's enough to keep each group clear.
pub data Group { transmitters: List<Int>, hours: Hours, kinds: List<Int> = [] }

pub fn Problem.of(site: Site) -> Problem {
  var groups = find_groups(site.transmitters)
  var groups_of = List.filled(site.transmitters.size, List<Int>())
  for index, group in groups {
    for member in group.transmitters { groups_of[member].push(index) }
  }

  var known = Map<List<Run>, List<Word>>(), alike = Map<(List<Word>, List<Int>), List<Int>>()
  for index, transmitter in site.transmitters {
    candidates = known.get_or_insert_by(usable_runs(transmitter), () => {
      candidates_of(transmitter, site.protected)
    })

    alike.get_or_insert((candidates, groups_of[index]), []).push(index)
  }

  kinds = alike.map((key, transmitters) => Kind { transmitters, candidates: key.0, groups: key.1 })
  for index, kind in kinds {
    for group in kind.groups { groups[group].kinds.push(index) }
  }

  Problem { kinds, groups, protected: site.protected }
}

pub fn Kind.lowest(self) -> Channel? {
  claim every channel: Channel {
    if are_in_order(@candidates) and is_listed(@candidates, channel) {
      result is some(lowest) and lowest <= channel
    }
  }

  word = try @candidates.first()
  64 * word.index + word.bits.trailing_zeros()
}

pub fn Kind.highest(self) -> Channel? {
  claim every channel: Channel {
    if are_in_order(@candidates) and is_listed(@candidates, channel) {
      result is some(highest) and channel <= highest
    }
  }

  word = try @candidates.last()
  64 * word.index + 63 - word.bits.leading_zeros()
}

pub fn Problem.transmitter_count(self) -> Int { @kinds.sum(kind => kind.transmitters.size) }

// Returns the first word of the window that holds all of a group's candidates, and its size.
pub fn Problem.window(self, group: Group) -> (Size, Size) {
  first = group.kinds.filter_map(kind => @kinds[kind].lowest()).min() else return (0, 0)
  last = group.kinds.filter_map(kind => @kinds[kind].highest()).max() else return (0, 0)
  (first >> 6, (last >> 6) - (first >> 6) + 1)
}

// The transmitters that are on air from a minute until the next change.
data Shift { minute: Int, on_air: List<Int> }

// The groups are in the order that they're first on air, from midnight.
fn find_groups(transmitters: [Transmitter]) -> List<Group> {
  shifts = find_shifts(transmitters)
  var groups = List<Group>()
  for shift in shifts {
    var hours = Hours.all_day()
    for member in shift.on_air { hours = hours.during(transmitters[member].hours) }

    // A shift in those hours has all of this one's transmitters.
    is_covered = shifts.any(other => {
      hours.has(other.minute)
        and (other.minute < shift.minute or other.on_air.size > shift.on_air.size)
    })

    if not is_covered { groups.push(Group { transmitters: shift.on_air, hours }) }
  }

  groups
}

fn find_shifts(transmitters: [Transmitter]) -> List<Shift> {
  var changes = Hours.none_at_all()
  for transmitter in transmitters { changes.add(transmitter.hours.changes()) }

  var shifts = List<Shift>(), on_air = List.filled(transmitters.size, 0)
  for minute in 0..minutes_per_day {
    if minute > 0 and not changes.has(minute) { continue }
    var count = 0
    for index, transmitter in transmitters {
      on_air[count] = index
      count += Int(transmitter.hours.has(minute))
    }

    if count > 0 { shifts.push(Shift { minute, on_air: on_air[..count] }) }
  }

  shifts
}

// Returns the channels that a transmitter could have if it were alone.
pub fn candidates_of(transmitter: Transmitter, protected: Channels) -> List<Word> {
  unprotected(usable_runs(transmitter), protected)
}

fn usable_runs(transmitter: Transmitter) -> List<Run> {
  channel = transmitter.fixed else return transmitter.allowed.runs
  [Run { first: channel, last: channel }]
}

fn unprotected(runs: [Run], protected: Channels) -> List<Word> {
  claim cover(result, runs, protected)

  var words = words_of(runs.sorted_by(run => run.first))
  for run in protected.runs {
    invariant cover(words, runs, protected)

    strike(edit words, run)
  }

  words.retain(word => word.bits != 0)
  words
}

// Whether the words have every channel of the runs that isn't protected.
spec fn cover(words: [Word], runs: [Run], protected: Channels) -> Bool {
  are_in_order(words) and every run in runs {
    every channel in run.first..run.last + 1 {
      is_listed(words, channel) or validity.is_among(protected, channel)
    }
  }
}

fn words_of(runs: [Run]) -> List<Word> {
  proved require every j in 0..runs.size {
    every i in 0..j { runs[i].first <= runs[j].first }
  }

  claim are_in_order(result)
  claim every run in runs { lists_all(result, run.first, run.last + 1) }

  var words = List<Word>()
  for at, run in runs {
    invariant are_in_order(words)
    invariant every i in 0..at { lists_all(words, runs[i].first, runs[i].last + 1) }
    invariant words.is_empty()
      or any i in 0..at { words[words.size - 1].index <= runs[i].last >> 6 }

    add_run(edit words, run)
  }

  words
}

fn add_run(edit words: List<Word>, run: Run) {
  spec top = (old words).last()?.index else 0
  proved require are_in_order(words), lists_all(words, run.first, 64 * top)
  claim are_in_order(words), lists_all(words, run.first, run.last + 1)
  claim every channel: Channel {
    if is_listed(old words, channel) { is_listed(words, channel) }
  }

  claim words.last() is some(last) and last.index == max(top, run.last >> 6)

  // Earlier runs have covered whatever this one has below their last word.
  start = max(run.first >> 6, words.last()?.index else 0)
  for index in start..(run.last >> 6) + 1 {
    invariant are_in_order(words), lists_all(words, run.first, min(64 * index, run.last + 1))
    invariant every channel: Channel {
      if is_listed(old words, channel) { is_listed(words, channel) }
    }

    invariant if index == start { words == old words } else { words.last()?.index == index - 1 }

    if words.last()?.index != index { words.push(Word { index, bits: 0 }) }
    words[words.size - 1].bits |= row.word_of(run, index)
  }
}

spec fn lists_all(words: [Word], first: Int, end: Int) -> Bool {
  every channel in first..end { is_listed(words, channel) }
}

fn strike(edit words: [Word], run: Run) {
  claim every i in 0..words.size { only_loses(words[i], (old words)[i], run) }

  first = words.partition_point(word => word.index < run.first >> 6)
  for edit word in words[first..] {
    if word.index > run.last >> 6 { break }
    word.bits &= ~row.word_of(run, word.index)
  }
}

spec fn only_loses(word: Word, before: Word, run: Run) -> Bool {
  word.index == before.index and every channel: Channel {
    if before.has(channel) { word.has(channel) or run.first <= channel <= run.last }
  }
}
