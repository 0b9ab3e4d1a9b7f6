// Restates a site for the search, with groups in place of hours and bit rows in place of ranges.
import ./golomb { is_part, rise }
import ./grid { Channel, Channels, Run, Steps }
import ./hours { Hours, minutes_per_day }
import ./margin { Margin }
import ./row
import ./site { Site, Transmitter }
import ./solution { are_apart, is_linked }
import ./validity

// `margin` is the site's, but has no images if no false signal of the candidates can be below zero.
pub data Problem { kinds: List<Kind>, groups: List<Group>, protected: Channels, margin: Margin }

// Transmitters that could swap channels in any assignment. The search never tells them apart, which
// saves trying every order of them. Nobody on air with one may be within `spacing` steps of it.
pub data Kind { transmitters: List<Int>, candidates: List<Word>, groups: List<Int>, spacing: Steps }

// Channels from 64 * index on. A kind's candidates are in a few narrow bands of a wide grid, so it
// only lists the words of its row that have any, in order.
pub data Word { index: Size, bits: u64 }

pub spec fn Word.has(self, channel: Int) -> Bool { has_bit(@bits, channel - 64 * @index) }

pub spec fn is_listed(words: [Word], channel: Int) -> Bool {
  any word in words { word.has(channel) }
}

pub spec fn are_in_order(words: [Word]) -> Bool {
  every j in 0..words.size {
    every i in 0..j { words[i].index < words[j].index }
  }
}

// Transmitters that are all on air together, and that nobody else ever joins. Whatever is on air in
// any minute is part of some group, so it's enough to keep each group clear.
pub data Group { transmitters: List<Int>, hours: Hours, kinds: List<Int> = [] }

pub fn Problem.of(site: Site) -> Problem {
  claim if validity.has_assignment(site) { solution.has_solution(result) }

  var groups = find_groups(site)
  groups_of = invert(groups.map(group => copy group.transmitters), site.transmitters.size)
  if groups_of.any(own => own.is_empty()) { panic("every transmitter has some hours") }
  kinds = find_kinds(site, groups_of)
  kinds_of = invert(kinds.map(kind => copy kind.groups), groups.size)
  for index, edit group in groups { group.kinds = kinds_of[index] }

  margin = margin_for(kinds, site)
  problem = Problem { kinds, groups, protected: site.protected, margin }
  prove every channels: List<Channel> {
    if validity.is_valid(site, channels) { solution.has_solution(problem) }
  } by {
    solution.assignment_solves(site, channels, problem)
  }

  problem
}

fn margin_for(kinds: [Kind], site: Site) -> Margin {
  claim result.is_within(Margin.of(site.grid, site.margin))

  whole = Margin.of(site.grid, site.margin)
  low = kinds.filter_map(kind => kind.lowest()).min() else return whole
  high = kinds.filter_map(kind => kind.highest()).max() else return whole
  if site.grid.is_below_zero(2 * low - high) { whole } else { Margin { steps: whole.steps } }
}

// Whether the problem asks no more than the site does.
pub spec fn Problem.restates(self, site: Site) -> Bool {
  @protected == site.protected
    and @margin.is_within(Margin.of(site.grid, site.margin))
    and is_linked(@kinds, @groups)
    and are_separate(@kinds)
    and every group in @groups { are_together(site, group.transmitters) }
    and every kind in @kinds {
      kind.stands_for(site)
        and every g in kind.groups { is_part(kind.transmitters, @groups[g].transmitters) }
    }
}

pub spec fn are_separate(kinds: [Kind]) -> Bool {
  every k in 0..kinds.size {
    every other in 0..kinds.size {
      other == k or are_apart(kinds[k].transmitters, kinds[other].transmitters)
    }
  }
}

pub spec fn Kind.stands_for(self, site: Site) -> Bool {
  not @transmitters.is_empty() and rise(@transmitters) and every t in @transmitters {
    0 <= t < site.transmitters.size
      and offer(@candidates, site, site.transmitters[t])
      and @spacing == steps_for(site, site.transmitters[t])
  }
}

spec fn steps_for(site: Site, transmitter: Transmitter) -> Int {
  site.grid.steps_within(validity.spacing_of(site, transmitter))
}

// Whether the words have every channel that the transmitter may use.
spec fn offer(words: [Word], site: Site, transmitter: Transmitter) -> Bool {
  are_in_order(words) and every channel: Channel {
    if validity.may_use(site, transmitter, channel) { is_listed(words, channel) }
  }
}

pub spec fn are_together(site: Site, members: [Int]) -> Bool {
  rise(members) and any minute in 0..minutes_per_day { are_on_air_at(site, members, minute) }
}

pub spec fn are_on_air_at(site: Site, members: [Int], minute: Int) -> Bool {
  every member in members { validity.is_on_air(site, member, minute) }
}

// Returns, for each number below `size`, the positions of the lists that have it.
fn invert(lists: [List<Int>], size: Size) -> List<List<Int>> {
  proved require every list in lists { rise(list) }
  claim result.size == size
  claim every n in 0..size { are_holders(result[n], lists, lists.size, n) }

  var holders = List.filled(size, List<Int>())
  for index, list in lists { enroll(edit holders, list, index) }

  holders
}

fn enroll(edit holders: [List<Int>], list: [Int], index: Int) {
  proved require rise(list)
  claim every n in 0..holders.size {
    holders[n] == if list.has(n) { (old holders)[n] + [index] } else { (old holders)[n] }
  }

  for member in list { holders[member].push(index) }
}

// Whether these are the positions of the lists that have n, among the first `count`.
spec fn are_holders(positions: [Int], lists: [List<Int>], count: Int, n: Int) -> Bool {
  require count <= lists.size

  rise(positions)
    and every at in positions { 0 <= at < count and lists[at].has(n) }
    and every at in 0..count { positions.has(at) or not lists[at].has(n) }
}

fn find_kinds(site: Site, groups_of: [List<Int>]) -> List<Kind> {
  require groups_of.size == site.transmitters.size
  claim are_separate(result)
  claim every kind in result {
    kind.stands_for(site) and every t in kind.transmitters { groups_of[t] == kind.groups }
  }

  var known = Map<(List<Run>, Steps), List<Word>>()
  var alike = Map<(List<Word>, List<Int>, Steps), List<Int>>()
  for index, transmitter in site.transmitters {
    invariant every key, words in known { cover(words, key.0, site.protected, key.1) }
    invariant every key, members in alike {
      not members.is_empty() and rise(members) and every t in members {
        0 <= t < index and groups_of[t] == key.1 and offer(key.0, site, site.transmitters[t])
      }
    }

    invariant every key, members in alike {
      every t in members { key.2 == steps_for(site, site.transmitters[t]) }
    }

    invariant every key, members in alike {
      every other_key, others in alike { key == other_key or are_apart(members, others) }
    }

    spacing = site.spacing_steps(transmitter)
    needs = (usable_runs(transmitter), spacing)
    candidates = known.get_or_insert_by(needs, () => unprotected(needs.0, site.protected, spacing))
    prove offer(candidates, site, transmitter)
    alike.get_or_insert((candidates, groups_of[index], spacing), []).push(index)
  }

  alike.map((key, transmitters) => {
    Kind { transmitters, candidates: key.0, groups: key.1, spacing: key.2 }
  })
}

pub fn Kind.lowest(self) -> Channel? {
  claim every channel: Channel {
    if are_in_order(@candidates) and is_listed(@candidates, channel) {
      result is some(lowest) and lowest <= channel
    }
  }

  word = try @candidates.first()
  64 * word.index + word.bits.trailing_zeros()
}

pub fn Kind.highest(self) -> Channel? {
  claim every channel: Channel {
    if are_in_order(@candidates) and is_listed(@candidates, channel) {
      result is some(highest) and channel <= highest
    }
  }

  word = try @candidates.last()
  64 * word.index + 63 - word.bits.leading_zeros()
}

// A kind, and the band from its lowest candidate to its highest.
pub data Reach { kind: Int, band: Run }

// Leaves out any kind that has no candidates.
pub fn Problem.reaches_in(self, group: Group) -> List<Reach> {
  claim if rise(group.kinds) { @are_reaches(result, group) }

  var reaches = List<Reach>()
  for at, kind in group.kinds {
    invariant every reach in reaches { group.kinds[..at].has(reach.kind) }

    first = @kinds[kind].lowest() else continue
    last = @kinds[kind].highest() else continue
    reaches.push(Reach { kind, band: Run { first, last } })
  }

  reaches
}

// Whether each is the reach of a different one of the group's kinds.
pub spec fn Problem.are_reaches(self, reaches: [Reach], group: Group) -> Bool {
  reaches.all_distinct(reach => reach.kind) and every reach in reaches {
    group.kinds.has(reach.kind)
      and 0 <= reach.kind < @kinds.size
      and reach.bounds(@kinds[reach.kind])
  }
}

pub spec fn Reach.bounds(self, kind: Kind) -> Bool {
  every channel: Channel {
    if are_in_order(kind.candidates) and is_listed(kind.candidates, channel) {
      @band.first <= channel <= @band.last
    }
  }
}

pub spec fn Problem.count_in(self, reaches: [Reach]) -> Int {
  reaches.sum(reach => @kinds.get(reach.kind)?.transmitters.size else 0)
}

pub fn Problem.transmitter_count(self) -> Int { @kinds.sum(kind => kind.transmitters.size) }

// Whether any transmitter needs more than a channel of its own.
pub fn Problem.is_spaced(self) -> Bool { @kinds.any(kind => kind.spacing > 0) }

// Returns the first word of the window that holds all of a group's candidates, and its size.
pub fn Problem.window(self, group: Group) -> (Size, Size) {
  first = group.kinds.filter_map(kind => @kinds[kind].lowest()).min() else return (0, 0)
  last = group.kinds.filter_map(kind => @kinds[kind].highest()).max() else return (0, 0)
  (first >> 6, (last >> 6) - (first >> 6) + 1)
}

// The transmitters that are on air from a minute until the next change.
data Shift { minute: Int, on_air: List<Int> }

// The groups are in the order that they're first on air, from midnight.
fn find_groups(site: Site) -> List<Group> {
  claim every group in result { are_together(site, group.transmitters) }

  shifts = find_shifts(site)
  var groups = List<Group>()
  for shift in shifts {
    var hours = Hours.all_day()
    for member in shift.on_air { hours = hours.during(site.transmitters[member].hours) }

    // A shift in those hours has all of this one's transmitters.
    is_covered = shifts.any(other => {
      hours.has(other.minute)
        and (other.minute < shift.minute or other.on_air.size > shift.on_air.size)
    })

    if not is_covered { groups.push(Group { transmitters: shift.on_air, hours }) }
  }

  groups
}

fn find_shifts(site: Site) -> List<Shift> {
  claim every shift in result { are_together(site, shift.on_air) }

  transmitters = site.transmitters
  var changes = Hours.none_at_all()
  for transmitter in transmitters { changes.add(transmitter.hours.changes()) }

  var shifts = List<Shift>(), on_air = List.filled(transmitters.size, 0)
  for minute in 0..minutes_per_day {
    if minute > 0 and not changes.has(minute) { continue }
    var count = 0
    for index, transmitter in transmitters {
      invariant 0 <= count <= index, on_air.size == transmitters.size, rise(on_air[..count])
      invariant every i in 0..count {
        on_air[i] < index and validity.is_on_air(site, on_air[i], minute)
      }

      on_air[count] = index
      count += Int(transmitter.hours.has(minute))
    }

    if count > 0 { shifts.push(Shift { minute, on_air: on_air[..count] }) }
  }

  shifts
}

// Returns the channels that a transmitter could have if it were alone, with this spacing.
pub fn candidates_of(transmitter: Transmitter, protected: Channels, spacing: Steps) -> List<Word> {
  unprotected(usable_runs(transmitter), protected, spacing)
}

fn usable_runs(transmitter: Transmitter) -> List<Run> {
  channel = transmitter.fixed else return transmitter.allowed.runs
  [Run { first: channel, last: channel }]
}

fn unprotected(runs: [Run], protected: Channels, spacing: Steps) -> List<Word> {
  claim cover(result, runs, protected, spacing)

  var words = words_of(runs.sorted_by(run => run.first))
  for run in protected.runs {
    invariant cover(words, runs, protected, spacing)

    strike(edit words, run.widened(spacing))
  }

  words.retain(word => word.bits != 0)
  words
}

// Whether the words have every channel of the runs that isn't too near a protected one.
spec fn cover(words: [Word], runs: [Run], protected: Channels, spacing: Int) -> Bool {
  are_in_order(words) and every run in runs {
    every channel in run.first..run.last + 1 {
      is_listed(words, channel) or protected.reach_into(channel - spacing, channel + spacing)
    }
  }
}

fn words_of(runs: [Run]) -> List<Word> {
  proved require every j in 0..runs.size {
    every i in 0..j { runs[i].first <= runs[j].first }
  }

  claim are_in_order(result)
  claim every run in runs { lists_all(result, run.first, run.last + 1) }

  var words = List<Word>()
  for at, run in runs {
    invariant words.is_empty()
      or any i in 0..at { words[words.size - 1].index <= runs[i].last >> 6 }

    add_run(edit words, run)
  }

  words
}

fn add_run(edit words: List<Word>, run: Run) {
  spec top = (old words).last()?.index else 0
  proved require are_in_order(words), lists_all(words, run.first, 64 * top)
  claim are_in_order(words), lists_all(words, run.first, run.last + 1)
  claim every channel: Channel {
    if is_listed(old words, channel) { is_listed(words, channel) }
  }

  claim words.last() is some(last) and last.index == max(top, run.last >> 6)

  // Earlier runs have covered whatever this one has below their last word.
  start = max(run.first >> 6, words.last()?.index else 0)
  for index in start..(run.last >> 6) + 1 {
    invariant are_in_order(words), lists_all(words, run.first, min(64 * index, run.last + 1))

    invariant if index == start { words == old words } else { words.last()?.index == index - 1 }

    if words.last()?.index != index { words.push(Word { index, bits: 0 }) }
    words[words.size - 1].bits |= row.word_of(run, index)
  }
}

spec fn lists_all(words: [Word], first: Int, end: Int) -> Bool {
  every channel in first..end { is_listed(words, channel) }
}

fn strike(edit words: [Word], run: Run) {
  claim every i in 0..words.size { only_loses(words[i], (old words)[i], run) }

  first = words.partition_point(word => word.index < run.first >> 6)
  for edit word in words[first..] {
    if word.index > run.last >> 6 { break }
    word.bits &= ~row.word_of(run, word.index)
  }
}

spec fn only_loses(word: Word, before: Word, run: Run) -> Bool {
  word.index == before.index and every channel: Channel {
    if before.has(channel) { word.has(channel) or run.first <= channel <= run.last }
  }
}
