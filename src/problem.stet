// Restates a site for the search, with groups in place of hours and bit rows in place of ranges.
import ./grid { Channels, Run }
import ./hours { Hours, minutes_per_day }
import ./row
import ./site { Site, Transmitter }

pub data Problem { kinds: List<Kind>, groups: List<Group>, protected: Channels }

// Transmitters that could swap channels in any assignment. The search never tells them apart, which
// saves trying every order of them.
pub data Kind { transmitters: List<Int>, candidates: Candidates, groups: List<Int> }

// The channels that a transmitter may use, as a row that starts at channel 64 * first_word.
pub data Candidates { first_word: Size, words: List<u64> }

// Transmitters that are all on air together, and that nobody else ever joins. Whatever is on air in
// any minute is part of some group, so it's enough to keep each group clear.
pub data Group { transmitters: List<Int>, hours: Hours, kinds: List<Int> = [] }

pub fn Problem.of(site: Site) -> Problem {
  var groups = find_groups(site.transmitters)
  var groups_of = List.filled(site.transmitters.size, List<Int>())
  for index, group in groups {
    for member in group.transmitters { groups_of[member].push(index) }
  }

  var alike = Map<(Candidates, List<Int>), List<Int>>()
  for index, transmitter in site.transmitters {
    alike.get_or_insert((candidates_of(transmitter, site.protected), groups_of[index]), [])
      .push(index)
  }

  kinds = alike.map((key, transmitters) => Kind { transmitters, candidates: key.0, groups: key.1 })
  for index, kind in kinds {
    for group in kind.groups { groups[group].kinds.push(index) }
  }

  Problem { kinds, groups, protected: site.protected }
}

pub fn Problem.transmitter_count(self) -> Int { @kinds.sum(kind => kind.transmitters.size) }

// Returns the first word of the window that holds all of a group's candidates, and its size.
pub fn Problem.window(self, group: Group) -> (Size, Size) {
  var first = Int.max_value(), end = 0
  for kind in group.kinds {
    candidates = @kinds[kind].candidates
    first = min(first, candidates.first_word)
    end = max(end, candidates.first_word + candidates.words.size)
  }

  (first, end - first)
}

fn find_groups(transmitters: [Transmitter]) -> List<Group> {
  var groups = List<Group>(), seen = Set<List<Int>>()
  for minute in 0..minutes_per_day {
    var on_air = List<Int>()
    for index, transmitter in transmitters {
      if transmitter.hours.has(minute) { on_air.push(index) }
    }

    if on_air.is_empty() or seen.has(on_air) { continue }
    seen.add(on_air)

    var hours = Hours.all_day()
    for member in on_air { hours = hours.during(transmitters[member].hours) }
    company = transmitters.count(transmitter => not hours.during(transmitter.hours).is_empty())
    if company == on_air.size { groups.push(Group { transmitters: on_air, hours }) }
  }

  groups
}

fn candidates_of(transmitter: Transmitter, protected: Channels) -> Candidates {
  var usable = copy transmitter.allowed
  if transmitter.fixed is some(channel) { usable.runs = [Run { first: channel, last: channel }] }

  lowest = usable.runs.map(run => run.first).min() else panic("a transmitter has channels")
  highest = usable.runs.map(run => run.last).max() else panic("a transmitter has channels")
  first_word = lowest / 64
  var words = List.filled(highest / 64 - first_word + 1, u64(0))
  row.each_channel(
    usable,
    lowest,
    highest + 1,
    channel => row.set(edit words, channel - 64 * first_word),
  )
  row.each_channel(
    protected,
    lowest,
    highest + 1,
    channel => row.clear(edit words, channel - 64 * first_word),
  )
  Candidates { first_word, words }
}
