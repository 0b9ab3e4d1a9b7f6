// Restates a site for the search, with groups in place of hours and bit rows in place of ranges.
import ./grid { Channels, Run }
import ./hours { Hours, minutes_per_day }
import ./row
import ./site { Site, Transmitter }

pub data Problem { kinds: List<Kind>, groups: List<Group>, protected: Channels }

// Transmitters that could swap channels in any assignment. The search never tells them apart, which
// saves trying every order of them.
pub data Kind { transmitters: List<Int>, candidates: List<Word>, groups: List<Int> }

// Channels from 64 * index on. A kind's candidates are in a few narrow bands of a wide grid, so it
// only lists the words of its row that have any, in order.
pub data Word { index: Size, bits: u64 }

// Transmitters that are all on air together, and that nobody else ever joins. Whatever is on air in
// any minute is part of some group, so it's enough to keep each group clear.
pub data Group { transmitters: List<Int>, hours: Hours, kinds: List<Int> = [] }

pub fn Problem.of(site: Site) -> Problem {
  var groups = find_groups(site.transmitters)
  var groups_of = List.filled(site.transmitters.size, List<Int>())
  for index, group in groups {
    for member in group.transmitters { groups_of[member].push(index) }
  }

  var alike = Map<(List<Word>, List<Int>), List<Int>>()
  for index, transmitter in site.transmitters {
    alike.get_or_insert((candidates_of(transmitter, site.protected), groups_of[index]), [])
      .push(index)
  }

  kinds = alike.map((key, transmitters) => Kind { transmitters, candidates: key.0, groups: key.1 })
  for index, kind in kinds {
    for group in kind.groups { groups[group].kinds.push(index) }
  }

  Problem { kinds, groups, protected: site.protected }
}

pub fn Problem.transmitter_count(self) -> Int { @kinds.sum(kind => kind.transmitters.size) }

// Returns the first word of the window that holds all of a group's candidates, and its size.
pub fn Problem.window(self, group: Group) -> (Size, Size) {
  indexes = group.kinds.flat_map(kind => @kinds[kind].candidates.map(word => word.index))
  (some(first), some(last)) = (indexes.min(), indexes.max()) else return (0, 0)
  (first, last - first + 1)
}

fn find_groups(transmitters: [Transmitter]) -> List<Group> {
  var groups = List<Group>(), seen = Set<List<Int>>()
  for minute in 0..minutes_per_day {
    var on_air = List<Int>()
    for index, transmitter in transmitters {
      if transmitter.hours.has(minute) { on_air.push(index) }
    }

    if on_air.is_empty() or seen.has(on_air) { continue }
    seen.add(on_air)

    var hours = Hours.all_day()
    for member in on_air { hours = hours.during(transmitters[member].hours) }
    company = transmitters.count(transmitter => not hours.during(transmitter.hours).is_empty())
    if company == on_air.size { groups.push(Group { transmitters: on_air, hours }) }
  }

  groups
}

// Returns the channels that a transmitter could have if it were alone.
pub fn candidates_of(transmitter: Transmitter, protected: Channels) -> List<Word> {
  var usable = copy transmitter.allowed
  if transmitter.fixed is some(channel) { usable.runs = [Run { first: channel, last: channel }] }

  var words = Map<Int, u64>()
  for run in usable.runs {
    for channel in run.first..=run.last { words.get_or_insert(channel >> 6, 0) |= row.bit(channel) }
    row.each_channel(protected, run.first, run.last + 1, channel => {
      words.get_or_insert(channel >> 6, 0) &= ~row.bit(channel)
    })
  }

  words.retain((_, bits) => bits != 0)
  words.map((index, bits) => Word { index, bits }).sorted_by(word => word.index)
}
