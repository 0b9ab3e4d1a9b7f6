// Spots transmitters that can't possibly fit in their channels, which a search could take years to
// find out. If a - b = c - d, then a + d - b lands on c. So no two pairs of a group may be equally
// far apart, and its channels are the marks of what's called a Golomb ruler.
import ./golomb
import ./grid { Channel }
import ./hours { Hours }
import ./problem { Group, Kind, Problem }

// The published lengths of the shortest rulers with 1 to 28 marks.
const shortest_rulers: List<Int> = [
  0, 1, 3, 6, 11, 17, 25, 34, 44, 55, 72, 85, 106, 127, 151, 177, 199, 216, 246, 283, 333, 356, 372,
  425, 480, 492, 553, 585,
]

// Transmitters that are on air together in these hours, and have no channels outside first..=last.
pub data Crowd { transmitters: List<Int>, hours: Hours, first: Channel, last: Channel }

// That many transmitters need at least this many steps from their lowest channel to their highest.
pub fn least_span(count: Int) -> Int {
  require count >= 1
  claim result == golomb.least_span(count)

  // Past the table's end, each pair still needs a distance of its own.
  shortest_rulers.get(count - 1)
    else max(shortest_rulers[shortest_rulers.size - 1], count * (count - 1) / 2)
}

pub fn find(problem: Problem) -> Crowd? {
  reaches = problem.kinds.map(kind => reach_of(kind))
  for group in problem.groups {
    members = group.kinds.filter_map(kind => reaches[kind])
    if find_among(members, group) is some(crowd) { return crowd }
  }

  none
}

// A kind's transmitters, and its lowest and highest candidates.
data Reach { transmitters: List<Int>, first: Channel, last: Channel }

fn reach_of(kind: Kind) -> Reach? {
  Reach { transmitters: kind.transmitters, first: try kind.lowest(), last: try kind.highest() }
}

// Tries each stretch of channels that begins where one reach does, and ends where another does.
fn find_among(reaches: [Reach], group: Group) -> Crowd? {
  by_last = reaches.sorted_by(reach => reach.last)
  for first in Set.of(reaches.map(reach => reach.first)) {
    var inside = List<Int>()
    for reach in by_last {
      if reach.first < first { continue }
      inside.extend(reach.transmitters)
      if reach.last - first < least_span(inside.size) {
        return Crowd { transmitters: inside.sorted(), hours: group.hours, first, last: reach.last }
      }
    }
  }

  none
}
