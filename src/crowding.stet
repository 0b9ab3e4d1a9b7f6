// Spots transmitters that can't possibly fit in their channels, which a search could take years to
// find out. If a - b = c - d, then a + d - b lands on c. So no two pairs of a group may be equally
// far apart, and its channels are the marks of what's called a Golomb ruler.
import ./golomb
import ./grid { Run }
import ./hours { Hours }
import ./problem { Group, Problem, Reach }
import ./solution { has_solution }

// The published lengths of the shortest rulers with 1 to 28 marks.
const shortest_rulers: List<Int> = [
  0, 1, 3, 6, 11, 17, 25, 34, 44, 55, 72, 85, 106, 127, 151, 177, 199, 216, 246, 283, 333, 356, 372,
  425, 480, 492, 553, 585,
]

// Transmitters that are on air together in these hours, and have no channels outside `band`.
pub data Crowd { transmitters: List<Int>, hours: Hours, band: Run }

// That many transmitters need at least this many steps from their lowest channel to their highest.
pub fn least_span(count: Int) -> Int {
  require count >= 1
  claim result == golomb.least_span(count)

  // Past the table's end, each pair still needs a distance of its own.
  shortest_rulers.get(count - 1)
    else max(shortest_rulers[shortest_rulers.size - 1], count * (count - 1) / 2)
}

pub fn find(problem: Problem) -> Crowd? {
  claim if golomb.records_stand() and has_solution(problem) { result is none }

  for group in problem.groups {
    if find_in(problem, group) is some(crowd) { return crowd }
  }

  none
}

// Tries each band that begins where one reach does, and ends where another does.
fn find_in(problem: Problem, group: Group) -> Crowd? {
  proved require problem.groups.has(group)
  claim if golomb.records_stand() and has_solution(problem) { result is none }

  reaches = problem.reaches_in(group)
  by_last = reaches.sorted_by(reach => reach.band.last)
  prove if has_solution(problem) { problem.are_reaches(by_last, group) }
  for first in Set.of(reaches.map(reach => reach.band.first)) {
    var inside = List<Int>()
    for at, reach in by_last {
      invariant inside.size == problem.count_in(solution.from_on(by_last[..at], first))

      if reach.band.first < first { continue }
      inside.extend(problem.kinds[reach.kind].transmitters)
      if reach.band.last - first < least_span(inside.size) {
        proof if golomb.records_stand() and has_solution(problem) {
          solution.room_is_enough(problem, group, by_last[..at + 1], first, reach.band.last)
        }

        band = Run { first, last: reach.band.last }
        return Crowd { transmitters: inside.sorted(), hours: group.hours, band }
      }
    }
  }

  none
}
