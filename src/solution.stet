// What an assignment is to the searches. Each of them claims that it never gives up on a problem
// that has a solution, and `Problem.of` that a site's assignment is one. Only claims use this.
part proofs/solution

import ./golomb { are_distinct, is_part, is_ruler, keep_margin, rise, spares_all }
import ./grid { Channel }
import ./hours { minutes_per_day }
import ./margin { Margin }
import ./problem {
  Group, Kind, Problem, Reach, are_in_order, are_on_air_at, are_separate, are_together, is_listed,
}
import ./site { Site }
import ./validity

// The channels that each kind has, and those that are on air in each group.
pub spec data Solution { by_kind: List<List<Int>>, by_group: List<List<Int>> }

pub spec fn has_solution(problem: Problem) -> Bool {
  opaque
  any solution: Solution { solves(solution, problem) }
}

pub spec fn solves(solution: Solution, problem: Problem) -> Bool {
  is_linked(problem.kinds, problem.groups)
    and solution.by_kind.size == problem.kinds.size
    and solution.by_group.size == problem.groups.size
    and every k, kind in problem.kinds { suits(solution.by_kind[k], kind) }
    and every g, group in problem.groups {
      is_ruler(solution.by_group[g])
        and spares_all(solution.by_group[g], problem.protected)
        and keep_margin(solution.by_group[g], 0, problem.protected, problem.margin)
        and share_out(solution.by_kind, group.kinds, solution.by_group[g])
        and are_spaced(solution.by_kind, problem.kinds, group.kinds, solution.by_group[g])
    }
}

// Kinds and groups list each other, once each and in order.
pub spec fn is_linked(kinds: [Kind], groups: [Group]) -> Bool {
  (every k, kind in kinds {
    not kind.groups.is_empty()
      and rise(kind.groups)
      and every g in kind.groups { 0 <= g < groups.size and groups[g].kinds.has(k) }
  })
    and every g, group in groups {
      rise(group.kinds)
        and every k in group.kinds { 0 <= k < kinds.size and kinds[k].groups.has(g) }
    }
}

// There's a different candidate for each of the kind's transmitters.
pub spec fn suits(channels: [Int], kind: Kind) -> Bool {
  channels.size == kind.transmitters.size
    and channels.size >= 1
    and are_distinct(channels)
    and are_in_order(kind.candidates)
    and every channel in channels {
      0 <= channel <= grid.max_hertz and is_listed(kind.candidates, channel)
    }
}

// These kinds' channels are among those on air, and no two of the kinds have one in common.
pub spec fn share_out(by_kind: [List<Int>], kinds: [Int], on_air: [Int]) -> Bool {
  every k in kinds { 0 <= k < by_kind.size and is_part(by_kind[k], on_air) } and every k in kinds {
    every other in kinds { other == k or are_apart(by_kind[k], by_kind[other]) }
  }
}

// Each of the members' channels has its kind's spacing from all the others that are on air.
pub spec fn are_spaced(by_kind: [List<Int>], kinds: [Kind], members: [Int], on_air: [Int]) -> Bool {
  opaque
  every k in members {
    0 <= k < by_kind.size and k < kinds.size and keep_spacing(by_kind[k], kinds[k].spacing, on_air)
  }
}

pub spec fn keep_spacing(channels: [Int], spacing: Int, on_air: [Int]) -> Bool {
  every channel in channels {
    every other in on_air { other == channel or (other - channel).abs() > spacing }
  }
}

pub spec fn are_apart(channels: [Int], others: [Int]) -> Bool {
  every channel in channels { not others.has(channel) }
}
