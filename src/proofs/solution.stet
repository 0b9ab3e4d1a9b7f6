part of solution

pub proof fn assignment_solves(site: Site, channels: [Channel], problem: Problem) {
  require validity.is_valid(site, channels), problem.restates(site)
  claim has_solution(problem)

  solution = Solution {
    by_kind: problem.kinds.map(kind => channels_of(kind.transmitters, channels)),
    by_group: problem.groups.map(group => channels_of(group.transmitters, channels)),
  }

  prove every k, kind in problem.kinds { suits(solution.by_kind[k], kind) } by {
    members = problem.groups[kind.groups[0]].transmitters
    group_is_clear(site, channels, members)
  }

  prove every g, group in problem.groups {
    keep_margin(solution.by_group[g], 0, problem.protected, problem.margin)
  } by {
    group_is_clear(site, channels, group.transmitters)
  }

  prove every g, group in problem.groups {
    share_out(solution.by_kind, group.kinds, solution.by_group[g])
  } by {
    group_is_clear(site, channels, group.transmitters)  // So each has a channel of its own.
    kinds_share_out(channels, problem.kinds, group, solution.by_kind)
  }

  prove every g, group in problem.groups {
    are_spaced(solution.by_kind, problem.kinds, group.kinds, solution.by_group[g])
  } by {
    prove every k in group.kinds {
      keep_spacing(solution.by_kind[k], problem.kinds[k].spacing, solution.by_group[g])
    } by {
      kind_is_spaced(site, channels, problem.kinds[k], group.transmitters)
    }
  }
}

spec fn channels_of(transmitters: [Int], channels: [Channel]) -> List<Int> {
  claim result.size == transmitters.size
  claim every i, t in transmitters {
    if 0 <= t < channels.size { result[i] == channels[t] }
  }

  transmitters.map(t => Int(channels.get(t) else 0))
}

spec fn have_own_channels(members: [Int], channels: [Channel]) -> Bool {
  every a in members { 0 <= a < channels.size } and every a in members {
    every b in members { a == b or channels[a] != channels[b] }
  }
}

proof fn group_is_clear(site: Site, channels: [Channel], members: [Int]) {
  require validity.is_valid(site, channels), are_together(site, members)
  claim have_own_channels(members, channels)
  claim is_ruler(channels_of(members, channels))
  claim spares_all(channels_of(members, channels), site.protected)
  claim keep_margin(
    channels_of(members, channels),
    0,
    site.protected,
    Margin.of(site.grid, site.margin),
  )

  prove every minute in 0..minutes_per_day {
    if are_on_air_at(site, members, minute) {
      have_own_channels(members, channels)
        and is_ruler(channels_of(members, channels))
        and spares_all(channels_of(members, channels), site.protected)
        and keep_margin(
          channels_of(members, channels),
          0,
          site.protected,
          Margin.of(site.grid, site.margin),
        )
    }
  } by {
    minute_is_clear(site, channels, members, minute)
  }
}

proof fn minute_is_clear(site: Site, channels: [Channel], members: [Int], minute: Int) {
  require validity.is_valid(site, channels), 0 <= minute < minutes_per_day
  require rise(members), are_on_air_at(site, members, minute)

  spec marks = channels_of(members, channels)
  claim have_own_channels(members, channels), is_ruler(marks), spares_all(marks, site.protected)
  claim keep_margin(marks, 0, site.protected, Margin.of(site.grid, site.margin))

  prove every a in members {
    every b in members { a == b or channels[a] != channels[b] }
  }

  on_air = channels_of(members, channels)
  prove every mark in on_air { is_missed(site, on_air, mark) } by {
    taken_is_missed(site, channels, members, minute, mark)
  }

  prove every run in site.protected.runs {
    every target in run.first..run.last + 1 {
      is_missed(site, on_air, target) and not on_air.has(target)
    }
  }
}

// No false signal comes out on this channel, and nothing else comes within its margin.
spec fn is_missed(site: Site, marks: [Int], channel: Int) -> Bool {
  golomb.misses(marks, channel)
    and golomb.stay_clear(marks, 0, Margin.of(site.grid, site.margin), channel)
}

proof fn taken_is_missed(
  site: Site,
  channels: [Channel],
  members: [Int],
  minute: Int,
  taken: Channel,
) {
  require validity.is_valid(site, channels), 0 <= minute < minutes_per_day
  require are_on_air_at(site, members, minute), validity.is_taken(site, channels, taken, minute)
  claim is_missed(site, channels_of(members, channels), taken)

  margin = Margin.of(site.grid, site.margin)
  prove validity.is_clear_at(site, channels, minute)
  prove every a in members {
    every b in members {
      every c in members {
        c == a or c == b or not margin.covers(taken, channels[a] + channels[b] - channels[c])
      }
    }
  } by {
    prove c == a
      or c == b
      or not validity.disturbs(site, channels[a], channels[b], channels[c], taken)
  }

  // A spacing is at least the margin.
  prove every a in members {
    channels[a] == taken or not margin.covers(taken, channels[a])
  } by {
    spacing = validity.spacing_of(site, site.transmitters[a])
    prove channels[a] == taken or not validity.are_too_near(site.grid, channels[a], taken, spacing)
  }
}

proof fn kind_is_spaced(site: Site, channels: [Channel], kind: Kind, members: [Int]) {
  require validity.is_valid(site, channels), are_together(site, members)
  require kind.stands_for(site), is_part(kind.transmitters, members)
  claim keep_spacing(
    channels_of(kind.transmitters, channels),
    kind.spacing,
    channels_of(members, channels),
  )
}

proof fn kinds_share_out(channels: [Channel], kinds: [Kind], group: Group, by_kind: [List<Int>]) {
  require have_own_channels(group.transmitters, channels), by_kind.size == kinds.size
  require every k, kind in kinds { by_kind[k] == channels_of(kind.transmitters, channels) }
  require every k in group.kinds {
    0 <= k < kinds.size and is_part(kinds[k].transmitters, group.transmitters)
  }

  require are_separate(kinds)
  claim share_out(by_kind, group.kinds, channels_of(group.transmitters, channels))
}

// All the channels of these reaches' kinds.
pub spec fn Solution.channels_in(self, reaches: [Reach]) -> List<Int> {
  last = reaches.last() else return []
  @channels_in(reaches[..reaches.size - 1]) + (@by_kind.get(last.kind) else [])
}

pub proof fn channels_are_apart(solved: Solution, problem: Problem, g: Int, reaches: [Reach]) {
  require solves(solved, problem), 0 <= g < problem.groups.size
  require problem.are_reaches(reaches, problem.groups[g])

  spec marks = solved.channels_in(reaches)
  claim marks.size == problem.count_in(reaches), are_distinct(marks)
  claim is_part(marks, solved.by_group[g])
  claim every mark in marks {
    any reach in reaches {
      solved.by_kind[reach.kind].has(mark) and reach.band.first <= mark <= reach.band.last
    }
  }

  if reaches.size > 0 {
    channels_are_apart(solved, problem, g, reaches[..reaches.size - 1])
  }
}

pub spec fn from_on(reaches: [Reach], first: Int) -> List<Reach> {
  reaches.filter(reach => reach.band.first >= first)
}

pub proof fn room_is_enough(
  problem: Problem,
  group: Group,
  reaches: [Reach],
  first: Int,
  last: Int,
) {
  spec inside = from_on(reaches, first)

  require golomb.records_stand(), has_solution(problem), problem.groups.has(group)
  require problem.are_reaches(reaches, group), every reach in reaches { reach.band.last <= last }

  claim problem.count_in(inside) < 1 or last - first >= golomb.least_span(problem.count_in(inside))

  if problem.count_in(inside) < 1 { return }
  prove every solved: Solution {
    if solves(solved, problem) { last - first >= golomb.least_span(problem.count_in(inside)) }
  } by {
    solution_has_room(solved, problem, group, inside, first, last)
  }
}

proof fn solution_has_room(
  solved: Solution,
  problem: Problem,
  group: Group,
  reaches: [Reach],
  first: Int,
  last: Int,
) {
  require golomb.records_stand(), solves(solved, problem), problem.groups.has(group)
  require problem.are_reaches(reaches, group), problem.count_in(reaches) >= 1
  require every reach in reaches { first <= reach.band.first and reach.band.last <= last }
  claim last - first >= golomb.least_span(problem.count_in(reaches))

  g = problem.groups.find(group) else 0
  channels_are_apart(solved, problem, g, reaches)
  golomb.span_is_enough(solved.channels_in(reaches), first, last)
}
