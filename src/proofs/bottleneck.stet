part of bottleneck

spec fn fit(marks: Marks, words: [Word], count: Int, fixed: [Int], protected: Channels) -> Bool {
  are_clear(marks, count, fixed, protected)
    and every mark in marks.list { 0 <= mark <= grid.max_hertz and is_listed(words, mark) }
}

spec fn have_room(words: [Word], count: Int, fixed: [Int], protected: Channels) -> Bool {
  opaque
  any marks: Marks { fit(marks, words, count, fixed, protected) }
}

spec fn all_have_room(
  largest: Map<(List<Word>, List<Channel>), Size>,
  protected: Channels,
) -> Bool {
  every key, count in largest { have_room(key.0, count, key.1, protected) }
}

spec fn is_mapped(words: Map<Size, u64>, channel: Channel) -> Bool {
  words.get(channel / 64) is some(bits) and has_bit(bits, channel % 64)
}

spec fn include(words: Map<Size, u64>, listed: [Word]) -> Bool {
  every channel: Channel {
    if is_listed(listed, channel) { is_mapped(words, channel) }
  }
}

// Whether the words have all the candidates of these reaches' kinds.
spec fn list_all(words: [Word], problem: Problem, reaches: [Reach]) -> Bool {
  every reach in reaches {
    0 <= reach.kind < problem.kinds.size and every channel: Channel {
      if is_listed(problem.kinds[reach.kind].candidates, channel) { is_listed(words, channel) }
    }
  }
}

proof fn band_has_room(
  problem: Problem,
  group: Group,
  reaches: [Reach],
  inside: [Reach],
  fixed: [Int],
  words: [Word],
) {
  spec pinned = reaches.filter(reach => reach.band.size() == 1)

  require has_solution(problem), problem.groups.has(group), problem.are_reaches(reaches, group)
  require inside.all_distinct(reach => reach.kind), list_all(words, problem, inside)
  require every reach in inside { reaches.has(reach) and reach.band.size() > 1 }
  require fixed.size == pinned.size, every i, reach in pinned { fixed[i] == reach.band.first }

  claim have_room(words, problem.count_in(inside), fixed, problem.protected)

  g = problem.groups.find(group) else 0
  prove every solved: Solution {
    if solves(solved, problem) {
      have_room(words, problem.count_in(inside), fixed, problem.protected)
    }
  } by {
    solution_fits(solved, problem, g, inside, pinned, fixed, words)
  }
}

proof fn solution_fits(
  solved: Solution,
  problem: Problem,
  g: Int,
  inside: [Reach],
  pinned: [Reach],
  fixed: [Int],
  words: [Word],
) {
  require solves(solved, problem), 0 <= g < problem.groups.size
  require problem.are_reaches(inside + pinned, problem.groups[g]), list_all(words, problem, inside)
  require fixed.size == pinned.size,
    every i, reach in pinned { fixed[i] == reach.band.first == reach.band.last }
  claim have_room(words, problem.count_in(inside), fixed, problem.protected)

  solution.channels_are_apart(solved, problem, g, inside)
  free = solved.channels_in(inside)
  marks = Marks { list: golomb.in_order(free) }
  prove every i, reach in pinned { solved.by_kind[reach.kind].has(fixed[i]) } by {
    prove solved.by_kind[reach.kind][0] == fixed[i]
  }

  prove golomb.are_distinct(fixed)
  prove every channel in fixed { not free.has(channel) }
  prove golomb.is_part(marks.list + fixed, solved.by_group[g])
  golomb.part_is_clear(marks.list + fixed, solved.by_group[g], problem.protected)
  prove fit(marks, words, problem.count_in(inside), fixed, problem.protected)
}
