part of layout

spec fn are_shifted(words: [Word], before: [Word], origin: Int) -> Bool {
  every channel: Channel {
    if is_listed(before, channel) { is_listed(words, channel - origin) }
  }
}

spec fn Layout.has_candidates(self, problem: Problem) -> Bool {
  @pieces.size == problem.kinds.size and every k, kind in problem.kinds {
    every channel: Channel {
      if is_listed(kind.candidates, channel) { is_cut(@pieces[k], @first_words, channel - @origin) }
    }
  }
}

spec fn owned_part(on_air: [Int], by_kind: [List<Int>], kinds: [Int]) -> List<Int> {
  opaque

  claim every channel in result { on_air.has(channel) and is_owned(by_kind, kinds, channel) }
  claim every channel in on_air { result.has(channel) or not is_owned(by_kind, kinds, channel) }
  claim if are_distinct(on_air) { are_distinct(result) }

  on_air.filter(channel => is_owned(by_kind, kinds, channel))
}

proof fn solution_is_laid_out(solved: Solution, problem: Problem, layout: Layout) {
  require solves(solved, problem), layout.has_candidates(problem)
  claim layout.has_solution(problem)

  by_kind = solved.by_kind.map(channels => lowered(channels, layout.origin))
  by_group = range_list(0, problem.groups.size).map(g => {
    owned_part(lowered(solved.by_group[g], layout.origin), by_kind, problem.groups[g].kinds)
  })

  prove every g, on_air in by_group {
    is_ruler(on_air)
      and keep_off(on_air, layout.origin, problem.protected)
      and keep_margin(on_air, layout.origin, problem.protected, problem.margin)
      and share_out(by_kind, problem.groups[g].kinds, on_air)
  } by {
    all = lowered(solved.by_group[g], layout.origin)
    lowered_is_clear(solved.by_group[g], layout.origin, problem.protected)
    golomb.part_keeps_off(on_air, all, layout.origin, problem.protected)
    golomb.part_keeps_margin(
      on_air,
      solved.by_group[g],
      0,
      layout.origin,
      problem.protected,
      problem.margin,
    )
    lowered_share_out(
      solved.by_kind,
      by_kind,
      problem.groups[g].kinds,
      solved.by_group[g],
      layout.origin,
    )
  }

  prove layout.is_solved_by(Solution { by_kind, by_group }, problem)
}

proof fn lowered_is_clear(marks: [Int], origin: Int, protected: grid.Channels) {
  require is_ruler(marks), golomb.spares_all(marks, protected)

  spec low = lowered(marks, origin)
  claim are_distinct(low), is_ruler(low), keep_off(low, origin, protected)

  prove every run in protected.runs {
    every target in run.first - origin..run.last + 1 - origin {
      golomb.spares(lowered(marks, origin), target)
    }
  } by {
    prove golomb.spares(marks, origin + target)
  }
}

proof fn lowered_share_out(
  before: [List<Int>],
  by_kind: [List<Int>],
  kinds: [Int],
  on_air: [Int],
  origin: Int,
) {
  require share_out(before, kinds, on_air), by_kind.size == before.size
  require every k, channels in by_kind { channels == lowered(before[k], origin) }
  claim share_out(by_kind, kinds, lowered(on_air, origin))
}
