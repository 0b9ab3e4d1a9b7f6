// Why a new board keeps any solution of its problem as a goal.
part of board

// A group's channels in a solution, and the stretches that its kinds have.
pub spec fn air_of(solved: Solution, problem: Problem, layout: Layout, g: Int) -> Air {
  require layout.is_solved_by(solved, problem), 0 <= g < problem.groups.size

  Air {
    marks: Marks { list: solved.by_group[g] },
    first_words: layout.first_words,
    used: stretches_in(solved.by_kind, problem.groups[g].kinds, layout),
  }
}

spec fn stretches_in(by_kind: [List<Int>], kinds: [Int], layout: Layout) -> List<Size> {
  opaque

  claim every stretch in result { is_used(by_kind, kinds, layout, stretch) }
  claim every stretch in 0..min(layout.first_words.size, 1 << 56) {
    if is_used(by_kind, kinds, layout, stretch) { result.has(Size(stretch)) }
  }

  range_list(0, min(layout.first_words.size, 1 << 56))
    .filter(stretch => is_used(by_kind, kinds, layout, stretch))
    .map(stretch => Size(stretch))
}

spec fn is_used(by_kind: [List<Int>], kinds: [Int], layout: Layout, stretch: Int) -> Bool {
  any kind in kinds {
    0 <= kind < by_kind.size == layout.pieces.size and any piece in layout.pieces[kind] {
      piece.stretch == stretch
        and any channel in by_kind[kind] { piece.has(layout.first_words, channel) }
    }
  }
}

// Whether these, the first groups' mixers, have nothing placed and rule out none of the solution.
pub spec fn are_ready<M: Mixer>(
  mixers: [M],
  solved: Solution,
  problem: Problem,
  layout: Layout,
) -> Bool {
  require layout.is_solved_by(solved, problem)

  mixers.size <= problem.groups.size and every g, mixer in mixers {
    mixer.placements().is_empty() and mixer.serves(air_of(solved, problem, layout, g))
  }
}

pub proof fn air_is_narrow(solved: Solution, problem: Problem, layout: Layout, g: Int) {
  require layout.is_solved_by(solved, problem),
    0 <= g < problem.groups.size,
    layout.lies_in(mixer.narrow_size)
  claim air_of(solved, problem, layout, g).is_narrow()
}

pub proof fn air_lies_in(solved: Solution, problem: Problem, layout: Layout, g: Int, used: [Size]) {
  require layout.is_solved_by(solved, problem), 0 <= g < problem.groups.size
  require every kind in problem.groups[g].kinds {
    every piece in layout.pieces[kind] { used.has(piece.stretch) }
  }

  claim air_of(solved, problem, layout, g).lies_in(used)

  air = air_of(solved, problem, layout, g)
  prove every kind in problem.groups[g].kinds {
    every channel in solved.by_kind[kind] {
      every piece in layout.pieces[kind] {
        if piece.has(layout.first_words, channel) { air.used.has(piece.stretch) }
      }
    }
  } by {
    prove is_used(solved.by_kind, problem.groups[g].kinds, layout, piece.stretch)
  }
}

spec fn Board.is_blank<M: Mixer>(self, problem: Problem, layout: Layout, mixers: [M]) -> Bool {
  @placements.is_empty()
    and are_settled(@pages)
    and @first_words == layout.first_words
    and @pools.size == problem.kinds.size
    and (every kind, pool in @pools { pool.waiting == problem.kinds[kind].transmitters.size })
    and (every kind, pool in @pools { pool.spacing == problem.kinds[kind].spacing })
    and @groups.size == mixers.size
    and every g, group in @groups { identical(group.mixer, mixers[g]) }
}

spec fn holds_piece(pages: [Page], slot: Int, kind: Int, piece: Piece) -> Bool {
  0 <= slot < 64 * pages.size
    and kind_at(pages, slot) == kind
    and stretch_at(pages, slot) == piece.stretch
    and block_at(pages, slot) == piece.bits
}

// Whether the kind has its seats, and a slot below `end` for each of its pieces.
spec fn has_slots(
  pools: [Pool],
  pages: [Page],
  problem: Problem,
  layout: Layout,
  kind: Int,
  end: Int,
) -> Bool {
  0 <= kind < pools.size
    and kind < problem.kinds.size
    and kind < layout.pieces.size
    and pools[kind].end_slot == pools[kind].first_slot + layout.pieces[kind].size <= end
    and pools[kind].seats.size == problem.kinds[kind].groups.size
    and (every i, seat in pools[kind].seats { seat.group == problem.kinds[kind].groups[i] })
    and every i, piece in layout.pieces[kind] {
      holds_piece(pages, pools[kind].first_slot + i, kind, piece)
    }
}

// Whether the rosters only have slots below `end`, of kinds that are in the group.
spec fn are_members(rosters: [Roster], g: Int, pages: [Page], problem: Problem, end: Int) -> Bool {
  every slot: Size {
    if is_rostered(rosters, slot) {
      slot < end and problem.kinds.get(kind_at(pages, slot)) is some(kind) and kind.groups.has(g)
    }
  }
}

spec fn only_gain(rosters: [Roster], before: [Roster], first: Int, end: Int) -> Bool {
  every slot: Size {
    if is_rostered(rosters, slot) { is_rostered(before, slot) or first <= slot < end }
  }
}

spec fn same_below(pages: [Page], before: [Page], end: Int) -> Bool {
  same_drafted(pages, before) and every slot in 0..end {
    kind_at(pages, slot) == kind_at(before, slot)
      and stretch_at(pages, slot) == stretch_at(before, slot)
      and block_at(pages, slot) == block_at(before, slot)
  }
}

spec fn same_mixers<M: Mixer>(groups: [GroupState<M>], before: [GroupState<M>]) -> Bool {
  groups.size == before.size
    and every g, group in groups { identical(group.mixer, before[g].mixer) }
}

// Where a channel is among a kind's slots.
spec fn spot_of(channel: Int, first_slot: Int, pieces: [Piece], first_words: [Size]) -> Int {
  i = pieces.find_where(piece => piece.has(first_words, channel)) else return -1
  block_bits * (first_slot + i) + channel - 64 * first_words[pieces[i].stretch]
}

// Whether a spot of the kind is open, and stands for this channel.
spec fn stands_for(
  spot: Int,
  channel: Int,
  kind: Int,
  pool: Pool,
  pages: [Page],
  layout: Layout,
) -> Bool {
  slot = spot / block_bits
  0 <= spot < 1 << 56
    and pool.first_slot <= slot < pool.end_slot
    and kind_at(pages, slot) == kind
    and channel_at(pages, layout.first_words, spot) == channel
    and row.has(block_at(pages, slot), spot % block_bits)
    and 0 <= kind < layout.pieces.size
    and any piece in layout.pieces[kind] {
      piece.stretch == stretch_at(pages, slot) and piece.has(layout.first_words, channel)
    }
}

// Whether each of the goal's spots stands for the solution's channel in the same place.
spec fn Goal.mirrors(self, solved: Solution, layout: Layout) -> Bool {
  @first_words == layout.first_words
    and @spots.size == @pools.size == solved.by_kind.size
    and every kind, spots in @spots {
      spots.list.size == solved.by_kind[kind].size and every i, spot in spots.list {
        stands_for(spot, solved.by_kind[kind][i], kind, @pools[kind], @pages, layout)
      }
    }
}

proof fn channels_differ(goal: Goal, solved: Solution, layout: Layout, spot: Int, other: Int) {
  require goal.mirrors(solved, layout), goal.has(spot), goal.has(other), spot != other

  spec mine = solved.by_kind[goal.kind(spot)]
  spec theirs = solved.by_kind[goal.kind(other)]

  require if goal.kind(spot) == goal.kind(other) {
    are_distinct(mine)
  } else {
    solution.are_apart(mine, theirs)
  }

  claim goal.channel(spot) != goal.channel(other)
}

proof fn goal_suits(
  goal: Goal,
  solved: Solution,
  problem: Problem,
  layout: Layout,
  g: Int,
  end: Int,
) {
  require layout.is_solved_by(solved, problem), goal.mirrors(solved, layout)
  require 0 <= g < problem.groups.size == goal.airs.size, goal.rosters.size == goal.airs.size
  require goal.airs[g] == air_of(solved, problem, layout, g),
    are_members(goal.rosters[g], g, goal.pages, problem, end)
  require every kind in 0..problem.kinds.size {
    has_slots(goal.pools, goal.pages, problem, layout, kind, end)
  }

  require every kind, pool in goal.pools { pool.spacing == problem.kinds[kind].spacing }
  claim goal.suits(g), goal.is_spaced(g)

  kinds = problem.groups[g].kinds
  prove every kind in 0..problem.kinds.size {
    sits_in(goal.pools[kind].seats, g) == kinds.has(kind)
  }

  prove every spot: Spot {
    if goal.has(spot) {
      stands_for(
        spot,
        goal.channel(spot),
        goal.kind(spot),
        goal.pools[goal.kind(spot)],
        goal.pages,
        layout,
      ) and solved.by_kind[goal.kind(spot)].has(goal.channel(spot))
    }
  }

  prove every spot: Spot {
    if goal.has(spot) and goal.is_in(spot, g) {
      any stretch in goal.airs[g].used { stretch == stretch_at(goal.pages, spot / block_bits) }
    }
  } by {
    prove is_used(solved.by_kind, kinds, layout, stretch_at(goal.pages, spot / block_bits))
  }

  prove every spot: Spot {
    every other: Spot {
      if goal.has(spot)
          and goal.has(other)
          and goal.is_in(spot, g)
          and goal.is_in(other, g)
          and other != spot {
        (goal.channel(other) - goal.channel(spot)).abs() > goal.pools[goal.kind(spot)].spacing
      }
    }
  } by {
    channels_differ(goal, solved, layout, spot, other)
    kind = goal.kind(spot)
    prove solution.are_spaced(solved.by_kind, problem.kinds, kinds, solved.by_group[g])
    prove kinds.has(kind) and solved.by_kind[kind].has(goal.channel(spot))
    prove solved.by_group[g].has(goal.channel(other))
  }
}

proof fn solution_is_kept<M: Mixer>(
  board: Board<M>,
  solved: Solution,
  problem: Problem,
  layout: Layout,
  mixers: [M],
  end: Int,
) {
  require layout.is_solved_by(solved, problem), are_ready(mixers, solved, problem, layout)
  require mixers.size == problem.groups.size,
    board.is_blank(problem, layout, mixers),
    end <= 1 << 48
  require every kind in 0..problem.kinds.size {
    has_slots(board.pools, board.pages, problem, layout, kind, end)
  }

  require every g, group in board.groups {
    are_members(group.rosters, g, board.pages, problem, end)
  }

  claim any goal: Goal { board.keeps(goal) }

  goal = Goal {
    spots: range_list(0, problem.kinds.size).map(kind => Marks {
      list: solved.by_kind[kind].map(
        channel => spot_of(
          channel,
          board.pools[kind].first_slot,
          layout.pieces[kind],
          layout.first_words,
        )
      ),
    }),
    airs: range_list(0, problem.groups.size).map(g => air_of(solved, problem, layout, g)),
    rosters: board.groups.map(group => group.rosters),
    pools: board.pools,
    pages: board.pages,
    first_words: board.first_words,
  }

  prove every kind, spots in goal.spots {
    every i, spot in spots.list {
      stands_for(spot, solved.by_kind[kind][i], kind, goal.pools[kind], goal.pages, layout)
    }
  }

  prove every g in 0..problem.groups.size { goal.suits(g) and goal.is_spaced(g) } by {
    goal_suits(goal, solved, problem, layout, g, end)
  }

  prove every kind, pool in goal.pools {
    are_apart(pool.seats) and pool.is_filled_by(goal.spots[kind])
  }

  prove goal.is_open(board.trail(), [], board.pages)
}
