// Why no step of the board loses an assignment. A goal is one assignment, as spots on the board. As
// long as the placements are all part of it, the rest of it stays open.
part of board

// `spots` is by kind, and `airs` and `rosters` by group. The others are as they were at the start.
pub spec type Goal {
  spots: List<Marks>,
  airs: List<Air>,
  rosters: List<List<Roster>>,
  pools: List<Pool>,
  pages: List<Page>,
  first_words: List<Size>,
}

spec fn channel_at(pages: [Page], first_words: [Size], spot: Int) -> Int {
  64 * (first_words.get(stretch_at(pages, spot / block_bits)) else 0) + spot % block_bits
}

spec fn Goal.channel(self, spot: Int) -> Int { channel_at(@pages, @first_words, spot) }

spec fn Goal.kind(self, spot: Int) -> Int { kind_at(@pages, spot / block_bits) }

spec fn Goal.has(self, spot: Int) -> Bool {
  0 <= @kind(spot) < @spots.size and @spots[@kind(spot)].list.has(spot)
}

spec fn Goal.is_in(self, spot: Int, group: Int) -> Bool {
  0 <= @kind(spot) < @pools.size and sits_in(@pools[@kind(spot)].seats, group)
}

spec fn sits_in(seats: [Seat], group: Int) -> Bool {
  any seat in seats { seat.group == group }
}

spec fn are_apart(seats: [Seat]) -> Bool { seats.all_distinct(seat => seat.group) }

spec fn Goal.is_sound(self) -> Bool {
  @spots.size == @pools.size
    and @airs.size == @rosters.size
    and every kind, pool in @pools {
      are_apart(pool.seats)
        and pool.is_filled_by(@spots[kind])
        and every spot in @spots[kind].list { spot < 1 << 56 and @kind(spot) == kind }
    }
    and every group in 0..@airs.size { @suits(group) and @is_spaced(group) }
}

// Each of the group's spots has its kind's spacing from the others.
spec fn Goal.is_spaced(self, group: Int) -> Bool {
  opaque
  every spot: Spot {
    every other: Spot {
      if other != spot
          and @has(spot)
          and @has(other)
          and @is_in(spot, group)
          and @is_in(other, group) {
        (@channel(other) - @channel(spot)).abs() > @pools[@kind(spot)].spacing
      }
    }
  }
}

// The group's air has a different channel for each of its spots, and only they are on its rosters.
spec fn Goal.suits(self, group: Int) -> Bool {
  opaque

  require 0 <= group < @airs.size == @rosters.size

  air = @airs[group]
  air.first_words == @first_words
    and every spot: Spot {
      if @has(spot) {
        if is_rostered(@rosters[group], spot / block_bits) { @is_in(spot, group) }
      }
    }
    and every spot: Spot {
      if @has(spot) and @is_in(spot, group) {
        air.marks.list.has(@channel(spot))
          and (any stretch in air.used { stretch == stretch_at(@pages, spot / block_bits) })
          and every other: Spot {
            other == spot
              or not @has(other)
              or not @is_in(other, group)
              or @channel(other) != @channel(spot)
          }
      }
    }
}

// Whether these spots are all part of it, and none is there twice.
pub spec fn Goal.is_right(self, trail: [Int]) -> Bool {
  are_distinct(trail) and every spot in trail { @has(spot) }
}

spec fn Goal.rest(self, trail: [Int]) -> Rest {
  Rest { by_kind: @spots.map(spots => spots.without_each(trail)) }
}

spec fn Goal.count(self, kind: Int, trail: [Int]) -> Int {
  trail.count(spot => @kind(spot) == kind)
}

spec fn Goal.channels_in(self, group: Int, trail: [Int]) -> List<Int> {
  claim every channel in result {
    any spot in trail { @is_in(spot, group) and @channel(spot) == channel }
  }

  last = trail.last() else return []
  @channels_in(group, trail[..trail.size - 1])
    + if @is_in(last, group) { [@channel(last)] } else { [] }
}

// The spots that have been placed, in order.
pub spec fn Board.trail<M: Mixer>(self) -> List<Int> { trail_of(@placements) }

spec fn trail_of(placements: [Placement]) -> List<Int> {
  placements.map(placement => Int(placement.spot))
}

pub spec fn Board.keeps<M: Mixer>(self, goal: Goal) -> Bool {
  opaque
  goal.is_sound()
    and same_labels(@pages, goal.pages)
    and are_settled(@pages)
    and @first_words == goal.first_words
    and (every placement in @placements { placement.kind == goal.kind(placement.spot) })
    and goal.has_pools(@pools, @trail())
    and goal.has_groups(@groups, @trail())
    and goal.is_open(@trail(), [], @pages)
    and goal.was_open(@placements, @losses, @pages)
}

spec fn Goal.has_pools(self, pools: [Pool], trail: [Int]) -> Bool {
  pools.size == @pools.size and every kind, pool in pools {
    pool.is_like(@pools[kind]) and pool.waiting == @pools[kind].waiting - @count(kind, trail)
  }
}

spec fn Pool.is_like(self, other: Pool) -> Bool {
  @first_slot == other.first_slot
    and @end_slot == other.end_slot
    and @seats == other.seats
    and @spacing == other.spacing
}

spec fn Goal.has_groups<M: Mixer>(self, groups: [GroupState<M>], trail: [Int]) -> Bool {
  groups.size == @airs.size == @rosters.size and every g, group in groups {
    group.rosters == @rosters[g]
      and group.mixer.serves(@airs[g])
      and group.mixer.placements() == @channels_in(g, trail)
  }
}

// If the trail is right, the rest is open once these losses are taken back.
spec fn Goal.is_open(self, trail: [Int], losses: [Loss], pages: [Page]) -> Bool {
  if @is_right(trail) {
    every spot: Spot {
      if @has(spot) and not trail.has(spot) {
        row.has(rewound(losses, pages, spot / block_bits), spot % block_bits)
      }
    }
  }
}

// That was so before each placement.
spec fn Goal.was_open(self, placements: [Placement], losses: [Loss], pages: [Page]) -> Bool {
  opaque
  every j, placement in placements {
    placement.losses_before <= losses.size
      and (every i in 0..j { placements[i].losses_before <= placement.losses_before })
      and @is_open(trail_of(placements[..j]), losses[placement.losses_before..], pages)
  }
}

spec fn same_rows(pages: [Page], before: [Page]) -> Bool {
  only_draft(pages, before) and same_drafted(pages, before)
}

spec fn have_waiting(pools: [Pool], before: [Pool], changed: Int, by: Int) -> Bool {
  pools.size == before.size and 0 <= changed < pools.size and every kind, pool in pools {
    pool.is_like(before[kind])
      and pool.waiting == before[kind].waiting + if kind == changed { by } else { 0 }
  }
}

spec fn GroupState.follows<M: Mixer>(self, before: GroupState<M>, placements: [Int]) -> Bool {
  @rosters == before.rosters and @mixer.placements() == placements and every air: Air {
    if before.mixer.serves(air) { @mixer.serves(air) }
  }
}

spec fn are_unchanged<M: Mixer>(groups: [GroupState<M>], before: [GroupState<M>]) -> Bool {
  groups.size == before.size
    and every g, group in groups { group.follows(before[g], before[g].mixer.placements()) }
}

spec fn have_placed<M: Mixer>(
  groups: [GroupState<M>],
  before: [GroupState<M>],
  seats: [Seat],
  channel: Int,
) -> Bool {
  groups.size == before.size and every g, group in groups {
    group.follows(
      before[g],
      before[g].mixer.placements() + if sits_in(seats, g) { [channel] } else { [] },
    )
  }
}

spec fn have_undone<M: Mixer>(
  groups: [GroupState<M>],
  before: [GroupState<M>],
  seats: [Seat],
) -> Bool {
  groups.size == before.size and every g, group in groups {
    placed = before[g].mixer.placements()
    group.follows(
      before[g],
      if sits_in(seats, g) { placed[..max(placed.size - 1, 0)] } else { placed },
    )
  }
}

// The spot is the goal's next, and its transmitter has just been called.
spec fn Board.can_draft<M: Mixer>(self, goal: Goal, kind: Int, spot: Int) -> Bool {
  trail = @trail() + [spot]
  goal.is_sound()
    and goal.is_right(trail)
    and goal.kind(spot) == kind
    and same_labels(@pages, goal.pages)
    and @first_words == goal.first_words
    and goal.has_pools(@pools, trail)
    and goal.has_groups(@groups, @trail())
    and goal.rest(trail).fills(@pools)
    and goal.rest(trail).is_open_in(@pages)
}

proof fn rest_is_counted(goal: Goal, kind: Int, trail: [Int]) {
  require 0 <= kind < goal.spots.size, are_distinct(goal.spots[kind].list)
  require every spot in goal.spots[kind].list { goal.kind(spot) == kind }
  claim goal.spots[kind].without_each(trail).list.size
    >= goal.spots[kind].list.size - goal.count(kind, trail)

  if trail.size > 0 { rest_is_counted(goal, kind, trail[..trail.size - 1]) }
}

proof fn rest_fills(goal: Goal, pools: [Pool], trail: [Int]) {
  require goal.is_sound(), goal.has_pools(pools, trail)
  claim goal.rest(trail).fills(pools)

  prove every kind, pool in pools { pool.is_filled_by(goal.spots[kind].without_each(trail)) } by {
    rest_is_counted(goal, kind, trail)
  }
}

proof fn rest_is_open<M: Mixer>(board: Board<M>, goal: Goal, trail: [Int]) {
  require board.keeps(goal), goal.is_right(board.trail()), golomb.is_part(board.trail(), trail)
  claim goal.rest(trail).is_open_in(board.pages)
}

proof fn channels_are_right(goal: Goal, group: Int, trail: [Int]) {
  require goal.is_sound(), 0 <= group < goal.airs.size, goal.is_right(trail)
  claim goal.airs[group].marks.has_each(goal.channels_in(group, trail))

  if trail.size == 0 { return }
  prove goal.suits(group)
  channels_are_right(goal, group, trail[..trail.size - 1])
}

proof fn rest_escapes(
  goal: Goal,
  group: Int,
  trail: [Int],
  spot: Int,
  pages: [Page],
  ruled_out: [Block],
) {
  require goal.is_sound(),
    0 <= group < goal.airs.size,
    goal.is_right(trail + [spot]),
    goal.is_in(spot, group)
  require same_labels(pages, goal.pages)
  require goal.airs[group].is_left_open(
    ruled_out,
    goal.channels_in(group, trail) + [goal.channel(spot)],
  )
  claim goal.rest(trail + [spot]).escapes(goal.rosters[group], pages, ruled_out)

  placed = goal.channels_in(group, trail + [spot])
  prove placed == goal.channels_in(group, trail) + [goal.channel(spot)]
  channels_are_right(goal, group, trail + [spot])
  prove goal.suits(group)
  prove every spots in goal.spots {
    every other in spots.list {
      if not (trail + [spot]).has(other) and is_rostered(goal.rosters[group], other / block_bits) {
        not is_ruled_out(ruled_out, stretch_at(pages, other / block_bits), other % block_bits)
      }
    }
  } by {
    prove goal.has(other) and goal.is_in(other, group)
    prove not placed.has(goal.channel(other))
  }
}

proof fn rest_keeps_away(
  goal: Goal,
  group: Int,
  trail: [Int],
  spot: Spot,
  neighbor: Neighbor,
  pools: [Pool],
  pages: [Page],
) {
  require goal.is_sound(), 0 <= group < goal.airs.size, goal.has(spot), goal.is_in(spot, group)
  require trail.has(spot), same_labels(pages, goal.pages), goal.has_pools(pools, trail)
  require neighbor.channel == goal.channel(spot), neighbor.spacing == pools[goal.kind(spot)].spacing
  claim goal.rest(trail).keeps_away(neighbor, goal.rosters[group], pools, goal.first_words, pages)

  prove goal.suits(group) and goal.is_spaced(group)
  prove every spots in goal.spots {
    every other in spots.list {
      if other != spot and is_rostered(goal.rosters[group], other / block_bits) {
        neighbor.is_far_from(other, pools, goal.first_words, pages)
      }
    }
  } by {
    prove goal.has(other) and goal.is_in(other, group)
  }
}

proof fn placement_can_be_drafted<M: Mixer>(
  start: Board<M>,
  board: Board<M>,
  kind: Int,
  spot: Spot,
) {
  require kind_at(start.pages, spot / block_bits) == kind, same_rows(board.pages, start.pages)
  require have_waiting(board.pools, start.pools, kind, -1), board.trail() == start.trail()
  require board.first_words == start.first_words, identical(board.groups, start.groups)
  claim every goal: Goal {
    if start.keeps(goal) { goal.has_pools(board.pools, start.trail() + [spot]) }
  }

  claim every goal: Goal {
    if start.keeps(goal) and goal.is_right(start.trail() + [spot]) {
      board.can_draft(goal, kind, spot)
    }
  } by {
    rest_is_open(start, goal, start.trail() + [spot])
    rest_fills(goal, board.pools, start.trail() + [spot])
  }
}

proof fn past_is_kept(
  goal: Goal,
  placements: [Placement],
  losses: [Loss],
  pages: [Page],
  older: [Loss],
  before: [Page],
) {
  require logs(losses, pages, older, before), goal.is_sound(), same_labels(pages, goal.pages)
  require every placement in placements { placement.losses_before <= older.size }
  claim goal.was_open(placements, losses, pages) == goal.was_open(placements, older, before)
}

proof fn failure_changes_nothing<M: Mixer>(start: Board<M>, board: Board<M>) {
  require only_draft(board.pages, start.pages), are_unchanged(board.groups, start.groups)
  require identical(board.placements, start.placements), identical(board.losses, start.losses)
  require have_waiting(board.pools, start.pools, 0, 0), board.first_words == start.first_words
  require if are_settled(start.pages) { are_settled(board.pages) }
  claim every goal: Goal {
    if start.keeps(goal) { board.keeps(goal) }
  }
}

proof fn placement_is_kept<M: Mixer>(
  start: Board<M>,
  drafted: Board<M>,
  board: Board<M>,
  kind: Size,
  spot: Spot,
) {
  require kind_at(start.pages, spot / block_bits) == kind,
    have_waiting(board.pools, start.pools, kind, -1)
  require board.placements.size == start.placements.size + 1
  require identical(board.placements[..start.placements.size], start.placements)
  require board.placements.last() is some(last)
    and (last.kind, last.spot, last.losses_before) == (kind, spot, start.losses.size)
  require only_draft(drafted.pages, start.pages), same_labels(board.pages, start.pages)
  require logs(board.losses, board.pages, start.losses, drafted.pages)
  require every other: Spot {
    if is_sure(drafted.pages, other) { is_sure(board.pages, other) }
  }

  require if are_settled(start.pages) { are_settled(board.pages) }
  require board.first_words == start.first_words, are_unchanged(drafted.groups, start.groups)
  require if are_apart(start.pools[kind].seats) {
    have_placed(
      board.groups,
      drafted.groups,
      start.pools[kind].seats,
      channel_at(start.pages, start.first_words, spot),
    )
  }

  require every goal: Goal {
    if start.keeps(goal) and goal.is_right(start.trail() + [spot]) {
      goal.rest(start.trail() + [spot]).is_open_in(drafted.pages)
    }
  }

  claim every goal: Goal {
    if start.keeps(goal) { board.keeps(goal) }
  } by {
    trail = start.trail() + [spot]
    prove board.trail() == trail
    prove goal.has_pools(board.pools, trail)
    prove goal.has_groups(board.groups, trail) by { prove trail[..trail.size - 1] == start.trail() }
    prove goal.is_open(trail, [], board.pages) by {
      prove every other: Spot {
        if goal.is_right(trail) and goal.has(other) and not trail.has(other) {
          is_sure(drafted.pages, other)
        }
      } by {
        prove goal.is_right(start.trail())
        prove goal.rest(trail).by_kind[goal.kind(other)].list.has(other)
      }
    }

    prove logs(board.losses, board.pages, start.losses, start.pages)
    past_is_kept(goal, start.placements, board.losses, board.pages, start.losses, start.pages)
    prove goal.is_open(start.trail(), board.losses[start.losses.size..], board.pages)
    placement_is_remembered(goal, board.placements, board.losses, board.pages)
  }
}

proof fn placement_is_remembered(
  goal: Goal,
  placements: [Placement],
  losses: [Loss],
  pages: [Page],
) {
  require placements.size > 0

  spec earlier = placements[..placements.size - 1]
  spec from = placements[placements.size - 1].losses_before
  claim goal.was_open(placements, losses, pages)
    == (goal.was_open(earlier, losses, pages)
      and from <= losses.size
      and (every placement in earlier { placement.losses_before <= from })
      and goal.is_open(trail_of(earlier), losses[from..], pages))
}

proof fn undoing_is_kept<M: Mixer>(start: Board<M>, board: Board<M>, goal: Goal) {
  require start.keeps(goal), start.placements.size > 0

  spec last = start.placements[start.placements.size - 1]

  require identical(board.placements, start.placements[..start.placements.size - 1])
  require board.losses.size == last.losses_before,
    logs(start.losses, start.pages, board.losses, board.pages)
  require same_labels(board.pages, start.pages), same_drafted(board.pages, start.pages)
  require have_waiting(board.pools, start.pools, last.kind, 1),
    board.first_words == start.first_words
  require if are_apart(start.pools[last.kind].seats) {
    have_undone(board.groups, start.groups, start.pools[last.kind].seats)
  }

  claim board.keeps(goal)

  prove goal.has_groups(board.groups, board.trail())
  past_is_kept(goal, board.placements, start.losses, start.pages, board.losses, board.pages)
}

proof fn closing_is_kept<M: Mixer>(start: Board<M>, board: Board<M>, goal: Goal, spot: Spot) {
  require start.keeps(goal), not goal.is_right(start.trail() + [spot])
  require logs(board.losses, board.pages, start.losses, start.pages)
  require same_labels(board.pages, start.pages), same_drafted(board.pages, start.pages)
  require identical(board.placements, start.placements), identical(board.groups, start.groups)
  require board.pools == start.pools, board.first_words == start.first_words
  require every other: Spot {
    if other != spot and row.has(block_at(start.pages, other / block_bits), other % block_bits) {
      row.has(block_at(board.pages, other / block_bits), other % block_bits)
    }
  }

  claim board.keeps(goal)

  past_is_kept(goal, start.placements, board.losses, board.pages, start.losses, start.pages)
}
