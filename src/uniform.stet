// The search for a site whose transmitters are all of one kind, in `size` words of channels. It
// takes the same steps as search.stet would, but has no kinds to choose among or to blame.
part proofs/uniform

import random
import cpu/simd512
import ./board
import ./golomb { Marks }
import ./grid { Channel }
import ./layout { Layout }
import ./mixer { Rows }
import ./problem { Problem }
import ./row
import ./search { Progress }
import ./solution { Solution }
import ./style { Style }

// The state after some placements. `last_good` is the latest channel that worked as the next one.
// While it's placed, `open` is what there would be left to try.
data Level<size> { rows: Rows<size>, open: [u64; size], last_good: Int = -1 }

pub type UniformSearch<size> {
  style: Style,
  origin: Channel,
  count: Size,
  work_per_placement: Int,  // As Board.work counts it.
  pub readonly tried: Int,
  levels: List<Level<size>>,
  depth: Size,
  patience: F64,
  dead_ends: F64,
  rng: random.Rng,
}

// Whether an assignment is still ahead of the search, even if it starts over.
pub spec fn UniformSearch.is_hopeful<size>(self) -> Bool {
  @depth < @levels.size and is_ahead(@levels, @count, @depth, @levels[@depth].open)
}

pub fn new<size>(
  problem: Problem,
  layout: Layout,
  style: Style,
  patience: F64,
) -> UniformSearch<size> {
  require layout.pieces is [[_]], layout.fits_in(size)
  claim if layout.has_solution(problem) { result.is_hopeful() }

  kind = problem.kinds[0]
  var open = [u64(0); size]
  for k in 0..size { open[k] = layout.pieces[0][0].bits[k] }
  root = Level<size> { rows: mixer.protected_rows<size>(layout.origin, problem.protected), open }
  prove every solved: Solution {
    if layout.is_solved_by(solved, problem) { can_finish(root.rows, open, kind.transmitters.size) }
  } by {
    rest = Marks { list: solved.by_kind[0] }
    golomb.part_keeps_off(
      rest.list,
      solved.by_group[kind.groups[0]],
      layout.origin,
      problem.protected,
    )
  }

  UniformSearch<size> {
    style,
    origin: layout.origin,
    count: kind.transmitters.size,
    work_per_placement: 1
      + board.group_work(problem.window(problem.groups[0]).1, kind.candidates.size),
    tried: 0,
    levels: List.filled(kind.transmitters.size + 1, root),
    depth: 0,
    patience,
    dead_ends: 0.0,
    rng: random.new(Int(style)),
  }
}

// Carries on until there's an answer, or about `effort` more work has been done.
pub simd fn UniformSearch.run<size>(edit self, effort: Int) -> Progress {
  claim if (old self).is_hopeful() { result is :found(_) or (result is :paused and @is_hopeful()) }

  simd512.enable()
  var open = copy @levels[@depth].open, depth = @depth, rng = @rng
  var placements_left = effort.ceil_div(@work_per_placement)
  while placements_left > 0 {
    invariant if (old self).is_hopeful() { is_ahead(@levels, @count, depth, open) }

    while row.count(open) < @count - depth {
      invariant if (old self).is_hopeful() { is_ahead(@levels, @count, depth, open) }

      proof open_is_enough(@levels[depth].rows, open, @count - depth)
      if depth == 0 { return :exhausted }
      depth -= 1
      open = @levels[depth].open
    }

    if @dead_ends >= @patience {
      if depth > 0 { open = row.with_bit(@levels[0].open, @levels[0].last_good) }
      depth = 0
      (@patience, @dead_ends) = (@patience * @style.growth, 0.0)
    }

    channel = if @style.remembers and row.holds(open, @levels[depth].last_good) {
      @levels[depth].last_good
    } else {
      @style.choose(
        edit rng,
        count: () => row.count(open),
        nth: rank => row.pick(open, rank),
        ends: () => (row.lowest(open), row.highest(open)),
      )
    }

    @tried += 1
    if depth + 1 == @count { return :found(@assignment(channel)) }
    placements_left -= 1
    prove if (old self).is_hopeful() { is_ahead(@levels, @count, depth, open) }
    spec (levels, before) = (@levels, open)
    left = row.without(open, @levels[depth].rows.ruled_out(channel))
    open = row.without(open, row.only<size>(channel))
    proof channel_is_tried(@levels[depth].rows, before, @count - depth, channel, open, left)
    if row.count(left) < @count - depth - 1 {
      @dead_ends += 1.0
      continue
    }

    (@levels[depth].open, @levels[depth].last_good) = (open, channel)
    @levels[depth + 1].rows.follow(@levels[depth].rows, channel)
    prove if can_go_on(levels[depth].rows, channel, left, @count - depth) {
      can_finish(@levels[depth + 1].rows, left, @count - depth - 1)
    }

    prove if depth == 0 and can_finish(levels[0].rows, before, @count) {
      can_start_over(@levels[0], @count)
    }

    (open, depth) = (left, depth + 1)
  }

  (@levels[depth].open, @depth, @rng) = (open, depth, rng)
  :paused
}

fn UniformSearch.assignment<size>(self, last: Int) -> List<Channel> {
  placed = @levels[..@count - 1].map(level => level.last_good) + [last]
  placed.sorted().map(channel => Channel(@origin + channel))
}
