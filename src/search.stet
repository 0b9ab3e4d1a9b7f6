// A backtracking search that can be paused. At each step it either places a transmitter on a
// channel, or, once that has led nowhere, closes the channel to the transmitter's whole kind.
//
// A bad early choice can take ages to back out of. So the search notes which kinds cause its dead
// ends, and now and then starts over with those first. Each attempt is longer than the last, so in
// the end one of them runs to completion.
import random
import cpu/simd512
import ./blame { Blame }
import ./board { Board, Goal, Spot }
import ./grid { Channel }
import ./mixer { Mixer }
import ./problem { Problem }
import ./style { Style }

pub type Progress = found(List<Channel>) | exhausted | paused

pub type Search<M> {
  style: Style,
  board: Board<M>,
  pub readonly tried: Int,  // How many placements it has made.
  is_stuck: Bool,           // Whether the placements so far are known to lead nowhere.
  blame: Blame,
  culprit: Size?,  // A kind whose placement failed, until it's been placed.
  patience: F64,
  dead_ends: Int,             // How many there have been in this attempt.
  memory: List<List<Spot?>>,  // By kind, and by how many were left waiting, the last good channel.
  rng: random.Rng,
}

// Whether the search hasn't passed over this assignment.
spec fn Search.seeks<M: Mixer>(self, goal: Goal) -> Bool {
  @board.keeps(goal) and not (@is_stuck and goal.is_right(@board.trail()))
}

pub spec fn Search.is_hopeful<M: Mixer>(self) -> Bool {
  any goal: Goal { @seeks(goal) }
}

pub fn Search.new<M: Mixer>(
  problem: Problem,
  take board: Board<M>,
  style: Style,
  patience: F64,
) -> Search<M> {
  claim every goal: Goal {
    if board.keeps(goal) { result.seeks(goal) }
  }

  Search {
    style,
    is_stuck: List.filled_by(problem.kinds.size, kind => board.has_room(kind)).has(false),
    board,
    tried: 0,
    blame: Blame.new(problem.kinds.size),
    culprit: none,
    patience,
    dead_ends: 0,
    memory: problem.kinds.map(kind => List<Spot?>.filled(kind.transmitters.size, none)),
    rng: random.new(Int(style)),
  }
}

// Carries on until there's an answer, or about `effort` more work has been done.
pub simd fn Search.run<M: Mixer>(edit self, problem: Problem, effort: Int) -> Progress {
  claim if (old self).is_hopeful() { result is not :exhausted and @is_hopeful() }

  simd512.enable()
  pause_at = @board.work + effort
  while @board.work < pause_at {
    invariant every goal: Goal {
      if (old self).seeks(goal) { @seeks(goal) }
    }

    while @is_stuck {
      if @board.placements.is_empty() { return :exhausted }
      failed = @board.undo()
      @board.close(failed.kind, failed.spot)
      @is_stuck = not @board.has_room(failed.kind)
    }

    if F64(@dead_ends) >= @patience { @start_over() }
    kind = @culprit
      else @blame.tightest(@board.spare, @board.positions)
      else return :found(@board.assignment(problem))
    @place(kind, @next_spot(kind))
  }

  :paused
}

inline fn Search.place<M: Mixer>(edit self, kind: Size, spot: Spot) {
  claim every goal: Goal {
    if (old @board).keeps(goal) and not old @is_stuck { @seeks(goal) }
  }

  @tried += 1
  starved = @board.place(kind, spot) else {
    @culprit = none
    @memory[kind][@board.pools[kind].waiting] = spot
    return
  }

  @board.close(kind, spot)
  @is_stuck = not @board.has_room(kind)
  @dead_ends += 1
  @blame.add(kind)
  @blame.add(starved)
  @culprit = kind
}

// Channels that were closed before any placement stay closed, since no assignment can use them.
fn Search.start_over<M: Mixer>(edit self) {
  claim every goal: Goal {
    if (old @board).keeps(goal) { @board.keeps(goal) }
  }

  while not @board.placements.is_empty() { _ = @board.undo() }
  @blame.fade(@style.grudge)
  @patience *= @style.growth
  @dead_ends = 0
}

inline fn Search.next_spot<M: Mixer>(edit self, kind: Size) -> Spot {
  if @style.remembers and @memory[kind][@board.pools[kind].waiting - 1] is some(spot) {
    if @board.is_open(spot) { return spot }
  }

  @style.choose(
    edit @rng,
    count: () => @board.open_count(kind),
    nth: rank => @board.open_spot(kind, rank),
    ends: () => @board.end_spots(kind),
  )
}
