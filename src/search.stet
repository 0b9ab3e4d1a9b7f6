// A backtracking search that can be paused. At each step it either places a transmitter on a
// channel, or, once that has led nowhere, closes the channel to the transmitter's whole kind.
import ./board { Board }
import ./grid { Channel }
import ./problem { Problem }

pub type Progress = found(List<Channel>) | exhausted | paused

pub type Search {
  board: Board,
  pub readonly tried: Int,  // How many placements it has made.
  is_stuck: Bool,           // Whether the placements so far are known to lead nowhere.
}

pub fn Search.new(problem: Problem) -> Search {
  board = Board.new(problem)
  is_stuck = List.filled_by(problem.kinds.size, kind => board.has_room(kind)).has(false)
  Search { board, tried: 0, is_stuck }
}

// Carries on until there's an answer, or about `effort` words have been handled.
pub simd fn Search.run(edit self, problem: Problem, effort: Int) -> Progress {
  pause_at = @board.work + effort
  while @board.work < pause_at {
    while @is_stuck {
      if @board.placements.is_empty() { return :exhausted }
      failed = @board.undo(problem)
      @board.close(failed.kind, failed.channel)
      @is_stuck = not @board.has_room(failed.kind)
    }

    kind = @tightest_kind() else return :found(@board.assignment(problem))
    @is_stuck = @board.place(problem, kind, @board.open_channel(kind, 0)) is not none
    @tried += 1
  }

  :paused
}

// Returns the waiting kind with the fewest channels to spare.
inline fn Search.tightest_kind(self) -> Int? {
  var best: Int? = none, least_spare = Int.max_value()
  for kind in @board.waiting_kinds {
    pool = @board.pools[kind]
    spare = pool.open_count - pool.waiting
    if spare < least_spare { (best, least_spare) = (kind, spare) }
  }

  best
}
