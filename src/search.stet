// A backtracking search that can be paused. At each step it either places a transmitter on a
// channel, or, once that has led nowhere, closes the channel to the transmitter's whole kind.
//
// A bad early choice can take ages to back out of. So the search notes which kinds cause its dead
// ends, and now and then starts over with those first. Each attempt is longer than the last, so in
// the end one of them runs to completion.
import ./board { Board }
import ./grid { Channel }
import ./problem { Problem }

// A style only changes the order in which things are tried, and never whether there's an answer.
pub data Style {
  patience: F64,  // How many dead ends the first attempt puts up with.
  growth: F64,    // Each attempt is this many times as patient as the last. It's more than 1.
  grudge: F64,    // How much of the blame is carried over to the next attempt.
}

pub const thorough = Style { patience: 1000.0, growth: 2.0, grudge: 0.5 }

pub type Progress = found(List<Channel>) | exhausted | paused

pub type Search {
  style: Style,
  board: Board,
  pub readonly tried: Int,  // How many placements it has made.
  is_stuck: Bool,           // Whether the placements so far are known to lead nowhere.
  blame: List<F64>,         // How many dead ends each kind has had a part in.
  culprit: Int?,            // A kind whose placement failed, until it's been placed.
  patience: F64,
  dead_ends: Int,  // How many there have been in this attempt.
}

pub fn Search.new(problem: Problem, style: Style) -> Search {
  board = Board.new(problem)
  Search {
    style,
    is_stuck: List.filled_by(problem.kinds.size, kind => board.has_room(kind)).has(false),
    board,
    tried: 0,
    blame: List.filled(problem.kinds.size, 0.0),
    culprit: none,
    patience: style.patience,
    dead_ends: 0,
  }
}

// Carries on until there's an answer, or about `effort` words have been handled.
pub simd fn Search.run(edit self, problem: Problem, effort: Int) -> Progress {
  pause_at = @board.work + effort
  while @board.work < pause_at {
    while @is_stuck {
      if @board.placements.is_empty() { return :exhausted }
      failed = @board.undo(problem)
      @board.close(failed.kind, failed.channel)
      @is_stuck = not @board.has_room(failed.kind)
    }

    if F64(@dead_ends) >= @patience { @start_over(problem) }
    kind = @culprit else @tightest_kind() else return :found(@board.assignment(problem))
    @place(problem, kind, @board.open_channel(kind, 0))
  }

  :paused
}

inline fn Search.place(edit self, problem: Problem, kind: Int, channel: Int) {
  @tried += 1
  starved = @board.place(problem, kind, channel) else {
    @culprit = none
    return
  }

  @is_stuck = true
  @dead_ends += 1
  @blame[kind] += 1.0
  @blame[starved] += 1.0
  @culprit = kind
}

// Channels that were closed before any placement stay closed, since no assignment can use them.
fn Search.start_over(edit self, problem: Problem) {
  while not @board.placements.is_empty() { _ = @board.undo(problem) }
  for edit blame in @blame { blame *= @style.grudge }
  @patience *= @style.growth
  @dead_ends = 0
}

// Returns the waiting kind with the fewest channels to spare, for the trouble that it has caused.
inline fn Search.tightest_kind(self) -> Int? {
  var best: Int? = none, least_score = F64.infinity()
  for kind in @board.waiting_kinds {
    pool = @board.pools[kind]
    score = F64(pool.open_count - pool.waiting) / (1.0 + @blame[kind])
    if score < least_score { (best, least_score) = (kind, score) }
  }

  best
}
