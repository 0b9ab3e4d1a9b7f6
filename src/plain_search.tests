// The search as it was before it was tuned. It defines which plan a site gets, so the fast search
// has to take exactly the same steps. It's never built into the program.
import random
import ./plain_board { Board }
import ./problem { Problem }
import ./search { Progress }
import ./style { Style }

// A wobble picks among this many channels.
const wobble_width = 4

pub type Search {
  style: Style,
  board: Board,
  pub readonly tried: Int,  // How many placements it has made.
  is_stuck: Bool,           // Whether the placements so far are known to lead nowhere.
  blame: List<F64>,         // How many dead ends each kind has had a part in.
  culprit: Int?,            // A kind whose placement failed, until it's been placed.
  patience: F64,
  dead_ends: Int,            // How many there have been in this attempt.
  memory: List<List<Int?>>,  // By kind, and by how many were left waiting, the last good channel.
  rng: random.Rng,
}

pub fn Search.new(problem: Problem, style: Style, patience: F64) -> Search {
  board = Board.new(problem)
  Search {
    style,
    is_stuck: List.filled_by(problem.kinds.size, kind => board.has_room(kind)).has(false),
    board,
    tried: 0,
    blame: List.filled(problem.kinds.size, 0.0),
    culprit: none,
    patience,
    dead_ends: 0,
    memory: problem.kinds.map(kind => List<Int?>.filled(kind.transmitters.size, none)),
    rng: random.new(Int(style)),
  }
}

// Carries on until there's an answer, or about `effort` words have been handled.
pub fn Search.run(edit self, problem: Problem, effort: Int) -> Progress {
  pause_at = @board.work + effort
  while @board.work < pause_at {
    while @is_stuck {
      if @board.placements.is_empty() { return :exhausted }
      failed = @board.undo(problem)
      @board.close(failed.kind, failed.channel)
      @is_stuck = not @board.has_room(failed.kind)
    }

    if F64(@dead_ends) >= @patience { @start_over(problem) }
    kind = @culprit else @tightest_kind() else return :found(@board.assignment(problem))
    @place(problem, kind, @next_channel(kind))
  }

  :paused
}

fn Search.place(edit self, problem: Problem, kind: Int, channel: Int) {
  @tried += 1
  starved = @board.place(problem, kind, channel) else {
    @culprit = none
    @memory[kind][@board.pools[kind].waiting] = channel
    return
  }

  @is_stuck = true
  @dead_ends += 1
  @blame[kind] += 1.0
  @blame[starved] += 1.0
  @culprit = kind
}

// Channels that were closed before any placement stay closed, since no assignment can use them.
fn Search.start_over(edit self, problem: Problem) {
  while not @board.placements.is_empty() { _ = @board.undo(problem) }
  for edit blame in @blame { blame *= @style.grudge }
  @patience *= @style.growth
  @dead_ends = 0
}

// Returns the waiting kind with the fewest channels to spare, for the trouble that it has caused.
fn Search.tightest_kind(self) -> Int? {
  var best: Int? = none, least_score = F64.infinity()
  for kind in @board.waiting_kinds {
    pool = @board.pools[kind]
    score = F64(pool.open_count - pool.waiting) / (1.0 + @blame[kind])
    if score < least_score { (best, least_score) = (kind, score) }
  }

  best
}

fn Search.next_channel(edit self, kind: Int) -> Int {
  pool = @board.pools[kind]
  if @style.remembers and @memory[kind][pool.waiting - 1] is some(channel) {
    if @board.is_open(kind, channel) { return channel }
  }

  var rank = 0
  if @rng.chance(@style.wobble) { rank = @rng.below(min(wobble_width, pool.open_count)) }
  if @style.both_ends and @rng.chance(0.5) { rank = pool.open_count - 1 - rank }
  @board.open_channel(kind, rank)
}
