// A partial assignment, and the channels that are still open to the transmitters that are waiting.
// Every step can be taken back.
import ./grid { Channel }
import ./mixer { Mixer }
import ./problem { Problem }

// The state of one kind of transmitter. Its open channels are `size` words of the board's `open`.
pub data Pool { start: Size, size: Size, first_word: Size, open_count: Int, waiting: Int }

// The placement reached the first `groups_done` of its kind's groups. The losses after the first
// `losses_before` are due to it, or to later steps.
pub data Placement { kind: Int, channel: Int, groups_done: Int, losses_before: Size }

// Channels that a kind has lost from one word of `open`.
data Loss { kind: Int, at: Int, bits: u64 }

data GroupState { mixer: Mixer, waiting: Int }

pub type Board {
  pub readonly pools: List<Pool>,
  pub readonly placements: List<Placement>,
  pub readonly work: Int,  // Roughly how many words have been handled.
  open: List<u64>,
  losses: List<Loss>,
  groups: List<GroupState>,
}

pub fn Board.new(problem: Problem) -> Board {
  var pools = List<Pool>(), open = List<u64>()
  for kind in problem.kinds {
    words = kind.candidates.words
    pools.push(Pool {
      start: open.size,
      size: words.size,
      first_word: kind.candidates.first_word,
      open_count: words.sum(word => word.count_ones()),
      waiting: kind.transmitters.size,
    })

    open.extend(words)
  }

  groups = problem.groups.map(group => {
    (first_word, size) = problem.window(group)
    GroupState {
      mixer: Mixer.new(first_word, size, problem.protected),
      waiting: group.transmitters.size,
    }
  })

  Board { pools, placements: [], work: 0, open, losses: [], groups }
}

// Returns one of a kind's open channels, counting from the lowest as 0.
pub inline fn Board.open_channel(self, kind: Int, rank: Int) -> Int {
  pool = @pools[kind]
  var left = rank
  for i, word in @open[pool.start..pool.start + pool.size] {
    if left < word.count_ones() {
      var bits = word
      for _ in 0..left { bits &= bits -% 1 }
      return 64 * (pool.first_word + i) + bits.trailing_zeros()
    }

    left -= word.count_ones()
  }

  panic("the kind has too few open channels")
}

// Whether a kind might still find channels for all of its waiting transmitters.
pub inline fn Board.has_room(self, kind: Int) -> Bool {
  @pools[kind].open_count >= @pools[kind].waiting
}

// Puts a waiting transmitter on an open channel. If that leaves a kind without room, this stops and
// returns that kind, and the next step has to be `undo`.
pub inline fn Board.place(edit self, problem: Problem, kind: Int, channel: Int) -> Int? {
  var placement = Placement { kind, channel, groups_done: 0, losses_before: @losses.size }
  var starved: Int? = none
  @pools[kind].waiting -= 1
  for group in problem.kinds[kind].groups {
    placement.groups_done += 1
    @groups[group].waiting -= 1
    if @groups[group].waiting == 0 { continue }

    @groups[group].mixer.place(channel)
    @work += 4 * @groups[group].mixer.size
    starved = @strike_all(group, problem.groups[group].kinds)
    if starved is not none { break }
  }

  @placements.push(placement)
  starved
}

// Takes back the latest placement, and all that has been lost since.
pub inline fn Board.undo(edit self, problem: Problem) -> Placement {
  placement = @placements.pop() else panic("nothing is placed")
  for group in problem.kinds[placement.kind].groups[..placement.groups_done] {
    edit state = @groups[group]
    if state.waiting > 0 { state.mixer.undo() }
    state.waiting += 1
  }

  for loss in @losses[placement.losses_before..] {
    @open[loss.at] |= loss.bits
    @pools[loss.kind].open_count += loss.bits.count_ones()
  }

  @losses.truncate(placement.losses_before)
  @pools[placement.kind].waiting += 1
  placement
}

// Closes an open channel to a kind, for as long as the placements so far stand.
pub inline fn Board.close(edit self, kind: Int, channel: Int) {
  edit pool = @pools[kind]
  loss = Loss {
    kind,
    at: pool.start + (channel >> 6) - pool.first_word,
    bits: u64(1) << (channel & 63),
  }

  @open[loss.at] &= ~loss.bits
  pool.open_count -= 1
  @losses.push(loss)
}

// Returns each transmitter's channel, once all of them are placed.
pub fn Board.assignment(self, problem: Problem) -> List<Channel> {
  require @placements.size == problem.transmitter_count()

  var channels = List.filled(@placements.size, Channel(0)), served = List.filled(@pools.size, 0)
  for placement in @placements.sorted_by(each => each.channel) {
    channels[problem.kinds[placement.kind].transmitters[served[placement.kind]]] = placement.channel
    served[placement.kind] += 1
  }

  channels
}

// Takes what a group's latest placement ruled out from its kinds, until one is left without room.
inline fn Board.strike_all(edit self, group: Int, kinds: [Int]) -> Int? {
  @work += kinds.size
  for kind in kinds {
    if @pools[kind].waiting == 0 { continue }
    @strike(group, kind)
    if not @has_room(kind) { return kind }
  }

  none
}

inline fn Board.strike(edit self, group: Int, kind: Int) {
  edit pool = @pools[kind]
  mixer = @groups[group].mixer
  offset = pool.first_word - mixer.first_word
  for i, ruled_out in mixer.ruled_out[offset..offset + pool.size] {
    at = pool.start + i
    bits = @open[at] & ruled_out
    if bits == 0 { continue }
    @open[at] ^= bits
    pool.open_count -= bits.count_ones()
    @losses.push(Loss { kind, at, bits })
  }

  @work += pool.size
}
