// The plain search's partial assignment, and the channels that are still open.
import ./grid { Channel }
import ./plain_mixer { Mixer }
import ./problem { Problem }
import ./row

// The state of one kind of transmitter. Its open channels are in start..end of the board's `open`.
pub data Pool { start: Size, end: Size, open_count: Int, waiting: Int }

// The placement reached the first `groups_done` of its kind's groups. The losses after the first
// `losses_before` are due to it, or to later steps.
pub data Placement { kind: Int, channel: Int, groups_done: Int, losses_before: Size }

// One word of a kind's row of open channels.
data OpenWord { kind: Size, index: Size, bits: u64 }

// Channels that have been closed in one word of `open`.
data Loss { at: Size, bits: u64 }

// `waiting` has the positions in `open` of the words of the group's waiting kinds, a kind at a
// time.
data GroupState { mixer: Mixer, waiting: List<Size> }

pub type Board {
  pub readonly pools: List<Pool>,
  pub readonly waiting_kinds: List<Int>,
  pub readonly placements: List<Placement>,
  pub readonly work: Int,  // Roughly how many words have been handled.
  open: List<OpenWord>,
  losses: List<Loss>,
  groups: List<GroupState>,
}

pub fn Board.new(problem: Problem) -> Board {
  var pools = List<Pool>(), open = List<OpenWord>()
  for number, kind in problem.kinds {
    pools.push(Pool {
      start: open.size,
      end: open.size + kind.candidates.size,
      open_count: kind.candidates.sum(word => word.bits.count_ones()),
      waiting: kind.transmitters.size,
    })

    for word in kind.candidates {
      open.push(OpenWord { kind: number, index: word.index, bits: word.bits })
    }
  }

  groups = problem.groups.map(group => {
    (first_word, size) = problem.window(group)
    var state = GroupState {
      mixer: Mixer.new(first_word, size, problem.protected, problem.margin),
      waiting: [],
    }

    for kind in group.kinds { state.admit(pools[kind]) }
    state
  })

  waiting_kinds = List.filled_by(pools.size, kind => kind)
  Board { pools, waiting_kinds, placements: [], work: 0, open, losses: [], groups }
}

// Returns one of a kind's open channels, counting from the lowest as 0.
pub fn Board.open_channel(self, kind: Int, rank: Int) -> Int {
  var left = rank
  for word in @open[@pools[kind].start..@pools[kind].end] {
    if left < word.bits.count_ones() {
      var bits = word.bits
      for _ in 0..left { bits &= bits -% 1 }
      return 64 * word.index + bits.trailing_zeros()
    }

    left -= word.bits.count_ones()
  }

  panic("the kind has too few open channels")
}

// The channel has to be one of the kind's candidates.
pub fn Board.is_open(self, kind: Int, channel: Int) -> Bool {
  @open[@word_of(kind, channel)].bits & row.bit(channel) != 0
}

// Whether a kind might still find channels for all of its waiting transmitters.
pub fn Board.has_room(self, kind: Int) -> Bool { @pools[kind].open_count >= @pools[kind].waiting }

// Puts a waiting transmitter on an open channel. If that leaves a kind without room, this stops and
// returns that kind, and the next step has to be `undo`.
pub fn Board.place(edit self, problem: Problem, kind: Int, channel: Int) -> Int? {
  var placement = Placement { kind, channel, groups_done: 0, losses_before: @losses.size }
  var starved: Int? = none
  @pools[kind].waiting -= 1
  is_last_of_kind = @pools[kind].waiting == 0
  if is_last_of_kind {
    _ = @waiting_kinds.swap_remove(@waiting_kinds.find(kind) else panic("the kind is waiting"))
  }

  @work += @waiting_kinds.size

  for group in problem.kinds[kind].groups {
    placement.groups_done += 1
    edit state = @groups[group]
    if is_last_of_kind { state.dismiss(@pools[kind]) }
    if state.waiting.is_empty() { continue }

    state.mixer.place(channel)
    @work += 2 * state.mixer.size + 2 * state.waiting.size + 32
    starved = @strike(problem, group, placement)
    if starved is not none { break }
  }

  @placements.push(placement)
  starved
}

// Takes back the latest placement, and all that has been lost since.
pub fn Board.undo(edit self, problem: Problem) -> Placement {
  placement = @placements.pop() else panic("nothing is placed")
  kind = placement.kind
  was_last_of_kind = @pools[kind].waiting == 0
  for group in problem.kinds[kind].groups[..placement.groups_done] {
    edit state = @groups[group]
    if not state.waiting.is_empty() { state.mixer.undo() }
    if was_last_of_kind { state.admit(@pools[kind]) }
  }

  for loss in @losses[placement.losses_before..] {
    @open[loss.at].bits |= loss.bits
    @pools[@open[loss.at].kind].open_count += loss.bits.count_ones()
  }

  @losses.truncate(placement.losses_before)
  @pools[kind].waiting += 1
  if was_last_of_kind { @waiting_kinds.push(kind) }
  placement
}

// Closes an open channel to a kind, for as long as the placements so far stand.
pub fn Board.close(edit self, kind: Int, channel: Int) {
  @lose(@word_of(kind, channel), row.bit(channel))
}

// Returns each transmitter's channel, once all of them are placed.
pub fn Board.assignment(self, problem: Problem) -> List<Channel> {
  require @placements.size == problem.transmitter_count()

  var channels = List.filled(@placements.size, Channel(0)), served = List.filled(@pools.size, 0)
  for placement in @placements.sorted_by(each => each.channel) {
    channels[problem.kinds[placement.kind].transmitters[served[placement.kind]]] = placement.channel
    served[placement.kind] += 1
  }

  channels
}

// Takes what a group's latest placement ruled out from its kinds, until one is left without room.
fn Board.strike(edit self, problem: Problem, group: Int, placement: Placement) -> Int? {
  for i in 0..@groups[group].waiting.size {
    at = @groups[group].waiting[i]
    word = @open[at]
    var lost = @groups[group].mixer.rules_out(word.index)
    spacing = max(problem.kinds[placement.kind].spacing, problem.kinds[word.kind].spacing)
    place = placement.channel - 64 * word.index
    for near in max(place - spacing, 0)..=min(place + spacing, 63) { lost |= row.bit(near) }
    if lost & word.bits == 0 { continue }

    @lose(at, lost & word.bits)
    if not @has_room(word.kind) { return word.kind }
  }

  none
}

fn Board.word_of(self, kind: Int, channel: Int) -> Size {
  var at = @pools[kind].start
  while @open[at].index != channel >> 6 { at += 1 }
  at
}

fn Board.lose(edit self, at: Size, bits: u64) {
  @open[at].bits ^= bits
  @pools[@open[at].kind].open_count -= bits.count_ones()
  @losses.push(Loss { at, bits })
}

fn GroupState.admit(edit self, pool: Pool) {
  for at in pool.start..pool.end { @waiting.push(at) }
}

fn GroupState.dismiss(edit self, pool: Pool) {
  from = @waiting.find(pool.start) else panic("the kind is waiting")
  @waiting.remove_range(from, from + pool.end - pool.start)
}
