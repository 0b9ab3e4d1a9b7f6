// A partial assignment, and the channels that are still open to the transmitters that are waiting.
// Every step can be taken back.
//
// A kind's open channels in one stretch are a block of bits, which is kept in a slot. Slots are in
// pages of 64, so that a set of them is a word, and kinds that are on air together are close by.
part proofs/drafts, proofs/goal, proofs/setup

import masks
import ./blame
import ./golomb { Marks, are_distinct }
import ./grid { Channel, Steps }
import ./layout { Layout, Piece, is_cut }
import ./mixer { Air, Mixer }
import ./problem { Kind, Problem }
import ./row { Block, block_bits, block_size }
import ./solution { Solution }

// A channel of one kind, as a bit among all of the slots' bits.
pub type Spot = Size

// Few enough for each of their bits to be a Spot.
pub type Slot = Int where 0 <= it <= 1 << 48

// The state of one kind of transmitter. `words` is how many words its candidates have.
pub data Pool {
  first_slot: Slot,
  end_slot: Slot,
  waiting: Size,
  words: Size,
  spacing: Steps,
  seats: List<Seat>,
}

inline fn Pool.is_all_placed(self) -> Bool { @waiting == 0 }

// A kind's words count among its groups' `waiting_words` until all of it is placed. Returns how
// many of them don't.
inline fn Pool.retired_words(self) -> Size {
  if @is_all_placed() { @words } else { 0 }
}

// A group that a kind is in, and which of the group's `turns` is the kind's.
pub data Seat { group: Size, turn: Size }

// The losses after the first `losses_before` are due to the placement, or to later steps.
pub data Placement { kind: Size, spot: Spot, spare_before: F64, losses_before: Size }

// A slot's channels before `count` of them were closed.
data Loss { bits: Block, slot: Size, count: F64 }

// Over half of all placements fail, so each is first worked out as a draft, which costs nothing to
// drop.
const settled = 0
const draft = 1

data Page {
  open: [[Block; 64]; 2] = [[[0; block_size]; 64]; 2],
  stretches: [Size; 64] = [0; 64],
  kinds: [Size; 64] = [0; 64],
  waiting: u64 = 0,  // The slots of kinds that have a transmitter waiting.
  shared: u64 = 0,   // Those of kinds that have several transmitters.
  filled: u64 = 0,   // Those that have an open channel.
  drafted: u64 = 0,  // Those that have a draft.
  emptied: u64 = 0,  // Those whose draft has no channel.
}

// A group's slots in one page, and how many it has in earlier pages.
data Roster { page: Size, slots: u64, slots_before: Size }

// If a placement leaves several of a group's kinds without room, the one with the earliest turn is
// blamed. A kind goes to the back of the line whenever it has to wait again.
data GroupState<M> {
  mixer: M,
  window_words: Size,
  waiting_words: Int = 0,
  rosters: List<Roster> = [],
  turns: List<Int> = [],  // One for each slot. A kind uses its first slot's.
}

pub type Board<M> {
  pub readonly pools: List<Pool>,
  // By kind, its open channels less its waiting transmitters, or infinity if none is waiting.
  pub readonly spare: List<F64>,
  pub readonly waiting_kinds: List<Size>,
  pub readonly positions: List<Size>,  // By kind, where it is in `waiting_kinds`.
  pub readonly placements: List<Placement>,
  // How many words the plain search would have handled. It decides which style gets an answer
  // first, so counting it another way would change plans.
  pub readonly work: Int,
  is_spaced: Bool,
  origin: Channel,
  first_words: List<Size>,  // Where each stretch begins.
  pages: List<Page>,
  groups: List<GroupState<M>>,
  losses: List<Loss>,
  last_turn: Int,
  drafted_pages: List<Size>,
  ruled_out: List<Block>,  // Scratch space, with a block for each stretch.
}

// There's a mixer for each of the problem's groups.
pub fn Board.new<M: Mixer>(problem: Problem, layout: Layout, take mixers: List<M>) -> Board<M> {
  require mixers.size == problem.groups.size
  claim every solved: Solution {
    if layout.is_solved_by(solved, problem) and are_ready(mixers, solved, problem, layout) {
      any goal: Goal { result.keeps(goal) }
    }
  }

  spec given = mixers
  var groups = List<GroupState<M>>()
  for index, mixer in take mixers {
    invariant groups.size == index
    invariant every g, group in groups {
      identical(group.mixer, given[g]) and group.rosters.is_empty()
    }

    groups.push(GroupState { mixer, window_words: problem.window(problem.groups[index]).1 })
  }

  kinds = List.filled_by(problem.kinds.size, kind => Size(kind))
  var board = Board {
    pools: problem.kinds.map(kind => Pool {
      first_slot: 0,
      end_slot: 0,
      waiting: kind.transmitters.size,
      words: kind.candidates.size,
      spacing: kind.spacing,
      seats: [],
    }),
    spare: problem.kinds.map(kind => {
      F64(kind.candidates.sum(word => word.bits.count_ones()) - kind.transmitters.size)
    }),
    waiting_kinds: kinds,
    positions: kinds,
    placements: [],
    work: 0,
    is_spaced: problem.is_spaced(),
    origin: layout.origin,
    first_words: layout.first_words,
    pages: List.filled(layout.pieces.sum(pieces => pieces.size).ceil_div(64), Page {}),
    groups,
    losses: [],
    last_turn: kinds.size,
    drafted_pages: [],
    ruled_out: List.filled(layout.first_words.size, [0; block_size]),
  }

  board.spare.grow_to(kinds.size.round_up(blame.batch_size), F64.infinity())
  order = kinds.sorted_by(each => opening_group(problem.kinds[each]))
  var slot: Slot = 0
  for at, kind in order {
    invariant every done in order[..at] {
      has_slots(board.pools, board.pages, problem, layout, done, slot)
    }

    board.add_kind(problem, layout, kind, slot)
    slot = board.pools[kind].end_slot
  }

  prove every solved: Solution {
    if layout.is_solved_by(solved, problem) and are_ready(given, solved, problem, layout) {
      any goal: Goal { board.keeps(goal) }
    }
  } by {
    solution_is_kept(board, solved, problem, layout, given, slot)
  }

  board
}

// Returns the group in which a kind last comes on air. Its first might be carried over midnight.
fn opening_group(kind: Kind) -> Int {
  var at = kind.groups.size - 1
  while at > 0 and kind.groups[at - 1] == kind.groups[at] - 1 { at -= 1 }
  kind.groups[at]
}

fn Board.add_kind<M: Mixer>(
  edit self,
  problem: Problem,
  layout: Layout,
  kind: Size,
  first_slot: Size,
) {
  claim @pools.size == old @pools.size, kind < @pools.size, @pools[kind].end_slot >= first_slot
  claim every other, pool in @pools {
    pool.waiting == (old @pools)[other].waiting
      and pool.spacing == (old @pools)[other].spacing
      and (other == kind or pool == (old @pools)[other])
  }

  claim has_slots(@pools, @pages, problem, layout, kind, @pools[kind].end_slot)
  claim same_below(@pages, old @pages, first_slot), same_mixers(@groups, old @groups)
  claim every g, group in @groups {
    if are_members((old @groups)[g].rosters, g, old @pages, problem, first_slot) {
      are_members(group.rosters, g, @pages, problem, @pools[kind].end_slot)
    }
  }

  pieces = layout.pieces[kind]
  edit pool = @pools[kind]
  pool.first_slot = first_slot
  pool.end_slot = first_slot + pieces.size
  pool.seats =
    problem.kinds[kind].groups.map(group => Seat { group, turn: @groups[group].turns.size })
  fill_slots(pool, kind, pieces, edit @pages)
  for seat in pool.seats { @groups[seat.group].add_kind(pool, kind) }
}

fn fill_slots(pool: Pool, kind: Size, pieces: [Piece], edit pages: [Page]) {
  claim same_below(pages, old pages, pool.first_slot)
  claim every i, piece in pieces { holds_piece(pages, pool.first_slot + i, kind, piece) }

  for i, piece in pieces {
    slot = pool.first_slot + i
    edit page = pages[slot >> 6]
    page.open[settled][slot & 63] = piece.bits
    page.stretches[slot & 63] = piece.stretch
    page.kinds[slot & 63] = kind
    page.waiting |= row.bit(slot)
    page.filled |= row.bit(slot)
    if pool.waiting > 1 { page.shared |= row.bit(slot) }
  }
}

fn GroupState.add_kind<M: Mixer>(edit self, pool: Pool, turn: Int) {
  claim identical(@mixer, old @mixer),
    only_gain(@rosters, old @rosters, pool.first_slot, pool.end_slot)

  @waiting_words += pool.words
  for slot in pool.first_slot..pool.end_slot {
    if @rosters.last()?.page != slot >> 6 {
      @rosters.push(Roster { page: slot >> 6, slots: 0, slots_before: @turns.size })
    }

    @rosters[@rosters.size - 1].slots |= row.bit(slot)
    @turns.push(turn)
  }
}

// The kind has to have a transmitter waiting.
pub inline fn Board.open_count<M: Mixer>(self, kind: Size) -> Int {
  (@spare[kind].to_int() else panic("the kind is waiting")) + @pools[kind].waiting
}

// Returns one of a kind's open channels, counting from the lowest as 0.
pub inline fn Board.open_spot<M: Mixer>(self, kind: Size, rank: Int) -> Spot {
  var slot = @pools[kind].first_slot, left = rank
  while slot + 1 < @pools[kind].end_slot and left >= row.count(@open_in(slot)) {
    left -= row.count(@open_in(slot))
    slot += 1
  }

  slot * block_bits + row.pick(@open_in(slot), left)
}

// Returns a kind's lowest and highest open channels. It has to have one.
pub inline fn Board.end_spots<M: Mixer>(self, kind: Size) -> (Int, Int) {
  var low = @pools[kind].first_slot, high = @pools[kind].end_slot - 1
  while low < high and row.is_empty(@open_in(low)) { low += 1 }
  while low < high and row.is_empty(@open_in(high)) { high -= 1 }
  (low * block_bits + row.lowest(@open_in(low)), high * block_bits + row.highest(@open_in(high)))
}

inline fn Board.open_in<M: Mixer>(self, slot: Size) -> read Block {
  @pages[slot >> 6].open[settled][slot & 63]
}

pub inline fn Board.is_open<M: Mixer>(self, spot: Spot) -> Bool {
  @open_in(spot / block_bits)[spot % block_bits / 64] & row.bit(spot) != 0
}

pub inline fn Board.owner<M: Mixer>(self, spot: Spot) -> Size {
  slot = spot / block_bits
  @pages[slot >> 6].kinds[slot & 63]
}

// Whether a kind might still find channels for all of its waiting transmitters. It counts them, as
// nothing is proved of `spare`.
pub inline fn Board.has_room<M: Mixer>(self, kind: Size) -> Bool {
  claim every goal: Goal {
    if @keeps(goal) and goal.is_right(@trail()) { result }
  } by {
    rest_is_open(self, goal, @trail())
    rest_fills(goal, @pools, @trail())
  }

  has_room(@pools[kind], @pages)
}

// Puts a waiting transmitter on an open channel. If that would leave a kind without room, it places
// nothing, and returns that kind.
pub inline fn Board.place<M: Mixer>(edit self, kind: Size, spot: Spot) -> Size? {
  require @owner(spot) == kind  // Nothing is proved of how the search chooses a spot.
  spec trail = (old self).trail()
  claim @trail() == if result is none { trail + [spot] } else { trail }
  claim every goal: Goal {
    if (old self).keeps(goal) {
      @keeps(goal) and (result is none or not goal.is_right(trail + [spot]))
    }
  }

  @call(kind)
  @work += @waiting_kinds.size
  proof placement_can_be_drafted(old self, self, kind, spot)
  starved = @draft_placement(kind, spot)
  spec drafted = self
  if starved is not none {
    @drop_drafts()
    @send_back(kind)
    proof failure_changes_nothing(old self, self)
    return starved
  }

  @placements.push(Placement {
    kind,
    spot,
    spare_before: @spare[kind],
    losses_before: @losses.size,
  })

  @spare[kind] += if @pools[kind].is_all_placed() { F64.infinity() } else { 1.0 }
  @settle_drafts()
  place_in_groups(@pools[kind], @channel_at(spot), edit @groups)
  proof placement_is_kept(old self, drafted, self, kind, spot)
  none
}

inline fn place_in_groups<M: Mixer>(pool: Pool, channel: Channel, edit groups: [GroupState<M>]) {
  claim if are_apart(pool.seats) { have_placed(groups, old groups, pool.seats, channel) }

  retired_words = pool.retired_words()
  for at, seat in pool.seats {
    invariant if are_apart(pool.seats) {
      have_placed(groups, old groups, pool.seats[..at], channel)
    }

    edit group = groups[seat.group]
    group.mixer.place(channel)
    group.waiting_words -= retired_words
  }
}

// Takes back the latest placement, and all that has been lost since.
pub inline fn Board.undo<M: Mixer>(edit self) -> Placement {
  claim (old self).trail() == @trail() + [result.spot]
  claim every goal: Goal {
    if (old self).keeps(goal) { @keeps(goal) }
  } by {
    undoing_is_kept(old self, self, goal)
  }

  placement = @placements.pop() else panic("nothing is placed")
  restore(@losses[placement.losses_before..], edit @pages, edit @spare)
  @losses.truncate(placement.losses_before)
  @spare[placement.kind] = placement.spare_before

  @last_turn += 1
  undo_in_groups(@pools[placement.kind], @last_turn, edit @groups)
  @send_back(placement.kind)
  placement
}

// The pool has to be as the placement left it.
inline fn undo_in_groups<M: Mixer>(pool: Pool, turn: Int, edit groups: [GroupState<M>]) {
  claim if are_apart(pool.seats) { have_undone(groups, old groups, pool.seats) }

  retired_words = pool.retired_words()
  for seat in pool.seats {
    edit group = groups[seat.group]
    group.mixer.undo()
    group.waiting_words += retired_words
    if pool.is_all_placed() { group.turns[seat.turn] = turn }
  }
}

inline fn restore(losses: [Loss], edit pages: [Page], edit spare: [F64]) {
  claim same_labels(pages, old pages), same_drafted(pages, old pages)
  claim every slot in 0..64 * pages.size {
    block_at(pages, slot) == rewound(losses, old pages, slot)
  }

  for loss in reverse losses {
    edit page = pages[loss.slot >> 6]
    page.open[settled][loss.slot & 63] = loss.bits
    page.filled |= row.bit(loss.slot)
    spare[page.kinds[loss.slot & 63]] += loss.count
  }
}

// Closes an open channel to a kind, for as long as the placements so far stand.
pub inline fn Board.close<M: Mixer>(edit self, kind: Size, spot: Spot) {
  claim @trail() == (old self).trail()
  claim every goal: Goal {
    if (old self).keeps(goal) and not goal.is_right(@trail() + [spot]) { @keeps(goal) }
  } by {
    closing_is_kept(old self, self, goal, spot)
  }

  slot = spot / block_bits
  edit page = @pages[slot >> 6]
  bits = page.open[settled][slot & 63]
  left = row.without(bits, row.only<block_size>(spot % block_bits))
  @losses.push(Loss { bits, slot, count: 1.0 })
  @spare[kind] -= 1.0
  page.open[settled][slot & 63] = left
  page.filled ^= u64(row.is_empty(left)) << (slot & 63)
}

// Returns each transmitter's channel, once all of them are placed.
pub fn Board.assignment<M: Mixer>(self, problem: Problem) -> List<Channel> {
  require @placements.size == problem.transmitter_count()

  var channels = List.filled(@placements.size, Channel(0)), served = List.filled(@pools.size, 0)
  for placement in @placements.sorted_by(each => each.spot) {
    transmitter = problem.kinds[placement.kind].transmitters[served[placement.kind]]
    channels[transmitter] = @origin + @channel_at(placement.spot)
    served[placement.kind] += 1
  }

  channels
}

inline fn Board.channel_at<M: Mixer>(self, spot: Spot) -> Channel {
  claim result == channel_at(@pages, @first_words, spot)

  slot = spot / block_bits
  64 * @first_words[@pages[slot >> 6].stretches[slot & 63]] + spot % block_bits
}

// Takes one of a kind's transmitters from those that wait.
inline fn Board.call<M: Mixer>(edit self, kind: Size) {
  claim same_rows(@pages, old @pages), have_waiting(@pools, old @pools, kind, -1)

  @pools[kind].waiting -= 1
  if @pools[kind].waiting > 0 { return }

  @positions[@waiting_kinds[@waiting_kinds.size - 1]] = @positions[kind]
  _ = @waiting_kinds.swap_remove(@positions[kind])
  @flip_waiting(kind)
}

// Reverses `call`.
inline fn Board.send_back<M: Mixer>(edit self, kind: Size) {
  claim same_rows(@pages, old @pages), have_waiting(@pools, old @pools, kind, 1)

  @pools[kind].waiting += 1
  if @pools[kind].waiting > 1 { return }

  @positions[kind] = @waiting_kinds.size
  @waiting_kinds.push(kind)
  @flip_waiting(kind)
}

inline fn Board.flip_waiting<M: Mixer>(edit self, kind: Size) {
  claim same_rows(@pages, old @pages)

  pool = @pools[kind]
  for slot in pool.first_slot..pool.end_slot { @pages[slot >> 6].waiting ^= row.bit(slot) }
}

// Drafts what a placement rules out, a group at a time, until some kind is left without room.
inline fn Board.draft_placement<M: Mixer>(edit self, kind: Size, spot: Spot) -> Size? {
  claim only_draft(@pages, old @pages), are_unchanged(@groups, old @groups)
  claim if are_settled(old @pages) { are_listed(@pages, @drafted_pages) }
  claim every goal: Goal {
    if (old self).can_draft(goal, kind, spot) {
      result is none and goal.rest(@trail() + [spot]).is_open_in(@pages)
    }
  }

  channel = @channel_at(spot)
  (is_last_of_kind, retired_words) = (@pools[kind].is_all_placed(), @pools[kind].retired_words())
  @drafted_pages.clear()
  @last_turn += 1
  for seat in @pools[kind].seats {
    invariant only_draft(@pages, old @pages), are_unchanged(@groups, old @groups)
    invariant every goal: Goal {
      if (old self).can_draft(goal, kind, spot) { goal.rest(@trail() + [spot]).is_open_in(@pages) }
    }

    edit group = @groups[seat.group]
    if is_last_of_kind { group.turns[seat.turn] = @last_turn }
    if group.waiting_words == retired_words { continue }

    @work += group_work(group.window_words, group.waiting_words - retired_words)
    if @is_spaced {
      neighbor = Neighbor { channel, spacing: @pools[kind].spacing }
      prove every goal: Goal {
        if (old self).can_draft(goal, kind, spot) {
          goal.rest(@trail() + [spot])
            .keeps_away(neighbor, group.rosters, @pools, @first_words, @pages)
        }
      } by {
        rest_keeps_away(goal, seat.group, @trail() + [spot], spot, neighbor, @pools, @pages)
      }

      keep_away(neighbor, group.rosters, @pools, @first_words, edit @pages, edit @drafted_pages)
    }

    group.mixer.rule_out(channel, edit @ruled_out)
    prove every goal: Goal {
      if (old self).can_draft(goal, kind, spot) {
        goal.rest(@trail() + [spot]).escapes(group.rosters, @pages, @ruled_out)
      }
    } by {
      rest_escapes(goal, seat.group, @trail(), spot, @pages, @ruled_out)
    }

    starved = group.strike(@pools, @ruled_out, edit @pages, edit @drafted_pages)
    if starved is not none { return starved }
  }

  none
}

// A transmitter that's being placed, as those that wait see it.
data Neighbor { channel: Channel, spacing: Steps }

// Takes what's too near a placement from the drafts of a group's kinds. A mixer can't, since each
// kind has its own spacing. It's left to `strike` to notice any that now lack room.
fn keep_away(
  neighbor: Neighbor,
  rosters: [Roster],
  pools: [Pool],
  first_words: [Size],
  edit pages: [Page],
  edit drafted_pages: List<Size>,
) {
  claim only_draft(pages, old pages)
  claim if are_listed(old pages, old drafted_pages) { are_listed(pages, drafted_pages) }
  claim every rest: Rest {
    if rest.is_open_in(old pages)
        and rest.keeps_away(neighbor, rosters, pools, first_words, old pages) {
      rest.is_open_in(pages)
    }
  }

  for roster in rosters {
    invariant every rest: Rest {
      if rest.is_open_in(old pages)
          and rest.keeps_away(neighbor, rosters, pools, first_words, old pages) {
        rest.is_open_in(pages)
      }
    }

    edit page = pages[roster.page]
    slots = roster.slots & page.live()
    if slots == 0 { continue }
    if page.drafted == 0 { drafted_pages.push(roster.page) }
    page.keep_away(slots, neighbor, pools, first_words)
  }
}

inline fn Page.keep_away(
  edit self,
  slots: u64,
  neighbor: Neighbor,
  pools: [Pool],
  first_words: [Size],
) {
  claim @is_kept_away(old self, slots, neighbor, pools, first_words)

  row.each_bit(slots, i => {
    invariant @is_kept_away(old self, slots, neighbor, pools, first_words)

    spacing = max(neighbor.spacing, pools[@kinds[i]].spacing)
    bit = neighbor.channel - 64 * first_words[@stretches[i]]
    @strike_span(i, bit - spacing, bit + spacing)
  })
}

// Returns the slots that a placement can still take a channel from.
inline fn Page.live(self) -> u64 { @waiting & @filled & ~@emptied }

inline fn Page.strike_span(edit self, i: row.BitCount, first: Int, last: Int) {
  claim @is_draft_of(old self)
  claim every other in 0..64 { other == i or @latest(other) == (old self).latest(other) }
  claim every bit in 0..block_bits {
    row.has(@latest(i), bit) == (row.has((old self).latest(i), bit) and not (first <= bit <= last))
  }

  latest = @open[Int((@drafted >> i) & 1)][i]
  @open[draft][i] = row.without(latest, row.span<block_size>(first, last))
  @drafted |= row.bit(i)
}

// Of the kinds that a placement has left without room so far, the one with the earliest turn.
data Blamed { kind: Size? = none, turn: Int = Int.max_value() }

// Takes what's ruled out from the drafts of the group's kinds. Returns one that's left without
// room.
inline fn GroupState.strike<M: Mixer>(
  self,
  pools: [Pool],
  ruled_out: [Block],
  edit pages: [Page],
  edit drafted_pages: List<Size>,
) -> Size? {
  claim only_draft(pages, old pages)
  claim if are_listed(old pages, old drafted_pages) { are_listed(pages, drafted_pages) }
  claim every rest: Rest {
    if rest.fills(pools)
        and rest.is_open_in(old pages)
        and rest.escapes(@rosters, old pages, ruled_out) {
      result is none and rest.is_open_in(pages)
    }
  }

  var blamed = Blamed {}
  for roster in @rosters {
    invariant every rest: Rest {
      if rest.fills(pools)
          and rest.is_open_in(old pages)
          and rest.escapes(@rosters, old pages, ruled_out) {
        blamed.kind is none and rest.is_open_in(pages)
      }
    }

    spec before = pages
    edit page = pages[roster.page]
    slots = roster.slots & page.live()
    if slots == 0 { continue }
    if page.drafted == 0 { drafted_pages.push(roster.page) }

    suspects = page.strike(slots, ruled_out)
    proof rest_stays_open(@rosters, roster, slots, ruled_out, old pages, before, pages)
    starved = find_starved(roster.page, suspects, pools, pages)
    @blame(starved, roster, pools, pages, edit blamed)
  }

  blamed.kind
}

// Returns those of a page's suspects whose kinds have no room, with at most one for each kind.
inline fn find_starved(page: Size, suspects: u64, pools: [Pool], pages: [Page]) -> u64 {
  claim every rest: Rest {
    if rest.fills(pools) and rest.is_open_in(pages) { result == 0 }
  }

  var starved: u64 = 0, pending = suspects
  while pending != 0 {
    i = masks.first_set_bit(pending)
    pending = masks.clear_first_set_bit(pending)
    pool = pools[pages[page].kinds[i]]

    // On a fine grid, a kind has thousands of slots, so its channels are only counted once.
    if comes_up_again(pool, page, pending, pages) { continue }
    if not has_room(pool, pages) { starved |= row.bit(i) }
  }

  starved
}

// Whether `strike` has yet to reach another of a kind's slots, so that the kind needn't be judged
// now. That's one of this page's `pending` suspects, or a live slot in a later page.
//
// No starved kind is missed that way. A live slot becomes a suspect when it's struck, unless its
// kind has just one transmitter and the slot still has a channel for it.
inline fn comes_up_again(pool: Pool, page: Size, pending: u64, pages: [Page]) -> Bool {
  var number = page, slots = pending
  while 64 * number + slots.trailing_zeros() < pool.end_slot {
    if slots != 0 { return true }
    number += 1
    slots = pages[number].live()
  }

  false
}

// Moves the blame to the kind of any starved slot whose turn is earlier.
inline fn GroupState.blame<M: Mixer>(
  self,
  starved: u64,
  roster: Roster,
  pools: [Pool],
  pages: [Page],
  edit blamed: Blamed,
) {
  claim if starved == 0 { blamed == old blamed }

  row.each_bit(starved, i => {
    kind = pages[roster.page].kinds[i]
    turn = @turn_of(pools[kind], roster, i)
    if turn < blamed.turn { blamed = Blamed { kind, turn } }
  })
}

// Returns the turn of the kind that has slot i of a roster's page. It's kept with the kind's first
// slot, which may be in an earlier page.
inline fn GroupState.turn_of<M: Mixer>(self, pool: Pool, roster: Roster, i: row.BitCount) -> Int {
  earlier_slots = roster.slots & (row.bit(i) - 1)
  position_in_group = roster.slots_before + earlier_slots.count_ones()
  position_in_kind = 64 * roster.page + i - pool.first_slot
  @turns[position_in_group - position_in_kind]
}

// What a placement adds to `work` for each group that it reaches.
pub inline fn group_work(window_words: Int, waiting_words: Int) -> Int {
  2 * (window_words + waiting_words) + 32
}

// Takes what's ruled out from these slots' drafts. Returns those whose kinds may now lack room.
inline fn Page.strike(edit self, slots: u64, ruled_out: [Block]) -> u64 {
  claim @is_struck(old self, slots, ruled_out)

  drafted = @drafted
  var emptied: u64 = 0, pending = slots
  while pending != 0 {
    invariant @drafted == drafted, @open[settled] == old @open[settled]
    invariant every i in 0..64 {
      if has_bit(pending, i) { has_bit(slots, i) }
    }

    invariant every i in 0..64 {
      if has_bit(slots, i) and not has_bit(pending, i) {
        (old self).only_loses(i, @open[draft][i], ruled_out)
      } else {
        @open[draft][i] == (old @open)[draft][i]
      }
    }

    i = masks.first_set_bit(pending)
    left = row.without(@open[Int((drafted >> i) & 1)][i], ruled_out[@stretches[i]])
    @open[draft][i] = left
    emptied |= u64(row.is_empty(left)) << i
    pending = masks.clear_first_set_bit(pending)
  }

  @drafted |= slots
  @emptied |= emptied
  emptied | (slots & @shared)
}

// It goes by the drafts, where there are any.
inline fn has_room(pool: Pool, pages: [Page]) -> Bool {
  claim every spots: Marks {
    if pool.is_filled_by(spots) and are_open(pages, spots) { result }
  }

  var count = 0
  for slot in pool.first_slot..pool.end_slot {
    invariant every spots: Marks {
      if pool.is_filled_by(spots) and are_open(pages, spots) { count >= count_below(spots, slot) }
    }

    page = pages[slot >> 6]
    count += row.count(page.open[Int((page.drafted >> (slot & 63)) & 1)][slot & 63])
    proof slot_is_counted(pages, slot)
  }

  count >= pool.waiting
}

inline fn Board.drop_drafts<M: Mixer>(edit self) {
  claim only_draft(@pages, old @pages)
  claim if are_listed(old @pages, @drafted_pages) { are_settled(@pages) }

  for number in @drafted_pages { @pages[number].drop_drafts() }
}

inline fn Board.settle_drafts<M: Mixer>(edit self) {
  claim same_labels(@pages, old @pages), logs(@losses, @pages, old @losses, old @pages)
  claim if are_listed(old @pages, @drafted_pages) { are_settled(@pages) }
  claim every spot: Spot {
    if is_sure(old @pages, spot) { is_sure(@pages, spot) }
  }

  // Leaving out the slots that lose nothing saves memory, but its branch slows a small draft.
  is_large = @drafted_pages.size > 4
  for at, number in @drafted_pages {
    invariant if are_listed(old @pages, @drafted_pages) { are_listed(@pages, @drafted_pages[at..]) }

    spec (losses, pages) = (@losses, @pages)
    @pages[number].settle(64 * number, is_large, edit @losses, edit @spare)
    proof page_is_logged(@losses, @pages, losses, pages, number)
    proof logs_add_up(@losses, @pages, losses, pages, old @losses, old @pages)
  }
}

inline fn Page.settle(
  edit self,
  first_slot: Size,
  is_large: Bool,
  edit losses: List<Loss>,
  edit spare: [F64],
) {
  claim @kinds == old @kinds, @stretches == old @stretches, @drafted == 0
  claim @is_settled_from(old self), @is_logged(losses, old self, old losses, first_slot)

  row.each_bit(@drafted, i => {
    invariant @open[draft] == old @open[draft]

    bits = @open[settled][i]
    count = F64(row.count(row.without(bits, @open[draft][i])))
    if is_large and count == 0.0 { return }
    spec log = losses[(old losses).size..]
    losses.push(Loss { bits, slot: first_slot + i, count })
    prove identical(losses[(old losses).size..], log + [losses[losses.size - 1]])
    proof loss_is_added(log, losses[losses.size - 1])
    spare[@kinds[i]] -= count
    @open[settled][i] = @open[draft][i]
  })

  @filled &= ~@emptied
  @drop_drafts()
}

inline fn Page.drop_drafts(edit self) { (@drafted, @emptied) = (0, 0) }
