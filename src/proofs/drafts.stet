// What the pages hold, and how drafts and the log of losses change that.
part of board

spec fn block_at(pages: [Page], slot: Int) -> Block {
  if 0 <= slot < 64 * pages.size {
    pages[slot / 64].open[settled][slot % 64]
  } else {
    [0; block_size]
  }
}

spec fn Page.latest(self, i: Int) -> Block {
  require 0 <= i < 64

  @open[if has_bit(@drafted, i) { draft } else { settled }][i]
}

spec fn latest_at(pages: [Page], slot: Int) -> Block {
  if 0 <= slot < 64 * pages.size { pages[slot / 64].latest(slot % 64) } else { [0; block_size] }
}

spec fn stretch_at(pages: [Page], slot: Int) -> Int {
  if 0 <= slot < 64 * pages.size { pages[slot / 64].stretches[slot % 64] } else { -1 }
}

spec fn kind_at(pages: [Page], slot: Int) -> Int {
  if 0 <= slot < 64 * pages.size { pages[slot / 64].kinds[slot % 64] } else { -1 }
}

spec fn is_in_draft(pages: [Page], spot: Int) -> Bool {
  0 <= spot and row.has(latest_at(pages, spot / block_bits), spot % block_bits)
}

// Whether a spot stays open, whether or not the drafts are kept.
spec fn is_sure(pages: [Page], spot: Int) -> Bool {
  is_in_draft(pages, spot) and row.has(block_at(pages, spot / block_bits), spot % block_bits)
}

spec fn are_open(pages: [Page], spots: Marks) -> Bool {
  every spot in spots.list { is_in_draft(pages, spot) }
}

spec fn same_labels(pages: [Page], before: [Page]) -> Bool {
  pages.size == before.size and every n, page in pages {
    page.kinds == before[n].kinds and page.stretches == before[n].stretches
  }
}

spec fn same_drafted(pages: [Page], before: [Page]) -> Bool {
  pages.size == before.size and every n, page in pages { page.drafted == before[n].drafted }
}

spec fn only_draft(pages: [Page], before: [Page]) -> Bool {
  same_labels(pages, before)
    and every n, page in pages { page.open[settled] == before[n].open[settled] }
}

spec fn are_settled(pages: [Page]) -> Bool {
  every page in pages { page.drafted == 0 }
}

spec fn are_listed(pages: [Page], numbers: [Size]) -> Bool {
  every n, page in pages {
    page.drafted == 0 or any number in numbers { number == n }
  }
}

// By kind, spots for the transmitters that are waiting.
spec data Rest { by_kind: List<Marks> }

spec fn Pool.is_filled_by(self, spots: Marks) -> Bool {
  are_distinct(spots.list)
    and spots.list.size >= @waiting
    and every spot in spots.list { 0 <= spot and @first_slot <= spot / block_bits < @end_slot }
}

spec fn Rest.fills(self, pools: [Pool]) -> Bool {
  @by_kind.size == pools.size and every kind, pool in pools { pool.is_filled_by(@by_kind[kind]) }
}

spec fn Rest.is_open_in(self, pages: [Page]) -> Bool {
  every spots in @by_kind { are_open(pages, spots) }
}

spec fn Rest.escapes(self, rosters: [Roster], pages: [Page], ruled_out: [Block]) -> Bool {
  every spots in @by_kind {
    every spot in spots.list {
      if is_rostered(rosters, spot / block_bits) {
        not is_ruled_out(ruled_out, stretch_at(pages, spot / block_bits), spot % block_bits)
      }
    }
  }
}

spec fn Rest.keeps_away(
  self,
  neighbor: Neighbor,
  rosters: [Roster],
  pools: [Pool],
  first_words: [Size],
  pages: [Page],
) -> Bool {
  every spots in @by_kind {
    every spot in spots.list {
      if is_rostered(rosters, spot / block_bits) {
        neighbor.is_far_from(spot, pools, first_words, pages)
      }
    }
  }
}

spec fn Neighbor.is_far_from(
  self,
  spot: Int,
  pools: [Pool],
  first_words: [Size],
  pages: [Page],
) -> Bool {
  pools.get(kind_at(pages, spot / block_bits)) is some(pool)
    and (channel_at(pages, first_words, spot) - @channel).abs() > max(@spacing, pool.spacing)
}

spec fn is_rostered(rosters: [Roster], slot: Int) -> Bool {
  any roster in rosters { has_bit(roster.slots, slot - 64 * roster.page) }
}

spec fn is_ruled_out(ruled_out: [Block], stretch: Int, bit: Int) -> Bool {
  0 <= stretch < ruled_out.size and row.has(ruled_out[stretch], bit)
}

spec fn Page.only_loses(self, i: Int, left: Block, ruled_out: [Block]) -> Bool {
  require 0 <= i < 64

  every bit in 0..block_bits {
    if row.has(@latest(i), bit) {
      row.has(left, bit) or is_ruled_out(ruled_out, @stretches[i], bit)
    }
  }
}

spec fn Page.is_draft_of(self, before: Page) -> Bool {
  @kinds == before.kinds
    and @stretches == before.stretches
    and @open[settled] == before.open[settled]
}

// Whether only these slots have lost channels, and only ones that are too near the neighbor.
spec fn Page.is_kept_away(
  self,
  before: Page,
  slots: u64,
  neighbor: Neighbor,
  pools: [Pool],
  first_words: [Size],
) -> Bool {
  @is_draft_of(before) and every i in 0..64 {
    every bit in 0..block_bits {
      if row.has(before.latest(i), bit) and not row.has(@latest(i), bit) {
        has_bit(slots, i)
          and pools.get(@kinds[i]) is some(pool)
          and first_words.get(@stretches[i]) is some(word)
          and (64 * word + bit - neighbor.channel).abs() <= max(neighbor.spacing, pool.spacing)
      }
    }
  }
}

spec fn Page.is_struck(self, before: Page, slots: u64, ruled_out: [Block]) -> Bool {
  @is_draft_of(before) and every i in 0..64 {
    if has_bit(slots, i) {
      before.only_loses(i, @latest(i), ruled_out)
    } else {
      @latest(i) == before.latest(i)
    }
  }
}

proof fn rest_stays_open(
  rosters: [Roster],
  roster: Roster,
  slots: u64,
  ruled_out: [Block],
  start: [Page],
  before: [Page],
  pages: [Page],
) {
  require rosters.has(roster), slots & roster.slots == slots, same_labels(before, start)
  require roster.page < pages.size == before.size,
    pages[roster.page].is_struck(before[roster.page], slots, ruled_out)
  require every n, page in pages { n == roster.page or page == before[n] }
  claim every rest: Rest {
    if rest.is_open_in(before) and rest.escapes(rosters, start, ruled_out) {
      rest.is_open_in(pages)
    }
  }
}

spec fn count_below(spots: Marks, slot: Int) -> Int {
  spots.list.count(spot => spot < block_bits * slot)
}

// The bits that these spots have in one slot.
spec fn bits_in(spots: [Int], slot: Int) -> List<Int> {
  claim every bit in result { 0 <= bit < block_bits and spots.has(block_bits * slot + bit) }
  claim if are_distinct(spots) { are_distinct(result) }
  claim result.size
    == spots.count(spot => spot < block_bits * (slot + 1))
      - spots.count(spot => spot < block_bits * slot)

  last = spots.last() else return []
  bit = last - block_bits * slot
  bits_in(spots[..spots.size - 1], slot) + if 0 <= bit < block_bits { [bit] } else { [] }
}

proof fn slot_is_counted(pages: [Page], slot: Int) {
  require slot >= 0
  claim every spots: Marks {
    if are_distinct(spots.list) and are_open(pages, spots) {
      count_below(spots, slot + 1) <= count_below(spots, slot) + row.ones(latest_at(pages, slot))
    }
  } by {
    row.count_is_enough(latest_at(pages, slot), bits_in(spots.list, slot))
  }
}

// The slot's channels before the first of these losses, if any of them is its own.
spec fn logged(losses: [Loss], slot: Int) -> Block? {
  first = losses.first() else return none
  if first.slot == slot { first.bits } else { logged(losses[1..], slot) }
}

// A slot's channels once these losses are taken back.
spec fn rewound(losses: [Loss], pages: [Page], slot: Int) -> Block {
  logged(losses, slot) else block_at(pages, slot)
}

// Whether taking back the newer losses would bring back the older pages.
spec fn logs(losses: [Loss], pages: [Page], older: [Loss], before: [Page]) -> Bool {
  opaque
  pages.size == before.size
    and older.size <= losses.size
    and identical(losses[..older.size], older)
    and every slot in 0..64 * pages.size {
      rewound(losses[older.size..], pages, slot) == block_at(before, slot)
    }
}

spec fn Page.is_settled_from(self, before: Page) -> Bool {
  every i in 0..64 {
    @open[settled][i] == before.open[settled][i] or @open[settled][i] == before.latest(i)
  }
}

spec fn Page.is_logged(self, losses: [Loss], before: Page, older: [Loss], first_slot: Int) -> Bool {
  older.size <= losses.size
    and identical(losses[..older.size], older)
    and every loss in losses[older.size..] { first_slot <= loss.slot < first_slot + 64 }
    and every i in 0..64 {
      (logged(losses[older.size..], first_slot + i) else @open[settled][i])
        == before.open[settled][i]
    }
}

proof fn loss_is_added(losses: [Loss], loss: Loss) {
  claim every slot: Int {
    logged(losses + [loss], slot)
      == (logged(losses, slot) else if slot == loss.slot { some(loss.bits) } else { none })
  }
}

proof fn page_is_logged(losses: [Loss], pages: [Page], older: [Loss], before: [Page], number: Int) {
  require 0 <= number < pages.size == before.size,
    every n, page in pages { n == number or page == before[n] }
  require pages[number].is_logged(losses, before[number], older, 64 * number)
  claim logs(losses, pages, older, before)
}

proof fn logs_add_up(
  losses: [Loss],
  pages: [Page],
  older: [Loss],
  before: [Page],
  oldest: [Loss],
  start: [Page],
) {
  require logs(losses, pages, older, before), logs(older, before, oldest, start)
  claim logs(losses, pages, oldest, start)
}
