part of mixer

pub spec fn Air.is_narrow(self) -> Bool {
  fits_window(narrow_size, @marks)
    and every stretch in @used { stretch == 0 and @first_words.first() == 0 }
}

// Whether its channels are a ruler that lies in its stretches, which are among these.
pub spec fn Air.lies_in(self, stretches: [Size]) -> Bool {
  is_ruler(@marks.list)
    and every stretch in @used { stretch < @first_words.size and stretches.has(stretch) }
    and every x in @marks.list {
      any stretch in @used { 0 <= x - 64 * @first_words[stretch] < row.block_bits }
    }
}

// Each layer up to the newest allows whatever would be left of these marks.
spec fn are_built(layers: [Rows<narrow_size>], newest: Int, placed: [Int], marks: Marks) -> Bool {
  0 <= newest <= placed.size and newest < layers.size and every k in 0..newest + 1 {
    if marks.has_each(placed[..k]) { layers[k].allow(marks.without_each(placed[..k])) }
  }
}

spec fn WideMixer.has_frame_of(self, other: WideMixer) -> Bool {
  (@start, @size, @stretches, @placed) == (other.start, other.size, other.stretches, other.placed)
    and @layers.size == other.layers.size
    and (@margin, @protected) == (other.margin, other.protected)
}

// Whether the window has each stretch that's used, in its right place.
spec fn WideMixer.frames(self, air: Air) -> Bool {
  (every number in air.used {
    any stretch in @stretches { stretch.number == number }
  })
    and every stretch in @stretches {
      stretch.number < air.first_words.size
        and @start + 64 * stretch.at == 64 * air.first_words[stretch.number]
        and stretch.at + block_size <= @size
    }
}

// These marks are counted from the window's start.
spec fn WideMixer.holds(self, marks: Marks) -> Bool {
  @holds_singles(marks) and @newest < @oldest + layers_kept and every k in @oldest..@newest + 1 {
    if marks.has_each(@placed[..k]) {
      pairs_allow(@size, @layer(k), marks.without_each(@placed[..k]))
    }
  }
}

spec fn WideMixer.holds_singles(self, marks: Marks) -> Bool {
  fits_window(@size, marks)
    and @newest <= @placed.size
    and @layers.size == layers_kept * pairs_size * @size
    and are_explained(@size, @singles, @placed[..@newest], marks, @margin)
    and singles_allow(@size, @protected, marks)
}

spec fn are_explained(
  size: Int,
  singles: [u64],
  placed: [Int],
  marks: Marks,
  margin: Margin,
) -> Bool {
  keep_own_margin(marks.list, 0, margin) and every bit in 0..64 * singles.size {
    if row.has(singles, bit) {
      t = channel_of(size, bit)
      can_reach(size, t) and (spares(marks.list, t) or any a in placed { margin.covers(a, t) })
    }
  }
}

spec fn WideMixer.layer(self, k: Int) -> [u64] {
  start = ring_start(k, @size)
  if 0 <= start <= start + pairs_size * @size <= @layers.size {
    @layers[start..start + pairs_size * @size]
  } else {
    []
  }
}

spec fn ring_start(k: Int, size: Int) -> Int { k % layers_kept * pairs_size * size }

spec fn WideMixer.is_newest(self, pairs: [u64]) -> Bool {
  every bit in 0..64 * pairs_size * @size { row.has(pairs, bit) == row.has(@layer(@newest), bit) }
}

// Whether it's `before` with one more layer.
spec fn WideMixer.follows(self, before: WideMixer) -> Bool {
  if before.newest < before.placed.size and @layers.size == layers_kept * pairs_size * @size {
    y = before.placed[before.newest]
    are_pairs_with(y, @size, before.singles, before.layer(before.newest), @layer(@newest))
      and can_reach(@size, y)
      and only_gain(@singles, before.singles, @size, y)
      and every k in @oldest..@newest { @layer(k) == before.layer(k) }
  }
}

spec fn RuledOut.fills(self, block: Block, at: Int) -> Bool {
  every i in 0..row.block_bits { row.has(block, i) == @has(64 * at + i) }
}

proof fn singles_are_protected(
  size: Int,
  singles: [u64],
  marks: Marks,
  origin: Int,
  start: Int,
  protected: Channels,
  margin: Margin,
  in_window: Margin,
) {
  require is_ruler(marks.list), golomb.keep_off(marks.list, origin, protected)
  require golomb.keep_margin(marks.list, origin, protected, margin)
  require in_window.steps == margin.steps,
    in_window.first_sum == margin.first_sum - 2 * (origin + start),
    in_window.last_sum == margin.last_sum - 2 * (origin + start)
  require every bit in 0..64 * singles.size {
    if row.has(singles, bit) {
      t = channel_of(size, bit)
      can_reach(size, t) and is_covered(protected, margin, origin + start + t)
    }
  }

  claim is_ruler(marks.lowered(start).list),
    are_explained(size, singles, [], marks.lowered(start), in_window)

  low = marks.lowered(start).list
  prove every bit in 0..64 * singles.size {
    if row.has(singles, bit) { spares(low, channel_of(size, bit)) }
  } by {
    covered_is_spared(marks.list, origin, protected, margin, start + channel_of(size, bit))
  }
}

proof fn rest_is_allowed(size: Int, singles: [u64], placed: [Int], marks: Marks, margin: Margin) {
  require fits_window(size, marks),
    are_explained(size, singles, placed, marks, margin),
    marks.has_each(placed)

  spec rest = marks.without_each(placed)
  claim fits_window(size, rest), singles_allow(size, singles, rest)

  left = marks.without_each(placed).list
  prove every bit in 0..64 * singles.size {
    if row.has(singles, bit) { spares(left, channel_of(size, bit)) }
  } by {
    t = channel_of(size, bit)
    if placed.first_where(a => margin.covers(a, t)) is some(owner) {
      golomb.covered_is_missed(marks.list, 0, margin, owner, t)
    }

    golomb.part_misses(left, marks.list, t)
  }
}

proof fn layer_is_built(before: WideMixer, after: WideMixer, marks: Marks) {
  require before.holds(marks), before.oldest <= before.newest < before.placed.size
  require after.has_frame_of(before), after.follows(before), after.newest == before.newest + 1
  require after.oldest == max(before.oldest, after.newest - layers_kept + 1)
  claim after.holds(marks)

  placed = before.placed[..before.newest]
  y = before.placed[before.newest]
  prove after.holds_singles(marks)
  if marks.has_each(placed + [y]) {
    rest_is_allowed(before.size, before.singles, placed, marks, before.margin)
    pairs_follow(
      before.size,
      before.singles,
      before.layer(before.newest),
      after.layer(after.newest),
      marks.without_each(placed),
      y,
    )
  }
}

proof fn wide_leaves_open(
  mixer: WideMixer,
  air: Air,
  channel: Int,
  pairs: [u64],
  rows: RuledOut,
  ruled_out: [Block],
) {
  require mixer.serves(air),
    mixer.oldest <= mixer.newest == mixer.placed.size,
    mixer.is_newest(pairs)
  require every x in 0..64 * mixer.size {
    rows.has(x) == is_ruled_out(mixer.size, mixer.singles, pairs, channel - mixer.start, x)
  }

  require every stretch in mixer.stretches {
    stretch.number < ruled_out.size and rows.fills(ruled_out[stretch.number], stretch.at)
  }

  claim air.is_left_open(ruled_out, mixer.placements() + [channel])

  if not air.marks.has_each(mixer.placements() + [channel]) { return }
  (marks, y) = (air.marks.lowered(mixer.start), channel - mixer.start)

  prove marks.has_each(mixer.placed) and marks.list.has(y) and not mixer.placed.has(y)
  rest = marks.without_each(mixer.placed)
  rest_is_allowed(mixer.size, mixer.singles, mixer.placed, marks, mixer.margin)
  none_is_ruled_out(mixer.size, mixer.singles, pairs, rest, y)
}
