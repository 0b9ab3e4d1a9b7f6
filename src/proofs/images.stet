part of mixer

// Whether it's near enough to the window for the singles to have it.
spec fn can_reach(size: Int, t: Int) -> Bool { -64 * size <= t < 128 * size }

// Whether a signal is within the margin of any of these channels.
spec fn is_covered(channels: Channels, margin: Margin, signal: Int) -> Bool {
  channels.reach_into(signal - margin.steps, signal + margin.steps)
    or (margin.has_images()
      and channels.reach_into(margin.first_sum - signal, margin.last_sum - signal))
}

proof fn covered_is_spared(marks: [Int], origin: Int, protected: Channels, margin: Margin, t: Int) {
  require golomb.keep_off(marks, origin, protected),
    golomb.keep_margin(marks, origin, protected, margin)
  require is_covered(protected, margin, origin + t)
  claim spares(marks, t)

  // The lowest channel of a run that covers it is one of these.
  prove every run in protected.runs {
    near = max(run.first, origin + t - margin.steps)
    image = max(run.first, margin.first_sum - origin - t)
    spares(marks, t)
      or ((near > run.last or not margin.covers(near, origin + t))
        and (image > run.last or not margin.covers(image, origin + t)))
  }
}

spec fn only_lose(singles: [u64], before: [u64]) -> Bool {
  every bit in 0..64 * singles.size {
    if row.has(singles, bit) { row.has(before, bit) }
  }
}

// Whether the singles only have those of first..end that something else accounts for.
spec fn are_still_covered(
  singles: [u64],
  size: Int,
  first: Int,
  end: Int,
  margin: Margin,
  placed: [Int],
  protected: [u64],
) -> Bool {
  every bit in 0..64 * singles.size {
    t = channel_of(size, bit)
    if row.has(singles, bit) and can_reach(size, t) and first <= t < end {
      row.has(protected, 64 * size + t) or any a in placed { margin.covers(a, t) }
    }
  }
}

spec fn are_stand_in_pairs(
  y: Int,
  t: Int,
  size: Int,
  placed: [Int],
  before: [u64],
  after: [u64],
) -> Bool {
  every bit in 0..64 * after.size {
    if row.has(after, bit) {
      row.has(before, bit) or is_stand_in_pair(y, t, size, placed, bit)
    }
  }
}

spec fn is_stand_in_pair(y: Int, t: Int, size: Int, placed: [Int], bit: Int) -> Bool {
  n = 64 * size
  if bit < 2 * n { bit == n + y - t or bit == n + t - y } else { placed.has(bit - 2 * n - t) }
}

// Whether it's `before` with no more than this stand-in for the newest layer's channel.
spec fn WideMixer.has_stand_in_after(self, before: WideMixer, t: Int) -> Bool {
  1 <= @newest <= @placed.size
    and can_reach(@size, t)
    and @margin.covers(@placed[@newest - 1], t)
    and if @layers.size == layers_kept * pairs_size * @size {
      y = @placed[@newest - 1]
      are_stand_in_pairs(y, t, @size, @placed[..@newest], before.layer(@newest), @layer(@newest))
        and only_gain(@singles, before.singles, @size, t)
        and every k in max(@oldest, @newest - layers_kept + 1)..@newest {
          @layer(k) == before.layer(k)
        }
    }
}

proof fn stand_in_is_taken(before: WideMixer, after: WideMixer, marks: Marks, t: Int) {
  require before.holds(marks), after.has_frame_of(before), after.has_stand_in_after(before, t)
  require after.newest == before.newest, after.oldest == before.oldest
  claim after.holds(marks)

  placed = before.placed[..before.newest]
  y = before.placed[before.newest - 1]
  if marks.has_each(placed) and before.oldest <= before.newest {
    stand_in_pairs_are_allowed(
      before.size,
      before.layer(before.newest),
      after.layer(after.newest),
      marks,
      placed,
      before.margin,
      y,
      t,
    )
  }
}

proof fn stand_in_pairs_are_allowed(
  size: Int,
  before: [u64],
  after: [u64],
  marks: Marks,
  placed: [Int],
  margin: Margin,
  y: Int,
  t: Int,
) {
  require fits_window(size, marks), keep_own_margin(marks.list, 0, margin), margin.covers(y, t)
  require marks.has_each(placed),
    placed.has(y),
    pairs_allow(size, before, marks.without_each(placed))
  require are_stand_in_pairs(y, t, size, placed, before, after)
  claim pairs_allow(size, after, marks.without_each(placed))

  rest = marks.without_each(placed)
  prove every a in rest.list {
    every b in rest.list { a == b or not is_paired(size, after, a, b) }
  } by {
    golomb.mark_is_missed(marks.list, margin, y, a, b, y)
    golomb.mark_is_missed(marks.list, margin, y, b, a, y)
    c = a + b - t
    if placed.has(c) { golomb.mark_is_missed(marks.list, margin, a, b, c, y) }
  }
}

spec fn are_strays(strays: [u64], y: Int, margin: Margin, placed: [Int]) -> Bool {
  every x in 0..64 * strays.size {
    if row.has(strays, x) { is_stray(x, y, margin, placed) }
  }
}

// Whether x would complete one of the faults that `find_strays` looks for.
spec fn is_stray(x: Int, y: Int, margin: Margin, placed: [Int]) -> Bool {
  (any a in placed { margin.covers(y, x + y - a) or margin.covers(y, 2 * x - a) })
    or margin.covers(y, 2 * x - y)
    or margin.covers(y, 2 * y - x)
    or margin.covers(x, 2 * x - y)
    or margin.covers(x, 2 * y - x)
}

spec fn only_add(ruled_out: [Block], before: [Block], strays: [u64], stretches: [Stretch]) -> Bool {
  ruled_out.size == before.size and every number, block in ruled_out {
    every i in 0..row.block_bits {
      if row.has(block, i) and not row.has(before[number], i) {
        any stretch in stretches {
          stretch.number == number and row.has(strays, 64 * stretch.at + i)
        }
      }
    }
  }
}

proof fn strays_leave_open(
  mixer: WideMixer,
  air: Air,
  channel: Int,
  before: [Block],
  ruled_out: [Block],
) {
  require mixer.serves(air)
  require air.is_left_open(before, mixer.placements() + [channel])
  require only_add(ruled_out, before, mixer.strays, mixer.stretches)
  require are_strays(mixer.strays, channel - mixer.start, mixer.margin, mixer.placed)
  claim air.is_left_open(ruled_out, mixer.placements() + [channel])

  if not air.marks.has_each(mixer.placements() + [channel]) { return }

  // With the placement, a stray would put a signal on the image of one of the assignment's
  // channels.
  prove every x in air.marks.list {
    (mixer.placements() + [channel]).has(x) or not row.has(mixer.strays, x - mixer.start)
  }
}
