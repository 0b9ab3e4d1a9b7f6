// False signals that are below zero, or that only just miss. A signal mustn't come out anywhere
// that a taken channel's margin covers (see margin.stet), so the rows have each of those stand-ins
// as one more taken channel. Write t' for one that's at or near the image of t.
//
// The four shifts then do most of the work. They only know the stand-ins from before y was placed,
// but a - (y + 1) is the same as (a - 1) - y, and a - y' is the same as y - a'. That leaves these
// strays, which are ruled out one at a time:
//
//   a + y' - y      where x + y - a lands on y
//   (a + y') / 2    where 2x - a lands on y, and a may be y itself
//   2y - y'         where 2y - x lands on y
//   (2y + y') / 3   where 2x - y lands on x
part of mixer

// Calls `visit` with all that the margins of first..=last cover, as far as a signal can reach.
inline fn each_covered(
  margin: Margin,
  size: Words,
  first: Offset,
  last: Offset,
  visit: fn(Offset),
) {
  (low, end) = (-64 * size, 128 * size)
  for t in max(first - margin.steps, low)..min(last + margin.steps + 1, end) { visit(t) }

  // With no sums, the next range could still have some in it, as it's widened by `last - first`.
  if not margin.has_images() { return }
  for t in max(margin.first_sum - last, low)..min(margin.last_sum - first + 1, end) { visit(t) }
}

fn protect_covered(
  edit singles: [u64],
  size: Words,
  start: Int,
  protected: Channels,
  margin: Margin,
) {
  claim every bit in 0..64 * singles.size {
    if row.has(singles, bit) {
      t = channel_of(size, bit)
      row.has(old singles, bit) or (can_reach(size, t) and is_covered(protected, margin, start + t))
    }
  }

  in_window = margin.counted_from(start)
  for run in protected.runs {
    each_covered(in_window, size, run.first - start, run.last - start, t => {
      take_channel(edit singles, size, t)
    })
  }
}

// Frees first..=last, apart from any that a protected channel or a placed one still covers.
inline fn free_uncovered(
  edit singles: [u64],
  size: Words,
  first: Offset,
  last: Offset,
  margin: Margin,
  placed: [Offset],
  protected: [u64],
) {
  claim only_lose(singles, old singles)
  claim are_still_covered(singles, size, first, last + 1, margin, placed, protected)

  for t in max(first, -64 * size)..min(last + 1, 128 * size) {
    if margin.is_broad() {
      if row.is_set(protected, 64 * size + t) or placed.any(a => margin.is_too_near(a, t)) {
        continue
      }
    }

    free_channel(edit singles, size, t)
  }
}

// Takes the stand-ins for the newest layer's channel.
inline fn WideMixer.take_stand_ins(edit self) {
  claim @has_frame_of(old self), @newest == old @newest, @oldest == old @oldest
  claim every marks: Marks {
    if (old self).holds(marks) { @holds(marks) }
  }

  (margin, y) = (@margin, @placed[@newest - 1])
  each_covered(margin, @size, y, y, t => {
    if t != y { @take_stand_in(y, t) }
  })
}

inline fn WideMixer.take_stand_in(edit self, y: Offset, t: Offset) {
  proved require @placed.get(@newest - 1) == y, @margin.covers(y, t), can_reach(@size, t)
  claim @has_frame_of(old self), @newest == old @newest, @oldest == old @oldest
  claim every marks: Marks {
    if (old self).holds(marks) { @holds(marks) }
  } by {
    stand_in_is_taken(old self, self, marks, t)
  }

  take_channel(edit @singles, @size, t)
  start = @layer_start(@newest)
  edit pairs = @layers[start..start + pairs_size * @size]
  add_stand_in_pairs(y, t, @size, @placed[..@newest], edit pairs)
}

// Adds the pairs that y's own stand-in makes, and that `add_pairs` hasn't. y is among those placed.
inline fn add_stand_in_pairs(
  y: Offset,
  t: Offset,
  size: Words,
  placed: [Offset],
  edit pairs: [u64],
) {
  claim are_stand_in_pairs(y, t, size, placed, old pairs, pairs)

  n = 64 * size
  if -n < y - t < n {
    row.set(edit pairs, n + y - t)
    row.set(edit pairs, n + t - y)
  }

  for a in placed {
    if 0 <= a + t < 2 * n { row.set(edit pairs, 2 * n + a + t) }
  }
}

inline fn find_strays(y: Offset, margin: Margin, placed: [Offset], edit strays: [u64]) {
  claim are_strays(strays, y, margin, placed)

  // If y is in the margin of its own image, as 0 Hz is, 2y - x is too near x, whatever x is.
  strays.fill(if margin.first_sum <= 2 * y <= margin.last_sum { u64.max_value() } else { 0 })

  // Any other image's strays are outside the window.
  n = 64 * strays.size
  for image in max(margin.first_sum - y, -2 * n)..min(margin.last_sum - y + 1, 3 * n) {
    invariant are_strays(strays, y, margin, placed)

    for a in placed {
      if a + image < 0 { continue }
      add_stray(edit strays, a + image - y)
      if (a + image) % 2 == 0 { add_stray(edit strays, (a + image) / 2) }
    }

    if (y + image) % 2 == 0 { add_stray(edit strays, (y + image) / 2) }
    add_stray(edit strays, 2 * y - image)
    if (2 * y + image) % 3 == 0 { add_stray(edit strays, (2 * y + image) / 3) }
  }
}

inline fn add_stray(edit strays: [u64], x: Int) {
  claim every i in 0..64 * strays.size { row.has(strays, i) == (row.has(old strays, i) or i == x) }

  if 0 <= x < 64 * strays.size { row.set(edit strays, x) }
}

inline fn rule_out_strays(strays: [u64], stretches: [Stretch], edit ruled_out: [Block]) {
  claim only_add(ruled_out, old ruled_out, strays, stretches)

  for stretch in stretches {
    row.add_block(edit ruled_out[stretch.number], strays, stretch.at)
  }
}
