part of mixer

spec fn are_image_pairs(
  y: Int,
  image: Int,
  size: Int,
  placed: [Int],
  before: [u64],
  after: [u64],
) -> Bool {
  every bit in 0..64 * after.size {
    if row.has(after, bit) {
      row.has(before, bit) or is_image_pair(y, image, size, placed, bit)
    }
  }
}

spec fn is_image_pair(y: Int, image: Int, size: Int, placed: [Int], bit: Int) -> Bool {
  n = 64 * size
  if bit < 2 * n {
    bit == n + y - image or bit == n + image - y
  } else {
    placed.has(bit - 2 * n - image)
  }
}

// Whether it's `before` with no more than the image of the newest layer's channel.
spec fn WideMixer.has_image_after(self, before: WideMixer, image_sum: Int) -> Bool {
  1 <= @newest <= @placed.size
    and if @layers.size == layers_kept * pairs_size * @size {
      y = @placed[@newest - 1]
      are_image_pairs(
        y,
        image_sum - y,
        @size,
        @placed[..@newest],
        before.layer(@newest),
        @layer(@newest),
      )
        and only_gain(@singles, before.singles, @size, image_sum - y)
        and every k in max(@oldest, @newest - layers_kept + 1)..@newest {
          @layer(k) == before.layer(k)
        }
    }
}

proof fn image_is_taken(before: WideMixer, after: WideMixer, marks: Marks, image_sum: Int) {
  require before.holds(marks), before.image_sum == image_sum
  require after.has_frame_of(before), after.has_image_after(before, image_sum)
  require after.newest == before.newest, after.oldest == before.oldest
  claim after.holds(marks)

  placed = before.placed[..before.newest]
  y = before.placed[before.newest - 1]
  if marks.has_each(placed) and before.oldest <= before.newest {
    image_pairs_are_allowed(
      before.size,
      before.layer(before.newest),
      after.layer(after.newest),
      marks,
      placed,
      y,
      image_sum,
    )
  }
}

proof fn image_pairs_are_allowed(
  size: Int,
  before: [u64],
  after: [u64],
  marks: Marks,
  placed: [Int],
  y: Int,
  image_sum: Int,
) {
  require fits_window(size, marks), miss_own_images(marks.list, image_sum)
  require marks.has_each(placed),
    placed.has(y),
    pairs_allow(size, before, marks.without_each(placed))
  require are_image_pairs(y, image_sum - y, size, placed, before, after)
  claim pairs_allow(size, after, marks.without_each(placed))

  rest = marks.without_each(placed)
  prove every a in rest.list {
    every b in rest.list { a == b or not is_paired(size, after, a, b) }
  } by {
    golomb.image_is_missed(marks.list, image_sum, y, a, b, y)
    golomb.image_is_missed(marks.list, image_sum, y, b, a, y)
    c = a + b + y - image_sum
    if placed.has(c) { golomb.image_is_missed(marks.list, image_sum, a, b, c, y) }
  }
}

// Whether x would complete one of the faults that `find_strays` looks for.
spec fn is_stray(x: Int, y: Int, image_sum: Int, placed: [Int]) -> Bool {
  image = image_sum - y
  placed.has(x + y - image)
    or placed.has(2 * x - image)
    or 2 * x - y == image
    or 2 * y - x == image
    or 2 * x - y == image_sum - x
    or 2 * y - x == image_sum - x
}

spec fn only_add(ruled_out: [Block], before: [Block], strays: [u64], stretches: [Stretch]) -> Bool {
  ruled_out.size == before.size and every number, block in ruled_out {
    every i in 0..row.block_bits {
      if row.has(block, i) and not row.has(before[number], i) {
        any stretch in stretches {
          stretch.number == number and row.has(strays, 64 * stretch.at + i)
        }
      }
    }
  }
}

proof fn strays_leave_open(
  mixer: WideMixer,
  air: Air,
  channel: Int,
  image_sum: Int,
  before: [Block],
  ruled_out: [Block],
) {
  require mixer.serves(air), mixer.image_sum == image_sum
  require air.is_left_open(before, mixer.placements() + [channel])
  require only_add(ruled_out, before, mixer.strays, mixer.stretches)
  require every x in 0..64 * mixer.strays.size {
    if row.has(mixer.strays, x) { is_stray(x, channel - mixer.start, image_sum, mixer.placed) }
  }

  claim air.is_left_open(ruled_out, mixer.placements() + [channel])

  if not air.marks.has_each(mixer.placements() + [channel]) { return }

  // With the placement, a stray would put a signal on the image of one of the assignment's
  // channels.
  prove every x in air.marks.list {
    (mixer.placements() + [channel]).has(x) or not row.has(mixer.strays, x - mixer.start)
  }
}
