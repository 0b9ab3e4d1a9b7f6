// False signals below zero. Write t' for the image of t (see grid.stet). A signal mustn't come out
// on the image of a taken channel, so the rows have each image as one more taken channel.
//
// The four shifts then do most of the work. They only know the images from before y was placed, but
// a - y' is the same as y - a'. That leaves these strays, which are ruled out one at a time:
//
//   a + y' - y      where x + y - a lands on y
//   (a + y') / 2    where 2x - a lands on y, and a may be y itself
//   2y - y'         where 2y - x lands on y
//   (2y + y') / 3   where 2x - y lands on x
part of mixer

// The image of a channel t is at `first_image - t` in the window.
fn protect_images(edit singles: [u64], size: Words, first_image: Int, protected: Channels) {
  claim every bit in 0..64 * singles.size {
    if row.has(singles, bit) {
      row.has(old singles, bit) or validity.is_among(protected, first_image - channel_of(size, bit))
    }
  }

  row.each_channel(
    protected,
    first_image - 128 * size + 1,
    first_image + 64 * size + 1,
    channel => { take_channel(edit singles, size, first_image - channel) },
  )
}

// Takes the image of the newest layer's channel, if a signal can reach it.
inline fn WideMixer.take_image(edit self, image_sum: ImageSum) {
  proved require @image_sum == image_sum
  claim @has_frame_of(old self), @newest == old @newest, @oldest == old @oldest
  claim every marks: Marks {
    if (old self).holds(marks) { @holds(marks) }
  } by {
    image_is_taken(old self, self, marks, image_sum)
  }

  y = @placed[@newest - 1]
  if not (0 <= y < 64 * @size) { panic("a placement is in the window") }
  image = image_sum - y
  if image >= -64 * @size {
    take_channel(edit @singles, @size, image)
    start = @layer_start(@newest)
    add_image_pairs(
      y,
      image,
      @size,
      @placed[..@newest],
      edit @layers[start..start + pairs_size * @size],
    )
  }
}

// Adds the pairs that y's own image makes, and that `add_pairs` hasn't. y is among those placed.
inline fn add_image_pairs(
  y: Offset,
  image: Offset,
  size: Words,
  placed: [Offset],
  edit pairs: [u64],
) {
  claim if image <= 0 <= y { are_image_pairs(y, image, size, placed, old pairs, pairs) }

  n = 64 * size
  if y - image < n {
    row.set(edit pairs, n + y - image)
    row.set(edit pairs, n + image - y)
  }

  for a in placed {
    if a + image >= 0 { row.set(edit pairs, 2 * n + a + image) }
  }
}

inline fn find_strays(y: Offset, image_sum: ImageSum, placed: [Offset], edit strays: [u64]) {
  claim every x in 0..64 * strays.size {
    if row.has(strays, x) { is_stray(x, y, image_sum, placed) }
  }

  image = image_sum - y

  // Only 0 Hz is its own image, and then 2y - x lands on x, whatever x is.
  strays.fill(if image == y { u64.max_value() } else { 0 })
  for a in placed {
    invariant every x in 0..64 * strays.size {
      if row.has(strays, x) { is_stray(x, y, image_sum, placed) }
    }

    if a + image < 0 { continue }
    add_stray(edit strays, a + image - y)
    if (a + image) % 2 == 0 { add_stray(edit strays, (a + image) / 2) }
  }

  if image_sum == 0 { add_stray(edit strays, 0) }
  add_stray(edit strays, 2 * y - image)
  if (2 * y + image) % 3 == 0 { add_stray(edit strays, (2 * y + image) / 3) }
}

inline fn add_stray(edit strays: [u64], x: Int) {
  claim every i in 0..64 * strays.size { row.has(strays, i) == (row.has(old strays, i) or i == x) }

  if 0 <= x < 64 * strays.size { row.set(edit strays, x) }
}

inline fn rule_out_strays(strays: [u64], stretches: [Stretch], edit ruled_out: [Block]) {
  claim only_add(ruled_out, old ruled_out, strays, stretches)

  for stretch in stretches {
    row.add_block(edit ruled_out[stretch.number], strays, stretch.at)
  }
}
