// Works out which channels are lost to a group of transmitters that are on air together, each time
// that one more of them is placed.
//
// Call a channel taken if it's placed or protected. When y is placed, with a placed earlier and t
// taken earlier, nobody else can have y or:
//
//   y + (a - t) or y + (t - a)   the row of differences, shifted up by y
//   (a + t) - y                  the row of sums, shifted down by y
//   2y - t                       the row of taken channels, mirrored and shifted up by 2y
//   (y + t) / 2                  the taken channels of y's parity, halved and shifted up by y / 2
//
// That's every way to solve p + q = r + t for a newcomer, with y as one of the other three. So four
// shifts rule out all of those candidates at once.
//
// The candidates lie in a window of `size` words, which is n bits, and channels are counted from
// its start. Only a taken channel t from -n up to 2n can matter there. The rows are in two sets:
//
//   singles   taken         bit n + t
//             mirrored      bit 2n - 1 - t
//             halved        bit (n + t) / 2, in one row for each parity of t
//   pairs     differences   bit n + d
//             sums          bit s
//
// images.stet adds the false signals that are below zero, or that only just miss.
part images, proofs/mixer, proofs/layers, proofs/images

import ./golomb { Marks, is_part, is_ruler, keep_own_margin, lie_within, spares }
import ./grid { Channels }
import ./margin { Margin }
import ./row { Block, Shifted, block_size }
import ./validity

// Each set's size, in windows.
const singles_size = 10
const pairs_size = 4

// A size in words. The widest grid has fewer.
type Words = Int where 0 <= it < 1 << 40
pub type Offset = Int where -(1 << 48) < it < 1 << 48

// Calls `visit` with each bit of the singles that stands for a taken channel.
inline fn each_single(size: Words, t: Offset, visit: fn(Int)) {
  n = 64 * size
  visit(n + t)
  visit(5 * n - 1 - t)
  visit((6 + 2 * (t & 1)) * n + ((n + t) >> 1))
}

// The channel that a bit of the singles stands for.
spec fn channel_of(size: Int, bit: Int) -> Int {
  n = 64 * size
  if bit < 3 * n { return bit - n }
  if bit < 6 * n { return 5 * n - 1 - bit }
  if bit < 8 * n { 2 * (bit - 6 * n) - n } else { 2 * (bit - 8 * n) + 1 - n }
}

inline fn take_channel(edit singles: [u64], size: Words, t: Offset) {
  claim if -64 * size <= t < 128 * size { only_gain(singles, old singles, size, t) }

  each_single(size, t, bit => row.set(edit singles, bit))
}

inline fn free_channel(edit singles: [u64], size: Words, t: Offset) {
  claim every bit in 0..64 * singles.size {
    if row.has(singles, bit) { row.has(old singles, bit) and channel_of(size, bit) != t }
  }

  each_single(size, t, bit => row.clear(edit singles, bit))
}

fn protect_all(edit singles: [u64], size: Words, start: Int, protected: Channels) {
  claim every bit in 0..64 * singles.size {
    if row.has(singles, bit) {
      row.has(old singles, bit) or validity.is_among(protected, start + channel_of(size, bit))
    }
  }

  row.each_channel(protected, start - 64 * size, start + 128 * size, channel => {
    take_channel(edit singles, size, channel - start)
  })
}

// It has each placement rule out its own channel.
fn add_zero_difference(edit pairs: [u64], size: Words) { row.set(edit pairs, 64 * size) }

// The four shifted rows of the channels that a placement rules out.
type RuledOut { differences: Shifted, sums: Shifted, doubles: Shifted, midpoints: Shifted }

spec fn RuledOut.has(self, x: Int) -> Bool {
  @differences.has(x) or @sums.has(x) or @doubles.has(x) or @midpoints.has(x)
}

inline fn ruled_out_by(y: Offset, size: Words, singles: [u64], pairs: [u64]) -> RuledOut {
  claim every x in 0..64 * size { result.has(x) == is_ruled_out(size, singles, pairs, y, x) }

  n = 64 * size
  RuledOut {
    differences: row.shifted(pairs, n - y, size),
    sums: row.shifted(pairs, 2 * n + y, size),
    doubles: row.shifted(singles, 5 * n - 1 - 2 * y, size),
    midpoints: row.shifted(singles, (6 + 2 * (y & 1)) * n + ((n - y) >> 1), size),
  }
}

inline fn RuledOut.words<width>(self, at: Size) -> [u64; width] {
  claim every i in 0..64 * width { row.has(result, i) == @has(64 * at + i) }

  var words = [u64(0); width]
  @differences.add_to(edit words, at)
  @sums.add_to(edit words, at)
  @doubles.add_to(edit words, at)
  @midpoints.add_to(edit words, at)
  words
}

// Adds the differences and sums that y makes with each taken channel, `width` words at a time.
inline fn add_pairs<width>(
  y: Offset,
  size: Words,
  singles: [u64],
  before: [u64],
  edit after: [u64],
) {
  require before.size == pairs_size * size, after.size == before.size, 2 * size % width == 0
  claim are_pairs_with(y, size, singles, before, after)

  n = 64 * size
  half = 2 * size
  above = row.shifted(singles, y, half)
  below = row.shifted(singles, 4 * n - 1 - y, half)
  added = row.shifted(singles, n - y, half)
  var at: Size = 0
  while at + width <= half {
    invariant at % width == 0, at <= half
    invariant every i in 0..64 * at {
      row.has(after, i) == (row.has(before, i) or above.has(i) or below.has(i))
    }

    invariant every i in 0..64 * at {
      row.has(after, 2 * n + i) == (row.has(before, 2 * n + i) or added.has(i))
    }

    var differences = [u64(0); width], sums = [u64(0); width]
    for k in 0..width { differences[k] = before[at + k] }
    for k in 0..width { sums[k] = before[half + at + k] }
    above.add_to(edit differences, at)
    below.add_to(edit differences, at)
    added.add_to(edit sums, at)
    for k in 0..width { after[at + k] = differences[k] }
    for k in 0..width { after[half + at + k] = sums[k] }
    at += width
  }

  row.set(edit after, 2 * n + 2 * y)
}

// All the rows of a window that's small enough for its size to be part of the type.
pub type Rows<size> { singles: [u64; singles_size * size], pairs: [u64; pairs_size * size] }

// Whether these channels, which are still to be placed, are clear of each other and of all that the
// rows stand for. Then the rows rule none of them out, in whatever order they're placed.
pub spec fn Rows.allow<size>(self, rest: Marks) -> Bool {
  opaque
  fits_window(size, rest)
    and singles_allow(size, @singles, rest)
    and pairs_allow(size, @pairs, rest)
}

// Returns the rows with nothing placed or protected.
pub fn blank_rows<size>() -> Rows<size> {
  claim every rest: Marks {
    if fits_window(size, rest) { result.allow(rest) }
  }

  var rows = Rows<size> { singles: [0; singles_size * size], pairs: [0; pairs_size * size] }
  add_zero_difference(edit rows.pairs, size)
  rows
}

// Returns the rows with nothing placed, for the window that begins at channel `start`.
pub fn protected_rows<size>(start: Int, protected: Channels) -> Rows<size> {
  claim every rest: Marks {
    if fits_window(size, rest) and golomb.keep_off(rest.list, start, protected) {
      result.allow(rest)
    }
  }

  var rows = blank_rows<size>()
  protect_all(edit rows.singles, size, start, protected)
  rows
}

// Nothing may have been placed yet.
pub fn Rows.protect<size>(edit self, t: Int) {
  claim every rest: Marks {
    if (old self).allow(rest) and spares(rest.list, t) { @allow(rest) }
  }

  if -64 * size <= t < 128 * size { take_channel(edit @singles, size, t) }
}

// Returns the differences from 0 to 63 that there would be with y placed.
pub inline fn Rows.short_distances<size>(self, y: Int) -> u64 {
  require 0 <= y < 64 * size
  claim every rest: Marks {
    if @allow(rest) and rest.list.has(y) { are_unused(result, rest.list) }
  }

  var distances = [@pairs[size]]
  row.shifted(@singles, 64 * size + y, 1).add_to(edit distances, 0)
  row.shifted(@singles, 5 * 64 * size - 1 - y, 1).add_to(edit distances, 0)
  prove every rest: Marks {
    if @allow(rest) and rest.list.has(y) { are_unused(distances[0], rest.list) }
  } by {
    distances_are_unused(size, @singles, @pairs, rest, y, distances[0])
  }

  distances[0]
}

pub inline fn Rows.ruled_out<size>(self, y: Int) -> [u64; size] {
  require 0 <= y < 64 * size
  claim every rest: Marks {
    if @allow(rest) and rest.list.has(y) {
      every x in rest.list { x == y or not row.has(result, x) }
    }
  } by {
    none_is_ruled_out(size, @singles, @pairs, rest, y)
  }

  ruled_out_by(y, size, @singles, @pairs).words<size>(0)
}

// Becomes the rows that there are once y is placed.
pub inline fn Rows.follow<size>(edit self, before: Rows<size>, y: Int) {
  require 0 <= y < 64 * size
  claim every rest: Marks {
    if before.allow(rest) and rest.list.has(y) { @allow(rest.without(y)) }
  } by {
    pairs_follow(size, before.singles, before.pairs, @pairs, rest, y)
    singles_follow(size, before.singles, @singles, rest, y)
  }

  add_pairs<2 * size>(y, size, before.singles, before.pairs, edit @pairs)
  @singles.copy_from(before.singles)
  take_channel(edit @singles, size, y)
}

// A group's channels in some assignment. `first_words` says where each of the site's stretches
// begins, and `used` which of them the channels are in.
pub spec data Air { marks: Marks, first_words: List<Size>, used: List<Size> }

// One group's rows, as a search places its channels and takes them back.
pub trait Mixer {
  spec placements(self) -> List<Int>

  // Whether the rows will leave this assignment open, as long as only its own channels are placed.
  spec serves(self, air: Air) -> Bool

  // Works out what a placement would rule out, in each of the group's stretches. The channel has to
  // be in one of them, and neither protected nor ruled out already.
  rule_out(edit self, channel: Offset, edit ruled_out: [Block])
    claim @placements() == (old self).placements()
    claim every air: Air {
      if (old self).serves(air) {
        @serves(air) and air.is_left_open(ruled_out, @placements() + [channel])
      }
    }

  place(edit self, channel: Offset)
    claim @placements() == (old self).placements() + [channel]
    claim every air: Air {
      if (old self).serves(air) { @serves(air) }
    }

  undo(edit self)
    claim @placements() == (old self).placements()[..max((old self).placements().size - 1, 0)]
    claim every air: Air {
      if (old self).serves(air) { @serves(air) }
    }
}

// If what's placed is part of the assignment, none of the rest of it is ruled out.
pub spec fn Air.is_left_open(self, ruled_out: [Block], placed: [Int]) -> Bool {
  if @marks.has_each(placed) {
    every stretch in @used {
      stretch < @first_words.size and stretch < ruled_out.size and every x in @marks.list {
        placed.has(x) or not row.has(ruled_out[stretch], x - 64 * @first_words[stretch])
      }
    }
  }
}

pub const narrow_size = 2

// For a site whose candidates all fit in `narrow_size` words. Layer k covers the first k placed
// channels, and those up to `newest` have been built.
pub type NarrowMixer { placed: List<Offset>, layers: List<Rows<narrow_size>>, newest: Size }

pub fn NarrowMixer.new(origin: Int, protected: Channels) -> NarrowMixer {
  claim result.placements().is_empty()
  claim every air: Air {
    if air.is_narrow() and golomb.keep_off(air.marks.list, origin, protected) { result.serves(air) }
  }

  NarrowMixer { placed: [], layers: [protected_rows<narrow_size>(origin, protected)], newest: 0 }
}

pub NarrowMixer is Mixer {
  spec fn placements(self) -> List<Int> { @placed }

  spec fn serves(self, air: Air) -> Bool {
    air.is_narrow() and are_built(@layers, @newest, @placed, air.marks)
  }

  inline fn rule_out(edit self, channel: Offset, edit ruled_out: [Block]) {
    for i in @newest..@placed.size {
      invariant every air: Air {
        if (old self).serves(air) { are_built(@layers, i, @placed, air.marks) }
      }

      if i + 1 == @layers.size { @layers.push(@layers[i]) }
      @layers[i + 1].follow(@layers[i], @placed[i])
    }

    @newest = @placed.size
    words = @layers[@newest].ruled_out(channel)
    var block = [u64(0); block_size]
    for k in 0..block_size { block[k] = words[k % narrow_size] }
    prove every x in 0..64 * narrow_size { row.has(block, x) == row.has(words, x) }
    ruled_out[0] = block
  }

  inline fn place(edit self, channel: Offset) { @placed.push(channel) }

  inline fn undo(edit self) {
    _ = @placed.pop()
    @newest = min(@newest, @placed.size)
  }
}

// A search seldom backs up further than this in one group, and then the layers are built again.
const layers_kept = 6

// A block of the window, and which of the site's stretches it is.
pub data Stretch { number: Size, at: Words }

pub type WideMixer {
  start: Offset,
  size: Words,
  stretches: List<Stretch>,
  placed: List<Offset>,
  singles: List<u64>,
  // Layer k is the pairs of the first k placed channels, so undoing a placement just drops a layer.
  // Those from `oldest` to `newest` are kept in a ring, and the singles go with the newest.
  layers: List<u64>,
  oldest: Size,
  newest: Size,
  margin: Margin,        // For channels that are counted from `start`.
  protected: List<u64>,  // The taken row with nothing placed, if the margin is broad.
  strays: List<u64>,     // Scratch space, as wide as the window if there are images.
}

// Channels are counted from `origin`. `first_words` says where each of the site's stretches begins,
// and `used` which of them the group's candidates are in.
pub fn WideMixer.new(
  origin: Int,
  first_words: [Size],
  used: [Size],
  protected: Channels,
  margin: Margin,
) -> WideMixer {
  claim result.placements().is_empty()
  claim every air: Air {
    if air.first_words == first_words
        and air.lies_in(used)
        and golomb.keep_off(air.marks.list, origin, protected)
        and golomb.keep_margin(air.marks.list, origin, protected, margin) {
      result.serves(air)
    }
  }

  first_word = used.first().map(number => first_words[number]) else 0
  stretches = used.map(number => Stretch { number, at: first_words[number] - first_word })
  size = ((stretches.map(stretch => stretch.at).max() else 0) + block_size).round_up(block_size)

  var singles = List.filled(singles_size * size, u64(0))
  protect_covered(edit singles, size, origin + 64 * first_word, protected, margin)

  var mixer = WideMixer {
    start: 64 * first_word,
    size,
    stretches,
    placed: [],
    protected: if margin.is_broad() { singles[..3 * size] } else { [] },
    singles,
    layers: List.filled(layers_kept * pairs_size * size, u64(0)),
    oldest: 0,
    newest: 0,
    margin: margin.counted_from(origin + 64 * first_word),
    strays: List.filled(if margin.has_images() { size } else { 0 }, u64(0)),
  }

  prove every air: Air {
    if air.first_words == first_words
        and air.lies_in(used)
        and golomb.keep_off(air.marks.list, origin, protected)
        and golomb.keep_margin(air.marks.list, origin, protected, margin) {
      mixer.frames(air) and mixer.holds_singles(air.marks.lowered(mixer.start))
    }
  } by {
    singles_are_protected(
      size, mixer.singles, air.marks, origin, mixer.start, protected, margin, mixer.margin,
    )
  }

  mixer.drop_layers()
  mixer
}

pub WideMixer is Mixer {
  spec fn placements(self) -> List<Int> { @placed.map(y => y + @start) }

  spec fn serves(self, air: Air) -> Bool { @frames(air) and @holds(air.marks.lowered(@start)) }

  inline fn rule_out(edit self, channel: Offset, edit ruled_out: [Block]) {
    // Many placements are undone before anyone asks, so a layer isn't built until it's needed.
    if @newest < @oldest { @drop_layers() }
    while @newest < @placed.size {
      invariant every marks: Marks {
        if (old self).holds(marks) { @holds(marks) }
      }

      @build_layer()
      @take_stand_ins()
    }

    pairs = @layers[@layer_start(@newest)..]
    rows = ruled_out_by(channel - @start, @size, @singles, pairs)
    for at, stretch in @stretches {
      invariant every done in @stretches[..at] { done.number < ruled_out.size }
      invariant every done in @stretches[..at] {
        any same in @stretches {
          same.number == done.number and rows.fills(ruled_out[done.number], same.at)
        }
      }

      ruled_out[stretch.number] = rows.words<block_size>(stretch.at)
    }

    prove every air: Air {
      if @serves(air) { air.is_left_open(ruled_out, @placements() + [channel]) }
    } by {
      wide_leaves_open(self, air, channel, pairs, rows, ruled_out)
    }

    if @margin.has_images() {
      spec shifted = ruled_out
      find_strays(channel - @start, @margin, @placed, edit @strays)
      rule_out_strays(@strays, @stretches, edit ruled_out)
      prove every air: Air {
        if @serves(air) { air.is_left_open(ruled_out, @placements() + [channel]) }
      } by {
        strays_leave_open(self, air, channel, shifted, ruled_out)
      }
    }
  }

  inline fn place(edit self, channel: Offset) { @placed.push(channel - @start) }

  inline fn undo(edit self) {
    if @newest == @placed.size { @drop_layer() }
    _ = @placed.pop()
  }
}

inline fn WideMixer.layer_start(self, layer: Size) -> Size {
  layer % layers_kept * pairs_size * @size
}

inline fn WideMixer.build_layer(edit self) {
  proved require @oldest <= @newest
  claim @has_frame_of(old self), @newest == old @newest + 1, @oldest <= @newest
  claim every marks: Marks {
    if (old self).holds(marks) { @holds(marks) }
  } by {
    layer_is_built(old self, self, marks)
  }

  y = @placed[@newest]
  if not (0 <= y < 64 * @size) { panic("a placement is in the window") }
  length = pairs_size * @size
  (from, to) = (@layer_start(@newest), @layer_start(@newest + 1))
  if to == 0 {
    add_pairs<8>(y, @size, @singles, @layers[length..][from - length..from], edit @layers[..length])
  } else {
    add_pairs<8>(y, @size, @singles, @layers[from..to], edit @layers[to..to + length])
  }

  take_channel(edit @singles, @size, y)
  @newest += 1
  @oldest = max(@oldest, @newest - layers_kept + 1)
  prove @follows(old self)
}

inline fn WideMixer.drop_layer(edit self) {
  claim @has_frame_of(old self), @newest == old @newest - 1, @oldest == old @oldest
  claim @layers == old @layers
  claim every marks: Marks {
    if (old self).holds_singles(marks) { @holds_singles(marks) }
  }

  @newest -= 1
  (y, others) = (@placed[@newest], @placed[..@newest])
  Margin { steps, first_sum, last_sum } = @margin
  free_uncovered(edit @singles, @size, y - steps, y + steps, @margin, others, @protected)
  free_uncovered(edit @singles, @size, first_sum - y, last_sum - y, @margin, others, @protected)
}

fn WideMixer.drop_layers(edit self) {
  claim @has_frame_of(old self), @newest == 0, @oldest == 0
  claim every marks: Marks {
    if (old self).holds_singles(marks) { @holds(marks) }
  }

  while @newest > 0 { @drop_layer() }
  @oldest = 0
  @layers[..pairs_size * @size].fill(0)
  add_zero_difference(edit @layers, @size)
}
