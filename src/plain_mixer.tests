// The plain search's mixer, which shifts whole rows and keeps every layer. See mixer.stet.
import ./grid { Channels }
import ./margin { Margin }
import ./row

// The candidates lie in a window of `size` words, which is n bits, and channels are counted from
// its start. Only a taken channel t from -n up to 2n can matter there.
pub type Mixer {
  first_word: Size,
  pub readonly size: Size,
  taken: List<u64>,        // bit n + t
  mirrored: List<u64>,     // bit 2n - 1 - t
  halved: [List<u64>; 2],  // bit (n + t) / 2, in the row for t's parity
  placed: List<Int>,
  // Layer k covers the first k placed channels, so undoing a placement just drops a layer. Each is
  // a row with bit n + d for each difference, followed by a row with bit s for each sum.
  layers: List<u64>,
  top_layer: Size,
  ruled_out: List<u64>,
  protected: Channels,
  margin: Margin,
}

pub fn Mixer.new(first_word: Size, size: Size, protected: Channels, margin: Margin) -> Mixer {
  blank = List.filled(3 * size + 1, u64(0))
  var mixer = Mixer {
    first_word,
    size,
    taken: blank,
    mirrored: blank,
    halved: [blank, blank],
    placed: [],
    layers: List.filled(4 * size + 1, u64(0)),
    top_layer: 0,
    ruled_out: List.filled(size, u64(0)),
    protected,
    margin,
  }

  origin = 64 * first_word
  n = 64 * size
  row.each_channel(protected, origin - n, origin + 2 * n, channel => mixer.mark(channel - origin))
  row.set(edit mixer.layers, n)  // A difference of 0 has each placement rule out its own channel.
  mixer
}

// The channel has to be in the window, and neither protected nor ruled out by those before it.
pub fn Mixer.place(edit self, channel: Int) {
  // Many placements are undone at once, so a layer isn't built until the next one needs it.
  if @top_layer < @placed.size { @build_layer() }

  size = @size
  n = 64 * size
  y = channel - 64 * @first_word
  layer = @layers[4 * size * @top_layer..]
  differences = shifted(layer, n - y, size)
  sums = shifted(layer, 2 * n + y, size)
  doubles = shifted(@mirrored, 2 * n - 1 - 2 * y, size)
  midpoints = shifted(@halved[y & 1], (n - y) >> 1, size)
  edit ruled_out = @ruled_out[..size]
  for i in 0..size {
    ruled_out[i] = differences.word(i) | sums.word(i) | doubles.word(i) | midpoints.word(i)
  }

  @mark(y)
  @placed.push(y)
  if @margin.steps > 0 { @rule_out_near_misses(channel) }
  for sum in @margin.first_sum..@margin.last_sum + 1 { @rule_out_below_zero(channel, sum) }
}

// Solves a + b - c = t + miss for a newcomer in any one or two places, with y in another.
fn Mixer.rule_out_near_misses(edit self, y: Int) {
  earlier = @placed[..@placed.size - 1].map(each => 64 * @first_word + each)
  var taken = copy earlier
  row.each_channel(@protected, 0, grid.max_hertz, channel => taken.push(channel))
  for t in taken {
    for near in t - @margin.steps..=t + @margin.steps {
      for a in earlier {
        @rule_out(y + a - near)
        @rule_out(y - a + near)
        @rule_out(a - y + near)
      }

      @rule_out(2 * y - near)
      @rule_out(y + near, over: 2)
    }
  }
}

// If a + b - c is below zero and lands on t, then c = a + b + t - sum. This solves that for a
// newcomer in any one, two or three of those places, with y in another.
fn Mixer.rule_out_below_zero(edit self, y: Int, sum: Int) {
  placed = @placed.map(each => 64 * @first_word + each)
  var taken = copy placed
  row.each_channel(@protected, 0, grid.max_hertz, channel => taken.push(channel))
  for t in taken {
    for a in placed {
      @rule_out(y + a + t - sum)
      @rule_out(y - a - t + sum)
      @rule_out(a - y - t + sum)
    }

    @rule_out(y - t + sum, over: 2)
  }

  for c in placed { @rule_out(c - y + sum, over: 2) }
  @rule_out(y + sum, over: 3)
  if 2 * y == sum { @ruled_out.fill(u64.max_value()) }  // The newcomer is both c and t.
}

fn Mixer.rule_out(edit self, total: Int, over: Int = 1) {
  x = total / over - 64 * @first_word
  if total % over == 0 and 0 <= x < 64 * @size { row.set(edit @ruled_out, x) }
}

// Returns the channels from 64 * index on that the latest placement ruled out.
pub fn Mixer.rules_out(self, index: Size) -> u64 { @ruled_out[index - @first_word] }

// Takes back the latest placement.
pub fn Mixer.undo(edit self) {
  y = @placed.pop() else panic("nothing is placed")
  n = 64 * @size
  row.clear(edit @taken, n + y)
  row.clear(edit @mirrored, 2 * n - 1 - y)
  row.clear(edit @halved[y & 1], (n + y) >> 1)
  @top_layer = min(@top_layer, @placed.size)
}

fn Mixer.mark(edit self, t: Int) {
  n = 64 * @size
  row.set(edit @taken, n + t)
  row.set(edit @mirrored, 2 * n - 1 - t)
  row.set(edit @halved[t & 1], (n + t) >> 1)
}

// Adds the differences and sums that the latest placement makes with each taken channel.
fn Mixer.build_layer(edit self) {
  y = @placed[@top_layer]
  n = 64 * @size
  half = 2 * @size
  @top_layer += 1
  start = 2 * half * @top_layer
  @layers.grow_to(start + 2 * half + 1, 0)
  merge(
    @layers[start - 2 * half..start],
    edit @layers[start..start + 2 * half],
    half,
    above: shifted(@taken, y, half),
    below: shifted(@mirrored, n - 1 - y, half),
    sums: shifted(@taken, n - y, half),
  )
}

fn merge(
  before: [u64],
  edit after: [u64],
  half: Size,
  above: Shifted,
  below: Shifted,
  sums: Shifted,
) {
  for i in 0..half {
    after[i] = before[i] | above.word(i) | below.word(i)
    after[half + i] = before[half + i] | sums.word(i)
  }
}

type Shifted { words: [u64], by: row.BitCount }

fn shifted(bits: [u64], start: Int, size: Size) -> Shifted {
  first = start >> 6
  Shifted { words: bits[first..first + size + 1], by: start & 63 }
}

fn Shifted.word(self, i: Int) -> u64 { row.straddle(@words[i], @words[i + 1], @by) }
