// The evenly spaced channels of a site. Files give frequencies, and the rest of the program numbers
// channels from 0. That changes no answer, as a + b - c moves along with a, b and c.
//
// The numbers go on below the grid, and below 0 Hz. A channel's image is the number for minus its
// frequency, and a false signal that comes out there lands on the channel.

// Radio ends at 3,000 GHz.
pub const max_hertz = 3_000_000_000_000

pub type Hertz = Int where 0 <= it <= max_hertz
pub type Channel = Int where 0 <= it <= max_hertz
pub type ImageSum = Int where -(1 << 48) < it <= 0
type Kilohertz = Decimal(3)

pub type Grid { pub readonly first: Hertz, last: Hertz, pub readonly step: Hertz } where step > 0

// Reads a number of kHz, such as 5900 or 6002.5.
pub fn parse_frequency(text: Str) -> Hertz? { Hertz.of((try Kilohertz.read(text)).units) }

// Returns none unless a whole number of steps leads up from the first frequency to the last.
pub fn Grid.of(first: Hertz, last: Hertz, step: Hertz) -> Grid? {
  if step == 0 or last < first or (last - first) % step != 0 { return none }
  Grid { first, last, step }
}

// Returns none for a frequency that's outside the grid, or between two of its channels.
pub fn Grid.channel_at(self, frequency: Hertz) -> Channel? {
  claim if result is some(channel) { @first + channel * @step == frequency <= @last }

  if not (@first <= frequency <= @last) or (frequency - @first) % @step != 0 { return none }
  (frequency - @first) / @step
}

// Returns the channel that a + b - c lands on. One that's outside the grid is neither used nor
// protected, and may be negative.
pub fn Grid.landing(self, a: Channel, b: Channel, c: Channel) -> Int? {
  hertz = @frequency(a + b - c)
  if hertz >= 0 { return a + b - c }
  if (-hertz - @first) % @step != 0 { return none }
  (-hertz - @first) / @step
}

// Returns what any channel and its image add up to, or none if images fall between the steps.
pub fn Grid.image_sum(self) -> ImageSum? {
  if 2 * @first % @step != 0 { return none }
  -(2 * @first / @step)
}

// Whether a false signal can be below zero, if its channels are all from `low` to `high`.
pub fn Grid.is_over_an_octave(self, low: Channel, high: Channel) -> Bool {
  @frequency(high) > 2 * @frequency(low)
}

pub fn Grid.frequency(self, channel: Int) -> Int { @first + channel * @step }

// Returns the channel's frequency in kHz.
pub fn Grid.label(self, channel: Channel) -> Text {
  claim spells(result, @first + channel * @step)

  hertz = @frequency(channel)
  (whole, rest) = (hertz / 1000, hertz % 1000)
  if rest == 0 { return "{whole}" }
  if rest % 100 == 0 { return "{whole}.{rest / 100}" }
  if rest % 10 == 0 { return "{whole}.{(rest / 10).zero_pad(2)}" }
  "{whole}.{rest.zero_pad(3)}"
}

// Whether a text, read as a decimal number of kHz, is exactly this frequency.
pub spec fn spells(text: [u8], hertz: Int) -> Bool {
  (before, after) = text.cut('.')
  whole = parsed_int(before) else return false
  digits = after else return 1000 * whole == hertz
  fraction = parsed_int(digits) else return false
  1 <= digits.size <= 3 and 1000 * whole + [100, 10, 1][digits.size - 1] * fraction == hertz
}

// The channels from first to last, including both.
pub data Run { first: Channel, last: Channel } where first <= last

// The runs may overlap, and be in any order.
pub data Channels { runs: List<Run> = [] }

pub fn Channels.has(self, channel: Int) -> Bool {
  @runs.any(run => run.first <= channel <= run.last)
}
