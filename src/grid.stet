// The evenly spaced channels of a site. Files give frequencies, and the rest of the program numbers
// channels from 0. That changes no answer, as a + b - c moves along with a, b and c.
//
// The numbers go on below the grid, and below 0 Hz. A channel's image is the number for minus its
// frequency, and a false signal that comes out there lands on the channel.

// Radio ends at 3,000 GHz.
pub const max_hertz = 3_000_000_000_000

pub type Hertz = Int where 0 <= it <= max_hertz
pub type Channel = Int where 0 <= it <= max_hertz
pub type Steps = Int where 0 <= it <= max_hertz
type Kilohertz = Decimal(3)

pub type Grid { pub readonly first: Hertz, last: Hertz, pub readonly step: Hertz } where step > 0

// Reads a number of kHz, such as 5900 or 6002.5.
pub fn parse_frequency(text: Str) -> Hertz? { Hertz.of((try Kilohertz.read(text)).units) }

// Returns none unless a whole number of steps leads up from the first frequency to the last.
pub fn Grid.of(first: Hertz, last: Hertz, step: Hertz) -> Grid? {
  if step == 0 or last < first or (last - first) % step != 0 { return none }
  Grid { first, last, step }
}

// Returns none for a frequency that's outside the grid, or between two of its channels.
pub fn Grid.channel_at(self, frequency: Hertz) -> Channel? {
  claim if result is some(channel) { @first + channel * @step == frequency <= @last }

  if not (@first <= frequency <= @last) or (frequency - @first) % @step != 0 { return none }
  (frequency - @first) / @step
}

// Returns the most steps apart that two channels can be, and still be too near to keep a distance.
// A channel is always too near to itself.
pub fn Grid.steps_within(self, distance: Hertz) -> Steps {
  claim result * @step < max(distance, 1) <= (result + 1) * @step

  if distance == 0 { 0 } else { (distance - 1) / @step }
}

pub fn Grid.is_below_zero(self, signal: Int) -> Bool {
  claim result == (@first + signal * @step < 0)

  signal < @zero()
}

// Returns the lowest number that isn't below 0 Hz.
pub fn Grid.zero(self) -> Int { -(@first / @step) }

pub fn Grid.hertz(self, channel: Int) -> Int { @first + channel * @step }

// Returns how many hertz a run's ends are apart.
pub fn Grid.width(self, run: Run) -> Int { (run.last - run.first) * @step }

// Returns whichever of these channels is nearest to a frequency, or the lower on a tie.
pub fn Grid.nearest(self, channels: Channels, hertz: Int) -> Channel? {
  // A frequency that's halfway between two steps is rounded down.
  ideal = (2 * (hertz - @first) - @step).ceil_div(2 * @step)
  if channels.has(ideal) { return ideal }
  channels.runs
    .map(run => Channel(ideal.clamp(run.first, run.last)))
    .min_by(channel => ((@hertz(channel) - hertz).abs(), channel))
}

// Returns the channel's frequency in kHz.
pub fn Grid.label(self, channel: Channel) -> Text {
  claim spells(result, @first + channel * @step)

  kilohertz(@hertz(channel))
}

// Writes a frequency or a distance in kHz.
pub fn kilohertz(hertz: Int) -> Text {
  require hertz >= 0
  claim spells(result, hertz)

  (whole, rest) = (hertz / 1000, hertz % 1000)
  if rest == 0 { return "{whole}" }
  if rest % 100 == 0 { return "{whole}.{rest / 100}" }
  if rest % 10 == 0 { return "{whole}.{(rest / 10).zero_pad(2)}" }
  "{whole}.{rest.zero_pad(3)}"
}

// Whether a text, read as a decimal number of kHz, is exactly this frequency.
pub spec fn spells(text: [u8], hertz: Int) -> Bool {
  (before, after) = text.cut('.')
  whole = parsed_int(before) else return false
  digits = after else return 1000 * whole == hertz
  fraction = parsed_int(digits) else return false
  1 <= digits.size <= 3 and 1000 * whole + [100, 10, 1][digits.size - 1] * fraction == hertz
}

// The channels from first to last, including both.
pub data Run { first: Channel, last: Channel } where first <= last

// Returns how many channels it has.
pub fn Run.size(self) -> Int { @last - @first + 1 }

pub fn Run.includes(self, other: Run) -> Bool { @first <= other.first and other.last <= @last }

// Adds as many channels as there can be within this many steps of either end.
pub fn Run.widened(self, steps: Steps) -> Run {
  Run { first: max(@first - steps, 0), last: min(@last + steps, max_hertz) }
}

// Returns the shortest run that has both.
pub fn Run.spanning(self, other: Run) -> Run {
  Run { first: min(@first, other.first), last: max(@last, other.last) }
}

// The runs may overlap, and be in any order.
pub data Channels { runs: List<Run> = [] }

pub fn Channels.has(self, channel: Int) -> Bool {
  @runs.any(run => run.first <= channel <= run.last)
}

// Whether any of them is in first..=last, which mustn't be empty.
pub fn Channels.has_any(self, first: Int, last: Int) -> Bool {
  claim result == @reach_into(first, last)

  @runs.any(run => run.first <= last and first <= run.last)
}

pub spec fn Channels.reach_into(self, first: Int, last: Int) -> Bool {
  any run in @runs { run.first <= last and first <= run.last }
}
