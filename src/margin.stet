// A site's margin, in channels' numbers: where a + b - c mustn't come out, for each channel that's
// used or protected. That's on or near the channel, and on or near its image (see grid.stet).
import ./grid { Grid, Hertz, Steps }

type Sum = Int where -(1 << 48) < it < 1 << 48

// A signal is too near a channel if they're within `steps` of each other. It's too near the image
// if they add up to anything from `first_sum` to `last_sum`. Images may fall between the steps, so
// there may be no such sum.
pub data Margin { steps: Steps, first_sum: Sum = 0, last_sum: Sum = -1 }

pub fn Margin.of(grid: Grid, distance: Hertz) -> Margin {
  claim result.steps == grid.steps_within(distance)
  claim (result.first_sum - 1) * grid.step
    <= -2 * grid.first - max(distance, 1)
    < result.first_sum * grid.step
  claim result.last_sum * grid.step
    < -2 * grid.first + max(distance, 1)
    <= (result.last_sum + 1) * grid.step

  most = max(distance - 1, 0)
  Margin {
    steps: grid.steps_within(distance),
    first_sum: (-2 * grid.first - most).ceil_div(grid.step),
    last_sum: (-2 * grid.first + most).floor_div(grid.step),
  }
}

pub spec fn Margin.covers(self, channel: Int, signal: Int) -> Bool {
  -@steps <= signal - channel <= @steps or @first_sum <= signal + channel <= @last_sum
}

// Whether it covers no more than the other does.
pub spec fn Margin.is_within(self, other: Margin) -> Bool {
  @steps <= other.steps
    and (@last_sum < @first_sum or (other.first_sum <= @first_sum and @last_sum <= other.last_sum))
}

pub inline fn Margin.is_too_near(self, channel: Int, signal: Int) -> Bool {
  claim result == @covers(channel, signal)

  (signal - channel).abs() <= @steps or @first_sum <= signal + channel <= @last_sum
}

// Returns the first and the last channel that a signal is too near, given the grid's `zero`. They
// may be outside the grid, and if there are none, the last is below the first.
pub inline fn Margin.disturbed_by(self, signal: Int, zero: Int) -> (Int, Int) {
  if signal < zero { return (@first_sum - signal, @last_sum - signal) }
  (signal - @steps, signal + @steps)
}

pub inline fn Margin.has_images(self) -> Bool { @first_sum <= @last_sum }

// Whether a signal can be too near two channels at once.
pub inline fn Margin.is_broad(self) -> Bool { @steps > 0 or @first_sum < @last_sum }

// Returns the same margin, for channels that are counted from `origin`.
pub fn Margin.counted_from(self, origin: Int) -> Margin {
  Margin { ..self, first_sum: @first_sum - 2 * origin, last_sum: @last_sum - 2 * origin }
}
