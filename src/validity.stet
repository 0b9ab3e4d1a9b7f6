// The rules of NOTES.md, as plainly as they can be put. Only claims use them. An assignment is a
// list with a channel for each of the site's transmitters, in order.
import ./grid { Channel, Channels, Grid }
import ./hours { minutes_per_day }
import ./site { Site, Transmitter }

pub spec fn is_valid(site: Site, channels: [Channel]) -> Bool {
  channels.size == site.transmitters.size
    and every a in 0..channels.size { may_use(site, site.transmitters[a], channels[a]) }
    and every minute in 0..minutes_per_day { is_clear_at(site, channels, minute) }
}

pub spec fn has_assignment(site: Site) -> Bool {
  any channels: List<Channel> { is_valid(site, channels) }
}

pub spec fn may_use(site: Site, transmitter: Transmitter, channel: Channel) -> Bool {
  is_among(transmitter.allowed, channel)
    and not is_among(site.protected, channel)
    and if transmitter.fixed is some(fixed) { channel == fixed }
}

// Where a and b are the same transmitter, a + b - c is twice one channel minus another.
pub spec fn is_clear_at(site: Site, channels: [Channel], minute: Int) -> Bool {
  every a in 0..channels.size {
    every b in 0..channels.size {
      every c in 0..channels.size {
        if c != a and c != b and are_on_air(site, a, b, c, minute) {
          not lands(site, channels, a, b, c, minute)
        }
      }
    }
  }
}

// Whether a + b - c lands on a channel that's used or protected.
pub spec fn lands(site: Site, channels: [Channel], a: Int, b: Int, c: Int, minute: Int) -> Bool {
  require 0 <= a < channels.size, 0 <= b < channels.size, 0 <= c < channels.size

  signal_channel(site.grid, channels[a], channels[b], channels[c]) is some(channel)
    and is_taken(site, channels, channel, minute)
}

// The channel whose frequency is exactly that of a + b - c, without its sign.
pub spec fn signal_channel(grid: Grid, a: Int, b: Int, c: Int) -> Int? {
  opaque

  claim result == grid.folded(a + b - c)

  signal = (hertz(grid, a) + hertz(grid, b) - hertz(grid, c)).abs()
  channel = (signal - grid.first) / grid.step
  if hertz(grid, channel) == signal { channel } else { none }
}

spec fn hertz(grid: Grid, channel: Int) -> Int { grid.first + channel * grid.step }

// Whether a channel is used or protected.
pub spec fn is_taken(site: Site, channels: [Channel], channel: Int, minute: Int) -> Bool {
  is_among(site.protected, channel)
    or any d in 0..channels.size { channels[d] == channel and is_on_air(site, d, minute) }
}

pub spec fn are_on_air(site: Site, a: Int, b: Int, c: Int, minute: Int) -> Bool {
  is_on_air(site, a, minute) and is_on_air(site, b, minute) and is_on_air(site, c, minute)
}

pub spec fn is_on_air(site: Site, a: Int, minute: Int) -> Bool {
  0 <= a < site.transmitters.size and site.transmitters[a].hours.has(minute)
}

pub spec fn is_among(channels: Channels, channel: Int) -> Bool {
  any run in channels.runs { run.first <= channel <= run.last }
}
