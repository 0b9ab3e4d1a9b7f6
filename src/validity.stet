// The rules of NOTES.md, as plainly as they can be put. Only claims use them. An assignment is a
// list with a channel for each of the site's transmitters, in order.
import ./grid { Channel, Channels, Grid, Hertz }
import ./hours { minutes_per_day }
import ./margin { Margin }
import ./site { Site, Transmitter }

pub spec fn is_valid(site: Site, channels: [Channel]) -> Bool {
  channels.size == site.transmitters.size
    and every a in 0..channels.size { may_use(site, site.transmitters[a], channels[a]) }
    and every minute in 0..minutes_per_day { is_clear_at(site, channels, minute) }
}

pub spec fn has_assignment(site: Site) -> Bool {
  any channels: List<Channel> { is_valid(site, channels) }
}

// Whether everyone in an old plan is on the channel that it gives.
pub spec fn agrees(site: Site, channels: [Channel], kept: Map<Text, Channel>) -> Bool {
  channels.size == site.transmitters.size and every a, transmitter in site.transmitters {
    if kept.get(transmitter.name) is some(channel) { channels[a] == channel }
  }
}

pub spec fn can_keep(site: Site, kept: Map<Text, Channel>) -> Bool {
  any channels: List<Channel> { is_valid(site, channels) and agrees(site, channels, kept) }
}

pub spec fn may_use(site: Site, transmitter: Transmitter, channel: Channel) -> Bool {
  is_among(transmitter.allowed, channel)
    and not is_among(site.protected, channel)
    and not is_near_protected(site, channel, spacing_of(site, transmitter))
    and if transmitter.fixed is some(fixed) { channel == fixed }
}

pub spec fn spacing_of(site: Site, transmitter: Transmitter) -> Hertz {
  max(transmitter.spacing else site.spacing, site.margin)
}

pub spec fn is_near_protected(site: Site, channel: Int, spacing: Hertz) -> Bool {
  opaque

  spec steps = site.grid.steps_within(spacing)
  claim result == site.protected.reach_into(channel - steps, channel + steps)

  any other: Channel {
    is_among(site.protected, other) and are_too_near(site.grid, channel, other, spacing)
  }
}

pub spec fn is_clear_at(site: Site, channels: [Channel], minute: Int) -> Bool {
  opaque
  are_spaced_at(site, channels, minute) and signals_miss_at(site, channels, minute)
}

// Each keeps its own spacing from the other, so two keep the larger.
pub spec fn are_spaced_at(site: Site, channels: [Channel], minute: Int) -> Bool {
  every a in 0..channels.size {
    every b in 0..channels.size {
      if a != b and is_on_air(site, a, minute) and is_on_air(site, b, minute) {
        not are_too_near(
          site.grid,
          channels[a],
          channels[b],
          spacing_of(site, site.transmitters[a]),
        )
      }
    }
  }
}

// Where a and b are the same transmitter, a + b - c is twice one channel minus another.
pub spec fn signals_miss_at(site: Site, channels: [Channel], minute: Int) -> Bool {
  every a in 0..channels.size {
    every b in 0..channels.size {
      every c in 0..channels.size {
        if c != a and c != b and are_on_air(site, a, b, c, minute) {
          not lands(site, channels, a, b, c, minute)
        }
      }
    }
  }
}

// Whether a + b - c lands on or too near a channel that's used or protected.
pub spec fn lands(site: Site, channels: [Channel], a: Int, b: Int, c: Int, minute: Int) -> Bool {
  require 0 <= a < channels.size, 0 <= b < channels.size, 0 <= c < channels.size

  any channel: Channel {
    is_taken(site, channels, channel, minute)
      and disturbs(site, channels[a], channels[b], channels[c], channel)
  }
}

// Whether the frequency of a + b - c, without its sign, is within the margin of a channel's.
pub spec fn disturbs(site: Site, a: Int, b: Int, c: Int, channel: Channel) -> Bool {
  opaque

  claim result == Margin.of(site.grid, site.margin).covers(channel, a + b - c)

  signal = (hertz(site.grid, a) + hertz(site.grid, b) - hertz(site.grid, c)).abs()
  is_too_near(signal, hertz(site.grid, channel), site.margin)
}

pub spec fn are_too_near(grid: Grid, a: Int, b: Int, distance: Hertz) -> Bool {
  opaque

  claim result == ((a - b).abs() <= grid.steps_within(distance))

  is_too_near(hertz(grid, a), hertz(grid, b), distance)
}

// These are frequencies. Exactly the distance is far enough, unless that's no distance at all.
spec fn is_too_near(one: Int, other: Int, distance: Int) -> Bool {
  one == other or (one - other).abs() < distance
}

spec fn hertz(grid: Grid, channel: Int) -> Int { grid.first + channel * grid.step }

// Whether a channel is used or protected.
pub spec fn is_taken(site: Site, channels: [Channel], channel: Int, minute: Int) -> Bool {
  is_among(site.protected, channel)
    or any d in 0..channels.size { channels[d] == channel and is_on_air(site, d, minute) }
}

pub spec fn are_on_air(site: Site, a: Int, b: Int, c: Int, minute: Int) -> Bool {
  is_on_air(site, a, minute) and is_on_air(site, b, minute) and is_on_air(site, c, minute)
}

pub spec fn is_on_air(site: Site, a: Int, minute: Int) -> Bool {
  0 <= a < site.transmitters.size and site.transmitters[a].hours.has(minute)
}

pub spec fn is_among(channels: Channels, channel: Int) -> Bool {
  any run in channels.runs { run.first <= channel <= run.last }
}
