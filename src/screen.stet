// Clears most transmitters of all blame quickly, so that the audit only looks closely at the rest.
//
// If a + b - c lands on t, then t is as far from a as b is from c. So a minute is clear if no two
// pairs on air are equally far apart, and no pair is as far apart as one of them and a protected
// channel. That takes a step for each pair, and not for each three.
import ./grid { Channel, Channels, Run }
import ./hours { Hours, minutes_per_day }
import ./site { Site }

// Distances share a slot on a grid that's wider than this, which can only add suspects.
const max_slots = 1 << 20

// Says for each transmitter whether it may be on air with a false signal or a shared channel.
pub fn suspects(site: Site, channels: [Channel]) -> List<Bool> {
  require channels.size == site.transmitters.size

  var last_minutes = Hours.none_at_all()
  for transmitter in site.transmitters { last_minutes.add(transmitter.hours.last_minutes()) }

  span = (channels.max() else 0) - (channels.min() else 0)
  var distances = Distances { list: [], slots: List.filled(slots_for(span), false), span }
  var is_suspect = List.filled(channels.size, false)
  for minute in 0..minutes_per_day {
    // Otherwise, all that are on air are still there in the next minute.
    if not last_minutes.has(minute) { continue }
    if distances.are_clear(on_air(site, channels, minute), site.protected) { continue }
    for a, transmitter in site.transmitters {
      if transmitter.hours.has(minute) { is_suspect[a] = true }
    }
  }

  is_suspect
}

fn slots_for(span: Int) -> Size { min(1 << u64(span).bit_width(), max_slots) }

fn on_air(site: Site, channels: [Channel], minute: Int) -> List<Channel> {
  require channels.size == site.transmitters.size

  var found = List<Channel>()
  for a, transmitter in site.transmitters {
    if transmitter.hours.has(minute) { found.push(channels[a]) }
  }

  found
}

// Distances between channels, none of which is over `span`. The slots are a power of two.
type Distances { list: List<Int>, slots: List<Bool>, span: Int }

fn Distances.are_clear(edit self, channels: [Channel], protected: Channels) -> Bool {
  for distance in @list { @slots[distance & (@slots.size - 1)] = false }
  @list.clear()
  for i, a in channels {
    for b in channels[..i] {
      distance = (a - b).abs()
      if distance == 0 or @may_have(distance) { return false }
      @slots[distance & (@slots.size - 1)] = true
      @list.push(distance)
    }
  }

  not protected.runs.any(run => @may_reach(run, channels))
}

inline fn Distances.may_have(self, distance: Int) -> Bool {
  @slots[distance & (@slots.size - 1)] and distance <= @span
}

// Goes through the run's channels or through the distances, whichever are fewer.
fn Distances.may_reach(self, run: Run, channels: [Channel]) -> Bool {
  if run.last - run.first > @list.size {
    return channels.any(a => @list.any(distance => {
      run.first <= a + distance <= run.last or run.first <= a - distance <= run.last
    }))
  }

  for target in run.first..=run.last {
    if channels.any(a => @may_have((target - a).abs())) { return true }
  }

  false
}
