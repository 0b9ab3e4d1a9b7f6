// Clears most transmitters of all blame quickly, so that the audit only looks closely at the rest.
//
// If a + b - c lands on t, then t is as far from a as b is from c. So a minute is clear if no two
// pairs on air are equally far apart, and no pair is as far apart as one of them and a protected
// channel, or the image of a used or protected one (see grid.stet). That takes a step for each
// pair, and not for each three. With a margin, nearly equal counts as equal.
import ./grid { Channel, Channels, Grid, Steps }
import ./hours { Hours, minutes_per_day }
import ./margin { Margin }
import ./site { Site }
import ./validity

// Distances share a slot on a grid that's wider than this power of two, which can only add
// suspects.
const max_slots = 1 << 20

// Says for each transmitter whether it may be on air with a false signal, or too near another.
pub fn suspects(site: Site, channels: [Channel]) -> List<Bool> {
  require channels.size == site.transmitters.size
  claim result.size == channels.size
  claim every a in 0..channels.size { result[a] or is_cleared(site, channels, a) }

  ends = last_minutes(site)
  var distances = Distances.new((channels.max() else 0) - (channels.min() else 0))
  var is_suspect = List.filled(channels.size, false)
  for minute in reverse 0..minutes_per_day {
    invariant every later in minute..minutes_per_day {
      is_covered(site, channels, is_suspect, later)
    }

    // Unless someone goes off the air, all that are on it are still there in the next minute.
    if ends.has(minute) and not is_clear(site, channels, minute, edit distances) {
      accuse(site, minute, edit is_suspect)
    }

    proof fewer_stay_clear(site, channels, minute)
  }

  is_suspect
}

pub spec fn is_cleared(site: Site, channels: [Channel], a: Int) -> Bool {
  every minute in 0..minutes_per_day {
    if validity.is_on_air(site, a, minute) { validity.is_clear_at(site, channels, minute) }
  }
}

spec fn is_covered(site: Site, channels: [Channel], is_suspect: [Bool], minute: Int) -> Bool {
  validity.is_clear_at(site, channels, minute)
    or every a in 0..is_suspect.size { is_suspect[a] or not validity.is_on_air(site, a, minute) }
}

proof fn fewer_stay_clear(site: Site, channels: [Channel], minute: Int) {
  require 0 <= minute < minutes_per_day

  spec all_stay = every a in 0..channels.size {
    if validity.is_on_air(site, a, minute) { validity.is_on_air(site, a, minute + 1) }
  }

  claim if all_stay and validity.is_clear_at(site, channels, minute + 1) {
    validity.is_clear_at(site, channels, minute)
  }
}

fn last_minutes(site: Site) -> Hours {
  claim every a in 0..site.transmitters.size { only_leaves_in(site, a, result) }

  var ends = Hours.none_at_all()
  for transmitter in site.transmitters { ends.add(transmitter.hours.last_minutes()) }

  ends
}

spec fn only_leaves_in(site: Site, a: Int, ends: Hours) -> Bool {
  every minute in 0..minutes_per_day {
    if validity.is_on_air(site, a, minute) {
      ends.has(minute) or validity.is_on_air(site, a, minute + 1)
    }
  }
}

fn accuse(site: Site, minute: Int, edit is_suspect: [Bool]) {
  require is_suspect.size == site.transmitters.size
  claim every a in 0..is_suspect.size {
    is_suspect[a] == ((old is_suspect)[a] or validity.is_on_air(site, a, minute))
  }

  for a in 0..is_suspect.size {
    if site.transmitters[a].hours.has(minute) { is_suspect[a] = true }
  }
}

fn is_clear(site: Site, channels: [Channel], minute: Int, edit distances: Distances) -> Bool {
  require channels.size == site.transmitters.size
  claim if result { validity.is_clear_at(site, channels, minute) }

  members = on_air(site, minute)
  used = members.map(a => channels[a])
  if not members.all(a => is_spaced(site, channels, members, a)) { return false }

  margin = Margin.of(site.grid, site.margin)
  if not distances.measure(used, margin.steps) { return false }
  if not distances.miss_protected(site.protected, margin.steps, used) { return false }
  if not distances.miss_images(site, margin, used) { return false }

  prove every i in 0..used.size {
    every j in 0..used.size {
      every k in 0..used.size { is_harmless(site, used, i, j, k) }
    }
  } by {
    signal_misses(distances, used, site.protected, margin.steps, i, j, k)
    image_misses(distances, used, site, i, j, k)
  }

  proof minute_is_clear(site, channels, minute, members, used)
  true
}

// Whether a transmitter keeps its own spacing from the others that are on air. Without one it only
// needs a channel of its own, which is left to `measure`.
fn is_spaced(site: Site, channels: [Channel], members: [Size], a: Size) -> Bool {
  steps = site.spacing_steps(site.transmitters[a])
  steps == 0 or members.all(b => b == a or gap(channels[a], channels[b]) > steps)
}

spec fn is_harmless(site: Site, used: [Channel], i: Int, j: Int, k: Int) -> Bool {
  k == i or k == j or every channel: Channel {
    if is_taken(used, site.protected, channel) {
      not validity.disturbs(site, used[i], used[j], used[k], channel)
    }
  }
}

spec fn is_taken(used: [Channel], protected: Channels, channel: Int) -> Bool {
  validity.is_among(protected, channel) or any t in 0..used.size { used[t] == channel }
}

// Whether a signal is more than `steps` from every used or protected channel.
spec fn is_free(used: [Channel], protected: Channels, steps: Int, signal: Int) -> Bool {
  not protected.reach_into(signal - steps, signal + steps)
    and every t in 0..used.size { (used[t] - signal).abs() > steps }
}

proof fn signal_misses(
  distances: Distances,
  used: [Channel],
  protected: Channels,
  steps: Steps,
  i: Int,
  j: Int,
  k: Int,
) {
  require 0 <= i < used.size, 0 <= j < used.size, 0 <= k < used.size
  require distances.has_pairs(used, used.size, 0), differ(used, steps, used.size, 0)
  require distances.avoid_protected(protected, steps, used)
  claim k == i or k == j or is_free(used, protected, steps, used[i] + used[j] - used[k])

  if k == i or k == j { return }
  signal = used[i] + used[j] - used[k]
  prove distances.has_pair(used[i], signal)

  // If it landed near t, then t would be nearly as far from i as j is from k.
  prove every t in 0..used.size { (used[t] - signal).abs() > steps }
}

proof fn image_misses(distances: Distances, used: [Channel], site: Site, i: Int, j: Int, k: Int) {
  spec margin = Margin.of(site.grid, site.margin)

  require 0 <= i < used.size, 0 <= j < used.size, 0 <= k < used.size
  require distances.has_pairs(used, used.size, 0), distances.avoid_images(site, margin, used)
  require k == i
    or k == j
    or is_free(used, site.protected, margin.steps, used[i] + used[j] - used[k])

  claim is_harmless(site, used, i, j, k)

  if k == i or k == j { return }
  prove distances.has_pair(used[i], used[i] + used[j] - used[k])
}

proof fn minute_is_clear(
  site: Site,
  channels: [Channel],
  minute: Int,
  members: [Size],
  used: [Channel],
) {
  require channels.size == site.transmitters.size, used.size == members.size
  require every i in 0..used.size {
    members[i] < channels.size and used[i] == channels[members[i]]
  }

  require every a in 0..channels.size { members.has(a) or not validity.is_on_air(site, a, minute) }
  require every i in 0..used.size {
    every j in 0..used.size {
      every k in 0..used.size { is_harmless(site, used, i, j, k) }
    }
  }

  claim validity.signals_miss_at(site, channels, minute)
}

fn on_air(site: Site, minute: Int) -> List<Size> {
  claim every a in result { a < site.transmitters.size }
  claim every a in 0..site.transmitters.size {
    result.has(a) or not validity.is_on_air(site, a, minute)
  }

  var found = List<Size>()
  for a, transmitter in site.transmitters {
    if transmitter.hours.has(minute) { found.push(a) }
  }

  found
}

// A channel or its image.
type Target = Int where -(1 << 49) < it < 1 << 49

// A list of distances, and a table that can say at once that one isn't in it.
type Distances { list: List<Int>, longest: Int, slots: List<Bool> } where slots.size > 0

fn Distances.new(span: Int) -> Distances {
  size = min(1 << u64(span).bit_width(), max_slots)
  Distances { list: [], longest: 0, slots: List.filled(size, false) }
}

inline fn Distances.slot(self, distance: Int) -> Size {
  claim result < @slots.size

  distance & (@slots.size - 1)
}

inline fn Distances.may_have(self, distance: Int) -> Bool {
  @slots[@slot(distance)] and distance <= @longest
}

// It goes through first..=last or through the distances, whichever are fewer.
inline fn Distances.may_have_any(self, first: Int, last: Int) -> Bool {
  claim result
    or every distance in @list { not (first <= distance <= last and @may_have(distance)) }

  if last - first > @list.size { return @list.any(distance => first <= distance <= last) }
  for distance in first..last + 1 {
    if @may_have(distance) { return true }
  }

  false
}

spec fn Distances.has_pair(self, a: Channel, b: Target) -> Bool {
  a != b and @list.has(gap(a, b)) and @may_have(gap(a, b))
}

inline fn gap(a: Channel, b: Target) -> Int { (a - b).abs() }

// Replaces the distances with those between these channels. Returns true only if they all differ
// by more than `steps`, from each other and from zero.
fn Distances.measure(edit self, used: [Channel], steps: Steps) -> Bool {
  claim if result {
    @has_pairs(used, used.size, 0) and differ(used, steps, used.size, 0)
  }

  for distance in @list { @slots[distance & (@slots.size - 1)] = false }
  @list.clear()
  for i in 0..used.size {
    for j in 0..i {
      invariant @has_pairs(used, i, j)
      invariant differ(used, steps, i, j)

      if not @add(used[i], used[j], steps) { return false }
    }
  }

  true
}

inline fn Distances.add(edit self, a: Channel, b: Channel, steps: Steps) -> Bool {
  distance = gap(a, b)
  if distance <= steps or @may_have_any(distance - steps, distance + steps) { return false }
  slot = @slot(distance)
  @slots[slot] = true
  @longest = max(@longest, distance)
  @list.push(distance)
  true
}

// Whether the pair (p, q) comes before (i, j), in the order that `measure` takes them.
spec fn is_before(p: Int, q: Int, i: Int, j: Int) -> Bool {
  q < p and (p < i or (p == i and q < j))
}

spec fn Distances.has_pairs(self, used: [Channel], i: Int, j: Int) -> Bool {
  every p in 0..used.size {
    every q in 0..used.size {
      if is_before(p, q, i, j) { @has_pair(used[p], used[q]) }
    }
  }
}

spec fn differ(used: [Channel], steps: Int, i: Int, j: Int) -> Bool {
  every p in 0..used.size {
    every q in 0..used.size {
      if is_before(p, q, i, j) { gap(used[p], used[q]) > steps and is_new(used, steps, p, q) }
    }
  }
}

spec fn is_new(used: [Channel], steps: Int, i: Int, j: Int) -> Bool {
  every p in 0..used.size {
    every q in 0..used.size {
      if is_before(p, q, i, j) {
        (gap(used[p], used[q]) - gap(used[i], used[j])).abs() > steps
      }
    }
  }
}

// Returns true only if no signal is within `steps` of a protected channel.
fn Distances.miss_protected(self, protected: Channels, steps: Steps, used: [Channel]) -> Bool {
  claim if result { @avoid_protected(protected, steps, used) }

  protected.runs.all(run => @miss(run.first - steps, run.last + steps, used))
}

spec fn Distances.avoid_protected(
  self,
  protected: Channels,
  steps: Steps,
  used: [Channel],
) -> Bool {
  every run in protected.runs { @avoid(run.first - steps, run.last + steps, used) }
}

// Returns true only if no result below zero is too near a used or protected channel.
fn Distances.miss_images(self, site: Site, margin: Margin, used: [Channel]) -> Bool {
  claim if result { @avoid_images(site, margin, used) }

  if not margin.has_images() { return true }
  (some(low), some(high)) = (used.min(), used.max()) else return true
  if not site.grid.is_below_zero(2 * low - high) { return true }

  (first, last) = (margin.first_sum, margin.last_sum)
  used.all(channel => @miss(first - channel, last - channel, used))
    and site.protected.runs.all(run => @miss(first - run.last, last - run.first, used))
}

spec fn Distances.avoid_images(self, site: Site, margin: Margin, used: [Channel]) -> Bool {
  (first, last) = (margin.first_sum, margin.last_sum)
  last < first
    or stay_above_zero(site.grid, used)
    or (every channel in used { @avoid(first - channel, last - channel, used) }
      and every run in site.protected.runs { @avoid(first - run.last, last - run.first, used) })
}

spec fn stay_above_zero(grid: Grid, used: [Channel]) -> Bool {
  every low in used {
    every high in used { grid.first + (2 * low - high) * grid.step >= 0 }
  }
}

// Returns true only if first..=last is at none of the distances from any of these channels. It goes
// through those targets or through the distances, whichever are fewer.
fn Distances.miss(self, first: Target, last: Target, used: [Channel]) -> Bool {
  claim if result { @avoid(first, last, used) }

  if last - first > @list.size {
    return not used.any(a => @list.any(distance => {
      first <= a + distance <= last or first <= a - distance <= last
    }))
  }

  for target in first..last + 1 {
    if used.any(a => @may_have(gap(a, target))) { return false }
  }

  true
}

spec fn Distances.avoid(self, first: Target, last: Target, used: [Channel]) -> Bool {
  every a in used {
    every target in first..=last { not @has_pair(a, target) }
  }
}
