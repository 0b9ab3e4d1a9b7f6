// Finds what's wrong with an assignment, by plain arithmetic. It uses none of the search's rows,
// so that it can also check the search's answers.
part proofs/audit

import ./grid { Channel }
import ./hours { Hours, minutes_per_day }
import ./margin { Margin }
import ./row { BitCount }
import ./screen
import ./validity
import ./site { Site }

// Transmitters are named by their positions in the site.
pub type Fault =
  | moved(from: Channel)
  | not_allowed
  | on_protected
  | near_protected
  | shared_with(other: Int)
  | too_near(other: Int)
  // With no victim, it's on or too near a protected channel.
  | false_signal(plus: Int, minus: Int, victim: Int?)

pub fn passes(site: Site, channels: [Channel]) -> Bool {
  require channels.size == site.transmitters.size
  claim result == validity.is_valid(site, channels)

  // The plainest harm, which SPEC.md's rule only implies: two on air at once on the same channel.
  claim if result {
    every a in 0..channels.size {
      every b in a + 1..channels.size { not share(site, channels, a, b) }
    }
  }

  // Nor is one on three times another's frequency, which would jam the lower with its own signal.
  claim if result {
    every a in 0..channels.size {
      every b in 0..channels.size { a == b or not is_triple(site, channels, a, b) }
    }
  }

  // However small one's spacing is, it's never within the margin of another that's on air, or
  // within the spacing that the other has asked for.
  claim if result {
    every a, transmitter in site.transmitters {
      every b in 0..channels.size {
        if a != b and meet(site, a, b) {
          (channels[a] - channels[b]).abs() * site.grid.step
            >= max(site.margin, transmitter.spacing else 0)
        }
      }
    }
  }

  each_fault(site, channels, (_, _) => {}) == 0
}

// Passes on each fault, with the transmitter that it's listed under. Returns how many there were.
// There can be billions, so they're never all kept.
pub fn each_fault<E>(site: Site, channels: [Channel], visit: fn(Int, Fault) fails E) -> Size {
  require channels.size == site.transmitters.size
  claim if succeeds { (result == 0) == validity.is_valid(site, channels) }

  is_suspect = screen.suspects(site, channels)
  prove every a in 0..channels.size { is_suspect[a] or has_no_clash(site, channels, a) } by {
    if not is_suspect[a] { cleared_has_no_clash(site, channels, a) }
  }

  var count: Size = 0
  for a in 0..channels.size {
    invariant (count == 0) == every done in 0..a { is_blameless(site, channels, done) }

    count += pass_on(placement_faults(site, channels[a], a), fault => visit(a, fault))
    if is_suspect[a] {
      count += each_clash(site, channels, a, fault => visit(a, fault))
    }
  }

  proof blameless_is_valid(site, channels)
  count
}

// A fault that involves several transmitters is listed under just one of them.
fn each_clash<E>(site: Site, channels: [Channel], a: Int, visit: fn(Fault) fails E) -> Size {
  require channels.size == site.transmitters.size, 0 <= a < channels.size
  claim if succeeds { (result == 0) == has_no_clash(site, channels, a) }

  company = Company.of(site, channels, a)
  too_near = pass_on(spacing_faults(site, channels, company, a), visit)
  var signals: Size = 0
  for at, b in company.members {
    invariant (signals == 0)
      == every done in company.members[..at] { done < a or mix_cleanly(site, channels, a, done) }

    if b >= a {
      signals += pass_on(pair_faults(site, channels, company, a, b), visit)
    }
  }

  too_near + signals
}

fn pass_on<E>(faults: [Fault], visit: fn(Fault) fails E) -> Size {
  for fault in faults { visit(fault) }
  faults.size
}

fn placement_faults(site: Site, channel: Channel, a: Int) -> List<Fault> {
  require 0 <= a < site.transmitters.size
  claim result.is_empty() == validity.may_use(site, site.transmitters[a], channel)

  transmitter = site.transmitters[a]
  var faults = List<Fault>()
  if transmitter.fixed is some(fixed) and fixed != channel {
    faults.push(:moved(fixed))
  } else if not transmitter.allowed.has(channel) {
    faults.push(:not_allowed)
  }

  steps = site.spacing_steps(transmitter)
  if site.protected.has_any(channel - steps, channel + steps) {
    faults.push(if site.protected.has(channel) { :on_protected } else { :near_protected })
  }

  faults
}

fn spacing_faults(site: Site, channels: [Channel], company: Company, a: Int) -> List<Fault> {
  require channels.size == site.transmitters.size, 0 <= a < channels.size
  proved require company.is_all_for(site, channels, a)
  claim result.is_empty()
    == every b in a + 1..channels.size { not break_spacing(site, channels, a, b) }

  var faults = List<Fault>()
  own = site.spacing_of(site.transmitters[a])
  for at, b in company.members {
    invariant faults.is_empty() == every done in company.members[..at] {
      done <= a or not break_spacing(site, channels, a, done)
    }

    if b <= a { continue }
    distance = (channels[a] - channels[b]).abs() * site.grid.step
    if distance > 0 and distance >= max(own, site.spacing_of(site.transmitters[b])) { continue }
    if overlap(site, a, b) {
      faults.push(if distance == 0 { :shared_with(b) } else { :too_near(b) })
    }
  }

  faults
}

// The transmitters that are ever on air with a given one, and the channels that they use, without
// their lowest `bin_bits`. Nobody else can have a part in its faults.
data Company { members: List<Size>, bin_bits: BitCount, bins: Set<Int> }

fn Company.of(site: Site, channels: [Channel], a: Int) -> Company {
  require channels.size == site.transmitters.size, 0 <= a < channels.size
  claim result.is_all_for(site, channels, a)

  var members = List<Size>()
  for b in 0..channels.size {
    if overlap(site, a, b) { members.push(b) }
  }

  // What a signal is too near then lies in at most three bins.
  bin_bits = u64(site.grid.steps_within(site.margin)).bit_width()
  Company { members, bin_bits, bins: Set.of(members.map(b => Int(channels[b]) >> bin_bits)) }
}

inline fn Company.may_use_any(self, first: Int, last: Int) -> Bool {
  claim result or every channel: Channel {
    if first <= channel <= last { not @bins.has(channel >> @bin_bits) }
  }

  if first == last { return @bins.has(first >> @bin_bits) }  // The loop would slow a plain site.
  for bin in first >> @bin_bits..(last >> @bin_bits) + 1 {
    if @bins.has(bin) { return true }
  }

  false
}

spec fn Company.is_all_for(self, site: Site, channels: [Channel], a: Int) -> Bool {
  every b in @members { b < channels.size and @bins.has(channels[b] >> @bin_bits) }
    and every b in 0..channels.size { @members.has(b) or not meet(site, a, b) }
}

// Finds the false signals in which a and b are added.
fn pair_faults(site: Site, channels: [Channel], company: Company, a: Int, b: Int) -> List<Fault> {
  require channels.size == site.transmitters.size, 0 <= a <= b < channels.size
  proved require company.is_all_for(site, channels, a)
  claim result.is_empty() == mix_cleanly(site, channels, a, b)

  both = site.transmitters[a].hours.during(site.transmitters[b].hours)
  (margin, zero) = (Margin.of(site.grid, site.margin), site.grid.zero())
  var faults = List<Fault>()
  for at, c in company.members {
    invariant faults.is_empty()
      == every done in company.members[..at] { not does_harm(site, channels, a, b, done) }

    // Two within the margin are reported once, and not again for each signal that follows from it.
    if (channels[c] - channels[a]).abs() <= margin.steps { continue }
    if (channels[c] - channels[b]).abs() <= margin.steps { continue }
    all_three = both.during(site.transmitters[c].hours)
    if all_three.is_empty() { continue }

    (first, last) = margin.disturbed_by(channels[a] + channels[b] - channels[c], zero)
    proof harm_is_in_reach(site, channels, company, a, b, c, all_three, first, last)
    if last < first { continue }
    if site.protected.has_any(first, last) { faults.push(:false_signal(b, c, none)) }
    if company.may_use_any(first, last) {
      for victim in users(site, channels, company.members, first, last, all_three) {
        faults.push(:false_signal(b, c, victim))
      }
    }
  }

  faults
}

// Finds those of the members that are on a channel from first to last, at any time in these hours.
fn users(
  site: Site,
  channels: [Channel],
  members: [Size],
  first: Int,
  last: Int,
  hours: Hours,
) -> List<Int> {
  require channels.size == site.transmitters.size
  claim result.is_empty() == every d in members {
    not (first <= channels[d] <= last) or not is_on_air_in(site, d, hours)
  }

  var found = List<Int>()
  for d in members {
    if first <= channels[d] <= last and hours.meets(site.transmitters[d].hours) { found.push(d) }
  }

  found
}

fn overlap(site: Site, a: Int, b: Int) -> Bool {
  require 0 <= a < site.transmitters.size, 0 <= b < site.transmitters.size
  claim result == meet(site, a, b)

  site.transmitters[a].hours.meets(site.transmitters[b].hours)
}

pub spec fn is_blameless(site: Site, channels: [Channel], a: Int) -> Bool {
  require channels.size == site.transmitters.size, 0 <= a < channels.size

  validity.may_use(site, site.transmitters[a], channels[a]) and has_no_clash(site, channels, a)
}

spec fn has_no_clash(site: Site, channels: [Channel], a: Int) -> Bool {
  opaque

  require 0 <= a < channels.size

  every b in a + 1..channels.size { not break_spacing(site, channels, a, b) }
    and every b in a..channels.size { mix_cleanly(site, channels, a, b) }
}

proof fn cleared_has_no_clash(site: Site, channels: [Channel], a: Int) {
  require channels.size == site.transmitters.size, 0 <= a < channels.size
  require screen.is_cleared(site, channels, a)
  claim has_no_clash(site, channels, a)
}

spec fn share(site: Site, channels: [Channel], a: Int, b: Int) -> Bool {
  channels[a] == channels[b] and meet(site, a, b)
}

// Whether they're ever on air together, with less than either's spacing between them.
spec fn break_spacing(site: Site, channels: [Channel], a: Int, b: Int) -> Bool {
  meet(site, a, b) and (intrudes(site, channels, a, b) or intrudes(site, channels, b, a))
}

spec fn intrudes(site: Site, channels: [Channel], a: Int, b: Int) -> Bool {
  spacing = validity.spacing_of(site, site.transmitters[a])
  validity.are_too_near(site.grid, channels[a], channels[b], spacing)
}

spec fn is_triple(site: Site, channels: [Channel], a: Int, b: Int) -> Bool {
  (first, step) = (site.grid.first, site.grid.step)
  first + channels[b] * step == 3 * (first + channels[a] * step) and meet(site, a, b)
}

spec fn mix_cleanly(site: Site, channels: [Channel], a: Int, b: Int) -> Bool {
  every c in 0..channels.size { not does_harm(site, channels, a, b, c) }
}

spec fn does_harm(site: Site, channels: [Channel], a: Int, b: Int, c: Int) -> Bool {
  opaque
  not validity.are_too_near(site.grid, channels[c], channels[a], site.margin)
    and not validity.are_too_near(site.grid, channels[c], channels[b], site.margin)
    and any minute in 0..minutes_per_day {
      validity.are_on_air(site, a, b, c, minute) and validity.lands(site, channels, a, b, c, minute)
    }
}

spec fn meet(site: Site, a: Int, b: Int) -> Bool {
  any minute in 0..minutes_per_day {
    validity.is_on_air(site, a, minute) and validity.is_on_air(site, b, minute)
  }
}

spec fn is_on_air_in(site: Site, a: Int, hours: Hours) -> Bool {
  any minute in 0..minutes_per_day { hours.has(minute) and validity.is_on_air(site, a, minute) }
}
