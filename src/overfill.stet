// Spots transmitters whose spacing alone needs more room than they have. Any n that are on air
// together have n - 1 gaps between them, and none is less than the smallest of their spacings.
part proofs/overfill

import ./golomb { rise }
import ./grid { Channel, Hertz, Run }
import ./hours { Hours, minutes_per_day }
import ./problem { Group }
import ./site { Site, Transmitter }
import ./validity

// Transmitters that are on air together in these hours, and have no channels outside `band`.
// `spacing` is the smallest of theirs.
pub data Overfill { transmitters: List<Int>, hours: Hours, band: Run, spacing: Hertz }

// Returns how many hertz they need, from the lowest to the highest.
pub fn Overfill.needed(self) -> Int { (@transmitters.size - 1) * @spacing }

// A transmitter, by its position in the site.
data Member { transmitter: Int, band: Run, spacing: Hertz }

pub fn find(site: Site, groups: [Group]) -> Overfill? {
  claim if validity.has_assignment(site) { result is none }

  members = List.filled_by(site.transmitters.size, a => Member {
    transmitter: a,
    band: band_of(site.transmitters[a]),
    spacing: site.spacing_of(site.transmitters[a]),
  })

  for group in groups {
    // Most have room in their own bands for the whole group, so they're in no overfill.
    var suspects = group.transmitters.map(a => members[a])
    suspects.retain(one => (group.transmitters.size - 1) * one.spacing > site.grid.width(one.band))
    while tightest(suspects) is some(band) {
      inside = suspects.filter(one => band.includes(one.band))
      if check(site, inside.map(one => one.transmitter)) is some(overfill) { return overfill }

      // No other set has less room for each gap, so an overfill's spacings are all more than that.
      suspects.retain(one => (inside.size - 1) * one.spacing > site.grid.width(band))
    }
  }

  none
}

// Returns the band that has the least room for each gap between the members that are confined to
// it, or none if there aren't two.
fn tightest(members: [Member]) -> Run? {
  by_last = members.map(one => one.band).sorted_by(band => band.last)
  var best: Run? = none, best_steps = 0, best_gaps = 0
  for first in Set.of(members.map(one => one.band.first)) {
    var gaps = -1
    for band in by_last {
      if band.first < first { continue }
      gaps += 1
      steps = band.last - first
      if gaps > 0 and (best is none or steps * best_gaps < best_steps * gaps) {
        (best, best_steps, best_gaps) = (Run { first, last: band.last }, steps, gaps)
      }
    }
  }

  best
}

// Returns the overfill that just these transmitters make, if they do.
fn check(site: Site, take transmitters: List<Int>) -> Overfill? {
  require every i in 1..transmitters.size { transmitters[i - 1] < transmitters[i] }
  claim if validity.has_assignment(site) { result is none }

  leader = site.transmitters[transmitters[0]]
  var hours = leader.hours, band = band_of(leader), spacing = site.spacing_of(leader)
  for a in transmitters {
    one = site.transmitters[a]
    hours = hours.during(one.hours)
    band = band.spanning(band_of(one))
    spacing = min(spacing, site.spacing_of(one))
  }

  overfill = Overfill { transmitters, hours, band, spacing }
  prove every channels: List<Channel> {
    every minute in 0..minutes_per_day {
      if validity.is_valid(site, channels) and hours.has(minute) {
        (overfill.transmitters.size - 1) * spacing <= (band.last - band.first) * site.grid.step
      }
    }
  } by {
    assignment_has_room(site, channels, overfill, minute)
  }

  if hours.is_empty() or overfill.needed() <= site.grid.width(band) { return none }
  overfill
}

// Returns the run from its lowest channel to its highest. A fixed transmitter has only the one.
fn band_of(transmitter: Transmitter) -> Run {
  claim is_confined(transmitter, result)

  if transmitter.fixed is some(channel) { return Run { first: channel, last: channel } }
  var band = transmitter.allowed.runs[0]
  for run in transmitter.allowed.runs { band = band.spanning(run) }
  band
}
