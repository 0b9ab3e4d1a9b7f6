// Why the faults that an audit looks for are just the ways to break the rules.
part of audit

proof fn blameless_is_valid(site: Site, channels: [Channel]) {
  require channels.size == site.transmitters.size
  claim validity.is_valid(site, channels)
    == every a in 0..channels.size { is_blameless(site, channels, a) }

  if validity.is_valid(site, channels) {
    prove every a in 0..channels.size { has_no_clash(site, channels, a) } by {
      cleared_has_no_clash(site, channels, a)
    }
  } else if every a in 0..channels.size { has_no_clash(site, channels, a) } {
    prove every minute in 0..minutes_per_day { validity.is_clear_at(site, channels, minute) } by {
      no_clash_is_clear(site, channels, minute)
    }
  }
}

proof fn no_clash_is_clear(site: Site, channels: [Channel], minute: Int) {
  require channels.size == site.transmitters.size, 0 <= minute < minutes_per_day
  require every a in 0..channels.size { has_no_clash(site, channels, a) }
  claim validity.is_clear_at(site, channels, minute)

  // A spacing is at least the margin, so no signal has been left out for a pair that's within that.
  prove every a in 0..channels.size {
    every c in 0..channels.size {
      if a != c and validity.are_on_air(site, a, a, c, minute) {
        not validity.are_too_near(site.grid, channels[c], channels[a], site.margin)
      }
    }
  }

  // The audit only tries a + b - c with a first.
  prove every a in 0..channels.size {
    every b in 0..channels.size {
      every c in 0..channels.size {
        if c != a and c != b and validity.are_on_air(site, a, b, c, minute) {
          not validity.lands(site, channels, a, b, c, minute)
        }
      }
    }
  } by {
    prove mix_cleanly(site, channels, min(a, b), max(a, b))
    prove not does_harm(site, channels, min(a, b), max(a, b), c)
    prove not validity.lands(site, channels, min(a, b), max(a, b), c, minute)
  }
}

proof fn harm_is_in_reach(
  site: Site,
  channels: [Channel],
  company: Company,
  a: Int,
  b: Int,
  c: Int,
  hours: Hours,
  first: Int,
  last: Int,
) {
  spec margin = Margin.of(site.grid, site.margin)

  require channels.size == site.transmitters.size, company.is_all_for(site, channels, a)
  require 0 <= a < channels.size, 0 <= b < channels.size, 0 <= c < channels.size
  require (channels[c] - channels[a]).abs() > margin.steps
  require (channels[c] - channels[b]).abs() > margin.steps
  require not hours.is_empty(),
    every minute in 0..minutes_per_day {
      hours.has(minute) == validity.are_on_air(site, a, b, c, minute)
    }

  require (first, last)
    == margin.disturbed_by(channels[a] + channels[b] - channels[c], site.grid.zero())

  claim does_harm(site, channels, a, b, c)
    == ((first <= last and site.protected.reach_into(first, last)) or any d in company.members {
      first <= channels[d] <= last and is_on_air_in(site, d, hours)
    })

  prove every channel: Channel {
    validity.disturbs(site, channels[a], channels[b], channels[c], channel)
      == (first <= channel <= last)
  }

  prove every minute in 0..minutes_per_day {
    every run in site.protected.runs {
      if first <= last and run.first <= last and first <= run.last {
        validity.lands(site, channels, a, b, c, minute)
      }
    }
  } by {
    hit = Channel(max(first, run.first))
    prove validity.is_taken(site, channels, hit, minute)
  }

  prove every minute in 0..minutes_per_day {
    every d in 0..channels.size {
      if first <= channels[d] <= last and validity.is_on_air(site, d, minute) {
        validity.lands(site, channels, a, b, c, minute)
      }
    }
  }
}
