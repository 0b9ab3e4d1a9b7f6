part of overfill

spec fn is_confined(transmitter: Transmitter, band: Run) -> Bool {
  if transmitter.fixed is some(channel) { return band.first <= channel <= band.last }
  every run in transmitter.allowed.runs { band.first <= run.first and run.last <= band.last }
}

// Whether transmitter a is on air in all these hours, in this band, with at least this spacing.
spec fn takes_part(site: Site, a: Int, hours: Hours, band: Run, spacing: Int) -> Bool {
  0 <= a < site.transmitters.size
    and is_confined(site.transmitters[a], band)
    and spacing <= validity.spacing_of(site, site.transmitters[a])
    and every minute in 0..minutes_per_day {
      if hours.has(minute) { validity.is_on_air(site, a, minute) }
    }
}

proof fn assignment_has_room(site: Site, channels: [Channel], set: Overfill, minute: Int) {
  require validity.is_valid(site, channels), 0 <= minute < minutes_per_day, set.hours.has(minute)
  require rise(set.transmitters)
  require every a in set.transmitters { takes_part(site, a, set.hours, set.band, set.spacing) }
  claim (set.transmitters.size - 1) * set.spacing
    <= (set.band.last - set.band.first) * site.grid.step

  if set.spacing == 0 { return }
  width = (set.band.last - set.band.first) * site.grid.step
  offsets = set.transmitters.map(a => ((channels.get(a) else 0) - set.band.first) * site.grid.step)

  gaps_add_up(offsets, set.spacing, width)
}

// Cut the width into lengths of one gap. No two of the offsets are in the same one.
proof fn gaps_add_up(offsets: [Int], gap: Int, width: Int) {
  require gap > 0, width >= 0, golomb.lie_within(offsets, 0, width)
  require every j in 0..offsets.size {
    every i in 0..j { (offsets[i] - offsets[j]).abs() >= gap }
  }

  claim (offsets.size - 1) * gap <= width

  pigeonhole_in_range(offsets, offset => offset / max(gap, 1), 0, width / gap + 1)
}
