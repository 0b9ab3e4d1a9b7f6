// Why fixing the kept transmitters leaves just the assignments that agree with the old plan.
part of keep

spec fn is_pinned(pinned: Site, site: Site, kept: Map<Text, Channel>) -> Bool {
  pinned == Site { ..site, transmitters: pinned.transmitters }
    and pinned.transmitters.size == site.transmitters.size
    and every a, one in site.transmitters {
      pinned.transmitters[a] == Transmitter { ..one, fixed: kept.get(one.name) else one.fixed }
    }
}

proof fn pinning_adds_agreement(
  pinned: Site,
  site: Site,
  kept: Map<Text, Channel>,
  channels: [Channel],
) {
  require is_pinned(pinned, site, kept)
  require every a, one in site.transmitters {
    one.fixed is none or pinned.transmitters[a].fixed == one.fixed
  }

  claim validity.is_valid(pinned, channels)
    == (validity.is_valid(site, channels) and validity.agrees(site, channels, kept))

  prove every minute in 0..minutes_per_day {
    validity.is_clear_at(pinned, channels, minute) == validity.is_clear_at(site, channels, minute)
  } by {
    pinning_changes_no_signal(pinned, site, kept, channels, minute)
  }
}

proof fn pinning_changes_no_signal(
  pinned: Site,
  site: Site,
  kept: Map<Text, Channel>,
  channels: [Channel],
  minute: Int,
) {
  require is_pinned(pinned, site, kept)
  claim validity.is_clear_at(pinned, channels, minute)
    == validity.is_clear_at(site, channels, minute)

  // The hours are the same, so the same channels are taken, and the same signals land on them.
  prove every a in 0..channels.size {
    validity.is_on_air(pinned, a, minute) == validity.is_on_air(site, a, minute)
  }

  prove every a in 0..channels.size {
    every b in 0..channels.size {
      every c in 0..channels.size {
        validity.lands(pinned, channels, a, b, c, minute)
          == validity.lands(site, channels, a, b, c, minute)
      }
    }
  }
}
