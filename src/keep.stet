// An earlier plan, whose transmitters have to stay where they are.
part proofs/keep

import ./grid { Channel }
import ./hours { minutes_per_day }
import ./site { Site, Transmitter }
import ./validity

// `kept` is by name, and may leave out any of the site's transmitters.
pub data OldPlan { kept: Map<Text, Channel> = Map(), dropped: List<Dropped> = [] }

// A line for a name that the site no longer has.
pub data Dropped { line: Int, name: Text }

// Whether it asks for anything that the site doesn't.
pub fn OldPlan.restricts(self, site: Site) -> Bool {
  claim result or every channels: List<Channel> {
    if validity.is_valid(site, channels) { validity.agrees(site, channels, @kept) }
  }

  site.transmitters.any(one => @kept.get(one.name) is some(channel) and one.fixed != channel)
}

// Returns the names of those that it leaves free to go anywhere, in the site's order.
pub fn OldPlan.placed_afresh(self, site: Site) -> List<Text> {
  // Nobody moves without being listed.
  claim every channels: List<Channel> {
    if validity.is_valid(site, channels) and validity.agrees(site, channels, @kept) {
      every a, one in site.transmitters {
        one.fixed == channels[a] or @kept.get(one.name) == channels[a] or result.has(one.name)
      }
    }
  }

  var names = List<Text>()
  for one in site.transmitters {
    if one.fixed is none and not @kept.has(one.name) { names.push(one.name) }
  }

  names
}

// Returns the site with the kept transmitters fixed too.
pub fn OldPlan.pin(self, site: Site) -> Site {
  claim every channels: List<Channel> {
    validity.is_valid(result, channels)
      == (validity.is_valid(site, channels) and validity.agrees(site, channels, @kept))
  } by {
    pinning_adds_agreement(result, site, @kept, channels)
  }

  var pinned = site
  for edit transmitter in pinned.transmitters {
    channel = @kept.get(transmitter.name) else continue
    if transmitter.fixed is some(fixed) and fixed != channel {
      panic("an old plan that moves a fixed transmitter is refused when it's read")
    }

    transmitter.fixed = channel
  }

  pinned
}
