// Puts results into words.
import unicode
import ./audit { Fault }
import ./crowding
import ./grid { Channel }
import ./planner { Reason }
import ./site { Site }

// Writes an assignment as the audit command reads it, with the hours in comments.
pub fn assignment(site: Site, channels: [Channel]) -> Text {
  var rows = List<List<Text>>()
  for a, transmitter in site.transmitters {
    note = if transmitter.fixed is none { "" } else { ", fixed" }
    rows.push([
      transmitter.name,
      site.grid.label(channels[a]),
      "# {transmitter.hours.text()}{note}",
    ])
  }

  unicode.format_table(rows, [:left, :right])
}

pub fn impossibility(site: Site, reason: Reason) -> Text {
  match reason {
    :crowded(crowd) => {
      names = crowd.transmitters.map(a => site.transmitters[a].name).join(", ")
      needed = crowding.least_span(crowd.transmitters.size) + 1
      stretch = "{site.grid.label(crowd.first)}-{site.grid.label(crowd.last)}"
      "{names} are all on air {crowd.hours.text()}, so they need to spread over at least {needed} "
        + "channels, but {stretch} has only {crowd.last - crowd.first + 1}"
    }
    :exhausted => "every assignment has been ruled out"
  }
}

// Describes a fault that's listed under transmitter a.
pub fn fault(site: Site, channels: [Channel], a: Int, found: Fault) -> Text {
  transmitters = site.transmitters
  subject = tuned(site, channels, a)
  match found {
    :moved(fixed) => "{subject} is fixed on {site.grid.label(fixed)}"
    :not_allowed => "{subject} isn't on one of its channels"
    :on_protected => "{subject} is on a protected channel"
    :shared_with(b) => {
      hours = transmitters[a].hours.during(transmitters[b].hours)
      "{subject} shares its channel with {transmitters[b].name}, {hours.text()}"
    }
    :false_signal(b, c, victim) => {
      var hours = transmitters[a].hours.during(transmitters[b].hours).during(transmitters[c].hours)
      var target = "protected {site.grid.label(channels[a] + channels[b] - channels[c])}"
      if victim is some(d) {
        hours = hours.during(transmitters[d].hours)
        target = tuned(site, channels, d)
      }

      sum = if a == b { "2 x {subject}" } else { "{subject} + {tuned(site, channels, b)}" }
      "{sum} - {tuned(site, channels, c)} lands on {target}, {hours.text()}"
    }
  }
}

fn tuned(site: Site, channels: [Channel], a: Int) -> Text {
  "{site.transmitters[a].name} ({site.grid.label(channels[a])})"
}
