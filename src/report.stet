// Puts results into words.
import unicode
import ./audit { Fault }
import ./crowding { Crowd }
import ./grid { Channel, Hertz, Run, kilohertz }
import ./hours { Hours }
import ./keep { OldPlan }
import ./overfill { Overfill }
import ./planner { Reason }
import ./problem
import ./site { Site }

// Writes an assignment as the audit command reads it, with the hours in comments.
pub fn assignment(site: Site, channels: [Channel]) -> Text {
  unicode.format_table(assignment_rows(site, channels), [:left, :right])
}

fn assignment_rows(site: Site, channels: [Channel]) -> List<List<Text>> {
  // Each transmitter has a row, in order, with its name and the frequency of its own channel.
  claim result.size == site.transmitters.size
  claim every a, cells in result {
    cells is [name, frequency, _]
      and name == site.transmitters[a].name
      and grid.spells(frequency, site.grid.first + channels[a] * site.grid.step)
  }

  var rows = List<List<Text>>()
  for a, transmitter in site.transmitters {
    note = if transmitter.fixed is none { "" } else { ", fixed" }
    rows.push([
      transmitter.name,
      site.grid.label(channels[a]),
      "# {transmitter.hours.text()}{note}",
    ])
  }

  rows
}

const max_afresh_names = 100

// Says who is neither fixed nor kept, if anyone is.
pub fn placed_afresh(site: Site, old_plan: OldPlan) -> Text? {
  names = old_plan.placed_afresh(site)
  if names.is_empty() { return none }
  line = "placed afresh: {names.first_items(max_afresh_names).join(", ")}"
  rest = names.size - max_afresh_names
  if rest > 0 { "{line}, and {rest} more" } else { line }
}

// Says why there's no assignment, in one line or more. The plainest causes are the most use,
// however the planner found out.
pub fn impossibility(site: Site, reason: Reason) -> List<Text> {
  causes = shut_out(site) + fixed_faults(site, "fixed")
  if not causes.is_empty() { return causes }
  match reason {
    :crowded(crowd) => [crowded(site, crowd)]
    :overfilled(overfill) => [overfilled(site, overfill)]
    :exhausted => ["every assignment has been ruled out"]
  }
}

// Says why no assignment agrees with an old plan, in one line or more.
pub fn obstacles(site: Site, old_plan: OldPlan) -> List<Text> {
  faults = fixed_faults(old_plan.pin(site), "kept or fixed")
  if faults.is_empty() { ["there's no room around it for the other transmitters"] } else { faults }
}

fn crowded(site: Site, crowd: Crowd) -> Text {
  needed = crowding.least_span(crowd.transmitters.size) + 1
  "{all_on_air(site, crowd.transmitters, crowd.hours)}, so they need to spread over at least "
    + "{needed} channels, but {range(site, crowd.band)} has only {crowd.band.size()}"
}

fn overfilled(site: Site, overfill: Overfill) -> Text {
  (needed, width) = (kilohertz(overfill.needed()), kilohertz(site.grid.width(overfill.band)))
  "{all_on_air(site, overfill.transmitters, overfill.hours)}, so their spacing needs "
    + "{needed} kHz, but {range(site, overfill.band)} has only {width} kHz"
}

fn all_on_air(site: Site, transmitters: [Int], hours: Hours) -> Text {
  names = transmitters.map(a => site.transmitters[a].name)
  "{names.join(", ")} are all on air {hours.text()}"
}

fn range(site: Site, band: Run) -> Text {
  "{site.grid.label(band.first)}-{site.grid.label(band.last)}"
}

fn shut_out(site: Site) -> List<Text> {
  var lines = List<Text>()
  for transmitter in site.transmitters {
    if transmitter.fixed is not none { continue }
    spacing = site.spacing_steps(transmitter)
    if not problem.candidates_of(transmitter, site.protected, spacing).is_empty() { continue }

    are_protected = problem.candidates_of(transmitter, site.protected, 0).is_empty()
    cause = if are_protected { "protected" } else { "protected or too near a protected one" }
    lines.push("all of {transmitter.name}'s channels are {cause}")
  }

  lines
}

// A few hundred fixed transmitters can have millions of faults.
const max_fixed_faults = 100

type TooMany {}

// Audits the fixed transmitters by themselves. `label` is what the lines call them.
fn fixed_faults(site: Site, label: Str) -> List<Text> {
  fixed = Site { ..site, transmitters: site.transmitters.filter(each => each.fixed is not none) }
  channels = site.transmitters.filter_map(each => each.fixed)
  var lines = List<Text>()
  _ = audit.each_fault(fixed, channels, (a, found) => {
    if lines.size == max_fixed_faults { fail TooMany {} }
    lines.push("among those that are {label}, {fault(fixed, channels, a, found)}")
  }) catch _ {
    lines.push("those that are {label} have more faults than these {max_fixed_faults}")
  }

  lines
}

// Describes a fault that's listed under transmitter a.
pub fn fault(site: Site, channels: [Channel], a: Int, found: Fault) -> Text {
  transmitters = site.transmitters
  subject = tuned(site, channels, a)
  match found {
    :moved(fixed) => "{subject} is fixed on {site.grid.label(fixed)}"
    :not_allowed => "{subject} isn't on one of its channels"
    :on_protected => "{subject} is on a protected channel"
    :near_protected => {
      channel = nearest_protected(site, site.grid.hertz(channels[a]))
      other = "protected {site.grid.label(channel)}"
      shortfall(site, subject, other, channels[a] - channel, site.spacing_of(transmitters[a]))
    }
    :shared_with(b) => {
      hours = transmitters[a].hours.during(transmitters[b].hours)
      "{subject} shares its channel with {transmitters[b].name}, {hours.text()}"
    }
    :too_near(b) => {
      hours = transmitters[a].hours.during(transmitters[b].hours)
      needed = max(site.spacing_of(transmitters[a]), site.spacing_of(transmitters[b]))
      other = tuned(site, channels, b)
      "{shortfall(site, subject, other, channels[a] - channels[b], needed)}, {hours.text()}"
    }
    :false_signal(b, c, victim) => {
      var hours = transmitters[a].hours.during(transmitters[b].hours).during(transmitters[c].hours)
      if victim is some(d) { hours = hours.during(transmitters[d].hours) }
      signal = site.grid.hertz(channels[a] + channels[b] - channels[c]).abs()
      channel = victim.map(d => channels[d]) else nearest_protected(site, signal)
      target = victim.map(d => tuned(site, channels, d)) else "protected {site.grid.label(channel)}"
      miss = (signal - site.grid.hertz(channel)).abs()
      place = if miss == 0 { "on" } else { "{kilohertz(miss)} kHz from" }
      "{arithmetic(site, channels, a, b, c)} lands {place} {target}, {hours.text()}"
    }
  }
}

fn shortfall(site: Site, subject: Str, other: Str, steps_apart: Int, needed: Hertz) -> Text {
  distance = steps_apart.abs() * site.grid.step
  "{subject} is {kilohertz(distance)} kHz from {other} but needs {kilohertz(needed)} kHz"
}

fn nearest_protected(site: Site, hertz: Int) -> Channel {
  site.grid.nearest(site.protected, hertz) else panic("the fault is about a protected channel")
}

// Writes a + b - c, the other way round if it's below zero.
fn arithmetic(site: Site, channels: [Channel], a: Int, b: Int, c: Int) -> Text {
  (first, second, third) =
    (tuned(site, channels, a), tuned(site, channels, b), tuned(site, channels, c))
  if site.grid.is_below_zero(channels[a] + channels[b] - channels[c]) {
    return if a == b { "{third} - 2 x {first}" } else { "{third} - {first} - {second}" }
  }

  if a == b { "2 x {first} - {third}" } else { "{first} + {second} - {third}" }
}

fn tuned(site: Site, channels: [Channel], a: Int) -> Text {
  "{site.transmitters[a].name} ({site.grid.label(channels[a])})"
}
