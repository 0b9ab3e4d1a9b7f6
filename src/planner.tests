import ./model
import ./parse

fn plan_of(site_text: Str) -> Plan { plan(parse.site(site_text), 1h) }

// The first style alone takes millions of placements over this.
test "a site that one style struggles with is left to another, with the same answer each time" {
  site = model.ruler_site(15, 185)
  first = plan_of(site)
  expect first.outcome is :assigned(channels) and model.is_clear(channels.map(c => Int(c)), [])
  expect first.placements_tried < 1_000_000
  expect plan_of(site) == first
}
