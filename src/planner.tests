import ./model
import ./parse
import ./plain_search
import ./planted
import ./samples

fn plan_of(site_text: Str) -> Plan { plan(parse.site(site_text), 1h) }

// The first style alone takes millions of placements over this.
test "a site that one style struggles with is left to another, with the same answer each time" {
  site = model.ruler_site(15, 185)
  first = plan_of(site)
  expect first.outcome is :assigned(channels) and model.is_ruler(channels.map(c => Int(c)))
  expect first.placements_tried < 1_000_000
  expect plan_of(site) == first
}

test "the placements of both searches are counted when an old plan can't be kept" {
  site = parse.site(model.ruler_site(4, 6))
  old_plan = parse.old_plan(site, "t0 9")
  (around, afresh) = (plan(old_plan.pin(site), 1h), plan(site, 1h))
  expect around.placements_tried > 0 and afresh.placements_tried > 0
  expect plan(site, 1h, old_plan) == Plan {
    outcome: :cannot_keep,
    placements_tried: around.placements_tried + afresh.placements_tried,
  }
}

// The race as it was before it was tuned, with no refuter.
fn plain_race(problem: Problem, effort: Int, rounds: Int) -> Progress {
  var searches = Style.all.map(style => plain_search.Search.new(problem, style, style.patience))
  for round in 0..rounds {
    for edit racer in searches[..if round == 0 { 1 } else { searches.size }] {
      progress = racer.run(problem, effort)
      if progress is not :paused { return progress }
    }
  }

  :paused
}

test "a site gets the plan that the plain race would give it" (seed: u32) {
  set_time_limit(120s)
  text = match seed % 3 {
    0 => samples.any_site(seed)
    1 => model.ruler_site(9, 46 + seed / 3 % 21)
    else => planted.site(seed, 10).text
  }

  has_assignment = seed % 3 != 0
  (effort, rounds) = each((4000, 6), (300, 100))
  var planner = Planner.new(Problem.of(parse.site(text)), effort), outcome: Outcome? = none
  while outcome is none and planner.rounds < rounds { outcome = planner.advance() }
  match plain_race(planner.problem, effort, max(rounds, planner.rounds)) {
    :found(channels) => expect outcome == :assigned(channels)
    :exhausted => expect outcome is some(:impossible(_))
    :paused if has_assignment => expect outcome is none
    :paused => expect outcome is not some(:assigned(_))
  }
}

// Rounds are short here, so that the refuter has its turns before a search can find a plan.
test "a full site that has an assignment is never called impossible" (seed: u32) {
  drawn = planted.site(seed, [8, 10, 21][seed % 3])
  site = parse.site(drawn.text)
  expect audit.passes(site, drawn.channels.map(channel => Channel(channel)))

  problem = Problem.of(site)
  expect plain_reason(site, problem) is none

  var planner = Planner.new(problem, 2000), outcome: Outcome? = none
  while outcome is none and planner.rounds < 4 { outcome = planner.advance() }
  expect outcome is not some(:impossible(_))
  expect outcome is not some(:assigned(channels)) or audit.passes(site, channels)
}
