import ./audit
import ./engine { Engine }
import ./grid { Grid }
import ./layout { Layout }
import ./model
import ./parse
import ./plain_search
import ./planted
import ./samples
import ./site { Site }

// Pauses as often as it can, since that mustn't change the answer.
fn solve(site_text: Str, style: Style, patience: F64) -> List<Channel>? {
  problem = Problem.of(parse.site(site_text))
  var search = Engine.new(problem, Layout.of(problem), style, patience)
  loop {
    match search.run(problem, 1) {
      :found(channels) => return channels
      :exhausted => return none
      :paused => {}
    }
  }
}

// With so little patience, even these small sites take many attempts.
test "every style finds an assignment exactly when trying everything does" (seed: u32) {
  sample = each(model.assorted_models(seed))
  is_possible = sample.can_complete([])
  for style in Style.all {
    for patience in [1.0, style.patience] {
      if solve(sample.text(), style, patience) is some(channels) {
        expect channels.size == sample.stations.size
        expect sample.accepts(channels.map(channel => sample.first + channel * sample.step))
      } else {
        expect not is_possible
      }
    }
  }
}

fn expect_shortest_ruler(marks: Int, length: Int, style: Style) {
  patience = each(1.0, style.patience)
  site = model.ruler_site(marks, length)
  expect solve(site, style, patience) is some(channels) and audit.passes(parse.site(site), channels)
  expect solve(model.ruler_site(marks, length - 1), style, patience) is none
}

test "every style finds the shortest Golomb rulers, and none shorter" {
  (marks, length) = each((2, 1), (3, 3), (4, 6), (5, 11), (6, 17), (7, 25))
  expect_shortest_ruler(marks, length, each(Style.all))
}

test "the thorough style goes further" { expect_shortest_ruler(8, 34, :thorough) }

test "a site with no transmitters needs no channels" {
  expect solve("grid 1-2 step 1", each(Style.all), 1.0) is some([])
}

expect Style.all.all(style => style.growth > 1.0)

test "every style keeps in step with the plain search" (seed: u32) {
  // On the higher grid, no result is below zero.
  first = each(0, 10_000_000)
  grid = Grid.of(first, first + 5_000_000, 1000) else panic("it ends on a step")
  text = each(samples.any_site(seed), samples.spaced_site(seed))
  expect_same_steps(Site { ..parse.site(text), grid }, Style.all[seed % 4], 2000)
}

test "every style keeps in step on a fine grid too" (seed: u32) {
  expect_same_steps(parse.site(samples.fine_site(seed)), Style.all[seed % 4], 50_000)
}

fn expect_same_steps(site: Site, style: Style, effort: Int) {
  problem = Problem.of(site)
  var fast = Engine.new(problem, Layout.of(problem), style, 10.0)
  var plain = plain_search.Search.new(problem, style, 10.0)
  for _ in 0..30 {
    progress = fast.run(problem, effort)
    expect progress == plain.run(problem, effort) and fast.tried() == plain.tried
    if progress is not :paused { break }
  }
}

// Nine in ten are pinned to their planted channels, so that a search can get to the end.
test "every style completes a full site's assignment" (seed: u32) {
  drawn = planted.site(seed, [8, 21][seed % 2])
  var site = parse.site(drawn.text), rng = random.new(seed)
  for a, edit transmitter in site.transmitters {
    if rng.chance(0.9) { transmitter.fixed = Channel(drawn.channels[a]) }
  }

  problem = Problem.of(site)
  for style in Style.all {
    var search = Engine.new(problem, Layout.of(problem), style, 3.0)
    expect search.run(problem, 1 << 40) is :found(channels) and audit.passes(site, channels)
  }
}
