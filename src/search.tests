import ./audit
import ./model
import ./parse
import ./site { Site }

// It starts over at nearly every dead end, at first.
const restless = Style { ..thorough, patience: 1.0, growth: 1.1 }

// Pauses as often as it can, since that mustn't change the answer.
fn solve(site: Site, style: Style) -> List<Channel>? {
  problem = Problem.of(site)
  var search = Search.new(problem, style)
  loop {
    match search.run(problem, 1) {
      :found(channels) => return channels
      :exhausted => return none
      :paused => {}
    }
  }
}

test "it finds an assignment exactly when trying everything does" (seed: u32) {
  sample = model.random_model(seed)
  if solve(parse.site(sample.text()), each(thorough, restless)) is some(channels) {
    expect channels.size == sample.stations.size
    expect sample.accepts(channels.map(channel => Int(channel)))
  } else {
    expect not sample.can_complete([])
  }
}

test "it finds the shortest Golomb rulers, and none shorter" {
  (marks, length) = each((2, 1), (3, 3), (4, 6), (5, 11), (6, 17), (7, 25), (8, 34))
  style = each(thorough, restless)
  site = parse.site(model.ruler_site(marks, length))
  expect solve(site, style) is some(channels) and audit.passes(site, channels)
  expect solve(parse.site(model.ruler_site(marks, length - 1)), style) is none
}

test "a site with no transmitters needs no channels" {
  expect solve(parse.site("grid 1-2 step 1"), thorough) is some([])
}
