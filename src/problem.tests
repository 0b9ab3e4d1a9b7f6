import ./model
import ./parse
import ./samples

fn problem_of(statements: [Str]) -> Problem {
  Problem.of(parse.site("grid 0-999 step 1\n" + statements.join("\n")))
}

test "a group that's part of a larger one is left out" {
  problem = problem_of([
    "transmitter a fixed 1 hours 2200-0600",
    "transmitter b fixed 2 hours 0100-0200 0300-0400",
    "transmitter c fixed 3 hours 0500-0700",
    "transmitter d fixed 4 hours 0700-0800",
  ])

  expect problem.groups.map(group => "{group.transmitters} {group.hours.text()}")
    == ["[0, 1] 0100-0200 0300-0400", "[0, 2] 0500-0600", "[3] 0700-0800"]
}

test "transmitters are one kind if they have the same candidates and company" {
  problem = problem_of([
    "transmitter a channels 10-20 hours 0100-0300",
    "transmitter b channels 15-20 10-16 hours 0200-0400",
    "transmitter c channels 10-21 hours 0100-0300",
    "transmitter d channels 10-20 hours 0500-0600",
  ])

  expect problem.kinds.map(kind => copy kind.transmitters) == [[0, 1], [2], [3]]
  expect problem.groups.map(group => copy group.kinds) == [[0, 1], [2]]
}

test "transmitters are only one kind if their spacings come to the same number of steps" {
  problem = problem_of([
    "spacing 3",
    "transmitter a channels 10-20",
    "transmitter b channels 10-20 spacing 2.001",
    "transmitter c channels 10-20 spacing 2",
  ])

  expect problem.kinds.map(kind => "{kind.transmitters} {kind.spacing}") == ["[0, 1] 2", "[2] 1"]
}

test "candidates leave out what's protected, and all but a fixed channel" {
  problem = problem_of([
    "protect 127 500",
    "transmitter a channels 126-129",
    "transmitter b channels 0-999 fixed 257",
  ])

  expect problem.kinds[0].candidates
    == [Word { index: 1, bits: 1 << 62 }, Word { index: 2, bits: 0b11 }]
  expect problem.kinds[1].candidates == [Word { index: 4, bits: 0b10 }]
  expect problem.window(problem.groups[0]) == (1, 4)
}

test "images are left out unless one candidate is more than twice another" {
  fixed = "transmitter a fixed 100"
  expect not problem_of([fixed, "transmitter b channels 150-200"]).margin.has_images()
  expect problem_of([fixed, "transmitter b channels 150-201"]).margin
    == Margin { steps: 0, first_sum: 0, last_sum: 0 }
}

test "groups and candidates are those that a minute and a channel at a time would give" (
  seed: u32,
) {
  for text in [model.random_model(seed).text(), samples.any_site(seed), samples.spaced_site(seed)] {
    site = parse.site(text)
    Site { transmitters, protected, .. } = site
    expect find_groups(site) == plain_groups(transmitters)
    for transmitter in transmitters {
      spacing = site.spacing_steps(transmitter)
      expect candidates_of(transmitter, protected, spacing)
        == plain_candidates(transmitter, protected, spacing)
    }
  }
}

fn plain_groups(transmitters: [Transmitter]) -> List<Group> {
  var groups = List<Group>(), seen = Set<List<Int>>()
  for minute in 0..minutes_per_day {
    var on_air = List<Int>()
    for index, transmitter in transmitters {
      if transmitter.hours.has(minute) { on_air.push(index) }
    }

    if on_air.is_empty() or seen.has(on_air) { continue }
    seen.add(on_air)

    var hours = Hours.all_day()
    for member in on_air { hours = hours.during(transmitters[member].hours) }
    company = transmitters.count(transmitter => not hours.during(transmitter.hours).is_empty())
    if company == on_air.size { groups.push(Group { transmitters: on_air, hours }) }
  }

  groups
}

fn plain_candidates(transmitter: Transmitter, protected: Channels, spacing: Int) -> List<Word> {
  var usable = copy transmitter.allowed
  if transmitter.fixed is some(channel) { usable.runs = [Run { first: channel, last: channel }] }

  var words = Map<Int, u64>()
  for run in usable.runs {
    for channel in run.first..=run.last { words.get_or_insert(channel >> 6, 0) |= row.bit(channel) }
    row.each_channel(protected, run.first - spacing, run.last + spacing + 1, channel => {
      for near in channel - spacing..=channel + spacing {
        words.get_or_insert(near >> 6, 0) &= ~row.bit(near)
      }
    })
  }

  words.retain((_, bits) => bits != 0)
  words.map((index, bits) => Word { index, bits }).sorted_by(word => word.index)
}
