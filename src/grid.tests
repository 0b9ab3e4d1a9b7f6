test parse_frequency {
  "5900"           => 5_900_000
  "6002.125"       => 6_002_125
  "3000000000"     => max_hertz
  "3000000000.001" => none
  "6002.1255"      => none
  "-5"             => none
  "6MHz"           => none
  ""               => none
}

test "a grid has to end on a step" {
  expect Grid.of(100, 100, 5) is not none
  expect Grid.of(100, 112, 5) is none and Grid.of(100, 95, 5) is none and Grid.of(0, 5, 0) is none
}

test "only a frequency on the grid is a channel" {
  grid = Grid { first: 5_900_000, last: 6_200_000, step: 2500 }
  expect grid.channel_at(5_900_000) == 0 and grid.channel_at(6_200_000) == 120
  expect grid.channel_at(each(5_897_500, 5_901_000, 6_202_500)) is none
  expect grid.label(0) == "5900" and grid.label(1) == "5902.5"
}

test "a channel's label reads back as that channel" (first: u32, step: u16, channel: u16) {
  grid = Grid { first, last: max_hertz, step: Int(step) + 1 }
  expect parse_frequency(grid.label(channel)) is some(frequency)
    and grid.channel_at(frequency) == Int(channel)
}

test "the nearest channel is the lower on a tie, however the runs are ordered" {
  grid = Grid { first: 100, last: 200, step: 10 }
  channels = Channels { runs: [Run { first: 7, last: 8 }, Run { first: 1, last: 3 }] }
  expect [0, 115, 116, 150, 151, 175, 900].filter_map(hertz => grid.nearest(channels, hertz))
    == [1, 1, 2, 3, 7, 7, 8]
}
