import ./model
import ./parse

fn crowd_in(site_text: Str) -> Crowd? { find(Problem.of(parse.site(site_text))) }

test "there's room for each of the shortest rulers, and no room to spare" {
  for count in 2..=28 {
    marks = model.shortest_ruler(count)
    length = marks[marks.size - 1]
    expect marks.size == count and model.is_ruler(marks)
    expect crowd_in(model.ruler_site(marks.size, length)) is none
    expect crowd_in(model.ruler_site(marks.size, length - 1)) is not none
  }
}

expect least_span(1) == 0 and least_span(29) == 585 and least_span(100) == 4950

test "a site with a crowd has no assignment" (seed: u32) {
  sample = model.random_model(seed)
  expect crowd_in(sample.text()) is none or not sample.can_complete([])
}

test "a crowd leaves out those who can go elsewhere, or are off the air" {
  site = """
    grid 0-200 step 1
    transmitter free channels 62-66 200
    transmitter a channels 62-65
    transmitter b channels 63-67
    transmitter night channels 62-66 hours 2200-0400
    transmitter c channels 64 66 hours 0600-1200
    """

  expect crowd_in(site) is none
  expect crowd_in("{site}\ntransmitter d channels 62-67 hours 1100-1300") is some(crowd)
    and (crowd.transmitters, crowd.band) == ([1, 2, 4, 5], Run { first: 62, last: 67 })
    and crowd.hours.text() == "1100-1200"
}
