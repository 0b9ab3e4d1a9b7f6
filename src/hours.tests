fn hours_of(spans: Str) -> Hours {
  var hours = Hours.none_at_all()
  for span in spans.words() { expect hours.add_span(span) }
  hours
}

test "a span has its first minute and not its last" {
  hours = hours_of("0600-0930")
  expect not hours.has(359) and hours.has(360) and hours.has(569) and not hours.has(570)
  expect hours.during(hours_of("0930-1200")).is_empty()
  expect hours.during(hours_of("0929-1200")).text() == "0929-0930"
}

test "a span can run past midnight" {
  expect hours_of("2200-0200").during(hours_of("0100-2300")).text() == "0100-0200 2200-2300"
  expect hours_of("2200-2400 0000-0200").text() == "2200-0200"
  expect hours_of("2200-0000").text() == "2200-2400"
  expect hours_of("0000-2400") == Hours.all_day()
  expect hours_of("0600-1800 1700-0600").text() == "0000-2400"
}

test "anything else is refused" {
  var hours = Hours.none_at_all()
  span = each("", "0600", "6-9", "0600-0600", "0660-0700", "0600-2401", "2400-0100", "+600-0700")
  expect not hours.add_span(span) and hours.is_empty()
}

test "hours read back as they were written" (hours: Hours) {
  expect hours_of(hours.text()) == hours
}

fn Hours.plain_text(self) -> Text {
  var spans = List<Text>()
  for start in 0..minutes_per_day {
    if not @has(start) or @has((start - 1).floor_mod(minutes_per_day)) { continue }
    var last = start
    while @has((last + 1) % minutes_per_day) { last = (last + 1) % minutes_per_day }
    spans.push("{time_text(start)}-{time_text(last + 1)}")
  }

  if spans.is_empty() and @has(0) { "0000-2400" } else { spans.join(" ") }
}

test "hours are written as they would be a minute at a time" (hours: Hours) {
  expect hours.text() == hours.plain_text()
}

test "a span has just the minutes between its ends" (from: u16, minutes: u16) {
  (start, length) = (Int(from) % minutes_per_day, 1 + Int(minutes) % (minutes_per_day - 1))
  hours = hours_of("{time_text(start)}-{time_text((start + length) % minutes_per_day)}")
  expect hours.text() == hours.plain_text()
  for elapsed in 0..minutes_per_day {
    expect hours.has((start + elapsed) % minutes_per_day) == (elapsed < length)
  }
}
