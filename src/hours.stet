// The minutes of the day in which something is on air, as a row of bits.

pub const minutes_per_day = 1440
const word_count = minutes_per_day / 32

// Minute m is bit m % 32 of word m / 32. A day fills these words exactly.
pub type Hours { words: [u32; word_count] }

pub fn Hours.none_at_all() -> Hours { Hours { words: [0; word_count] } }

pub fn Hours.all_day() -> Hours { Hours { words: [u32.max_value(); word_count] } }

pub fn Hours.has(self, minute: Int) -> Bool {
  0 <= minute < minutes_per_day and (@words[minute / 32] >> (minute % 32)) & 1 == 1
}

// Returns the minutes that are in both.
pub fn Hours.during(self, other: Hours) -> Hours {
  claim every minute in 0..minutes_per_day {
    result.has(minute) == (@has(minute) and other.has(minute))
  }

  var words = @words
  for i in 0..word_count { words[i] &= other.words[i] }
  Hours { words }
}

pub fn Hours.is_empty(self) -> Bool {
  claim result == every minute in 0..minutes_per_day { not @has(minute) }

  @words.all(word => word == 0)
}

// Adds a span such as 0600-0930, which has its first minute and not its last. One that ends before
// it starts runs past midnight. Returns false for anything else, including 0600-0600, which could
// mean always or never.
pub fn Hours.add_span(edit self, span: Str) -> Bool {
  (from, some(to)) = span.cut('-') else return false
  start = parse_time(from) else return false
  end = parse_time(to) else return false
  if start == end or start == minutes_per_day { return false }

  for elapsed in start..if end > start { end } else { end + minutes_per_day } {
    minute = elapsed % minutes_per_day
    @words[minute / 32] |= u32(1) << (minute % 32)
  }

  true
}

// Writes the spans as `add_span` reads them, in the order that they start.
pub fn Hours.text(self) -> Text {
  var spans = List<Text>()
  for start in 0..minutes_per_day {
    if not @has(start) or @has((start - 1).floor_mod(minutes_per_day)) { continue }
    var last = start
    while @has((last + 1) % minutes_per_day) { last = (last + 1) % minutes_per_day }
    spans.push("{time_text(start)}-{time_text(last + 1)}")
  }

  if spans.is_empty() and @has(0) { "0000-2400" } else { spans.join(" ") }
}

fn parse_time(text: Str) -> Int? {
  digits = try text.parse_digits(10)
  if text.size != 4 or digits > 2400 or digits % 100 >= 60 { return none }
  Int(digits / 100 * 60 + digits % 100)
}

fn time_text(minute: Int) -> Text { (minute / 60 * 100 + minute % 60).zero_pad(4) }
