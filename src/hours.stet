// The minutes of the day in which something is on air, as a row of bits.
import ./row

pub const minutes_per_day = 1440
const word_count = minutes_per_day / 32

// Minute m is bit m % 32 of word m / 32. A day fills these words exactly.
pub type Hours { words: [u32; word_count] }

pub fn Hours.none_at_all() -> Hours { Hours { words: [0; word_count] } }

pub fn Hours.all_day() -> Hours { Hours { words: [u32.max_value(); word_count] } }

pub fn Hours.has(self, minute: Int) -> Bool {
  0 <= minute < minutes_per_day and (@words[minute / 32] >> (minute % 32)) & 1 == 1
}

// Returns the minutes that are in both.
pub fn Hours.during(self, other: Hours) -> Hours {
  claim every minute in 0..minutes_per_day {
    result.has(minute) == (@has(minute) and other.has(minute))
  }

  var words = @words
  for i in 0..word_count { words[i] &= other.words[i] }
  Hours { words }
}

pub fn Hours.is_empty(self) -> Bool {
  claim result == every minute in 0..minutes_per_day { not @has(minute) }

  @words.all(word => word == 0)
}

pub fn Hours.meets(self, other: Hours) -> Bool {
  claim result == any minute in 0..minutes_per_day { @has(minute) and other.has(minute) }

  // With no way out early, this loop takes several words at a time.
  var common: u32 = 0
  for i in 0..word_count { common |= @words[i] & other.words[i] }

  common != 0
}

// Adds a span such as 0600-0930, which has its first minute and not its last. One that ends before
// it starts runs past midnight. Returns false for anything else, including 0600-0600, which could
// mean always or never.
pub fn Hours.add_span(edit self, span: Str) -> Bool {
  (from, some(to)) = span.cut('-') else return false
  start = parse_time(from) else return false
  end = parse_time(to) else return false
  if start == end or start == minutes_per_day { return false }

  if end > start {
    @add_minutes(start, end)
  } else {
    @add_minutes(start, minutes_per_day)
    @add_minutes(0, end)
  }

  true
}

fn Hours.add_minutes(edit self, start: Int, end: Int) {
  for i in start / 32..end.ceil_div(32) {
    (from, to) = (max(start - 32 * i, 0), min(end - 32 * i, 32))
    @words[i] |= u32((u64(1) << to) - (u64(1) << from))
  }
}

pub fn Hours.add(edit self, other: Hours) {
  claim every minute in 0..minutes_per_day {
    @has(minute) == ((old self).has(minute) or other.has(minute))
  }

  for i in 0..word_count { @words[i] |= other.words[i] }
}

// Returns the first minute of each span, and the minute after its last.
pub fn Hours.changes(self) -> Hours {
  var words = @words
  words[0] ^= (@words[0] <<% 1) | (@words[word_count - 1] >> 31)
  for i in 1..word_count { words[i] ^= (@words[i] <<% 1) | (@words[i - 1] >> 31) }
  Hours { words }
}

// Returns the last minute of each span, with one that runs past midnight counted as two.
pub fn Hours.last_minutes(self) -> Hours {
  claim every minute in 0..minutes_per_day {
    result.has(minute) == (@has(minute) and not @has(minute + 1))
  }

  var words = @words
  for i in 0..word_count {
    next = if i + 1 < word_count { @words[i + 1] } else { 0 }
    words[i] &= ~((@words[i] >> 1) | (next <<% 31))
  }

  Hours { words }
}

pub fn Hours.minutes(self) -> List<Int> {
  var minutes = List<Int>()
  for i, word in @words { row.each_bit(word, bit => minutes.push(32 * i + bit)) }
  minutes
}

// Writes the spans as `add_span` reads them, in the order that they start.
pub fn Hours.text(self) -> Text {
  changes = @changes().minutes()
  var text = ""
  for i, start in changes {
    if not @has(start) { continue }
    end = changes[(i + 1) % changes.size]
    if not text.is_empty() { text.push(' ') }
    text.add("{time_text(start)}-{time_text(if end == 0 { minutes_per_day } else { end })}")
  }

  if text.is_empty() and @has(0) { "0000-2400" } else { text }
}

fn parse_time(text: Str) -> Int? {
  digits = try text.parse_digits(10)
  if text.size != 4 or digits > 2400 or digits % 100 >= 60 { return none }
  Int(digits / 100 * 60 + digits % 100)
}

fn time_text(minute: Int) -> Text { (minute / 60 * 100 + minute % 60).zero_pad(4) }
