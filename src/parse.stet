// Reads the engineer's files. README.md describes them.
import unicode
import ./grid { Channel, Channels, Grid, Hertz, Run, parse_frequency }
import ./hours { Hours }
import ./keep { Dropped, OldPlan }
import ./naming { Flaw }
import ./site { Site, Transmitter }

// `line` is none if the mistake is something that the file lacks.
pub data Mistake { line: Int?, message: Text }

// A mistake in the line that's being read.
data BadLine { message: Text }

// An editor may start a new line at any of these, so a comment mustn't run on past one.
const other_line_ends: List<Text> = ["\r", "\u{b}", "\u{c}", "\u{85}", "\u{2028}", "\u{2029}"]

pub fn decode(bytes: [u8]) -> Str {
  bytes.utf8() else {
    index = bytes.split('\n').list().find_where(line => line.utf8() is none)
      else panic("the bad byte is in some line")
    fail Mistake { line: index + 1, message: "it isn't UTF-8 text" }
  }
}

pub fn site(text: Str) -> Site {
  var grid: Grid? = none, protected = Channels {}, spacing: Hertz? = none, margin: Hertz? = none
  var transmitters = List<Transmitter>(), names = Set<Text>()
  each_statement(text, (_, words) => match (words[0], grid) {
    ("grid", none) => grid = parse_grid(words[1..])
    ("grid", some(_)) => fail BadLine { message: "there's already a grid" }
    ("protect" | "spacing" | "margin" | "transmitter", none) => {
      fail BadLine { message: "the grid has to come first" }
    }
    ("protect", some(known)) => protected.runs.append(parse_runs(known, "protect", words[1..]))
    ("spacing", some(_)) => set_distance(edit spacing, "spacing", words[1..])
    ("margin", some(_)) => set_distance(edit margin, "margin", words[1..])
    ("transmitter", some(known)) => {
      transmitter = parse_transmitter(known, words[1..])
      if names.has(transmitter.name) {
        fail BadLine { message: "there's already a transmitter named {transmitter.name}" }
      }

      names.add(transmitter.name)
      transmitters.push(transmitter)
    }
    else => fail BadLine {
      message: "expected grid, protect, spacing, margin or transmitter, but found {words[0]}",
    }
  })

  Site {
    grid: grid else fail Mistake { line: none, message: "there's no grid" },
    protected,
    transmitters,
    spacing: spacing else 0,
    margin: margin else 0,
  }
}

// Returns a channel for each of the site's transmitters, in the site's order.
pub fn assignment(for_site: Site, text: Str) -> List<Channel> {
  var given = Map<Text, Channel?>()
  for transmitter in for_site.transmitters { given[transmitter.name] = none }
  each_row(text, (_, name, frequency) => {
    edit channel = given.get(name) else fail unknown_name(name)
    if channel is not none { fail BadLine { message: "{name} is given twice" } }
    channel = parse_channel(for_site.grid, frequency)
  })

  given.map((name, channel) => channel
    else fail Mistake { line: none, message: "{name} has no frequency" })
}

// Reads an assignment that may leave out transmitters, and list some that have been dropped.
pub fn old_plan(for_site: Site, text: Str) -> OldPlan {
  var positions = Map<Text, Size>(), plan = OldPlan {}
  for a, transmitter in for_site.transmitters { positions[transmitter.name] = a }
  each_row(text, (line, name, frequency) => {
    if positions.get(name) is some(a) {
      if plan.kept.has(name) { fail BadLine { message: "{name} is given twice" } }
      plan.kept[name] = parse_kept_channel(for_site.grid, for_site.transmitters[a], frequency)
    } else {
      // A stray character that can't be seen mustn't make a transmitter pass for a dropped one.
      check_name(name)
      plan.dropped.push(Dropped { line, name })
    }
  })

  plan
}

fn parse_kept_channel(grid: Grid, transmitter: Transmitter, word: Str) -> Channel {
  (name, channel) = (transmitter.name, parse_channel(grid, word))
  if transmitter.fixed is some(fixed) and fixed != channel {
    fail BadLine { message: "{name} can't stay on {word}, as it's fixed on {grid.label(fixed)}" }
  }

  if not transmitter.allowed.has(channel) {
    fail BadLine { message: "{name} can't stay on {word}, which isn't one of its channels" }
  }

  channel
}

// Passes on the number, the name and the frequency of each line of an assignment.
fn each_row(text: Str, handle: fn(Int, Str, Str) fails BadLine) {
  each_statement(text, (line, words) => {
    [name, frequency] = words else fail BadLine { message: "expected a name and a frequency" }
    handle(line, name, frequency)
  })
}

// Passes on the number and the words of each line that has any, apart from its comment.
fn each_statement(text: Str, handle: fn(Int, [Str]) fails BadLine) {
  for index, line in text.lines() {
    if other_line_ends.any(end => unicode.trim(line).contains(end)) {
      fail Mistake { line: index + 1, message: "a line has to end with LF or CR LF" }
    }

    words = line.cut('#').0.words().list()
    if words.is_empty() { continue }
    handle(index + 1, words) catch bad { fail Mistake { line: index + 1, message: bad.message } }
  }
}

fn parse_grid(words: [Str]) -> Grid {
  [range, "step", step] = words else fail BadLine { message: "expected grid FIRST-LAST step STEP" }
  (first, last) = ends(range)
  Grid.of(parse_hertz(first), parse_hertz(last), parse_hertz(step))
    else fail BadLine { message: "steps of {step} don't lead up from {first} to {last}" }
}

fn set_distance(edit distance: Hertz?, keyword: Str, words: [Str]) {
  if distance is not none { fail BadLine { message: "{keyword} is given twice" } }
  distance = parse_distance(keyword, words)
}

fn parse_distance(keyword: Str, words: [Str]) -> Hertz {
  [word] = words else fail BadLine { message: "expected one distance in kHz after {keyword}" }
  parse_hertz(word)
}

type Setting = channels | fixed | hours | spacing

fn parse_transmitter(grid: Grid, words: [Str]) -> Transmitter {
  [name, ..] = words else fail BadLine { message: "expected the transmitter's name" }
  check_name(name)

  settings = group_settings(words[1..])
  fixed: Channel? = match settings.get(:fixed) {
    none => none
    some([word]) => parse_channel(grid, word)
    some(_) => fail BadLine { message: "expected one frequency after fixed" }
  }

  runs: List<Run> = if settings.get(:channels) is some(ranges) {
    parse_runs(grid, "channels", ranges)
  } else {
    only = fixed else fail BadLine { message: "{name} needs channels, or a fixed one" }
    [Run { first: only, last: only }]
  }

  allowed = Channels { runs }
  if fixed is some(channel) and not allowed.has(channel) {
    fail BadLine { message: "{name} is fixed on {grid.label(channel)}, outside its channels" }
  }

  hours = if settings.get(:hours) is some(spans) { parse_hours(spans) } else { Hours.all_day() }
  spacing = settings.get(:spacing).map(given => parse_distance("spacing", given))
  Transmitter { name, allowed, fixed, hours, spacing }
}

fn check_name(name: Str) {
  if naming.flaw_in(name) is some(flaw) { fail flawed_name(flaw) }
}

fn flawed_name(flaw: Flaw) -> BadLine { BadLine { message: "a name can't have {flaw.label}" } }

// With an unseen character, a name can look just like one of the site's, so that's pointed out.
fn unknown_name(name: Str) -> BadLine {
  if naming.flaw_in(name) is some(flaw) and flaw.is_unseen { return flawed_name(flaw) }
  BadLine { message: "the site has no transmitter named {name}" }
}

// Where the words after each setting's name start and end.
type Settings { words: [Str], places: [(Int, Int)?; 4] }

fn group_settings(words: [Str]) -> Settings {
  var places: [(Int, Int)?; 4] = [none; 4], current: (Setting, Int)? = none
  for i, word in words {
    if word == "margin" {
      fail BadLine { message: "the margin is for the whole site only" }
    }

    if Setting.from_name(word) is some(named) {
      if places[Int(named)] is not none { fail BadLine { message: "{word} is given twice" } }
      current = (named, i + 1)
    }

    (setting, start) = current
      else fail BadLine { message: "expected channels, fixed, hours or spacing, but found {word}" }
    places[Int(setting)] = (start, i + 1)
  }

  Settings { words, places }
}

fn Settings.get(self, setting: Setting) -> [Str]? {
  (start, end) = try @places[Int(setting)]
  @words[start..end]
}

fn parse_hours(spans: [Str]) -> Hours {
  if spans.is_empty() {
    fail BadLine { message: "expected a span such as 0600-0930 after hours" }
  }

  var hours = Hours.none_at_all()
  for span in spans {
    if not hours.add_span(span) {
      fail BadLine { message: "expected two different times, as in 0600-0930, but found {span}" }
    }
  }

  hours
}

fn parse_runs(grid: Grid, keyword: Str, ranges: [Str]) -> List<Run> {
  if ranges.is_empty() {
    fail BadLine { message: "expected frequencies after {keyword}" }
  }

  ranges.map(range => {
    (low, high) = ends(range)
    first = parse_channel(grid, low)
    last = parse_channel(grid, high)
    if last < first { fail BadLine { message: "{range} runs backward" } }
    Run { first, last }
  })
}

// Splits a range such as 5900-6200. A single frequency is both ends of its range.
fn ends(range: Str) -> (Str, Str) {
  (low, high) = range.cut('-')
  (low, high else low)
}

fn parse_channel(grid: Grid, word: Str) -> Channel {
  grid.channel_at(parse_hertz(word)) else fail BadLine { message: "{word} isn't on the grid" }
}

fn parse_hertz(word: Str) -> Hertz {
  parse_frequency(word) else fail BadLine {
    message: "expected 0 to 3000000000 kHz, with at most three decimals, but found \"{word}\"",
  }
}
