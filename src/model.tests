// Small sites, and slow, obvious answers about them. This calls none of the program's code.
import random

// The day has four watches of six hours each.
const watches = ["0300-0900", "0900-1500", "1500-2100", "2100-0300"]

pub data Station { allowed: List<Int>, is_fixed: Bool, watches: List<Int>, spacing: Int? = none }

// Its frequencies are whole numbers of kHz, on a grid that starts at `first`.
pub data Model {
  first: Int = 0,
  step: Int = 1,
  protected: List<Int>,
  stations: List<Station>,
  spacing: Int = 0,
  margin: Int = 0,
}

// Returns a plain site, one with results below zero, and one with a spacing and a margin.
pub fn assorted_models(seed: u32) -> List<Model> {
  [random_model(seed), low_model(seed), spaced_model(seed)]
}

// Each channel's frequency is its own number. The allowed ones are near 64, where rows pass from
// one word to the next.
pub fn random_model(seed: u32) -> Model {
  var rng = random.new(seed)
  width = rng.between(4, 20)
  stations = random_stations(edit rng, List.filled_by(width, i => 58 + i))
  var protected = List<Int>()
  for _ in 0..rng.below(4) { protected.push(rng.between(58 - width, 58 + 2 * width)) }
  Model { protected, stations }
}

// The frequencies are so low that many results are below zero. On some of these grids, those fall
// between the channels.
pub fn low_model(seed: u32) -> Model {
  var rng = random.new(seed)
  (first, step) = (rng.below(5), rng.between(1, 4))
  grid = List.filled_by(rng.between(8, 30), i => first + i * step)
  stations = random_stations(edit rng, grid[rng.below(3)..])
  Model { first, step, protected: rng.sample(grid, rng.below(4)), stations }
}

// The distances needn't be whole steps, and most of the grids have results below zero.
pub fn spaced_model(seed: u32) -> Model {
  var rng = random.new(seed)
  (first, step) = (rng.below([5, 30, 1000][rng.below(3)]), rng.between(1, 5))
  grid = List.filled_by(rng.between(12, 90), i => first + i * step)
  var stations = random_stations(edit rng, grid[rng.below(3)..])
  for edit station in stations {
    if rng.chance(0.3) { station.spacing = rng.below(8 * step) }
  }

  var protected = rng.sample(grid, rng.below(4))
  if not protected.is_empty() and rng.chance(0.3) { protected.push(protected[0] + step) }
  margin = rng.below([1, step + 1, 3 * step, 6 * step][rng.below(4)])
  Model { first, step, protected, stations, spacing: rng.below(4 * step), margin }
}

// Each station has a few channels in a band of its own, and their spacings often overfill those.
pub fn tight_model(seed: u32) -> Model {
  var rng = random.new(seed), stations = List<Station>()
  step = rng.between(1, 5)
  grid = List.filled_by(200, i => 1000 + i * step)
  for _ in 0..rng.between(2, 7) {
    band = grid[rng.below([10, 100][rng.below(2)])..][..rng.between(10, 100)]
    is_fixed = rng.chance(0.1)
    stations.push(Station {
      allowed: rng.sample(band, if is_fixed { 1 } else { 4 }),
      is_fixed,
      watches: rng.sample([0, 1, 2, 3], rng.between(2, 4)),
      spacing: if rng.chance(0.6) { rng.below(60 * step) } else { none },
    })
  }

  margin = if rng.chance(0.2) { rng.below(30 * step) } else { 0 }
  Model { first: 1000, step, protected: [], stations, spacing: rng.below(50 * step), margin }
}

// Some stations repeat the one before, since the search treats those specially.
fn random_stations(edit rng: random.Rng, band: [Int]) -> List<Station> {
  var stations = List<Station>()
  for _ in 0..rng.between(1, 7) {
    if stations.last() is some(last) and rng.chance(0.35) {
      stations.push(copy last)
      continue
    }

    is_fixed = rng.chance(0.15)
    stations.push(Station {
      allowed: rng.sample(band, if is_fixed { 1 } else { rng.between(1, min(band.size, 9)) }),
      is_fixed,
      watches: rng.sample([0, 1, 2, 3], rng.between(1, 4)),
    })
  }

  stations
}

// Writes the site's file.
pub fn Model.text(self) -> Text {
  var text = "grid {@first}-{@first + 200 * @step} step {@step}\n"
  for channel in @protected {
    has_next = @protected.has(channel + @step)
    text.add(if has_next { "protect {channel}-{channel + @step}\n" } else { "protect {channel}\n" })
  }

  for i, station in @stations {
    text.add("transmitter t{i} {if station.is_fixed { "fixed" } else { "channels" }}")
    for channel in station.allowed { text.add(" {channel}") }
    if station.spacing is some(spacing) { text.add(" spacing {spacing}") }
    text.add(" hours")
    for watch in station.watches { text.add(" {watches[watch]}") }
    text.add("\n")
  }

  if @margin > 0 { text.add("margin {@margin}\n") }
  if @spacing > 0 { text.add("spacing {@spacing}\n") }
  text
}

// Writes hours such as 0600-0930, from minutes after midnight. They may run into the next day.
pub fn span(start: Int, end: Int) -> Text { "{time(start)}-{time(end)}" }

fn time(minute: Int) -> Text { (minute % 1440 / 60 * 100 + minute % 60).zero_pad(4) }

fn Model.spacing_of(self, i: Int) -> Int { max(@stations[i].spacing else @spacing, @margin) }

fn is_too_near(a: Int, b: Int, distance: Int) -> Bool { a == b or (a - b).abs() < distance }

// Judges channels for the first few stations, or for all of them.
pub fn Model.accepts(self, channels: [Int]) -> Bool {
  for i, channel in channels {
    if not @stations[i].allowed.has(channel) { return false }
    if @protected.any(other => is_too_near(channel, other, @spacing_of(i))) { return false }
    for j, other in channels[..i] {
      needed = max(@spacing_of(i), @spacing_of(j))
      if is_too_near(channel, other, needed) and @hours_of([i, j]) is not none { return false }
    }
  }

  for watch in 0..watches.size {
    var on_air = List<Int>()
    for i, channel in channels {
      if @stations[i].watches.has(watch) { on_air.push(channel) }
    }

    if not is_clear(on_air, @protected, @margin) { return false }
  }

  true
}

// These are frequencies, and not channels' numbers.
pub fn is_clear(on_air: [Int], protected: [Int], margin: Int = 0) -> Bool {
  taken = on_air + protected
  for i, a in on_air {
    for j, b in on_air {
      if i == j { continue }
      if is_heard(2 * a - b, taken, margin) { return false }
      for k, c in on_air {
        if k != i and k != j and is_heard(a + b - c, taken, margin) { return false }
      }
    }
  }

  true
}

fn is_heard(signal: Int, taken: [Int], margin: Int) -> Bool {
  taken.any(frequency => is_too_near(signal.abs(), frequency, margin))
}

// Judges marks as channels that are so high that no result is below zero.
pub fn is_ruler(marks: [Int]) -> Bool { is_clear(marks.map(mark => 1_000_000 + mark), []) }

// Returns the lines that an audit should print, in order, apart from its last.
pub fn Model.faults(self, channels: [Int]) -> List<Text> {
  var lines = List<Text>()
  for a, station in @stations {
    subject = tuned(channels, a)
    if not station.allowed.has(channels[a]) {
      lines.push(
        if station.is_fixed {
          "{subject} is fixed on {station.allowed[0]}"
        } else {
          "{subject} isn't on one of its channels"
        }
      )
    }

    lines.append(@spacing_faults(channels, a))
    for b in a..channels.size {
      sum = if a == b { "2 x {subject}" } else { "{subject} + {tuned(channels, b)}" }
      for c in 0..channels.size {
        if [a, b].any(added => is_too_near(channels[added], channels[c], @margin)) { continue }
        signal = if channels[c] > channels[a] + channels[b] {
          "{tuned(channels, c)} - {sum.replace("+", "-")}"
        } else {
          "{sum} - {tuned(channels, c)}"
        }

        for target in @targets(channels, a, b, c) { lines.push("{signal} lands {target}") }
      }
    }
  }

  lines
}

fn Model.spacing_faults(self, channels: [Int], a: Int) -> List<Text> {
  var found = List<Text>()
  if @protected.has(channels[a]) {
    found.push("is on a protected channel")
  } else if @nearest_protected(channels[a], @spacing_of(a)) is some(channel) {
    distance = (channels[a] - channel).abs()
    found.push("is {distance} kHz from protected {channel} but needs {@spacing_of(a)} kHz")
  }

  for b in a + 1..channels.size {
    hours = @hours_of([a, b]) else continue
    (distance, needed) = ((channels[a] - channels[b]).abs(), max(@spacing_of(a), @spacing_of(b)))
    if distance == 0 {
      found.push("shares its channel with t{b}, {hours}")
    } else if distance < needed {
      found.push("is {distance} kHz from {tuned(channels, b)} but needs {needed} kHz, {hours}")
    }
  }

  found.map(fault => "{tuned(channels, a)} {fault}")
}

// Returns the nearest of those that are too near a frequency.
fn Model.nearest_protected(self, frequency: Int, needed: Int) -> Int? {
  for distance in 0..max(needed, 1) {
    if @protected.has(frequency - distance) { return frequency - distance }
    if @protected.has(frequency + distance) { return frequency + distance }
  }

  none
}

// Says where a + b - c lands, and when.
fn Model.targets(self, channels: [Int], a: Int, b: Int, c: Int) -> List<Text> {
  signal = (channels[a] + channels[b] - channels[c]).abs()
  var found = List<Text>()
  if @nearest_protected(signal, @margin) is some(channel) and @hours_of([a, b, c]) is some(hours) {
    found.push("{how_near(signal, channel)} protected {channel}, {hours}")
  }

  for d, channel in channels {
    if is_too_near(signal, channel, @margin) and @hours_of([a, b, c, d]) is some(hours) {
      found.push("{how_near(signal, channel)} {tuned(channels, d)}, {hours}")
    }
  }

  found
}

fn how_near(signal: Int, channel: Int) -> Text {
  if signal == channel { "on" } else { "{(signal - channel).abs()} kHz from" }
}

// Returns the spans in which all of these stations are on air, if there are any.
fn Model.hours_of(self, members: [Int]) -> Text? {
  is_on = List.filled_by(4, watch => members.all(i => @stations[i].watches.has(watch)))
  if not is_on.has(true) { return none }
  if not is_on.has(false) { return "0000-2400" }

  var spans = List<Text>()
  for first in 0..4 {
    if not is_on[first] or is_on[(first + 3) % 4] { continue }
    var last = first
    while is_on[(last + 1) % 4] { last = (last + 1) % 4 }
    spans.push("{watches[first][..4]}-{watches[last][5..]}")
  }

  spans.join(" ")
}

fn tuned(channels: [Int], i: Int) -> Text { "t{i} ({channels[i]})" }

// Tries every allowed channel for each station after those that have one. `kept` is an old plan, by
// the stations' positions.
pub fn Model.can_complete(self, channels: [Int], kept: Map<Int, Int> = Map()) -> Bool {
  if not @accepts(channels) { return false }
  next = @stations.get(channels.size) else return true
  if kept.get(channels.size) is some(channel) { return @can_complete(channels + [channel], kept) }
  next.allowed.any(channel => @can_complete(channels + [channel], kept))
}

// Tries every set of stations, and words a reason for each that its spacing overfills.
pub fn Model.overfills(self) -> List<Text> {
  var reasons = List<Text>()
  for choice in 1..1 << @stations.size {
    members = List.filled_by(@stations.size, i => i).filter(i => (choice >> i) & 1 == 1)
    hours = @hours_of(members) else continue
    needed = (members.size - 1) * members.map(i => @spacing_of(i)).sorted()[0]
    allowed = members.flat_map(i => copy @stations[i].allowed).sorted()
    (low, high) = (allowed[0], allowed[allowed.size - 1])
    if needed <= high - low { continue }
    reasons.push(
      "{members.map(i => "t{i}").join(", ")} are all on air {hours}, so their spacing needs "
        + "{needed} kHz, but {low}-{high} has only {high - low} kHz"
    )
  }

  reasons
}

// Writes a site whose transmitters are all alike, and always on air. Its assignments are the Golomb
// rulers with that many marks, since no frequency is more than twice another.
pub fn ruler_site(marks: Int, length: Int) -> Text {
  var text = "grid {length}-{2 * length} step 1\n"
  for i in 0..marks {
    text.add("transmitter t{i} channels {length}-{2 * length}\n")
  }

  text
}

const published_rulers = """
  0 1
  0 1 3
  0 1 4 6
  0 1 4 9 11
  0 1 4 10 12 17
  0 1 4 10 18 23 25
  0 1 4 9 15 22 32 34
  0 1 5 12 25 27 35 41 44
  0 1 6 10 23 26 34 41 53 55
  0 1 4 13 28 33 47 54 64 70 72
  0 2 6 24 29 40 43 55 68 75 76 85
  0 2 5 25 37 43 59 70 85 89 98 99 106
  0 4 6 20 35 52 59 77 78 86 89 99 122 127
  0 4 20 30 57 59 62 76 100 111 123 136 144 145 151
  0 1 4 11 26 32 56 68 76 115 117 134 150 163 168 177
  0 5 7 17 52 56 67 80 81 100 122 138 159 165 168 191 199
  0 2 10 22 53 56 82 83 89 98 130 148 153 167 188 192 205 216
  0 1 6 25 32 72 100 108 120 130 153 169 187 190 204 231 233 242 246
  0 1 8 11 68 77 94 116 121 156 158 179 194 208 212 228 240 253 259 283
  0 2 24 56 77 82 83 95 129 144 179 186 195 255 265 285 293 296 310 329 333
  0 1 9 14 43 70 106 122 124 128 159 179 204 223 253 263 270 291 330 341 353 356
  0 3 7 17 61 66 91 99 114 159 171 199 200 226 235 246 277 316 329 348 350 366 372
  0 9 33 37 38 97 122 129 140 142 152 191 205 208 252 278 286 326 332 353 368 384 403 425
  0 12 29 39 72 91 146 157 160 161 166 191 207 214 258 290 316 354 372 394 396 431 459 467 480
  0 1 33 83 104 110 124 163 185 200 203 249 251 258 314 318 343 356 386 430 440 456 464 475 487 492
  0 3 15 41 66 95 97 106 142 152 220 221 225 242 295 330 338 354 382 388 402 415 486 504 523 546 553
  0 3 15 41 66 95 97 106 142 152 220 221 225 242 295 330 338 354 382 388 402 415 486 504 523 546 553 585
  """

// Returns the marks of a shortest Golomb ruler that has 2 to 28 of them.
pub fn shortest_ruler(marks: Int) -> List<Int> {
  published_rulers.lines()[marks - 2].words().filter_map(word => word.to_int())
}
