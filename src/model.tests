// Small sites, and slow, obvious answers about them. This calls none of the program's code.
import random

// The day has four watches of six hours each.
const watches = ["0300-0900", "0900-1500", "1500-2100", "2100-0300"]

pub data Station { allowed: List<Int>, is_fixed: Bool, watches: List<Int> }
pub data Model { protected: List<Int>, stations: List<Station> }

// The allowed channels are near 64, where rows pass from one word to the next. Some stations repeat
// the one before, since the search treats those specially.
pub fn random_model(seed: u32) -> Model {
  var rng = random.new(seed), stations = List<Station>()
  width = rng.between(4, 20)
  for _ in 0..rng.between(1, 7) {
    if stations.last() is some(last) and rng.chance(0.35) {
      stations.push(copy last)
      continue
    }

    is_fixed = rng.chance(0.15)
    band = List.filled_by(width, i => 58 + i)
    stations.push(Station {
      allowed: rng.sample(band, if is_fixed { 1 } else { rng.between(1, min(width, 9)) }),
      is_fixed,
      watches: rng.sample([0, 1, 2, 3], rng.between(1, 4)),
    })
  }

  var protected = List<Int>()
  for _ in 0..rng.below(4) { protected.push(rng.between(58 - width, 58 + 2 * width)) }
  Model { protected, stations }
}

// Writes the site's file. Each channel's frequency is its own number.
pub fn Model.text(self) -> Text {
  var text = "grid 0-200 step 1\n"
  for channel in @protected { text.add("protect {channel}\n") }
  for i, station in @stations {
    text.add("transmitter t{i} {if station.is_fixed { "fixed" } else { "channels" }}")
    for channel in station.allowed { text.add(" {channel}") }
    text.add(" hours")
    for watch in station.watches { text.add(" {watches[watch]}") }
    text.add("\n")
  }

  text
}

// Judges channels for the first few stations, or for all of them.
pub fn Model.accepts(self, channels: [Int]) -> Bool {
  for i, channel in channels {
    if not @stations[i].allowed.has(channel) or @protected.has(channel) { return false }
  }

  for watch in 0..watches.size {
    var on_air = List<Int>()
    for i, channel in channels {
      if @stations[i].watches.has(watch) { on_air.push(channel) }
    }

    if not is_clear(on_air, @protected) { return false }
  }

  true
}

pub fn is_clear(on_air: [Int], protected: [Int]) -> Bool {
  for i, a in on_air {
    for j, b in on_air {
      if i == j { continue }
      if on_air.has(2 * a - b) or protected.has(2 * a - b) { return false }
      for k, c in on_air {
        if k != i and k != j and (on_air.has(a + b - c) or protected.has(a + b - c)) {
          return false
        }
      }
    }
  }

  true
}

// Tries every allowed channel for each station after those that have one.
pub fn Model.can_complete(self, channels: [Int]) -> Bool {
  if not @accepts(channels) { return false }
  next = @stations.get(channels.size) else return true
  next.allowed.any(channel => @can_complete(channels + [channel]))
}

// Writes a site whose transmitters are all alike, and always on air. Its assignments are the Golomb
// rulers with that many marks.
pub fn ruler_site(marks: Int, length: Int) -> Text {
  var text = "grid 0-{length} step 1\n"
  for i in 0..marks { text.add("transmitter t{i} channels 0-{length}\n") }
  text
}
