// Sites that are drawn around an assignment, so that they're known to have one however large and
// full they are. This calls none of the program's code.
//
// The day is cut into shifts. In each, one band is filled to the brim with a shortest Golomb ruler,
// and then transmitters and protected channels are added wherever there's still room.
import random { Rng }
import ./model

// Each channel's frequency is its own number. `channels` is an assignment.
pub data Planted { text: Text, channels: List<Int> }

// The ruler's marks may run past the band's ends.
data Band { first: Int, last: Int, ruler: List<Int> }

// It's on air for `length` shifts, from `start`.
data Station { channel: Int, band: Band?, start: Int, length: Int }

// What's on air in one shift, and the false signals that it makes.
data Shift { from: Int, on_air: List<Int> = [], signals: Set<Int> = Set() }

data Drawing { shifts: List<Shift>, stations: List<Station> = [], protected: Set<Int> = Set() }

// Bands hold rulers of up to `max_marks`. Past 13 they're wider than two words, and past 19 than a
// block.
pub fn site(seed: u32, max_marks: Int) -> Planted {
  var rng = random.new(seed)
  bands = draw_bands(edit rng, max_marks)
  starts = rng.sample(List.filled_by(1440, minute => minute), rng.between(2, 12)).sorted()
  var drawing = Drawing { shifts: starts.map(from => Shift { from }) }
  for shift in 0..starts.size {
    drawing.add_ruler(edit rng, bands[rng.below(bands.size)], shift)
  }

  protected_share = [0.02, 0.1, 0.5][rng.below(3)]
  for _ in 0..[10, 40, 100][rng.below(3)] * starts.size {
    band = bands[rng.below(bands.size)]
    is_protected = rng.chance(protected_share)
    is_outside = rng.chance(if is_protected { 0.7 } else { 0.04 })
    reach = if is_outside { [3, band.last - band.first, 300, 900][rng.below(4)] } else { 0 }
    channel = rng.between(band.first - reach, band.last + reach)
    if is_protected {
      drawing.protect(channel)
    } else {
      (start, length) = (rng.below(starts.size), rng.between(1, min(3, starts.size - 1)))
      drawing.add(Station { channel, band: band_for(edit rng, band, channel), start, length })
    }
  }

  rng.shuffle(edit drawing.stations)
  Planted {
    text: drawing.text(edit rng, bands),
    channels: drawing.stations.map(station => station.channel),
  }
}

fn draw_bands(edit rng: Rng, max_marks: Int) -> List<Band> {
  var bands = List<Band>(), start = 1000
  for _ in 0..rng.between(2, 4) {
    start += rng.between(1, [10, 64, 300, 1500][rng.below(4)])
    marks = model.shortest_ruler(rng.between(5, max_marks))
    length = marks[marks.size - 1]
    is_mirrored = rng.chance(0.5)
    ruler = marks.map(mark => start + if is_mirrored { length - mark } else { mark }).sorted()
    first = [start, start, start, start - 1, ruler[1]][rng.below(5)]
    last = [start + length, start + length, start + length + 1, ruler[marks.size - 2]][rng.below(4)]
    bands.push(Band { first, last, ruler })
    start += length
  }

  bands
}

// A station that has no band is fixed.
fn band_for(edit rng: Rng, band: Band, channel: Int) -> Band? {
  if band.first <= channel <= band.last and not rng.chance(0.06) { band } else { none }
}

// The others' signals miss each mark, so any one of them could be protected instead of used.
fn Drawing.add_ruler(edit self, edit rng: Rng, band: Band, start: Int) {
  for channel in band.ruler {
    if rng.chance(0.04) { @protect(channel) }
    @add(Station { channel, band: band_for(edit rng, band, channel), start, length: 1 })
  }
}

// Does nothing if the channel isn't clear.
fn Drawing.protect(edit self, channel: Int) {
  if @shifts.all(shift => shift.is_free(channel)) { @protected.add(channel) }
}

// Does nothing if there's no room for it.
fn Drawing.add(edit self, station: Station) {
  shifts = List.filled_by(station.length, i => (station.start + i) % @shifts.size)
  if not shifts.all(shift => @shifts[shift].has_room(station.channel, @protected)) { return }

  for number in shifts {
    edit shift = @shifts[number]
    shift.signals.extend(shift.signals_with(station.channel))
    shift.on_air.push(station.channel)
  }

  @stations.push(station)
}

fn Shift.is_free(self, channel: Int) -> Bool {
  not @signals.has(channel) and not @on_air.has(channel)
}

fn Shift.has_room(self, channel: Int, protected: Set<Int>) -> Bool {
  @is_free(channel) and not protected.has(channel) and @signals_with(channel).all(signal => {
    signal != channel and not protected.has(signal) and not @on_air.has(signal)
  })
}

// Returns the false signals that a newcomer would have a part in.
fn Shift.signals_with(self, new: Int) -> List<Int> {
  var signals = List<Int>()
  for a in @on_air {
    signals.push(2 * new - a)
    for b in @on_air {
      signals.push(a + b - new)
      if a != b { signals.push(new + a - b) }
    }
  }

  signals.map(signal => signal.abs())
}

fn Drawing.text(self, edit rng: Rng, bands: [Band]) -> Text {
  var text = "grid 0-12000 step 1\n"
  for channel in @protected { text.add("protect {channel}\n") }
  for i, station in @stations {
    place = if station.band is some(band) {
      "channels {choices(edit rng, station.channel, band, bands)}"
    } else {
      "fixed {station.channel}"
    }

    from = @shifts[station.start].from
    to = @shifts[(station.start + station.length) % @shifts.size].from
    text.add("transmitter t{i} {place} hours {model.span(from, to)}\n")
  }

  text
}

// Most may use all of their own band. Some only have a part of it, and some have a second band.
fn choices(edit rng: Rng, channel: Int, band: Band, bands: [Band]) -> Text {
  other = bands[rng.below(bands.size)]
  match rng.below(16) {
    0 => "{rng.between(band.first, channel)}-{rng.between(channel, band.last)}"
    1 => "{channel} {rng.between(band.first, band.last)}"
    2 => "{other.first}-{other.last} {band.first}-{band.last}"
    else => "{band.first}-{band.last}"
  }
}
