// Sites that are too large for the model, on which the fast code is compared with the plain code.
import random { Rng }
import ./model

// Each channel's frequency is its own number. The widths straddle the sizes at which the search
// changes how it keeps its rows, and there are few enough channels for it to meet dead ends.
pub fn any_site(seed: u32) -> Text {
  var rng = random.new(seed), bands = List<(Int, Int)>()
  spread = [1, 60, 300, 3000][rng.below(4)]
  for _ in 0..[1, 1, 2, 5][rng.below(4)] {
    first = 300 + rng.below(64) + rng.below(spread)
    bands.push((first, first + [12, 30, 63, 100, 127, 128, 255, 256, 300][rng.below(9)]))
  }

  var text = "grid 0-5000 step 1\n"
  for _ in 0..[0, 1, 3, 12][rng.below(4)] {
    (first, last) = bands[rng.below(bands.size)]
    channel = rng.between(2 * first - last, 2 * last - first)
    text.add("protect {channel}-{channel + rng.below(2)}\n")
  }

  are_alike = rng.chance(0.3)
  for i in 0..rng.between(1, if are_alike { 18 } else { 80 }) {
    text.add("transmitter t{i} ")
    text.add(if are_alike { channels(bands) } else { any_settings(edit rng, bands) })
    text.add("\n")
  }

  text
}

// The same, with a margin, and a spacing for the site and for some of its transmitters.
pub fn spaced_site(seed: u32) -> Text {
  var rng = random.new(seed), text = ""
  for line in any_site(seed).lines() {
    has_own = line.starts_with("transmitter") and rng.chance(0.2)
    own = rng.below([4, 12, 80][rng.below(3)])
    text.add(if has_own { "{line} spacing {own}\n" } else { "{line}\n" })
  }

  text + "spacing {rng.below(6)}\nmargin {rng.below(5)}\n"
}

// A kind here has several pages of slots, and one placement can empty whole pages of them.
pub fn fine_site(seed: u32) -> Text {
  var rng = random.new(seed), text = "grid 100000-160000 step 1\n", settings = ""
  bands = List.filled_by(3, _ => (rng.between(100_000, 120_000), rng.between(125_000, 160_000)))
  for i in 0..rng.between(8, 20) {
    if i == 0 or rng.chance(0.7) { settings = any_settings(edit rng, bands) }
    text.add("transmitter t{i} {settings}\n")
  }

  text + "spacing {rng.between(5000, 20_000)}\n"
}

fn any_settings(edit rng: Rng, bands: [(Int, Int)]) -> Text {
  own = rng.sample(bands, rng.between(1, min(bands.size, 3)))
  place = if rng.chance(0.03) { "fixed {rng.between(own[0].0, own[0].1)}" } else { channels(own) }
  var hours = ""
  for _ in 0..[1, 1, 1, 2][rng.below(4)] {
    start = if rng.chance(0.1) { rng.below(1440) } else { 120 * rng.below(12) }
    hours.add(" {model.span(start, start + 120 * rng.between(1, 3))}")
  }

  "{place} hours{hours}"
}

fn channels(bands: [(Int, Int)]) -> Text {
  "channels " + bands.map(((first, last)) => "{first}-{last}").join(" ")
}
