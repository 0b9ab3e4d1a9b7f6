import random
import ./model
import ./parse
import ./samples

// It skips the screen.
fn faults_of(site: Site, channels: [Channel], a: Int) -> List<Fault> {
  var found = placement_faults(site, channels[a], a)
  _ = each_clash(site, channels, a, fault => found.push(fault))
  found
}

fn faults(statements: Str, channels: [Channel]) -> List<List<Fault>> {
  site = parse.site("grid 0-99 step 1\n{statements}")
  List.filled_by(channels.size, a => faults_of(site, channels, a))
}

// Writes a transmitter that may use any channel for each of these hours.
fn on_air(hours: [Str]) -> Text {
  List.filled_by(hours.size, i => "transmitter t{i} channels 0-99 hours {hours[i]}\n").join("")
}

const always = "0000-2400"

test "twice one channel minus another lands on a third" {
  expect faults(on_air([always, always, always]), [10, 13, 16])
    == [[:false_signal(2, 1, 1)], [:false_signal(1, 0, 2), :false_signal(1, 2, 0)], []]
}

test "two added minus a third land on a protected channel" {
  expect faults("protect 33\n" + on_air([always, always, always]), [20, 23, 10])
    == [[:false_signal(1, 2, none)], [], []]
}

test "a result below zero can land on one of the transmitters that make it" {
  expect faults(on_air([always, always]), [10, 30]) == [[:false_signal(0, 1, 0)], []]
  expect faults(on_air([always, always]), [0, 30]) == [[:false_signal(0, 1, 1)], []]
}

test "a result of exactly zero is one fault" {
  expect faults("protect 0\n" + on_air([always, always]), [10, 20])
    == [[:false_signal(0, 1, none)], []]
}

test "harmonics, plain sums and plain differences are no fault" {
  expect faults("protect 20 30 31 51 61\n" + on_air([always, always]), [10, 41]) == [[], []]
}

test "transmitters that only meet in pairs don't mix as three" {
  expect faults(on_air(["0000-1600", "0800-2400", "1600-0800"]), [10, 13, 16]) == [[], [], []]
  expect faults(on_air(["0000-1601", "0800-2400", "1600-0800"]), [10, 13, 16]) != [[], [], []]
}

test "a channel can be handed over, but not shared" {
  expect faults(on_air(["0600-0900", "0900-1200"]), [10, 10]) == [[], []]
  expect faults(on_air(["0600-0901", "0900-1200"]), [10, 10]) == [[:shared_with(1)], []]
}

test "a transmitter has to be where it may be" {
  expect faults("transmitter a fixed 5 channels 0-9", [6]) == [[:moved(5)]]
  expect faults("transmitter a channels 0-9", [10]) == [[:not_allowed]]
  expect faults("protect 5\ntransmitter a fixed 5", [5]) == [[:on_protected]]
}

test "an audit agrees with the model" (seed: u32) {
  sample = each(model.assorted_models(seed))
  site = parse.site(sample.text())
  var rng = random.new(seed)
  for _ in 0..10 {
    var channels = List<Channel>()
    for station in sample.stations {
      allowed = (station.allowed[rng.below(station.allowed.size)] - sample.first) / sample.step
      channels.push(if rng.chance(0.05) { allowed + 1 } else { allowed })
    }

    expect passes(site, channels)
      == sample.accepts(channels.map(channel => sample.first + channel * sample.step))
  }
}

fn expect_same_faults_unscreened(site: Site, channels: [Channel]) {
  var found = List.filled(channels.size, List<Fault>())
  _ = each_fault(site, channels, (a, fault) => found[a].push(fault))
  expect found == List.filled_by(channels.size, a => faults_of(site, channels, a))
}

test "the screen hides no fault" (seed: u32) {
  var rng = random.new(seed)
  wide = if rng.chance(0.3) { "protect 100-{rng.between(100, 340)}" } else { "" }
  small = model.assorted_models(seed).map(sample => sample.text())
  for text in small + [samples.any_site(seed) + wide, samples.spaced_site(seed) + wide] {
    site = parse.site(text)
    expect_same_faults_unscreened(site, site.transmitters.map(transmitter => {
      run = transmitter.allowed.runs[rng.below(transmitter.allowed.runs.size)]
      Channel(rng.between(run.first, run.last))
    }))
  }
}

test "distances that the screen can't tell apart are no fault" {
  site = parse.site(model.ruler_site(3, 9_000_000))
  expect screen.suspects(site, [0, 5, (1 << 20) + 10]) == [true, true, true]
  expect passes(site, [0, 5, (1 << 20) + 10]) and not passes(site, [0, 4_000_000, 8_000_000])
}
