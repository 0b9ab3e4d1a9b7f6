import random
import ./engine { Engine }
import ./layout { Layout }
import ./model
import ./parse
import ./planted

fn refutes(site_text: Str) -> Bool {
  var refuter = Refuter.new(Problem.of(parse.site(site_text)))
  while not (refuter.queue.is_empty() and refuter.cases.is_empty()) {
    if refuter.advance(4000) { return true }
  }

  false
}

test "a site that has an assignment is never refuted" (seed: u32) {
  sample = model.random_model(seed)
  expect not (refutes(sample.text()) and sample.can_complete([]))
}

test "a full site that has an assignment is never refuted" (seed: u32) {
  expect not refutes(planted.site(seed, 9).text)
}

// Eight only fit in 35 channels with one of them next to an end.
test "a full band is found among others, unless someone can leave it or is off the air" {
  var site = "grid 0-2000 step 1\ntransmitter roomy channels 500-700\n"
  for i in 0..7 {
    site.add("transmitter t{i} channels 0 2-32 34 hours 0{i}00-1{i}00\n")
  }

  expect refutes(site + "transmitter last channels 0 2-32 34 hours 0959-1200")
  expect refutes(site + "transmitter last channels 2-20")
  expect not refutes(site + "transmitter last channels 0 2-32 34 hours 1000-1200")
  expect not refutes(site + "transmitter last channels 0 2-32 34 1900")
  expect not refutes(site + "transmitter last channels 32-33")
  expect not refutes(site + "transmitter last fixed 1")
}

// The bounds on a ruler only bite when its band is nearly full, which the model's sites seldom are.
test "a band of alike transmitters is refuted just when the main search rules it out" (seed: u32) {
  var rng = random.new(seed)
  width = rng.between(10, 26)
  var site = "grid 0-200 step 1\n"
  for _ in 0..rng.below(4) {
    site.add("protect {rng.between(100 - width, 100 + 2 * width)}\n")
  }

  if rng.chance(0.3) {
    site.add("transmitter pinned fixed {rng.between(104, 96 + width)}\n")
  }

  for i in 0..8 {
    site.add("transmitter t{i} channels 100-{100 + width}\n")
    problem = Problem.of(parse.site(site))
    if problem.kinds[0].candidates.is_empty() { return }  // It's fixed on a protected channel.
    var search = Engine.new(problem, Layout.of(problem), :thorough, F64.infinity())
    is_impossible = search.run(problem, 1 << 40) is :exhausted
    expect refutes(site) == is_impossible
    if is_impossible { return }
  }
}
