// The assignments that `plan` prints, when there's no old plan.
import random
import server/scenarios { run_command }
import ../main { audit_of, frequencies_in, low_and_high, printed, with_tool }
import ../model

// Writes a frequency in kHz, with all three decimals.
fn kilohertz(hertz: Int) -> Text { "{hertz / 1000}.{(hertz % 1000).zero_pad(3)}" }

test "a plan is printed in a form that passes an audit" with scenarios {
  with_tool(() => {
    result = run_command("plan site")
    expect result == printed(0, [
      "north   5910  # 0600-1200 2200-0200",
      "east    5905  # 1000-2300",
      "beacon  5950  # 0000-2400, fixed",
    ])

    expect audit_of(result.stdout) == printed(0, ["clear"])
  })
}

test "a plan keeps a result below zero off a protected channel" with scenarios {
  with_tool(() => {
    expect run_command("plan -", input: low_and_high)
      == printed(0, ["low    3200  # 0000-2400, fixed", "high  15005  # 0000-2400"])
  })
}

test "a plan keeps one off a used channel, on a grid that's half a step from zero" with scenarios {
  site = """
    grid 3202.5-26102.5 step 5
    transmitter low fixed 3202.5
    transmitter high fixed 15002.5
    transmitter news channels 8597.5-8602.5
    """

  with_tool(() => {
    expect run_command("plan -", input: site) == printed(0, [
      "low    3202.5  # 0000-2400, fixed",
      "high  15002.5  # 0000-2400, fixed",
      "news   8602.5  # 0000-2400",
    ])
  })
}

test "a result below zero that falls between two channels lands on neither" with scenarios {
  site = """
    grid 3201-26101 step 5
    protect 8596-8601
    transmitter low fixed 3201
    transmitter high channels 15001
    """

  with_tool(() => {
    expect run_command("plan -", input: site)
      == printed(0, ["low    3201  # 0000-2400, fixed", "high  15001  # 0000-2400"])
  })
}

test "a plan keeps each transmitter's own spacing" with scenarios {
  site = """
    grid 5900-6200 step 5
    protect 6000
    spacing 10
    transmitter wide1 channels 6010 6040 hours 0600-1200 spacing 30
    transmitter thin1 channels 6010 6040 hours 0600-1200
    transmitter wide2 channels 5960 5990 hours 1200-1800 spacing 30
    transmitter thin2 channels 5960 5990 hours 1200-1800
    """

  with_tool(() => {
    expect run_command("plan -", input: site) == printed(0, [
      "wide1  6040  # 0600-1200",
      "thin1  6010  # 0600-1200",
      "wide2  5960  # 1200-1800",
      "thin2  5990  # 1200-1800",
    ])
  })
}

test "a plan keeps false signals the margin away" with scenarios {
  site = """
    grid 5900-6200 step 5
    protect 5900
    spacing 20
    margin 10
    transmitter beacon fixed 6000
    transmitter north channels 5915 5990 6015 6095-6105 6115 hours 0600-1200
    transmitter east channels 6055-6060 6130-6135 hours 1000-1400
    """

  with_tool(() => {
    expect run_command("plan -", input: site) == printed(0, [
      "beacon  6000  # 0000-2400, fixed",
      "north   6115  # 0600-1200",
      "east    6135  # 1000-1400",
    ])
  })
}

test "what's printed agrees with the model" (seed: u32) with scenarios {
  sample = each(model.assorted_models(seed))
  with_tool(() => {
    result = run_command("plan -", input: sample.text())
    if sample.can_complete([]) {
      channels = frequencies_in(result.stdout)
      expect result.exit_code == 0 and channels.size == sample.stations.size
      expect sample.accepts(channels)
    } else {
      expect result.exit_code == 1 and result.stdout == ""
    }
  })
}

test "the frequencies that are printed keep the rule, on any grid" (seed: u32) with scenarios {
  var rng = random.new(seed)
  first = rng.below([1000, 30_000_000, 2_999_999_000_000][rng.below(3)])
  step = [1, 10, 125, 2500, 8333, 9000][rng.below(6)]
  (last, protected) = (first + 40 * step, first + rng.below(41) * step)
  band = "{kilohertz(first)}-{kilohertz(last)}"
  var site = "grid {band} step {kilohertz(step)}\nprotect {kilohertz(protected)}\n"
  names = ["a", "Zürich", "東京", "6000", "hours"]
  for name in names { site.add("transmitter {name} channels {band}\n") }

  with_tool(() => {
    result = run_command("plan -", input: site)
    rows = result.stdout.lines().map(line => line.words().list())
    expect result.exit_code == 0 and rows.map(row => row[0]) == names
    printed_hertz = rows.filter_map(row => {
      (whole, decimals) = row[1].cut('.')
      "{whole}{(decimals else "").pad_end(3, '0')}".to_int()
    })

    expect printed_hertz.size == names.size and model.is_clear(printed_hertz, [protected])
    expect printed_hertz.all(hertz => first <= hertz <= last and (hertz - first) % step == 0)
  })
}
