// The verdicts and faults that `audit` prints.
import random
import server/scenarios { write_file }
import ../main { audit_of, low_and_high, printed, with_tool }
import ../model

const three_bands = """
  grid 3200-26100 step 5
  transmitter high channels 15100 hours 1000-1400
  transmitter low channels 3200
  transmitter mid channels 5900 hours 0600-1200
  """

test "an audit passes a clear assignment" with scenarios {
  with_tool(() => {
    expect audit_of("north 5905\neast 5910\nbeacon 5950") == printed(0, ["clear"])
  })
}

test "an audit lists transmitters that are out of place" with scenarios {
  with_tool(() => {
    expect audit_of("north 6000\neast 6105\nbeacon 6105") == printed(1, [
      "north (6000) is on a protected channel",
      "east (6105) isn't on one of its channels",
      "east (6105) shares its channel with beacon, 1000-2300",
      "beacon (6105) is fixed on 5950",
      "4 faults",
    ])
  })
}

test "an audit's faults are in the site's order, and not the assignment's" with scenarios {
  site = """
    grid 5900-6200 step 5
    protect 6000
    transmitter north channels 5900-6100 hours 0600-0900
    transmitter east channels 5900-5950 hours 2200-0200
    transmitter beacon fixed 5950 hours 0100-0500
    """

  with_tool(() => {
    write_file("site", site)
    expect audit_of("beacon 6150\nnorth 6000\neast 6150\n") == printed(1, [
      "north (6000) is on a protected channel",
      "east (6150) isn't on one of its channels",
      "east (6150) shares its channel with beacon, 0100-0200",
      "beacon (6150) is fixed on 5950",
      "4 faults",
    ])
  })
}

test "an audit lists each false signal, with its hours" with scenarios {
  with_tool(() => {
    expect audit_of("north 5900\neast 5925\nbeacon 5950") == printed(1, [
      "north (5900) + beacon (5950) - east (5925) lands on east (5925), 1000-1200 2200-2300",
      "2 x east (5925) - north (5900) lands on beacon (5950), 1000-1200 2200-2300",
      "2 x east (5925) - beacon (5950) lands on north (5900), 1000-1200 2200-2300",
      "2 x beacon (5950) - north (5900) lands on protected 6000, 0600-1200 2200-0200",
      "4 faults",
    ])
  })
}

test "an audit's line for a result below zero begins with the high transmitter" with scenarios {
  with_tool(() => {
    write_file("site", low_and_high)
    expect audit_of("low 3200\nhigh 15000")
      == printed(1, ["high (15000) - 2 x low (3200) lands on protected 8600, 0000-2400", "1 fault"])
  })
}

test "results below zero keep their places in an audit, and the rules about hours" with scenarios {
  assignment = "high 15100\nlow 3200\nmid 5900\nnews 6000"
  with_tool(() => {
    write_file(
      "site",
      "{three_bands}\ntransmitter news channels 6000 hours 0900-1100\nprotect 5800",
    )
    expect audit_of(assignment) == printed(1, [
      "high (15100) - low (3200) - mid (5900) lands on news (6000), 1000-1100",
      "high (15100) - low (3200) - news (6000) lands on mid (5900), 1000-1100",
      "2 x mid (5900) - news (6000) lands on protected 5800, 0900-1100",
      "high (15100) - mid (5900) - news (6000) lands on low (3200), 1000-1100",
      "4 faults",
    ])

    write_file("site", "{three_bands}\ntransmitter news channels 6000 hours 0900-1000")
    expect audit_of(assignment) == printed(0, ["clear"])
  })
}

test "an audit lists each spacing that isn't kept" with scenarios {
  site = """
    grid 5900-6200 step 5
    protect 6000 6020
    spacing 15
    transmitter north channels 5900-6200 hours 0600-1200 2200-0200
    transmitter east channels 5900-6200 hours 1000-1300 2100-2300
    transmitter digital channels 5900-6200 hours 1300-1500 spacing 25
    transmitter talk channels 5900-6200 hours 1400-1700
    transmitter music channels 5900-6200 hours 1600-1800
    transmitter morse channels 5900-6200 spacing 5 hours 1800-1900
    transmitter late fixed 6010 hours 1900-2000
    """

  assignment = "north 5910\neast 5905\ndigital 5910\ntalk 5930\nmusic 5945\nmorse 6005\nlate 6010"
  with_tool(() => {
    write_file("site", site)
    expect audit_of(assignment) == printed(1, [
      "north (5910) is 5 kHz from east (5905) but needs 15 kHz, 1000-1200 2200-2300",
      "digital (5910) is 20 kHz from talk (5930) but needs 25 kHz, 1400-1500",
      "late (6010) is 10 kHz from protected 6000 but needs 15 kHz",
      "3 faults",
    ])
  })
}

test "an audit lists near misses, but none that follow from two within the margin" with scenarios {
  site = """
    grid 5900-6200 step 5
    protect 6000-6010
    transmitter beacon fixed 5950
    transmitter north channels 5900-6200 hours 0600-1200
    transmitter east channels 5900-6200 hours 1200-1400
    transmitter south channels 5900-6200 hours 1400-1600
    transmitter west channels 5900-6200 hours 1600-1800
    transmitter far channels 5900-6200 hours 1700-1900
    margin 15
    """

  assignment = "beacon 5950\nnorth 5905\neast 5900\nsouth 5915\nwest 5955\nfar 6150"
  with_tool(() => {
    write_file("site", site)
    expect audit_of(assignment) == printed(1, [
      "beacon (5950) is 5 kHz from west (5955) but needs 15 kHz, 1600-1800",
      "2 x beacon (5950) - north (5905) lands 5 kHz from protected 6000, 0600-1200",
      "2 x beacon (5950) - east (5900) lands on protected 6000, 1200-1400",
      "3 faults",
    ])
  })
}

test "an audit lists a near miss that's below zero, and between two channels" with scenarios {
  site = """
    grid 3201-15101 step 5
    margin 2.5
    transmitter low fixed 3201
    transmitter high channels 15001-15101
    transmitter news channels 8501-8701 hours 1000-1100
    """

  assignment = "low 3201\nhigh 15001\nnews 8601"
  with_tool(() => {
    write_file("site", site)
    expect audit_of(assignment) == printed(1, [
      "high (15001) - 2 x low (3201) lands 2 kHz from news (8601), 1000-1100",
      "high (15001) - low (3201) - news (8601) lands 2 kHz from low (3201), 1000-1100",
      "2 faults",
    ])

    write_file("site", site.replace("2.5", "2"))
    expect audit_of(assignment) == printed(0, ["clear"])
  })
}

test "an audit's verdict and faults agree with the model, and it counts them" (seed: u32)
    with scenarios {
  sample = each(model.assorted_models(seed))
  var rng = random.new(seed), channels = List<Int>(), assignment = ""
  for i, one in sample.stations {
    channels.push(one.allowed[rng.below(one.allowed.size)] + sample.step * Int(rng.chance(0.05)))
    assignment.add("t{i} {channels[i]}\n")
  }

  with_tool(() => {
    write_file("site", sample.text())
    result = audit_of(assignment)
    if sample.accepts(channels) {
      expect result == printed(0, ["clear"])
    } else {
      count = result.stdout.lines().size - 1
      expect result.exit_code == 1 and count > 0
      expect result.stdout.lines()[..count].join("\n") == sample.faults(channels).join("\n")
      expect result.stdout.lines()[count] == if count == 1 { "1 fault" } else { "{count} faults" }
    }
  })
}
