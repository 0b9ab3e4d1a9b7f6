// What `plan` says when a site is impossible, or time runs out.
import server/scenarios { CommandResult, run_command, write_file }
import ../main { impossible, out_of_time, own_minute, with_tool }
import ../model

const microphones: List<Text> = List.filled_by(15, i => "mic{i + 1}")

fn with_microphones(start: Str, hours: Str) -> Text {
  lines = microphones.map(name => "transmitter {name} channels 606000-614000 hours {hours}\n")
  "{start}\nspacing 600\n{lines.join("")}"
}

fn too_many_microphones(hours: Str) -> CommandResult {
  impossible([
    "{microphones.join(", ")} are all on air {hours}, so their spacing needs 8400 kHz, "
      + "but 606000-614000 has only 8000 kHz",
  ])
}

test "an impossible site is called impossible" with scenarios {
  site = "grid 0-9 step 1\nprotect 4\ntransmitter a channels 0 2\ntransmitter b channels 0 2"
  with_tool(() => {
    expect run_command("plan -", input: site) == impossible(["every assignment has been ruled out"])
  })
}

test "results below zero can make a site impossible" with scenarios {
  site = """
    grid 3200-26100 step 5
    protect 8590 8600 8610
    transmitter low channels 3200-3205
    transmitter high channels 15000 15010
    """

  with_tool(() => {
    expect run_command("plan -", input: site) == impossible(["every assignment has been ruled out"])
  })
}

// These are the lengths of the shortest rulers, so the transmitters do just fit.
test "running out of time isn't called impossible" with scenarios {
  site = each(model.ruler_site(13, 106), model.ruler_site(27, 553))
  with_tool(() => {
    expect run_command("plan - --time 0s", input: site) == out_of_time("0s")
  })
}

test "if fixed transmitters or protected channels are to blame, it says so" with scenarios {
  site = """
    grid 0-20 step 1
    protect 4 10-12
    transmitter a fixed 0
    transmitter b channels 4 10-11
    transmitter c fixed 2 hours 0600-0700
    transmitter d channels 13-20
    """

  with_tool(() => {
    expect run_command("plan -", input: site) == impossible([
      "all of b's channels are protected",
      "among those that are fixed, c (2) - 2 x a (0) lands on c (2), 0600-0700",
      "among those that are fixed, 2 x c (2) - a (0) lands on protected 4, 0600-0700",
    ])
  })
}

test "a transmitter that its spacing leaves no channel is given as the reason" with scenarios {
  site = """
    grid 5900-6200 step 5
    protect 6000
    spacing 10
    transmitter north channels 5995-6005
    transmitter east channels 6000
    transmitter south channels 6000-6010
    """

  with_tool(() => {
    expect run_command("plan -", input: site) == impossible([
      "all of north's channels are protected or too near a protected one",
      "all of east's channels are protected",
    ])
  })
}

test "a result below zero among fixed transmitters is given as the reason" with scenarios {
  site = "grid 3200-26100 step 5\ntransmitter low fixed 3200\ntransmitter high fixed 9600"
  with_tool(() => {
    expect run_command("plan -", input: site) == impossible([
      "among those that are fixed, high (9600) - 2 x low (3200) lands on low (3200), 0000-2400",
    ])
  })
}

test "fixed transmitters that are too near are given as the reason" with scenarios {
  site = """
    grid 5900-6200 step 5
    spacing 10.001
    transmitter north fixed 5950 hours 0600-1200
    transmitter east fixed 5960 hours 1159-1800
    """

  with_tool(() => {
    expect run_command("plan -", input: site) == impossible([
      "among those that are fixed, north (5950) is 10 kHz from east (5960) but needs "
        + "10.001 kHz, 1159-1200",
    ])

    expect run_command("plan -", input: site.replace("10.001", "10")).exit_code == 0
    expect run_command("plan -", input: site.replace("10.001", "10\nprotect 5965")) == impossible([
      "among those that are fixed, east (5960) is 5 kHz from protected 5965 but needs 10 kHz",
    ])
  })
}

test "a transmitter can't have less spacing than the margin" with scenarios {
  site = """
    grid 5900-6200 step 5
    protect 6000
    margin 10
    transmitter north channels 5995-6005 spacing 0
    """

  with_tool(() => {
    expect run_command("plan -", input: site)
      == impossible(["all of north's channels are protected or too near a protected one"])
  })
}

test "only the first 100 faults of fixed transmitters are listed" with scenarios {
  count = each(99, 100, 101, 102)
  var site = "grid 0-9 step 1\nprotect 4\n", reasons = List<Text>()
  for i in 0..count {
    site.add("transmitter t{i} fixed 4 hours {own_minute(i)}\n")
    if i < 100 {
      reasons.push("among those that are fixed, t{i} (4) is on a protected channel")
    }
  }

  if count > 100 {
    reasons.push("those that are fixed have more faults than these 100")
  }

  with_tool(() => {
    expect run_command("plan -", input: site) == impossible(reasons)
  })
}

test "a crowded site is called impossible at once, with the reason" with scenarios {
  with_tool(() => {
    expect run_command("plan - --time 0s", input: model.ruler_site(13, 105)) == impossible([
      "t0, t1, t2, t3, t4, t5, t6, t7, t8, t9, t10, t11, t12 are all on air 0000-2400, "
        + "so they need to spread over at least 107 channels, but 105-210 has only 106",
    ])
  })
}

test "a set that's both crowded and overfilled is called crowded" with scenarios {
  lines = ["a", "b", "c", "d"].map(name => "transmitter {name} channels 5900-5925\n")
  site = "grid 5900-6200 step 5\nspacing 10\n{lines.join("")}"
  with_tool(() => {
    expect run_command("plan -", input: site) == impossible([
      "a, b, c, d are all on air 0000-2400, so they need to spread over at least 7 channels, but "
        + "5900-5925 has only 6",
    ])
  })
}

test "a site that its spacing overfills is called impossible at once" with scenarios {
  first_ten = List.filled_by(10, i => "mic{i + 1} {606_000 + 600 * i}\n").join("")
  with_tool(() => {
    write_file("site", with_microphones("grid 606000-614000 step 25", "0000-2400"))
    expect run_command("plan site --time 0s{each("", " --keep -")}", input: first_ten)
      == too_many_microphones("0000-2400")
  })
}

test "other transmitters don't hide those that overfill their band" with scenarios {
  others = """
    grid 470000-694000 step 25
    transmitter link channels 470000-694000
    transmitter talkback channels 606000-614000 spacing 25
    """

  guest = each("", "transmitter guest channels 500000-510000 hours 1900-2000")
  with_tool(() => {
    write_file("site", with_microphones(others, "1800-2300") + guest)
    expect run_command("plan site --keep - --time 0s", input: "mic1 606000\nmic2 606600\n")
      == too_many_microphones("1800-2300")
  })
}

test "an overfill counts only a fixed transmitter's fixed frequency" with scenarios {
  site = """
    grid 5900-6200 step 5
    spacing 25
    transmitter beacon fixed 5920 channels 5900-6200
    transmitter north channels 5900-5930 hours 2200-0400
    transmitter east channels 5910-5940 hours 2300-0600
    """

  with_tool(() => {
    expect run_command("plan -", input: site) == impossible([
      "beacon, north, east are all on air 2300-0400, so their spacing needs 50 kHz, but 5900-5940 "
        + "has only 40 kHz",
    ])
  })
}

test "the other reasons that name a transmitter come before an overfill" with scenarios {
  crowd = ["a", "b", "c"].map(name => "transmitter {name} channels 500000-500050 hours 2300-2400")
  (lines, reason) = each(
    ("protect 500000\ntransmitter a channels 500000", "all of a's channels are protected"),
    (
      "protect 500000\ntransmitter a fixed 500000",
      "among those that are fixed, a (500000) is on a protected channel",
    ),
    (
      crowd.join("\n"),
      "a, b, c are all on air 2300-2400, so they need to spread over at least 4 channels, but "
        + "500000-500050 has only 3",
    ),
  )

  site = with_microphones("grid 470000-694000 step 25", "1800-2300") + lines
  with_tool(() => {
    expect run_command("plan -", input: site) == impossible([reason])
  })
}

test "spacing is blamed exactly when some set overfills its band" (seed: u32) with scenarios {
  sample = each(model.tight_model(seed), model.spaced_model(seed))
  reasons = sample.overfills()
  with_tool(() => {
    result = run_command("plan - --time 0s", input: sample.text())
    has_plainer_reason = ["'s channels are protected", "that are fixed", "need to spread over"].any(
      words => result.stderr.contains(words)
    )
    if reasons.is_empty() or has_plainer_reason {
      expect not result.stderr.contains("spacing")
    } else {
      expect reasons.any(reason => result == impossible([reason]))
    }
  })
}
