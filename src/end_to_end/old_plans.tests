// What `plan --keep` does with an old plan.
import random
import server/scenarios { CommandResult, run_command, write_file }
import ../main {
  frequencies_in, impossible, only_north, out_of_time, own_minute, plan_keeping, printed, station,
  told, with_tool,
}
import ../model

fn fitted(afresh: Str, lines: [Str]) -> CommandResult {
  CommandResult { ..printed(0, lines), stderr: told("placed afresh: {afresh}") }
}

fn not_kept(reason: Str) -> CommandResult {
  CommandResult { exit_code: 2, stderr: told("the old plan can't be kept: {reason}") }
}

test "a new broadcast is fitted around a printed plan" with scenarios {
  news = "transmitter news channels 5900 6030 6065 6110 hours 1100-1130"
  old_plan = """
    north   6030  # 0600-1200 2200-0200
    east    5925  # 1000-2300
    beacon  5950  # 0000-2400, fixed
    """

  with_tool(() => {
    write_file("site", station.replace("transmitter east", "{news}\ntransmitter east"))
    expect plan_keeping(old_plan) == fitted("news", [
      "north   6030  # 0600-1200 2200-0200",
      "news    6065  # 1100-1130",
      "east    5925  # 1000-2300",
      "beacon  5950  # 0000-2400, fixed",
    ])
  })
}

test "a new broadcast keeps its spacing and the margin from the kept ones" with scenarios {
  site = """
    grid 5900-6200 step 5
    margin 10
    transmitter north channels 5900-6200
    transmitter east channels 5900-6200
    transmitter news channels 6025-6070
    spacing 15
    """

  with_tool(() => {
    write_file("site", site)
    expect plan_keeping("north 6020\neast 6040\n") == fitted("news", [
      "north  6020  # 0000-2400",
      "east   6040  # 0000-2400",
      "news   6070  # 0000-2400",
    ])
  })
}

test "a kept channel is free outside its transmitter's hours" with scenarios {
  site = """
    grid 5900-6200 step 5
    transmitter late channels 5900 6100 hours 1200-1800
    transmitter early channels 5900-6200 hours 0600-1200
    transmitter world channels 5900-6200
    """

  with_tool(() => {
    write_file("site", site)
    expect plan_keeping("early 6100\nworld 5900\n") == fitted("late", [
      "late   6100  # 1200-1800",
      "early  6100  # 0600-1200",
      "world  5900  # 0000-2400",
    ])
  })
}

test "a dropped broadcast is skipped, and holds no channel" with scenarios {
  site = """
    grid 5900-6200 step 5
    transmitter north channels 5900-6100 hours 0600-1200 2200-0200
    transmitter sport channels 5925 6030 hours 1000-2300
    """

  with_tool(() => {
    write_file("site", site)
    expect plan_keeping("north 6030\nfarming 5925\n") == CommandResult {
      exit_code: 0,
      stdout: "north  6030  # 0600-1200 2200-0200\nsport  5925  # 1000-2300\n",
      stderr: told("old.txt:2: skipping farming, which isn't in the site")
        + told("placed afresh: sport"),
    }
  })
}

test "a transmitter that's spelled another way is named as placed afresh" with scenarios {
  site = """
    grid 5900-6200 step 5
    transmitter north channels 5900 6100
    transmitter east channels 5900-6200
    transmitter beacon fixed 6000
    """

  with_tool(() => {
    write_file("site", site)
    expect plan_keeping("North 6100\neast 5950\n") == CommandResult {
      exit_code: 0,
      stdout: "north   6100  # 0000-2400\neast    5950  # 0000-2400\n"
        + "beacon  6000  # 0000-2400, fixed\n",
      stderr: told("old.txt:1: skipping North, which isn't in the site")
        + told("placed afresh: north"),
    }
  })
}

test "with an empty old plan, everyone is named as placed afresh" with scenarios {
  site = """
    grid 5900-6200 step 5
    spacing 15
    transmitter early channels 5900-5915 hours 0600-1200
    transmitter later channels 5900-5915 hours 1200-1800
    transmitter world channels 5905-5915
    """

  with_tool(() => {
    write_file("site", site)
    expect plan_keeping("") == fitted("early, later, world", [
      "early  5900  # 0600-1200",
      "later  5900  # 1200-1800",
      "world  5915  # 0000-2400",
    ])
  })
}

test "past 100 names, the rest of those placed afresh are counted" with scenarios {
  (count, ending) = each((99, ""), (100, ""), (101, ", and 1 more"), (107, ", and 7 more"))
  names = List.filled_by(count, i => "evening-broadcast-{i + 1}")
  var site = "{only_north}transmitter beacon fixed 5950\n"
  for i, name in names {
    site.add("transmitter {name} channels 5900-6200 hours {own_minute(i)}\n")
  }

  with_tool(() => {
    write_file("site", site)
    result = plan_keeping("north 6100")
    expect result.exit_code == 0 and result.stdout.lines().size == count + 2
    expect result.stderr == told("placed afresh: {names.first_items(100).join(", ")}{ending}")
  })
}

test "an old plan that asks for nothing gives the same answer as none" with scenarios {
  site =
    each(station, "{station}\nprotect 5950", model.ruler_site(13, 105), model.ruler_site(13, 106))
  old_plan = each("", "# none yet", "farming 1", "beacon 5950")
  with_tool(() => {
    write_file("site", site)
    plain = run_command("plan site --time 0s")
    keeping = run_command("plan site --time 0s --keep -", input: old_plan)
    expect keeping.exit_code == plain.exit_code and keeping.stdout == plain.stdout
    expect keeping.stderr.lines().filter(line => not line.contains("standard input:1: skipping"))
      == if site == station {
        ["clearfreq: placed afresh: north, east"]
      } else {
        plain.stderr.lines()
      }
  })
}

test "a site isn't called impossible when only its old plan is in the way" with scenarios {
  among = "among those that are kept or fixed"
  with_tool(() => {
    write_file("site", "{station}\ntransmitter news channels 6030 hours 1100-1130")
    expect run_command("plan site").exit_code == 0
    expect plan_keeping("north 6030")
      == not_kept("there's no room around it for the other transmitters")
    expect plan_keeping("north 6000") == not_kept("{among}, north (6000) is on a protected channel")
    expect plan_keeping("east 5950")
      == not_kept("{among}, east (5950) shares its channel with beacon, 1000-2300")
  })
}

test "the false signals of those that are kept can leave no room" with scenarios {
  site = """
    grid 5900-6200 step 5
    transmitter north channels 5900-6200
    transmitter east channels 5900-6200
    transmitter news channels 5925 6000
    """

  with_tool(() => {
    write_file("site", site)
    expect plan_keeping("north 5900\neast 5950\n")
      == not_kept("there's no room around it for the other transmitters")
  })
}

test "an old plan that breaks the site's spacing can't be kept" with scenarios {
  with_tool(() => {
    write_file("site", "{only_north}transmitter east channels 5900-6200\nspacing 15\n")
    expect plan_keeping("north 5900\neast 5910\n") == not_kept(
      "among those that are kept or fixed, north (5900) is 10 kHz from east (5910) but needs "
        + "15 kHz, 0000-2400"
    )
  })
}

test "a site that's impossible by itself gets its own reason, whatever is kept" with scenarios {
  with_tool(() => {
    write_file("site", "{station}\ntransmitter news channels 6000")
    expect plan_keeping(each("north 6030", "east 5950"))
      == impossible(["all of news's channels are protected"])
  })
}

test "running out of time around an old plan isn't blamed on it" with scenarios {
  with_tool(() => {
    write_file("site", model.ruler_site(13, 106))
    expect run_command("plan site --keep - --time 0s", input: "t0 106") == out_of_time("0s")

    // Here only the search without the old plan runs out of time.
    expect run_command("plan site --keep - --time 0s", input: "t0 106\nt1 106") == not_kept(
      "among those that are kept or fixed, t0 (106) shares its channel with t1, 0000-2400"
    )
  })
}

test "what's printed around an old plan agrees with the model" (seed: u32) with scenarios {
  sample = each(model.assorted_models(seed))
  var rng = random.new(seed), kept = Map<Int, Int>(), afresh = List<Text>()
  for i, one in sample.stations {
    if rng.chance(0.5) { kept[i] = one.allowed[rng.below(one.allowed.size)] }
    if not kept.has(i) and not one.is_fixed { afresh.push("t{i}") }
  }

  var lines = kept.map((i, channel) => "t{i} {channel}")
  rng.shuffle(edit lines)
  with_tool(() => {
    write_file("site", sample.text())
    result = plan_keeping(lines.join("\n"))
    if sample.can_complete([], kept) {
      channels = frequencies_in(result.stdout)
      expect result.exit_code == 0 and channels.size == sample.stations.size
      expect sample.accepts(channels) and kept.all((i, channel) => channels[i] == channel)
      expect result.stderr
        == if afresh.is_empty() { "" } else { told("placed afresh: {afresh.join(", ")}") }
    } else if sample.can_complete([]) {
      expect result.exit_code == 2 and result.stdout == ""
      expect result.stderr.starts_with("clearfreq: the old plan can't be kept: ")
    } else {
      expect result.exit_code == 1 and result == run_command("plan site")
    }
  })
}
