// How a mistake in a file is reported. parse.tests has the rest of the messages.
import random
import server/scenarios { CommandResult, run_command, write_file }
import ../main { audit_of, only_north, plan_keeping, printed, refused, station, with_tool }

// Returns the answers to a name in a site, in an old plan and in an assignment.
fn answers_to(name: Str) -> List<CommandResult> {
  [
    run_command("plan -", input: only_north.replace("north", name)),
    plan_keeping("north 6100\n{name} 5950\n"),
    audit_of("{name} 5900\n"),
  ]
}

test "a bad file is refused, by its name and line" with scenarios {
  with_tool(() => {
    write_file("bad", "grid 10-20 step 5\nprotect 11")
    write_file("binary", [u8(0xff)])
    expect run_command("audit bad -") == refused("bad:2: 11 isn't on the grid")
    expect run_command("audit binary -") == refused("binary:1: it isn't UTF-8 text")
    expect run_command("audit site lost") == refused("lost: no such file or folder")
    expect run_command("audit - -") == refused("only one file can be standard input")
    expect audit_of("north 5900") == refused("standard input: east has no frequency")
  })
}

test "a mistake in an old plan is refused, by its name and line" with scenarios {
  with_tool(() => {
    expect plan_keeping("north 6030\neast 5925\nnorth 6030\n")
      == refused("old.txt:3: north is given twice")
    expect plan_keeping("farming 5925\nbeacon 5900")
      == refused("old.txt:2: beacon can't stay on 5900, as it's fixed on 5950")
    expect run_command("plan site --keep lost") == refused("lost: no such file or folder")
  })
}

test "a margin that's given twice is refused with its line" with scenarios {
  site = "grid 5900-6200 step 5\nmargin 10\ntransmitter north channels 5900-6200\nmargin 10"
  with_tool(() => {
    write_file("site", site)
    expect run_command("plan site") == refused("site:4: margin is given twice")
  })
}

test "a comment doesn't hide what follows a lone carriage return" with scenarios {
  site = "grid 5900-6200 step 5\n# our receiver\rprotect 5900\ntransmitter a channels 5900-6000"
  with_tool(() => {
    expect run_command("plan -", input: site)
      == refused("standard input:2: a line has to end with LF or CR LF")
  })
}

test "a byte that isn't UTF-8 is refused with its line" with scenarios {
  with_tool(() => {
    write_file("latin", concat([station, "\n# Z", [u8(0xfc)], "rich\nprotect 6005\n"]))
    expect run_command("plan latin") == refused("latin:6: it isn't UTF-8 text")
  })
}

test "a stray word in either file is refused with its line" (seed: u32, junk: List<u8>)
    with scenarios {
  (name, text) = each(("site", station), ("plan", "north 5905\neast 5910\nbeacon 5950"))
  var rng = random.new(seed), lines = text.lines().map(line => copy line.bytes)
  at = rng.below(lines.size)
  lines[at].extend(concat([" ?", junk.filter(byte => byte != '\n')]))
  with_tool(() => {
    write_file(name, lines.join(if rng.chance(0.5) { "\n" } else { "\r\n" }))
    result = run_command("audit site plan")
    expect result.exit_code == 2 and result.stderr.starts_with("clearfreq: {name}:{at + 1}: ")
  })
}

test "an audit refuses a name that the site doesn't have" with scenarios {
  with_tool(() => {
    write_file("old.txt", "north 6030\neast 5925\nbeacon 5950\nfarming 6150\n")
    expect run_command("audit site old.txt")
      == refused("old.txt:4: the site has no transmitter named farming")
  })
}

test "a name with an unseen character is refused, and the character is named" with scenarios {
  with_tool(() => {
    write_file("site", only_north)
    expect plan_keeping("# last season\nnorth\u{200b} 6100\n")
      == refused("old.txt:2: a name can't have a zero-width space (U+200B)")

    write_file("site", "{only_north}transmitter far\u{ad}east channels 5900-6200\n")
    expect audit_of("north 5900\nfar\u{ad}east 6100\n")
      == refused("site:3: a name can't have a soft hyphen (U+00AD)")
  })
}

test "every file blames a name's first unseen character before its other flaws" with scenarios {
  message = "a name can't have a word joiner (U+2060)"
  with_tool(() => {
    expect answers_to("far{each("\u{a0}", "\u{1b}")}ea\u{2060}s\u{200b}t") == [
      refused("standard input:2: {message}"),
      refused("old.txt:2: {message}"),
      refused("standard input:1: {message}"),
    ]
  })
}

test "to an audit, a name with a space or a control character is just unknown" with scenarios {
  (name, flaw) = each(
    ("north\u{a0}", "a no-break space, or any other kind"),
    ("north\u{a0}\u{feff}", "control characters"),
  )

  with_tool(() => {
    expect answers_to(name) == [
      refused("standard input:2: a name can't have {flaw}"),
      refused("old.txt:2: a name can't have {flaw}"),
      refused("standard input:1: the site has no transmitter named {name}"),
    ]
  })
}

test "a name may have the joiners that Persian needs" with scenarios {
  name = "صدا{each("\u{200c}", "\u{200d}")}ها"
  with_tool(() => {
    write_file("site", only_north.replace("north", name))
    expect plan_keeping("{name} 6100\n") == printed(0, ["{name}  6100  # 0000-2400"])
  })
}

test "a name doesn't hide what follows a no-break space" with scenarios {
  site = "grid 5900-6200 step 5\ntransmitter a\u{a0}fixed\u{a0}5950 channels 5900-6000"
  with_tool(() => {
    expect run_command("plan -", input: site)
      == refused("standard input:2: a name can't have a no-break space, or any other kind")
  })
}
