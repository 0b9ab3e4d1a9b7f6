const sample = """
  # The 49 m band
  grid 5900-6200 step 5
  protect 6000 6085-6095   # receivers
  protect 6200

  transmitter north channels 5900-5950 6100 hours 0600-1200 2200-0200
  transmitter east hours 0000-0100 fixed 5910 channels 5900-6000
  transmitter beacon fixed 5905
  """

test "a site is read" {
  Site { protected, transmitters, .. } = site(sample)
  expect protected.runs.map(run => (run.first, run.last)) == [(20, 20), (37, 39), (60, 60)]
  expect transmitters.map(one => "{one.name} {one.fixed else -1} {one.hours.text()}")
    == ["north -1 0600-1200 2200-0200", "east 2 0000-0100", "beacon 1 0000-2400"]
  expect transmitters.map(one => one.allowed.runs.map(run => (run.first, run.last)))
    == [[(0, 10), (40, 40)], [(0, 20)], [(1, 1)]]
}

test "a file from Windows reads the same" {
  expect site("\u{feff}" + sample.replace("\n", "\r\n")).transmitters == site(sample).transmitters
}

test "a page break or a spare carriage return hides nothing, and is allowed" {
  expect site(sample.replace("\n", each("\r\r\n", "\n\r", "\n\u{c}\n", "\n\u{c}"))) == site(sample)
}

// Unicode's line ends, and the rest of its white space.
const line_ends = "\n\u{b}\u{c}\r\u{85}\u{2028}\u{2029}"

const spaces = "\t \u{a0}\u{1680}\u{2000}\u{2001}\u{2002}\u{2003}\u{2004}\u{2005}\u{2006}\u{2007}"
  + "\u{2008}\u{2009}\u{200a}\u{202f}\u{205f}\u{3000}"

// Returns each way to put `other` in place of one or more `plain` characters in succession, as if
// that part of the text had been pasted from elsewhere.
fn pasted_with(text: Str, plain: Str, other: Char) -> List<Text> {
  parts = text.split_text(plain).list()
  var texts = List<Text>()
  for last in 1..parts.size {
    for first in 1..=last {
      var pasted = "{parts[0]}"
      for i in 1..parts.size {
        pasted.add(if first <= i <= last { "{other}{parts[i]}" } else { "{plain}{parts[i]}" })
      }

      texts.push(pasted)
    }
  }

  texts
}

test "a site is read as it looks, or refused, whatever its spaces and line ends" {
  plain = """
    grid 5900-6200 step 5 # the 49 m band
    # our receiver
    protect 6000 6085-6095
    transmitter north fixed 5910 channels 5900-5950 # the old mast
    transmitter east hours 0600-1200 channels 5900-6000
    """

  texts = line_ends.char_list().flat_map(end => pasted_with(plain, "\n", end))
    + spaces.char_list().flat_map(space => pasted_with(plain, " ", space))
  for text in texts {
    read = site(text) catch _ { continue }
    expect read == site(plain)
  }
}

// Tries an unseen character at each place in a file that has no comments.
fn expect_each_refused<T>(plain: Str, read: fn(Str) -> T fails Mistake) {
  (unseen, code) = each(("\u{200b}", "U+200B"), ("\u{ad}", "U+00AD"), ("\u{2060}", "U+2060"))
  _ = read(plain)
  for at in 0..=plain.size {
    text = "{plain[..at]}{unseen}{plain[at..]}"
    word = text.words().first_where(one => one.contains(unseen)) else panic("it's in some word")
    is_in_name = word.replace(unseen, "") is "north" | "east"
    _ = read(text) catch mistake {
      expect mistake.line == plain[..at].count("\n") + 1
      expect mistake.message.contains(code) == is_in_name
      continue
    }

    panic("{code} was accepted at byte {at}")
  }
}

test "an unseen character is refused with its line, wherever it is in any file" {
  plain = "grid 10-50 step 5\ntransmitter north channels 10-50\ntransmitter east fixed 15"
  known = site(plain)
  expect_each_refused(plain, text => site(text))
  expect_each_refused("north 10\neast 15\n", text => assignment(known, text))
  expect_each_refused("north 10\neast 15\n", text => old_plan(known, text))
}

// Returns what's wrong with a line that follows a grid and a transmitter named a.
fn complaint(line: Str) -> Text {
  _ = site("grid 10-50 step 5\ntransmitter a fixed 10\n\n{line}") catch mistake {
    expect mistake.line == 4
    return mistake.message
  }

  "accepted"
}

test complaint {
  "grid 10-50 step 5"                     => "there's already a grid"
  "protects 10"                           => "expected grid, protect, spacing, margin or transmitter, but found protects"
  "protect"                               => "expected frequencies after protect"
  "protect 12"                            => "12 isn't on the grid"
  "protect 10-55"                         => "55 isn't on the grid"
  "protect 20-10"                         => "20-10 runs backward"
  "protect 10-"                           => `expected 0 to 3000000000 kHz, with at most three decimals, but found ""`
  "transmitter"                           => "expected the transmitter's name"
  "transmitter a fixed 15"                => "there's already a transmitter named a"
  "transmitter \u{1b}b fixed 15"          => "a name can't have control characters"
  "transmitter \u{feff}b fixed 15"        => "a name can't have control characters"
  "transmitter b"                         => "b needs channels, or a fixed one"
  "transmitter b 10-20"                   => "expected channels, fixed, hours or spacing, but found 10-20"
  "transmitter b channels"                => "expected frequencies after channels"
  "transmitter b fixed 10 15"             => "expected one frequency after fixed"
  "transmitter b fixed 10 fixed 15"       => "fixed is given twice"
  "transmitter b fixed 10 channels 15-20" => "b is fixed on 10, outside its channels"
  "transmitter b fixed 10 hours"          => "expected a span such as 0600-0930 after hours"
  "transmitter b fixed 10 hours 6"        => "expected two different times, as in 0600-0930, but found 6"
}

test "a spacing is read for the site, and for a transmitter" {
  read = site("{sample}\ntransmitter spacing spacing 0 fixed 5900\nspacing 12.345")
  expect read.spacing == 12_345 and site(sample).spacing == 0
  expect read.transmitters.map(one => read.spacing_of(one)) == [12_345, 12_345, 12_345, 0]
}

test "a margin is for the whole site, and raises any spacing that's smaller" {
  read = site("{sample}\nmargin 2.5\ntransmitter a fixed 5900 spacing {each(0, 2)}")
  expect read.margin == 2500 and site(sample).margin == 0
  expect read.transmitters.all(one => read.spacing_of(one) == 2500)
  expect complaint("transmitter b fixed 10 margin 5") == "the margin is for the whole site only"
}

test "a distance is one number, from 0 to 3,000 GHz" {
  (start, keyword) = each(("", "spacing"), ("", "margin"), ("transmitter b fixed 10 ", "spacing"))
  expect complaint("{start}{keyword} {each("0", "0.001", "3000000000")}") == "accepted"
  expect complaint("{start}{keyword} {each("", "5 5")}")
    == "expected one distance in kHz after {keyword}"
  for word in ["-5", "-0.001", "3000000000.001", "1.0005", "5kHz"] {
    expect complaint("{start}{keyword} {word}")
      == "expected 0 to 3000000000 kHz, with at most three decimals, but found \"{word}\""
  }
}

test "a distance is given once, after the grid" {
  keyword = each("spacing", "margin")
  expect site("{keyword} 5") fails Mistake { line: 1, message: "the grid has to come first" }
  expect site("grid 1-9 step 1\n{keyword} 0\n{keyword} 0") fails Mistake { line: 3, .. }
  expect complaint("transmitter b spacing 5 fixed 10 spacing 5") == "spacing is given twice"
}

test "a site needs a sound grid, before anything else" {
  expect site("# nothing") fails Mistake { line: none, message: "there's no grid" }
  expect site("protect 10") fails Mistake { line: 1, message: "the grid has to come first" }
  expect site("grid 1 9 2") fails Mistake { line: 1, message: "expected grid FIRST-LAST step STEP" }
  expect site("grid 1-8 step 2") fails Mistake {
    line: 1,
    message: "steps of 2 don't lead up from 1 to 8",
  }
}

test "an assignment names each transmitter once, in any order" {
  known = site(sample)
  expect assignment(known, "beacon 5905\n# moved\nnorth 6100\neast 5910.0") == [40, 2, 1]
  expect assignment(known, "north 6100\neast 5910") fails Mistake {
    line: none,
    message: "beacon has no frequency",
  }

  expect assignment(known, "east 5910\neast 5910") fails Mistake {
    line: 2,
    message: "east is given twice",
  }

  expect assignment(known, "west 5910") fails Mistake {
    line: 1,
    message: "the site has no transmitter named west",
  }

  expect assignment(known, "east 5911") fails Mistake { line: 1, message: "5911 isn't on the grid" }
  expect assignment(known, "east") fails Mistake {
    line: 1,
    message: "expected a name and a frequency",
  }
}

test "an old plan may leave out any transmitter" {
  known = site(sample)
  expect old_plan(known, each("", "# none yet\n\n")) == OldPlan {}
  expect old_plan(known, "\u{feff}beacon 5905.0  # fixed\r\nnorth 6100")
    == OldPlan { kept: Map.of_pairs([("north", 40), ("beacon", 1)]) }
}

test "a dropped name is noted with each of its lines, whatever its frequency" {
  frequency = each("5900", "5901", "99999", "-1", "none")
  expect old_plan(site(sample), "west {frequency}\n\nwest {frequency}")
    == OldPlan { dropped: [Dropped { line: 1, name: "west" }, Dropped { line: 3, name: "west" }] }
}

// Returns what's wrong with a line of an old plan that has already given east.
fn old_plan_complaint(line: Str) -> Text {
  _ = old_plan(site(sample), "east 5910\n\n{line}") catch mistake {
    expect mistake.line == 3
    return mistake.message
  }

  "accepted"
}

test old_plan_complaint {
  "east 5910"            => "east is given twice"
  "north 5901"           => "5901 isn't on the grid"
  "north"                => "expected a name and a frequency"
  "west"                 => "expected a name and a frequency"
  "west 5900 north 5900" => "expected a name and a frequency"
  "north 5950"           => "accepted"
  "north 5955"           => "north can't stay on 5955, which isn't one of its channels"
  "beacon 5900"          => "beacon can't stay on 5900, as it's fixed on 5905"
  "north\u{a0} 5900"     => "a name can't have a no-break space, or any other kind"
  "\u{feff}north 5900"   => "a name can't have control characters"
  "# was\rnorth 5900"    => "a line has to end with LF or CR LF"
}

test "an old plan can't move a fixed transmitter, even to another of its channels" {
  expect old_plan(site(sample), "east 5915") fails Mistake {
    line: 1,
    message: "east can't stay on 5915, as it's fixed on 5910",
  }
}
