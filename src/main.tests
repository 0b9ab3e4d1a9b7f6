// Runs the real main on a simulated machine. This file has the helpers for that, and the tests of
// the command line. The tests of what each command answers are in end_to_end/.
import server/scenarios { CommandResult, run_command, write_file }
import ./model

pub const station = """
  grid 5900-6200 step 5
  protect 6000
  transmitter north channels 5900-6100 hours 0600-1200 2200-0200
  transmitter east channels 5900-5950 6100 hours 1000-2300
  transmitter beacon fixed 5950
  """

pub const only_north = "grid 5900-6200 step 5\ntransmitter north channels 5900-6200\n"

pub const low_and_high = """
  grid 3200-26100 step 5
  protect 8600
  transmitter low fixed 3200
  transmitter high channels 15000-15005
  """

// Returns hours for the i-th of many transmitters, so that no two of them are on air together.
pub fn own_minute(i: Int) -> Text { model.span(i, i + 1) }

// The machine starts with `station` in a file named site.
pub fn with_tool(scene: fn()) {
  scenarios.run(main, autostart: false, files: [("site", station)], scene)
}

pub fn audit_of(assignment: Str) -> CommandResult { run_command("audit site -", input: assignment) }

pub fn plan_keeping(old_plan: Str) -> CommandResult {
  write_file("old.txt", old_plan)
  run_command("plan site --keep old.txt")
}

// Reads a printed plan, whose frequencies have to be whole numbers of kHz.
pub fn frequencies_in(plan: Str) -> List<Int> {
  plan.lines().filter_map(line => line.words().get(1)?.to_int())
}

pub fn printed(exit_code: u8, lines: [Str]) -> CommandResult {
  CommandResult { exit_code, stdout: lines.join("\n") + "\n" }
}

// Writes a message as it appears on standard error.
pub fn told(message: Str) -> Text { "clearfreq: {message}\n" }

// The answer to a mistake in the command or in a file.
pub fn refused(message: Str) -> CommandResult {
  CommandResult { exit_code: 2, stderr: told(message) }
}

pub fn impossible(reasons: [Text]) -> CommandResult {
  stderr = reasons.map(reason => told("impossible: {reason}")).join("")
  CommandResult { exit_code: 1, stderr }
}

pub fn out_of_time(limit: Str) -> CommandResult {
  message = "out of time after {limit}: there may still be an assignment, so try a longer --time"
  CommandResult { exit_code: 3, stderr: told(message) }
}

fn too_many_old_plans() -> CommandResult { refused("--keep: can only be given once (see --help)") }

type Argument = keep | joined_keep | piped_keep | time | stats

test "the old plan or the site may be standard input, but not both" with scenarios {
  old_plan = "# last season\neast 6100\n\nnorth 6045\n"
  expected = printed(0, [
    "north   6045  # 0600-1200 2200-0200",
    "east    6100  # 1000-2300",
    "beacon  5950  # 0000-2400, fixed",
  ])

  with_tool(() => {
    write_file("old.txt", old_plan)
    expect run_command("plan site --keep -", input: old_plan) == expected
    expect run_command("plan - --keep old.txt", input: station) == expected
    expect run_command("plan - --keep -", input: station)
      == refused("only one file can be standard input")
  })
}

test "a second old plan is refused" with scenarios {
  site = """
    grid 5900-6200 step 5
    protect 6000
    transmitter a channels 5900-6100
    transmitter b channels 5900-6100
    transmitter c fixed 5950
    """

  with_tool(() => {
    write_file("site", site)
    write_file("k1.txt", "a 5990\n")
    write_file("k2.txt", "b 6095\n")
    expect run_command("plan site --keep k1.txt --keep k2.txt") == too_many_old_plans()
  })
}

test "no command line has an old plan that's ignored" (arguments: [Argument?; 4]) with scenarios {
  words = arguments.filter_map(argument => argument).map(argument => match argument {
    :keep => "--keep old.txt"
    :joined_keep => "--keep=old.txt"
    :piped_keep => "--keep -"
    :time => "--time 1s"
    :stats => "--stats"
  })

  with_tool(() => {
    write_file("site", only_north)
    write_file("old.txt", "north 6100")
    result = run_command((["plan", "site"] + words).join(" "), input: "north 6100")
    match words.count(word => word.starts_with("--keep")) {
      0 => expect (result.exit_code, result.stdout) == (0, "north  5900  # 0000-2400\n")
      1 => expect (result.exit_code, result.stdout) == (0, "north  6100  # 0000-2400\n")
      else => expect result == too_many_old_plans()
    }
  })
}

test "the help offers one old plan, which is only ever input" with scenarios {
  with_tool(() => {
    expect run_command(each("plan --help", "plan -h", "help plan")) == printed(0, [
      "usage: clearfreq plan [options] SITE",
      "print a channel for each transmitter",
      "  --time TIME  how long to search (10s by default)",
      "  --stats      say how many placements were tried, on standard error",
      "  --keep FILE  an old plan, whose transmitters stay on their frequencies "
        + "(- for standard input)",
      "  -h, --help",
    ])
  })
}
