// The clearfreq command. README.md describes its files and exit codes.
import cli
import io
import system
import ./audit
import ./golomb
import ./grid { Channel }
import ./keep { OldPlan }
import ./parse
import ./planner
import ./report
import ./site { Site }
import ./validity

// Chooses channels for transmitters that share a site, so that they don't mix into false signals.
type Command =
  | plan(site: cli.FileOrDash, PlanOptions)                  // print a channel for each transmitter
  | audit(site: cli.FileOrDash, assignment: cli.FileOrDash)  // list an assignment's faults

data PlanOptions {
  time: TimeLimit = 10s,  // how long to search
  stats: Bool,            // say how many placements were tried, on standard error
  keep: AtMostOneFile,    // an old plan, whose transmitters stay on their frequencies
}

type TimeLimit = Duration where it >= 0s, "can't be negative"

// With an optional file in its place, cli would silently use the last of several.
type AtMostOneFile = List<cli.FileOrDash> where it.size <= 1, "can only be given once"

Command is cli.Cli
PlanOptions is cli.Cli

table Exit    | code: u8 {
  clear       | 0
  not_clear   | 1
  bad_input   | 2
  out_of_time | 3
  output_lost | 4
}

data BadInput { message: Text }

fn main() -> u8 {
  claim never uses Stdout except [cli.read, report_usage, print_plan, print_audit]

  // What's printed is about the files that were read.
  claim before planner.plan(site, _, _) { last parse.site returned read and identical(read, site) }
  claim before print_plan(site, _) { last parse.site returned read and identical(read, site) }
  claim before print_audit(site, channels) {
    last parse.site returned read
      and identical(read, site)
      and last parse.assignment returned given
      and given == channels
  }

  // No plan is printed that moves anyone in the old plan that was read.
  claim before print_plan(site, channels) {
    if last parse.old_plan returned read { validity.agrees(site, channels, read.kept) }
  }

  // Apart from help, only an answer has exit code 0 or 1.
  claim if result <= 1 {
    planner.plan returned _ or print_audit returned _ or report_usage called
  }

  claim after print_audit(site, channels) returned _ { result == audit_code(site, channels) }
  claim after planner.plan returned plan {
    (result == 0) == (print_plan returned _) and (result == 1) == (plan.outcome is :impossible(_))
  }

  // Running out of time has its own exit code, and is given no reason for being impossible.
  claim after planner.plan returned plan { (result == 3) == (plan.outcome is :out_of_time) }
  claim before report.impossibility(_, reason) {
    last planner.plan returned plan and plan.outcome == :impossible(reason)
  }

  claim after planner.plan(site, _, _) returned _ {
    if validity.has_assignment(site) and golomb.records_stand() { result != 1 }
  }

  command = cli.read<Command>("clearfreq", prints_help: false) catch e { return report_usage(e) }
  exit = run(command) catch failure {
    match failure {
      BadInput(bad) => complain(:bad_input, bad.message)
      io.Error(e) => complain(:output_lost, "the output is incomplete: {e.text()}")
    }
  }

  exit.code
}

// cli words an option's hints from its type, and both of those for --keep are wrong: its file is
// never output, and it can't be repeated.
const generated_keep_hints = "(- for standard input or output) (can be repeated)"
const keep_hint = "(- for standard input)"

// Prints the help, or says what's wrong with the command line.
fn report_usage(stop: cli.Error) -> u8 {
  if stop.reason is not :help { return cli.report(stop) }
  for line in stop.help { Console.print(line.replace(generated_keep_hints, keep_hint)) }
  0
}

fn run(command: Command) -> Exit {
  match command {
    :plan(site_file, options) => run_plan(site_file, options)
    :audit(site_file, assignment_file) => run_audit(site_file, assignment_file)
  }
}

fn run_plan(site_file: cli.FileOrDash, options: PlanOptions) -> Exit {
  claim before planner.plan(_, time_limit, _) { time_limit == options.time }
  claim before planner.plan(_, _, old_plan) {
    if options.keep.is_empty() {
      old_plan.kept.is_empty()
    } else {
      last parse.old_plan returned read and identical(read, old_plan)
    }
  }

  old_file = options.keep.first()
  (site, old_plan) = load_plan_inputs(site_file, old_file)
  start = Clock.monotonic()
  plan = planner.plan(site, options.time, old_plan)
  if options.stats {
    Log.line(
      "clearfreq: tried {plan.placements_tried} placements in {(Clock.monotonic() - start).ms()} ms"
    )
  }

  match plan.outcome {
    :assigned(channels) => {
      print_plan(site, channels)
      if old_file is not none and report.placed_afresh(site, old_plan) is some(line) { tell(line) }
    }
    :impossible(reason) => {
      for line in report.impossibility(site, reason) { tell("impossible: {line}") }
    }
    :cannot_keep => {
      for line in report.obstacles(site, old_plan) { tell("the old plan can't be kept: {line}") }
    }
    :out_of_time => tell(
      "out of time after {options.time}: there may still be an assignment, so try a longer --time"
    )
  }

  exit_for(plan.outcome)
}

// With no file for it, the old plan is empty.
fn load_plan_inputs(site_file: cli.FileOrDash, old_file: cli.FileOrDash?) -> (Site, OldPlan) {
  file = old_file else return (load_site(site_file), OldPlan {})
  refuse_two_stdins(site_file, file)
  site = load_site(site_file)
  old_plan = load_old_plan(site, file)
  (site, old_plan)
}

fn load_site(file: cli.FileOrDash) -> Site { load(file, text => parse.site(text)) }

fn load_old_plan(site: Site, file: cli.FileOrDash) -> OldPlan {
  old_plan = load(file, text => parse.old_plan(site, text))
  for dropped in old_plan.dropped {
    tell("{place(file, dropped.line)}: skipping {dropped.name}, which isn't in the site")
  }

  old_plan
}

// The table's layout isn't proved, so it's read back before it's printed.
fn print_plan(site: Site, channels: [Channel]) {
  proved require validity.is_valid(site, channels)
  claim never uses Stdout except [print_text]
  claim before print_text(printed) {
    last parse.assignment(_, checked) returned read and checked == printed and read == channels
  }

  claim if succeeds {
    any parse.assignment(for_site, text) returned read {
      for_site == site and read == channels and io.printed() == text
    }
  }

  text = report.assignment(site, channels)
  read = parse.assignment(site, text) catch _ { panic("the plan can't be read back") }
  if read != channels { panic("the plan reads back as other channels") }
  print_text(text)
}

fn print_text(text: Str) { io.with_stdout(print => print(text)) }

fn exit_for(outcome: planner.Outcome) -> Exit {
  claim (result.code == 1) == (outcome is :impossible(_))
  claim (result.code == 0) == (outcome is :assigned(_))

  match outcome {
    :assigned(_) => :clear
    :impossible(_) => :not_clear
    :cannot_keep => :bad_input
    :out_of_time => :out_of_time
  }
}

fn run_audit(site_file: cli.FileOrDash, assignment_file: cli.FileOrDash) -> Exit {
  refuse_two_stdins(site_file, assignment_file)
  site = load_site(site_file)
  channels = load(assignment_file, text => parse.assignment(site, text))
  print_audit(site, channels)
}

fn print_audit(site: Site, channels: [Channel]) -> Exit {
  claim if succeeds { result.code == audit_code(site, channels) }
  claim if succeeds and validity.is_valid(site, channels) { io.printed() == "clear\n" }
  claim if succeeds and not validity.is_valid(site, channels) {
    io.printed() is some(out) and (out.ends_with(" fault\n") or out.ends_with(" faults\n"))
  }

  var count = 0
  io.with_stdout(print => {
    count = audit.each_fault(site, channels, (a, fault) => {
      print("{report.fault(site, channels, a, fault)}\n")
    })

    print(if count == 0 { "clear\n" } else { "{count.with_noun("fault", "faults")}\n" })
  })

  if count == 0 { :clear } else { :not_clear }
}

spec fn audit_code(site: Site, channels: [Channel]) -> Int {
  if validity.is_valid(site, channels) { 0 } else { 1 }
}

fn refuse_two_stdins(one: cli.FileOrDash, other: cli.FileOrDash) {
  if one.path() is none and other.path() is none {
    fail BadInput { message: "only one file can be standard input" }
  }
}

fn load<T: Owned>(file: cli.FileOrDash, read: fn(Str) -> T fails parse.Mistake) -> T {
  bytes = io.reader_or_stdin(file.path()).read_all() catch e {
    fail BadInput { message: "{e.unquoted()}" }
  }

  read(parse.decode(bytes)) catch mistake {
    fail BadInput { message: "{place(file, mistake.line)}: {mistake.message}" }
  }
}

fn place(file: cli.FileOrDash, line: Int?) -> Text {
  name = if file.path() is none { "standard input" } else { file.text() }
  if line is some(number) { "{name}:{number}" } else { "{name}" }
}

fn complain(exit: Exit, message: Str) -> Exit {
  tell(message)
  exit
}

fn tell(message: Str) { Log.line("clearfreq: {system.unquoted_line(message)}") }
