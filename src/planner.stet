// Runs the search against the clock, and checks what it finds.
import ./audit
import ./crowding { Crowd }
import ./engine { Engine }
import ./grid { Channel }
import ./layout { Layout }
import ./problem { Problem }
import ./search { Progress }
import ./site { Site }
import ./style { Style }
import ./validity

// The clock is read after this much work, which takes a few milliseconds.
const effort_per_round = 1 << 20

pub type Outcome = assigned(List<Channel>) | impossible(Reason) | out_of_time

pub type Reason = crowded(Crowd) | exhausted

pub data Plan { outcome: Outcome, placements_tried: Int }

// There's always one round of search, however short the time limit is.
pub fn plan(site: Site, time_limit: Duration) -> Plan {
  claim if result.outcome is :assigned(channels) { validity.is_valid(site, channels) }

  // Only the planner can call a site impossible, and it never sees the clock.
  claim if result.outcome is :impossible(_) { Planner.advance returned some(:impossible(_)) }

  deadline = Clock.monotonic() + time_limit
  var planner = Planner.new(site)
  loop {
    if planner.advance() is some(outcome) {
      if outcome is :assigned(channels) and not audit.passes(site, channels) {
        panic("the search's assignment failed its audit")
      }

      return Plan { outcome, placements_tried: planner.tried() }
    }

    if Clock.monotonic() >= deadline {
      return Plan { outcome: :out_of_time, placements_tried: planner.tried() }
    }
  }
}

// A search in each style, on as many cores. They keep in step, and the first in order wins a tie,
// so a site gets the same answer on any machine.
type Planner { problem: Problem, layout: Layout, runners: List<Runner> }

// The gap keeps two cores from writing to one cache line.
data Runner { search: Engine, progress: Progress, _gap: [u64; 16] = [0; 16] }

fn Planner.new(site: Site) -> Planner uses nothing {
  problem = Problem.of(site)
  Planner { layout: Layout.of(problem), problem, runners: [] }
}

// Searches for one round, and returns the outcome if that settled it.
fn Planner.advance(edit self) -> Outcome? uses nothing {
  if @runners.is_empty() and crowding.find(@problem) is some(crowd) {
    return :impossible(:crowded(crowd))
  }

  // Most sites are easy, so the first style has the first round to itself.
  styles = if @runners.is_empty() { Style.all[..1] } else { Style.all[@runners.size..] }
  for style in styles {
    @runners.push(Runner {
      search: Engine.new(@problem, @layout, style, style.patience),
      progress: :paused,
    })
  }

  @runners.parallel_each((_, edit runner) => {
    runner.progress = runner.search.run(@problem, effort_per_round)
  })

  for runner in @runners {
    match runner.progress {
      :found(channels) => return :assigned(channels)
      :exhausted => return :impossible(:exhausted)
      :paused => {}
    }
  }

  none
}

fn Planner.tried(self) -> Int { @runners.sum(runner => runner.search.tried()) }
