// Runs the search against the clock, and checks what it finds.
import ./audit
import ./crowding { Crowd }
import ./engine { Engine }
import ./golomb
import ./grid { Channel }
import ./keep { OldPlan }
import ./layout { Layout }
import ./overfill { Overfill }
import ./problem { Problem }
import ./refuter { Refuter }
import ./search { Progress }
import ./site { Site }
import ./solution { has_solution }
import ./style { Style }
import ./validity

// The styles race in rounds of this much work, which takes a millisecond or two. It decides which
// of them wins, so changing it would change plans.
const effort_per_round = 1 << 20

// Cores lose time whenever they wait for each other, so a long race runs several rounds at a go.
const rounds_per_extra = 24
const max_rounds_at_once = 8

// The refuter gets this many more placements in each round than in the last, up to a limit.
const refuter_step = 1 << 15
const max_refuter_effort = 1 << 18

pub type Outcome =
  | assigned(List<Channel>)
  | impossible(Reason)
  | cannot_keep  // No assignment agrees with the old plan, though the site may have others.
  | out_of_time

pub type Reason = crowded(Crowd) | overfilled(Overfill) | exhausted

pub data Plan { outcome: Outcome, placements_tried: Int }

// There's always one round of search, however short the time limit is.
pub fn plan(site: Site, time_limit: Duration, old_plan: OldPlan = OldPlan {}) -> Plan {
  claim if result.outcome is :assigned(channels) {
    validity.is_valid(site, channels) and validity.agrees(site, channels, old_plan.kept)
  }

  // A site that has an assignment is never called impossible.
  claim if validity.has_assignment(site) and golomb.records_stand() {
    result.outcome is not :impossible(_)
  }

  // Nor is an old plan turned down if it lists nobody, or if any assignment agrees with it.
  claim if old_plan.kept.is_empty() { result.outcome is not :cannot_keep }
  claim if validity.can_keep(site, old_plan.kept) and golomb.records_stand() {
    result.outcome is :assigned(_) | :out_of_time
  }

  // Only these two can call a site impossible, and they never see the clock.
  claim if result.outcome is :impossible(_) {
    plain_reason returned some(_) or Planner.advance returned some(:impossible(_))
  }

  // It doesn't give up before its time is up.
  claim if result.outcome is :out_of_time {
    any Clock.monotonic() returned start {
      last Clock.monotonic() returned now and now >= start + time_limit
    }
  }

  deadline = Clock.monotonic() + time_limit
  if not old_plan.restricts(site) { return race(site, deadline) }
  around = race(old_plan.pin(site), deadline)
  if around.outcome is not :impossible(_) { return around }

  // The old plan may be all that's in the way, so only a search without it can blame the site.
  afresh = race(site, deadline)
  Plan {
    outcome: if afresh.outcome is :impossible(_) { afresh.outcome } else { :cannot_keep },
    placements_tried: around.placements_tried + afresh.placements_tried,
  }
}

fn race(site: Site, deadline: MonotonicTime) -> Plan {
  claim if result.outcome is :assigned(channels) { validity.is_valid(site, channels) }
  claim result.outcome is not :cannot_keep
  claim if validity.has_assignment(site) and golomb.records_stand() {
    result.outcome is not :impossible(_)
  }

  problem = Problem.of(site)
  if plain_reason(site, problem) is some(reason) {
    return Plan { outcome: :impossible(reason), placements_tried: 0 }
  }

  var planner = Planner.new(problem, effort_per_round)
  loop {
    if planner.advance() is some(outcome) {
      if outcome is :assigned(channels) and not audit.passes(site, channels) {
        panic("the search's assignment failed its audit")
      }

      return Plan { outcome, placements_tried: planner.tried() }
    }

    if Clock.monotonic() >= deadline {
      return Plan { outcome: :out_of_time, placements_tried: planner.tried() }
    }
  }
}

// Says why a site is impossible, if that takes no search.
fn plain_reason(site: Site, problem: Problem) -> Reason? uses nothing {
  claim if golomb.records_stand() and validity.has_assignment(site) and has_solution(problem) {
    result is none
  }

  if crowding.find(problem) is some(crowd) { return :crowded(crowd) }
  :overfilled(try overfill.find(site, problem.groups))
}

// A search in each style, on as many cores. They keep in step, and the first in order wins a tie,
// so a site gets the same answer on any machine.
type Planner {
  problem: Problem,
  layout: Layout,
  effort: Int,
  runners: List<Runner>,
  refuter: Refuter? = none,
  rounds: Int = 0,
}

// `rounds_taken` is how many of the latest rounds it ran before it had an answer.
data Runner {
  style: Style,
  engine: Engine? = none,
  progress: Progress = :paused,
  rounds_taken: Int = 0,
}

// Whether the site has an assignment, which none of the searches has passed over.
spec fn Planner.is_hopeful(self) -> Bool {
  golomb.records_stand()
    and has_solution(@problem)
    and @layout.has_solution(@problem)
    and (every runner in @runners { runner.is_hopeful() })
    and if @refuter is some(refuter) { refuter.is_hopeful() }
}

spec fn Runner.is_hopeful(self) -> Bool {
  match @progress {
    :found(_) => true
    :exhausted => false
    :paused => if @engine is some(engine) { engine.is_hopeful() } else { true }
  }
}

fn Planner.new(take problem: Problem, effort: Int) -> Planner uses nothing {
  claim if golomb.records_stand() and has_solution(problem) { result.is_hopeful() }

  Planner {
    layout: Layout.of(problem),
    problem,
    effort,
    runners: Style.all.map(style => Runner { style }),
  }
}

// Searches for a round or a few, and returns the outcome if that settled it.
fn Planner.advance(edit self) -> Outcome? uses nothing {
  claim if (old self).is_hopeful() { @is_hopeful() and result is not some(:impossible(_)) }
  claim result is not some(:cannot_keep)

  rounds = (@rounds / rounds_per_extra).clamp(1, max_rounds_at_once)
  if @rounds == 0 {
    // Most sites are easy, so the first style has the first round to itself.
    @runners[0].run(@problem, @layout, @effort, rounds)
  } else {
    if @rounds > 1 and @refutes(rounds) { return :impossible(:exhausted) }
    @runners.parallel_each((_, edit runner) => runner.run(@problem, @layout, @effort, rounds))
  }

  @rounds += rounds
  leader = try @runners.min_by(runner => (runner.progress is :paused, runner.rounds_taken))
  match leader.progress {
    :found(channels) => :assigned(channels)
    :exhausted => :impossible(:exhausted)
    :paused => none
  }
}

fn Planner.refutes(edit self, rounds: Int) -> Bool {
  claim if (old self).is_hopeful() { not result and @is_hopeful() }

  var refuter = @refuter.take() else Refuter.new(@problem)
  is_refuted = refuter.advance(rounds * min(refuter_step * (@rounds - 1), max_refuter_effort))
  @refuter = refuter
  is_refuted
}

// The engine is made and run on its own core's stack, so that no two write to one cache line.
fn Runner.run(edit self, problem: Problem, layout: Layout, effort: Int, rounds: Int) {
  claim if layout.has_solution(problem) and (old self).is_hopeful() { @is_hopeful() }

  var engine = @engine.take() else Engine.new(problem, layout, @style, @style.patience)
  @rounds_taken = 0
  while @rounds_taken < rounds and @progress is :paused {
    @progress = engine.run(problem, effort)
    @rounds_taken += 1
  }

  @engine = engine
}

fn Planner.tried(self) -> Int {
  @runners.sum(runner => runner.engine?.tried() else 0) + (@refuter?.tried else 0)
}
