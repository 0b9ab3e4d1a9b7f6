// Looks for a bottleneck that has no assignment, on several cores. It never supplies a plan, so it
// can't change which one a site gets.
import ./bottleneck { Bottleneck }
import ./golomb
import ./mixer { narrow_size }
import ./problem { Problem }
import ./row { block_size }
import ./ruler { Finding, RulerSearch, Share }
import ./solution { has_solution }

// Most bottlenecks are settled by a first look, of this many placements on one core.
const first_look = 500
const first_looks_per_turn = 64

// The rest are searched a few at a time, so that a hard one doesn't hold up the others.
const max_cases = 4
const shares = 4

pub type Refuter { queue: List<Bottleneck>, cases: List<Case>, pub readonly tried: Int }

// Whether every bottleneck has an assignment, which its search hasn't passed over.
pub spec fn Refuter.is_hopeful(self) -> Bool {
  golomb.records_stand()
    and every part in @queue { part.has_room() }
    and every case in @cases { case.is_hopeful() }
}

pub fn Refuter.new(problem: Problem) -> Refuter {
  claim if golomb.records_stand() and has_solution(problem) { result.is_hopeful() }

  // The fullest are taken first, from the end.
  queue = bottleneck.find_all(problem)
    .sorted_by(each => { F64(each.count * each.count) / F64(each.candidates.size) })

  Refuter { queue, cases: [], tried: 0 }
}

// Tries about `placements` more, and returns whether that showed the site to be impossible.
pub fn Refuter.advance(edit self, placements: Int) -> Bool {
  claim if (old self).is_hopeful() { not result and @is_hopeful() }

  for _ in 0..first_looks_per_turn {
    invariant if (old self).is_hopeful() { @is_hopeful() }

    if @cases.size == max_cases { break }
    next = @queue.pop() else break
    var glance = Case.new(next, 1)
    match glance.run(first_look, edit @tried) {
      :exhausted => return true
      :paused => @cases.push(Case.new(next, shares))
      :fits => {}
    }
  }

  each_share = placements / max(@cases.size, 1)
  spec is_hopeful = @is_hopeful()
  for at in 0..@cases.size {
    invariant if is_hopeful {
      every i, case in @cases { case.is_hopeful() or (i < at and case.workers.is_empty()) }
    }

    if @cases[at].run(each_share, edit @tried) is :exhausted { return true }
  }

  @cases.retain(case => not case.workers.is_empty())
  false
}

// The searches of one bottleneck that are still needed.
type Case { workers: List<Worker> }

// The gap keeps two cores from writing to one cache line.
data Worker { search: Sized, finding: Finding = :paused, _gap: [u64; 16] = [0; 16] }

type Sized = narrow(RulerSearch<narrow_size>) | wide(RulerSearch<block_size>)

spec fn Case.is_hopeful(self) -> Bool {
  any worker in @workers { worker.search.is_hopeful() }
}

spec fn Sized.is_hopeful(self) -> Bool {
  match self {
    :narrow(search) => search.is_hopeful()
    :wide(search) => search.is_hopeful()
  }
}

fn Case.new(part: Bottleneck, of: Size) -> Case {
  require of >= 1
  claim if golomb.records_stand() and part.has_room() { result.is_hopeful() }

  var workers = List<Worker>()
  for number in 0..of {
    invariant if golomb.records_stand() and ruler.is_found_by(part, number, of) {
      Case { workers }.is_hopeful()
    }

    workers.push(Worker.new(part, Share { is_mirrored: false, number, of }))
    workers.push(Worker.new(part, Share { is_mirrored: true, number, of }))
  }

  proof if part.has_room() { ruler.shares_cover_all(part, of) }
  Case { workers }
}

fn Worker.new(part: Bottleneck, share: Share) -> Worker {
  claim if golomb.records_stand() and share.has_ruler(part) { result.search.is_hopeful() }

  is_narrow = part.candidates[part.candidates.size - 1] - part.candidates[0] < 64 * narrow_size
  if is_narrow {
    return Worker { search: :narrow(ruler.new<narrow_size>(part, share)) }
  }

  Worker { search: :wide(ruler.new<block_size>(part, share)) }
}

fn Case.run(edit self, placements: Int, edit tried: Int) -> Finding {
  claim if (old self).is_hopeful() {
    (result is :fits and @workers.is_empty()) or (result is :paused and @is_hopeful())
  }

  each_share = placements.ceil_div(@workers.size)
  before = @workers.sum(worker => worker.tried())
  if placements <= first_look {
    for edit worker in @workers { worker.run(each_share) }
  } else {
    @workers.parallel_each((_, edit worker) => worker.run(each_share))
  }

  tried += @workers.sum(worker => worker.tried()) - before
  if @workers.any(worker => worker.finding is :fits) {
    @workers.clear()
    return :fits
  }

  @workers.retain(worker => worker.finding is :paused)
  if @workers.is_empty() { :exhausted } else { :paused }
}

fn Worker.run(edit self, placements: Int) {
  claim if (old @search).is_hopeful() {
    @finding is :fits or (@finding is :paused and @search.is_hopeful())
  }

  @finding = match edit @search {
    :narrow(search) => search.run(placements)
    :wide(search) => search.run(placements)
  }
}

fn Worker.tried(self) -> Int {
  match @search {
    :narrow(search) => search.tried
    :wide(search) => search.tried
  }
}
