// Looks for a bottleneck that has no assignment, on several cores. It never supplies a plan, so it
// can't change which one a site gets.
import ./bottleneck { Bottleneck }
import ./mixer { narrow_size }
import ./problem { Problem }
import ./row { block_size }
import ./ruler { Finding, RulerSearch, Share }

// Most bottlenecks are settled by a first look, of this many placements on one core.
const first_look = 500
const first_looks_per_turn = 64

// The rest are searched a few at a time, so that a hard one doesn't hold up the others.
const max_cases = 4
const shares = 4

pub type Refuter { queue: List<Bottleneck>, cases: List<Case>, pub readonly tried: Int }

pub fn Refuter.new(problem: Problem) -> Refuter {
  // The fullest are taken first, from the end.
  queue = bottleneck.find_all(problem)
    .sorted_by(each => { F64(each.count * each.count) / F64(each.candidates.size) })

  Refuter { queue, cases: [], tried: 0 }
}

// Tries about `placements` more, and returns whether that showed the site to be impossible.
pub fn Refuter.advance(edit self, placements: Int) -> Bool {
  for _ in 0..first_looks_per_turn {
    if @cases.size == max_cases { break }
    next = @queue.pop() else break
    var glance = Case.new(next, 1)
    match glance.run(first_look, edit @tried) {
      :exhausted => return true
      :paused => @cases.push(Case.new(next, shares))
      :fits => {}
    }
  }

  each_share = placements / max(@cases.size, 1)
  for edit case in @cases {
    if case.run(each_share, edit @tried) is :exhausted { return true }
  }

  @cases.retain(case => not case.workers.is_empty())
  false
}

// The searches of one bottleneck that are still needed.
type Case { workers: List<Worker> }

// The gap keeps two cores from writing to one cache line.
data Worker { search: Sized, finding: Finding = :paused, _gap: [u64; 16] = [0; 16] }

type Sized = narrow(RulerSearch<narrow_size>) | wide(RulerSearch<block_size>)

fn Case.new(part: Bottleneck, of: Size) -> Case {
  is_narrow = part.candidates[part.candidates.size - 1] - part.candidates[0] < 64 * narrow_size
  var workers = List<Worker>()
  for number in 0..of {
    for is_mirrored in [false, true] {
      share = Share { is_mirrored, number, of }
      search: Sized = if is_narrow {
        :narrow(ruler.new<narrow_size>(part, share))
      } else {
        :wide(ruler.new<block_size>(part, share))
      }

      workers.push(Worker { search })
    }
  }

  Case { workers }
}

fn Case.run(edit self, placements: Int, edit tried: Int) -> Finding {
  each_share = placements.ceil_div(@workers.size)
  before = @workers.sum(worker => worker.tried())
  if placements <= first_look {
    for edit worker in @workers { worker.run(each_share) }
  } else {
    @workers.parallel_each((_, edit worker) => worker.run(each_share))
  }

  tried += @workers.sum(worker => worker.tried()) - before
  if @workers.any(worker => worker.finding is :fits) {
    @workers.clear()
    return :fits
  }

  @workers.retain(worker => worker.finding is :paused)
  if @workers.is_empty() { :exhausted } else { :paused }
}

fn Worker.run(edit self, placements: Int) {
  @finding = match edit @search {
    :narrow(search) => search.run(placements)
    :wide(search) => search.run(placements)
  }
}

fn Worker.tried(self) -> Int {
  match @search {
    :narrow(search) => search.tried
    :wide(search) => search.tried
  }
}
