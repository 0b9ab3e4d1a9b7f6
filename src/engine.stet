// Chooses the fastest form of the search that suits a problem. They all take the same steps.
import ./board { Board, are_ready }
import ./layout { Layout }
import ./mixer { NarrowMixer, WideMixer, narrow_size }
import ./problem { Problem }
import ./row { block_size }
import ./search { Progress, Search }
import ./solution { Solution }
import ./style { Style }
import ./uniform { UniformSearch }

pub type Engine =
  | wide(Search<WideMixer>)
  | narrow(Search<NarrowMixer>)
  | uniform(UniformSearch<block_size>)
  | narrow_uniform(UniformSearch<narrow_size>)

// Whether an assignment is still ahead of the search.
pub spec fn Engine.is_hopeful(self) -> Bool {
  match self {
    :wide(search) => search.is_hopeful()
    :narrow(search) => search.is_hopeful()
    :uniform(search) => search.is_hopeful()
    :narrow_uniform(search) => search.is_hopeful()
  }
}

pub fn Engine.new(problem: Problem, layout: Layout, style: Style, patience: F64) -> Engine {
  claim if layout.has_solution(problem) { result.is_hopeful() }

  // Only the wide mixer looks for signals that are below zero or just miss, and only a board keeps
  // a spacing.
  is_plain = problem.margin.steps == 0 and not problem.margin.has_images()
  if is_plain and not problem.is_spaced() and layout.pieces is [[_]] {
    if layout.fits_in(narrow_size) {
      return :narrow_uniform(uniform.new<narrow_size>(problem, layout, style, patience))
    }

    return :uniform(uniform.new<block_size>(problem, layout, style, patience))
  }

  if is_plain and layout.fits_in(narrow_size) {
    start = Board.new(problem, layout, narrow_mixers(problem, layout))
    return :narrow(Search.new(problem, start, style, patience))
  }

  start = Board.new(problem, layout, wide_mixers(problem, layout))
  :wide(Search.new(problem, start, style, patience))
}

fn narrow_mixers(problem: Problem, layout: Layout) -> List<NarrowMixer> {
  proved require layout.lies_in(narrow_size)
  claim every solved: Solution {
    if layout.is_solved_by(solved, problem) { are_ready(result, solved, problem, layout) }
  } by {
    prove every g in 0..problem.groups.size {
      board.air_of(solved, problem, layout, g).is_narrow()
    } by {
      board.air_is_narrow(solved, problem, layout, g)
    }
  }

  List.filled(problem.groups.size, NarrowMixer.new(layout.origin, problem.protected))
}

fn wide_mixers(problem: Problem, layout: Layout) -> List<WideMixer> {
  claim every solved: Solution {
    if layout.is_solved_by(solved, problem) { are_ready(result, solved, problem, layout) }
  }

  var mixers = List<WideMixer>()
  for g, group in problem.groups {
    used = layout.stretches_of(group)
    prove every solved: Solution {
      if layout.is_solved_by(solved, problem) {
        board.air_of(solved, problem, layout, g).lies_in(used)
      }
    } by {
      board.air_lies_in(solved, problem, layout, g, used)
    }

    mixers.push(
      WideMixer.new(layout.origin, layout.first_words, used, problem.protected, problem.margin)
    )
  }

  mixers
}

// Carries on until there's an answer, or about `effort` more work has been done.
pub fn Engine.run(edit self, problem: Problem, effort: Int) -> Progress {
  claim if (old self).is_hopeful() { result is :found(_) or (result is :paused and @is_hopeful()) }

  match edit self {
    :wide(search) => search.run(problem, effort)
    :narrow(search) => search.run(problem, effort)
    :uniform(search) => search.run(effort)
    :narrow_uniform(search) => search.run(effort)
  }
}

// Returns how many placements it has made.
pub fn Engine.tried(self) -> Int {
  match self {
    :wide(search) => search.tried
    :narrow(search) => search.tried
    :uniform(search) => search.tried
    :narrow_uniform(search) => search.tried
  }
}
