// Chooses the fastest form of the search that suits a problem. They all take the same steps.
import ./board { Board }
import ./layout { Layout }
import ./mixer { NarrowMixer, WideMixer, narrow_size }
import ./problem { Problem }
import ./row { block_size }
import ./search { Progress, Search }
import ./style { Style }
import ./uniform { UniformSearch }

pub type Engine =
  | wide(Search<WideMixer>)
  | narrow(Search<NarrowMixer>)
  | uniform(UniformSearch<block_size>)
  | narrow_uniform(UniformSearch<narrow_size>)

pub fn Engine.new(problem: Problem, layout: Layout, style: Style, patience: F64) -> Engine {
  if layout.pieces is [[_]] {
    if layout.fits_in(narrow_size) {
      return :narrow_uniform(uniform.new<narrow_size>(problem, layout, style, patience))
    }

    return :uniform(uniform.new<block_size>(problem, layout, style, patience))
  }

  if layout.fits_in(narrow_size) {
    blank = NarrowMixer.new(layout.origin, problem.protected)
    return :narrow(Search.new(problem, Board.new(problem, layout, _ => blank), style, patience))
  }

  board = Board.new(problem, layout, group => {
    WideMixer.new(layout.origin, layout.stretches, layout.stretches_of(group), problem.protected)
  })

  :wide(Search.new(problem, board, style, patience))
}

// Carries on until there's an answer, or about `effort` more work has been done.
pub fn Engine.run(edit self, problem: Problem, effort: Int) -> Progress {
  match edit self {
    :wide(search) => search.run(problem, effort)
    :narrow(search) => search.run(problem, effort)
    :uniform(search) => search.run(effort)
    :narrow_uniform(search) => search.run(effort)
  }
}

// Returns how many placements it has made.
pub fn Engine.tried(self) -> Int {
  match self {
    :wide(search) => search.tried
    :narrow(search) => search.tried
    :uniform(search) => search.tried
    :narrow_uniform(search) => search.tried
  }
}
