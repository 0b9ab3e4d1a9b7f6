// Numbers a problem's channels for the search, and cuts them into stretches of one block each.
// Candidates lie in a few narrow bands of a wide grid, so only stretches that have some are kept.
part proofs/layout

import ./golomb { are_distinct, is_part, is_ruler, keep_off, lowered, keep_margin }
import ./grid { Channel }
import ./problem { Group, Kind, Problem, Word, is_listed }
import ./row { Block, block_size }
import ./solution { Solution, are_spaced, has_solution, is_linked, share_out, solves }

// The search counts channels from `origin`, the lowest candidate. `first_words` says where each
// stretch begins, in order, and `pieces` has each kind's candidates.
pub data Layout { origin: Channel, first_words: List<Size>, pieces: List<List<Piece>> }

// One kind's candidates in one stretch.
pub data Piece { stretch: Size, bits: Block }

pub spec fn Layout.has_solution(self, problem: Problem) -> Bool {
  opaque
  any solved: Solution { @is_solved_by(solved, problem) }
}

// Like `solves`, with channels counted from the origin. Only the kinds' own channels are on air.
pub spec fn Layout.is_solved_by(self, solved: Solution, problem: Problem) -> Bool {
  is_linked(problem.kinds, problem.groups)
    and solved.by_kind.size == problem.kinds.size == @pieces.size
    and solved.by_group.size == problem.groups.size
    and every k, channels in solved.by_kind {
      channels.size == problem.kinds[k].transmitters.size >= 1
        and are_distinct(channels)
        and every channel in channels { is_cut(@pieces[k], @first_words, channel) }
    }
    and every g, on_air in solved.by_group {
      is_ruler(on_air)
        and keep_off(on_air, @origin, problem.protected)
        and keep_margin(on_air, @origin, problem.protected, problem.margin)
        and share_out(solved.by_kind, problem.groups[g].kinds, on_air)
        and are_spaced(solved.by_kind, problem.kinds, problem.groups[g].kinds, on_air)
        and every channel in on_air { is_owned(solved.by_kind, problem.groups[g].kinds, channel) }
    }
}

pub spec fn is_owned(by_kind: [List<Int>], kinds: [Int], channel: Int) -> Bool {
  any k in kinds { 0 <= k < by_kind.size and by_kind[k].has(channel) }
}

pub spec fn is_cut(pieces: [Piece], first_words: [Size], channel: Int) -> Bool {
  any piece in pieces { piece.has(first_words, channel) }
}

pub spec fn Piece.has(self, first_words: [Size], channel: Int) -> Bool {
  @stretch < first_words.size and row.has(@bits, channel - 64 * first_words[@stretch])
}

pub fn Layout.of(problem: Problem) -> Layout {
  claim if has_solution(problem) { result.has_solution(problem) }

  origin = problem.kinds.filter_map(kind => kind.lowest()).min() else 0
  rows = problem.kinds.map(kind => counted_from(origin, kind))

  var first_words = List<Size>()
  for index in Set.of(rows.flat_map(words => words.map(word => word.index))).keys().sorted() {
    if first_words.last() is some(last) and index < last + block_size { continue }
    first_words.push(index)
  }

  layout = Layout { origin, pieces: rows.map(words => cut(words, first_words)), first_words }
  prove every solved: Solution {
    if solves(solved, problem) { layout.has_solution(problem) }
  } by {
    solution_is_laid_out(solved, problem, layout)
  }

  layout
}

// Whether all the candidates are in the first `size` words, which is at most a block.
pub fn Layout.fits_in(self, size: Size) -> Bool {
  claim if result { @lies_in(size) }

  @first_words is [] | [0]
    and @pieces.all(pieces => pieces.all(piece => piece.bits[size..].all(word => word == 0)))
}

pub spec fn Layout.lies_in(self, size: Int) -> Bool {
  every pieces in @pieces {
    every piece in pieces {
      every channel: Int {
        if piece.has(@first_words, channel) {
          piece.stretch == 0 and @first_words[0] == 0 and channel < 64 * size
        }
      }
    }
  }
}

// Returns the stretches in which a group has candidates, in order.
pub fn Layout.stretches_of(self, group: Group) -> List<Size> {
  claim every kind in group.kinds {
    0 <= kind < @pieces.size and every piece in @pieces[kind] { result.has(piece.stretch) }
  }

  var found = List<Size>()
  for kind in group.kinds {
    for piece in @pieces[kind] { found.push(piece.stretch) }
  }

  found.sort()
  found.dedup()
  found
}

fn counted_from(origin: Channel, kind: Kind) -> List<Word> {
  claim are_shifted(result, kind.candidates, origin)

  var words = List<Word>()
  for at, word in kind.candidates {
    invariant are_shifted(words, kind.candidates[..at], origin)

    index = word.index - (origin >> 6)
    low = row.straddle(0, word.bits, origin & 63)
    high = word.bits >> (origin & 63)
    if low != 0 { words.push(Word { index: index - 1, bits: low }) }
    if high != 0 { words.push(Word { index, bits: high }) }
  }

  words
}

// The words are in order, but two may have the same index.
fn cut(words: [Word], first_words: [Size]) -> List<Piece> {
  claim every channel: Int {
    if is_listed(words, channel) { is_cut(result, first_words, channel) }
  }

  var pieces = List<Piece>()
  for word in words {
    stretch = first_words.partition_point(first => first <= word.index) - 1
    if pieces.last()?.stretch != stretch { pieces.push(Piece { stretch, bits: [0; block_size] }) }
    spec before = pieces
    pieces[pieces.size - 1].bits[word.index - first_words[stretch]] |= word.bits
    prove every i, piece in before {
      every channel: Int {
        if piece.has(first_words, channel) { pieces[i].has(first_words, channel) }
      }
    }

    prove every channel: Int {
      if word.has(channel) { pieces[pieces.size - 1].has(first_words, channel) }
    }
  }

  pieces
}
