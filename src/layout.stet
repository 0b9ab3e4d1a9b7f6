// Numbers a problem's channels for the search, and cuts them into stretches of one block each.
// Candidates lie in a few narrow bands of a wide grid, so only stretches that have some are kept.
import ./grid { Channel }
import ./problem { Group, Kind, Problem, Word }
import ./row { Block, block_size }

// The search counts channels from `origin`, the lowest candidate. `stretches` has the first word of
// each stretch, in order, and `pieces` has each kind's candidates.
pub data Layout { origin: Channel, stretches: List<Size>, pieces: List<List<Piece>> }

// One kind's candidates in one stretch.
pub data Piece { stretch: Size, bits: Block }

pub fn Layout.of(problem: Problem) -> Layout {
  origin = problem.kinds.filter_map(kind => kind.lowest()).min() else 0
  rows = problem.kinds.map(kind => counted_from(origin, kind))

  var stretches = List<Size>()
  for index in Set.of(rows.flat_map(words => words.map(word => word.index))).keys().sorted() {
    if stretches.last() is some(last) and index < last + block_size { continue }
    stretches.push(index)
  }

  Layout { origin, pieces: rows.map(words => cut(words, stretches)), stretches }
}

// Whether all the candidates are in the first `size` words, which is at most a block.
pub fn Layout.fits_in(self, size: Size) -> Bool {
  @stretches.size <= 1
    and @pieces.all(pieces => pieces.all(piece => piece.bits[size..].all(word => word == 0)))
}

// Returns the stretches in which a group has candidates, in order.
pub fn Layout.stretches_of(self, group: Group) -> List<Size> {
  var found = List<Size>()
  for kind in group.kinds {
    for piece in @pieces[kind] { found.push(piece.stretch) }
  }

  found.sort()
  found.dedup()
  found
}

fn counted_from(origin: Channel, kind: Kind) -> List<Word> {
  var words = List<Word>()
  for word in kind.candidates {
    index = word.index - (origin >> 6)
    low = row.straddle(0, word.bits, origin & 63)
    high = word.bits >> (origin & 63)
    if low != 0 { words.push(Word { index: index - 1, bits: low }) }
    if high != 0 { words.push(Word { index, bits: high }) }
  }

  words
}

// The words are in order, but two may have the same index.
fn cut(words: [Word], stretches: [Size]) -> List<Piece> {
  var pieces = List<Piece>()
  for word in words {
    stretch = stretches.partition_point(first => first <= word.index) - 1
    if pieces.last()?.stretch != stretch { pieces.push(Piece { stretch, bits: [0; block_size] }) }
    pieces[pieces.size - 1].bits[word.index - stretches[stretch]] |= word.bits
  }

  pieces
}
