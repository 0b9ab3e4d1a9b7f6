// Decides whether a bottleneck has an assignment, far sooner than the main search would.
//
// Its channels are the marks of a Golomb ruler (see crowding.stet), and are placed from the lowest
// up. The gaps that are still to come have to be distances that aren't in use yet, which limits how
// high the next mark can be. And a ruler's middle marks are in its lower half, or else they're in
// the lower half of its mirror image, so one search looks for each of those.
import cpu/simd512
import ./bottleneck { Bottleneck }
import ./crowding
import ./mixer { Rows }
import ./row

pub type Finding = fits | exhausted | paused

// One of `of` searches that between them cover one side's rulers.
pub data Share { is_mirrored: Bool, number: Size, of: Size }

// The choices for this mark are dealt out among the shares.
const shared_mark = 3

// The state before a mark is placed. It can't be above `limit`.
data Level<size> { rows: Rows<size>, open: [u64; size], limit: Int = 0, mark: Int = 0 }

pub type RulerSearch<size> {
  share: Share,
  levels: List<Level<size>>,  // One for each mark.
  least_spans: List<Int>,     // By the number of gaps.
  depth: Size = 0,
  pub readonly tried: Int = 0,
}

// The candidates have to fit in `size` words.
pub fn new<size>(bottleneck: Bottleneck, share: Share) -> RulerSearch<size> {
  var search = RulerSearch<size> {
    share,
    levels: List.filled(bottleneck.count, first_level<size>(bottleneck, share.is_mirrored)),
    least_spans: List.filled_by(bottleneck.count, gaps => crowding.least_span(gaps + 1)),
  }

  search.levels[0].limit =
    row.highest(search.levels[0].open) - crowding.least_span(bottleneck.count)
  search
}

fn first_level<size>(bottleneck: Bottleneck, is_mirrored: Bool) -> Level<size> {
  n = 64 * size
  (origin, direction) = if is_mirrored {
    (bottleneck.candidates[bottleneck.candidates.size - 1], -1)
  } else {
    (bottleneck.candidates[0], 1)
  }

  var rows = mixer.blank_rows<size>(), open = [u64(0); size]
  for channel in bottleneck.candidates { row.set(edit open, direction * (channel - origin)) }
  row.each_channel(bottleneck.protected, origin - 2 * n, origin + 2 * n, channel => {
    rows.protect(direction * (channel - origin))
  })

  // A fixed channel outside the window only counts as one that no signal may land on.
  fixed = bottleneck.fixed.map(channel => direction * (channel - origin))
  for y in fixed.filter(each => not (0 <= each < n)) { rows.protect(y) }
  for y in fixed.filter(each => 0 <= each < n) {
    open = row.without(open, rows.ruled_out(y))
    rows.follow(rows, y)
  }

  Level<size> { rows, open }
}

// Carries on until there's an answer, or `placements` more have been tried.
pub simd fn RulerSearch.run<size>(edit self, placements: Int) -> Finding {
  simd512.enable()
  var depth = @depth, open = copy @levels[depth].open, limit = @levels[depth].limit
  for _ in 0..placements {
    while row.lowest(open) > limit {
      if depth == 0 { return :exhausted }
      depth -= 1
      (open, limit) = (@levels[depth].open, @levels[depth].limit)
    }

    @tried += 1
    waiting = @levels.size - depth - 1
    if waiting == 0 { return :fits }
    mark = row.lowest(open)
    open = row.without(open, row.only<size>(mark))
    if depth == shared_mark and not @share.has(@levels[depth - 1].mark, mark) { continue }

    left = row.without(open, @levels[depth].rows.ruled_out(mark))
    if row.count(left) < waiting { continue }
    @levels[depth].mark = mark
    next_limit = @limit(depth + 1, row.highest(left), @levels[depth].rows.short_distances(mark))
    if row.lowest(left) > next_limit { continue }

    @levels[depth].open = open
    @levels[depth + 1].rows.follow(@levels[depth].rows, mark)
    @levels[depth + 1].limit = next_limit
    (open, limit, depth) = (left, next_limit, depth + 1)
  }

  (@levels[depth].open, @depth) = (open, depth)
  :paused
}

// It goes by the marks alone, so the shares don't have to keep in step to cover every ruler.
inline fn Share.has(self, previous: Int, mark: Int) -> Bool { (previous + mark) % @of == @number }

// Returns how high a mark after the first can be, if none is above `top`.
inline fn RulerSearch.limit<size>(self, index: Size, top: Int, distances: u64) -> Int {
  count = @levels.size
  limit = top - @least_span(count - 1 - index, distances)
  (lower, upper) = ((count - 1) / 2, count / 2)
  if index > upper { return limit }

  // The two middle marks, which may be the same one, add up to no more than the two ends.
  ends = @levels[0].mark + top
  if index > lower { return min(limit, ends - @levels[lower].mark) }
  climb = @least_span(lower - index, distances) + @least_span(upper - index, distances)
  min(limit, (ends - climb) >> 1)
}

inline fn RulerSearch.least_span<size>(self, gaps: Size, distances: u64) -> Int {
  var unused = ~distances, total = 0
  for _ in 0..gaps {
    total += unused.trailing_zeros()
    unused &= unused -% 1
  }

  max(total, @least_spans[gaps])
}
