// Decides whether a bottleneck has an assignment, far sooner than the main search would.
//
// Its channels are the marks of a Golomb ruler (see crowding.stet), and are placed from the lowest
// up. The gaps that are still to come have to be distances that aren't in use yet, which limits how
// high the next mark can be. And a ruler's middle marks are in its lower half, or else they're in
// the lower half of its mirror image, so one search looks for each of those.
part proofs/ruler

import cpu/simd512
import ./bottleneck { Bottleneck }
import ./crowding
import ./golomb { Marks, is_part, is_ruler, rise, spares }
import ./grid { Channel, Channels }
import ./mixer { Rows, are_unused }
import ./row
import ./validity

pub type Finding = fits | exhausted | paused

// One of `of` searches that between them cover one side's rulers.
pub data Share { is_mirrored: Bool, number: Size, of: Size }

// The choices for this mark are dealt out among the shares.
const shared_mark = 3

// The state before a mark is placed. It can't be above `limit`.
data Level<size> { rows: Rows<size>, open: [u64; size], limit: Int = 0, mark: Int = 0 }

pub type RulerSearch<size> {
  share: Share,
  levels: List<Level<size>>,  // One for each mark.
  least_spans: List<Int>,     // By the number of gaps.
  depth: Size = 0,
  pub readonly tried: Int = 0,
}

// Whether some ruler is still ahead of the search.
pub spec fn RulerSearch.is_hopeful<size>(self) -> Bool {
  opaque
  any ruler: Marks { @seeks(ruler) }
}

// The candidates have to fit in `size` words.
pub fn new<size>(bottleneck: Bottleneck, share: Share) -> RulerSearch<size> {
  claim if golomb.records_stand() and share.has_ruler(bottleneck) { result.is_hopeful() }

  view = View.of(bottleneck, share.is_mirrored)
  var search = RulerSearch<size> {
    share,
    levels: List.filled(bottleneck.count, first_level<size>(bottleneck, view)),
    least_spans: List.filled_by(bottleneck.count, gaps => crowding.least_span(gaps + 1)),
  }

  search.levels[0].limit =
    row.highest(search.levels[0].open) - crowding.least_span(bottleneck.count)
  prove every marks: Marks {
    if golomb.records_stand() and bottleneck.fits(marks) and is_dealt(bottleneck, marks, share) {
      search.seeks(view.ruler(marks))
    }
  } by {
    ruler = view.ruler(marks)
    ruler_rises(view, marks)
    golomb.span_is_enough(ruler.list, ruler.list[0], ruler.list[ruler.list.size - 1])
  }

  search
}

// Counts channels up from the lowest candidate, or down from the highest.
data View { origin: Channel, is_mirrored: Bool }

fn View.of(bottleneck: Bottleneck, is_mirrored: Bool) -> View {
  at = if is_mirrored { bottleneck.candidates.size - 1 } else { 0 }
  View { origin: bottleneck.candidates[at], is_mirrored }
}

fn View.position(self, channel: Int) -> Int {
  claim result == @seen(channel)

  if @is_mirrored { @origin - channel } else { channel - @origin }
}

fn first_level<size>(bottleneck: Bottleneck, view: View) -> Level<size> {
  claim every marks: Marks {
    if bottleneck.fits(marks) { result.holds(view.ruler(marks)) }
  }

  n = 64 * size
  open = open_row<size>(bottleneck.candidates, view)
  fixed = bottleneck.fixed.map(channel => view.position(channel))
  inside = fixed.filter(each => 0 <= each < n)

  // A fixed channel outside the window only counts as one that no signal may land on.
  var taken = fixed.filter(each => not (0 <= each < n))
  taken.append(nearby(bottleneck.protected, view, 2 * n))
  var level = Level<size> { rows: rows_protecting<size>(taken), open }
  prove every marks: Marks {
    if bottleneck.fits(marks) {
      level.rows.allow(joined(view.ruler(marks), inside))
        and row.has_all(open, view.ruler(marks).list)
    }
  } by {
    window_is_clear(bottleneck, view, marks, fixed, inside, taken)
    prove row.has_all(open, view.ruler(marks).list)
  }

  level.place_all(inside)
  level
}

fn open_row<size>(candidates: [Channel], view: View) -> [u64; size] {
  claim every channel in candidates { row.has(result, view.seen(channel)) }

  var open = [u64(0); size]
  for channel in candidates { row.set(edit open, view.position(channel)) }
  open
}

fn nearby(protected: Channels, view: View, distance: Size) -> List<Int> {
  claim every t in result { validity.is_among(protected, view.channel_at(t)) }

  var found = List<Int>()
  row.each_channel(protected, view.origin - distance, view.origin + distance, channel => {
    found.push(view.position(channel))
  })

  found
}

fn rows_protecting<size>(taken: [Int]) -> Rows<size> {
  claim every rest: Marks {
    if mixer.fits_window(size, rest) and (every t in taken { spares(rest.list, t) }) {
      result.allow(rest)
    }
  }

  var rows = mixer.blank_rows<size>()
  for t in taken { rows.protect(t) }
  rows
}

fn Level.place_all<size>(edit self, fixed: [Int]) {
  claim every ruler: Marks {
    if (old @rows).allow(joined(ruler, fixed)) and row.has_all(old @open, ruler.list) {
      @holds(ruler)
    }
  }

  for at, y in fixed {
    invariant every ruler: Marks {
      if (old @rows).allow(joined(ruler, fixed)) and row.has_all(old @open, ruler.list) {
        @rows.allow(joined(ruler, fixed[at..])) and row.has_all(@open, ruler.list)
      }
    }

    prove every ruler: Marks {
      if @rows.allow(joined(ruler, fixed[at..])) {
        joined(ruler, fixed[at..]).list.has(y)
          and not ruler.list.has(y)
          and is_part(ruler.list, joined(ruler, fixed[at..]).list)
          and joined(ruler, fixed[at..]).without(y) == joined(ruler, fixed[at + 1..])
      }
    } by {
      first_is_dropped(ruler, fixed[at..])
    }

    @open = row.without(@open, @rows.ruled_out(y))
    @rows.follow(@rows, y)
  }
}

// Carries on until there's an answer, or `placements` more have been tried.
pub simd fn RulerSearch.run<size>(edit self, placements: Int) -> Finding {
  claim if (old self).is_hopeful() { result is :fits or (result is :paused and @is_hopeful()) }

  simd512.enable()
  var depth = @depth, open = copy @levels[depth].open, limit = @levels[depth].limit
  for _ in 0..placements {
    invariant (old self).keeps(@levels, depth, open), limit == @levels[depth].limit

    while row.lowest(open) > limit {
      invariant (old self).keeps(@levels, depth, open), limit == @levels[depth].limit

      if depth == 0 { return :exhausted }
      depth -= 1
      (open, limit) = (@levels[depth].open, @levels[depth].limit)
    }

    @tried += 1
    waiting = @levels.size - depth - 1
    if waiting == 0 { return :fits }
    mark = row.lowest(open)
    spec before = open
    open = row.without(open, row.only<size>(mark))
    proof mark_is_tried(old self, @levels, depth, before, mark, open)
    if depth == shared_mark and not @share.has(@levels[depth - 1].mark, mark) { continue }

    left = row.without(open, @levels[depth].rows.ruled_out(mark))
    prove (old self).keeps_with(@levels, depth, open, mark, left)
    proof rest_are_counted(@levels, depth, mark, left)
    if row.count(left) < waiting { continue }
    @levels[depth].mark = mark
    prove (old self).keeps_with(@levels, depth, open, mark, left)
    next_limit = @limit(depth + 1, row.highest(left), @levels[depth].rows.short_distances(mark))
    prove every ruler: Marks {
      if @wants(ruler) and goes_on(@levels, depth, mark, left, ruler) {
        ruler.list[depth + 1] <= next_limit and row.has(left, ruler.list[depth + 1])
      }
    }

    if row.lowest(left) > next_limit { continue }

    spec tried = @levels
    @levels[depth].open = open
    @levels[depth + 1].rows.follow(@levels[depth].rows, mark)
    @levels[depth + 1].limit = next_limit

    prove every ruler: Marks {
      if is_ahead(tried, depth, open, ruler) { is_ahead(@levels, depth + 1, left, ruler) }
    }

    (open, limit, depth) = (left, next_limit, depth + 1)
  }

  (@levels[depth].open, @depth) = (open, depth)
  :paused
}

// It goes by the marks alone, so the shares don't have to keep in step to cover every ruler.
inline fn Share.has(self, previous: Int, mark: Int) -> Bool {
  (previous + mark).floor_mod(@of) == @number
}

// Returns how high a mark after the first can be, if none is above `top`.
inline fn RulerSearch.limit<size>(self, index: Size, top: Int, distances: u64) -> Int {
  claim every ruler: Marks {
    if @wants(ruler)
        and 1 <= index < @levels.size
        and agree(@levels, index, ruler)
        and ruler.list[@levels.size - 1] <= top
        and are_unused(distances, ruler.from(index).list) {
      ruler.list[index] <= result
    }
  } by {
    count = @levels.size
    (lower, upper) = ((count - 1) / 2, count / 2)
    marks_are_apart(ruler, index, count - 1, distances)
    if index <= lower {
      marks_are_apart(ruler, index, lower, distances)
      marks_are_apart(ruler, index, upper, distances)
    }
  }

  count = @levels.size
  limit = top - @least_span(count - 1 - index, distances)
  (lower, upper) = ((count - 1) / 2, count / 2)
  if index > upper { return limit }

  // The two middle marks, which may be the same one, add up to no more than the two ends.
  ends = @levels[0].mark + top
  if index > lower { return min(limit, ends - @levels[lower].mark) }
  climb = @least_span(lower - index, distances) + @least_span(upper - index, distances)
  min(limit, (ends - climb) >> 1)
}

inline fn RulerSearch.least_span<size>(self, gaps: Size, distances: u64) -> Int {
  claim result == max(least_total(~distances, gaps), @least_spans[gaps])

  var unused = ~distances, total = 0
  for done in 0..gaps {
    invariant total + least_total(unused, gaps - done) == least_total(~distances, gaps)

    total += unused.trailing_zeros()
    unused &= unused -% 1
  }

  max(total, @least_spans[gaps])
}
