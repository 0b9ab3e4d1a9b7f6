part of ruler

spec fn View.channel_at(self, position: Int) -> Int {
  golomb.channel_at(position, @origin, @is_mirrored)
}

spec fn View.seen(self, channel: Int) -> Int {
  if @is_mirrored { @origin - channel } else { channel - @origin }
}

// An assignment as the search sees it, from its lowest mark up.
spec fn View.ruler(self, marks: Marks) -> Marks {
  opaque
  spec count = marks.list.size
  claim result.list.size == count
  claim every i in 0..count {
    result.list[i] == @seen(marks.list[if @is_mirrored { count - 1 - i } else { i }])
  }

  Marks {
    list: (if @is_mirrored { marks.list.reversed() } else { marks.list }).map(mark => @seen(mark)),
  }
}

spec fn joined(ruler: Marks, fixed: [Int]) -> Marks { Marks { list: ruler.list + fixed } }

// Whether the ruler's middle marks are in its lower half, and it falls to this share.
spec fn Share.covers(self, marks: [Int]) -> Bool {
  count = marks.size
  count >= 1
    and marks[(count - 1) / 2] + marks[count / 2] <= marks[0] + marks[count - 1]
    and @of >= 1
    and (count <= shared_mark
      or (marks[shared_mark - 1] + marks[shared_mark]).floor_mod(@of) == @number)
}

spec fn is_dealt(bottleneck: Bottleneck, marks: Marks, share: Share) -> Bool {
  opaque
  at = if share.is_mirrored { bottleneck.candidates.size - 1 } else { 0 }
  origin = bottleneck.candidates.get(at) else return false
  share.covers(View { origin, is_mirrored: share.is_mirrored }.ruler(marks).list)
}

// Whether one of the bottleneck's assignments falls to this share.
pub spec fn Share.has_ruler(self, bottleneck: Bottleneck) -> Bool {
  opaque
  any marks: Marks { bottleneck.fits(marks) and is_dealt(bottleneck, marks, self) }
}

// Whether one falls to the first `count` shares, from either side.
pub spec fn is_found_by(bottleneck: Bottleneck, count: Int, of: Size) -> Bool {
  any number in 0..min(count, of) {
    Share { is_mirrored: false, number, of }.has_ruler(bottleneck)
      or Share { is_mirrored: true, number, of }.has_ruler(bottleneck)
  }
}

pub proof fn shares_cover_all(bottleneck: Bottleneck, of: Size) {
  require bottleneck.has_room(), bottleneck.count >= 1, of >= 1
  claim is_found_by(bottleneck, of, of)

  prove every marks: Marks {
    if bottleneck.fits(marks) { is_found_by(bottleneck, of, of) }
  } by {
    ruler_is_dealt(bottleneck, marks, of)
  }
}

proof fn ruler_is_dealt(bottleneck: Bottleneck, marks: Marks, of: Size) {
  require bottleneck.fits(marks), bottleneck.count >= 1, of >= 1
  claim is_found_by(bottleneck, of, of)

  (list, count) = (marks.list, marks.list.size)
  is_mirrored = list[(count - 1) / 2] + list[count / 2] > list[0] + list[count - 1]
  origin = bottleneck.candidates[if is_mirrored { bottleneck.candidates.size - 1 } else { 0 }]
  seen = View { origin, is_mirrored }.ruler(marks).list
  number = if count <= shared_mark {
    0
  } else {
    (seen[shared_mark - 1] + seen[shared_mark]).floor_mod(of)
  }

  share = Share { is_mirrored, number, of }
  prove is_dealt(bottleneck, marks, share)
}

spec fn RulerSearch.wants<size>(self, ruler: Marks) -> Bool {
  golomb.records_stand()
    and ruler.list.size == @levels.size
    and rise(ruler.list)
    and is_ruler(ruler.list)
    and @share.covers(ruler.list)
    and @least_spans.size == @levels.size
    and every gaps, span in @least_spans { span == golomb.least_span(gaps + 1) }
}

spec fn RulerSearch.seeks<size>(self, ruler: Marks) -> Bool {
  @wants(ruler) and @depth < @levels.size and is_ahead(@levels, @depth, @levels[@depth].open, ruler)
}

// No ruler that this search sought has been passed over, now that it has come to these levels.
spec fn RulerSearch.keeps<size>(
  self,
  levels: [Level<size>],
  depth: Int,
  open: [u64; size],
) -> Bool {
  0 <= depth < levels.size and every ruler: Marks {
    if @seeks(ruler) { is_ahead(levels, depth, open, ruler) }
  }
}

// The same, once `mark` has been taken from the open channels. Those `left` could follow it.
spec fn RulerSearch.keeps_with<size>(
  self,
  levels: [Level<size>],
  depth: Int,
  open: [u64; size],
  mark: Int,
  left: [u64; size],
) -> Bool {
  0 <= depth < levels.size and every ruler: Marks {
    if @seeks(ruler) {
      is_ahead(levels, depth, open, ruler) or goes_on(levels, depth, mark, left, ruler)
    }
  }
}

// The search will come to the ruler from its present level, or once it has backed up.
spec fn is_ahead<size>(levels: [Level<size>], depth: Int, open: [u64; size], ruler: Marks) -> Bool {
  require 0 <= depth < levels.size

  leads_to(levels, depth, open, levels[depth].limit, ruler)
    or any k in 0..depth { leads_to(levels, k, levels[k].open, levels[k].limit, ruler) }
}

spec fn leads_to<size>(
  levels: [Level<size>],
  k: Int,
  open: [u64; size],
  limit: Int,
  ruler: Marks,
) -> Bool {
  0 <= k < levels.size == ruler.list.size
    and agree(levels, k, ruler)
    and ruler.list[k] <= limit
    and levels[k].rows.allow(ruler.from(k))
    and row.has_all(open, ruler.from(k).list)
}

// The ruler has this mark at level k, and the rest of its marks are open.
spec fn goes_on<size>(
  levels: [Level<size>],
  k: Int,
  mark: Int,
  open: [u64; size],
  ruler: Marks,
) -> Bool {
  0 <= k < levels.size == ruler.list.size
    and agree(levels, k, ruler)
    and ruler.list[k] == mark
    and levels[k].rows.allow(ruler.from(k))
    and ruler.from(k).list.has(mark)
    and ruler.from(k).without(mark) == ruler.from(k + 1)
    and row.has_all(open, ruler.from(k + 1).list)
}

spec fn agree<size>(levels: [Level<size>], count: Int, ruler: Marks) -> Bool {
  require count <= levels.size, count <= ruler.list.size

  every i in 0..count { levels[i].mark == ruler.list[i] }
}

spec fn Level.holds<size>(self, rest: Marks) -> Bool {
  @rows.allow(rest) and row.has_all(@open, rest.list)
}

proof fn mark_is_tried<size>(
  start: RulerSearch<size>,
  levels: [Level<size>],
  k: Int,
  before: [u64; size],
  mark: Int,
  open: [u64; size],
) {
  require start.keeps(levels, k, before), every i in 0..mark { not row.has(before, i) }
  require every i in 0..64 * size { row.has(open, i) == (row.has(before, i) and i != mark) }
  claim start.keeps_with(levels, k, open, mark, open)

  prove every ruler: Marks {
    if start.seeks(ruler) and leads_to(levels, k, before, levels[k].limit, ruler) {
      leads_to(levels, k, open, levels[k].limit, ruler) or goes_on(levels, k, mark, open, ruler)
    }
  } by {
    prove ruler.from(k).list == [ruler.list[k]] + ruler.from(k + 1).list
    golomb.mark_is_dropped([], ruler.list[k], ruler.from(k + 1).list)
  }
}

proof fn rest_are_counted<size>(levels: [Level<size>], k: Int, mark: Int, left: [u64; size]) {
  claim every ruler: Marks {
    if rise(ruler.list) and goes_on(levels, k, mark, left, ruler) {
      row.ones(left) >= levels.size - k - 1
    }
  } by {
    row.count_is_enough(left, ruler.from(k + 1).list)
  }
}

proof fn ruler_rises(view: View, marks: Marks) {
  require rise(marks.list)
  claim rise(view.ruler(marks).list)
}

proof fn first_is_dropped(ruler: Marks, fixed: [Int]) {
  require fixed.size > 0, golomb.are_distinct(ruler.list + fixed)
  claim not ruler.list.has(fixed[0])
  claim joined(ruler, fixed).without(fixed[0]) == joined(ruler, fixed[1..])

  prove ruler.list + fixed == ruler.list + [fixed[0]] + fixed[1..]
}

proof fn window_is_clear(
  bottleneck: Bottleneck,
  view: View,
  marks: Marks,
  fixed: [Int],
  inside: [Int],
  taken: [Int],
) {
  require bottleneck.fits(marks), fixed.size == bottleneck.fixed.size
  require every i, y in fixed { y == view.seen(bottleneck.fixed[i]) }
  require is_part(inside, fixed), if golomb.are_distinct(fixed) { golomb.are_distinct(inside) }
  require every t in taken {
    (fixed.has(t) and not inside.has(t))
      or validity.is_among(bottleneck.protected, view.channel_at(t))
  }

  spec window = joined(view.ruler(marks), inside).list
  claim is_ruler(window), every t in taken { spares(window, t) }

  all = marks.list + bottleneck.fixed

  golomb.moved_is_ruler(window, all, view.origin, view.is_mirrored)
  prove every t in taken { spares(window, t) } by {
    golomb.moved_misses(window, all, view.origin, view.is_mirrored, t)
  }
}

// The sum of the shortest `gaps` of the unused distances, counting any past the word as 64.
spec fn least_total(unused: u64, gaps: Int) -> Int {
  decreases gaps

  if gaps <= 0 {
    0
  } else {
    unused.trailing_zeros() + least_total(unused & (unused -% 1), gaps - 1)
  }
}

proof fn gaps_add_up(gaps: [Int], unused: u64) {
  require golomb.are_distinct(gaps), every gap in gaps { gap >= 64 or has_bit(unused, gap) }
  claim gaps.sum() >= least_total(unused, gaps.size)
  decreases gaps.size

  if gaps.size == 0 { return }
  shortest_is_dropped(unused)
  at = gaps.find(unused.trailing_zeros()) else 0
  gaps_add_up(gaps.without(at), unused & (unused -% 1))
}

proof fn shortest_is_dropped(unused: u64) {
  claim every gap in 0..64 {
    if has_bit(unused, gap) { gap >= unused.trailing_zeros() }
  }

  claim every gap in 0..64 {
    has_bit(unused & (unused -% 1), gap)
      == (has_bit(unused, gap) and gap != unused.trailing_zeros())
  }
}

spec fn gaps_of(marks: [Int]) -> List<Int> {
  require marks.size >= 1
  claim result.size == marks.size - 1, result.sum() == marks[marks.size - 1] - marks[0]
  claim every i, gap in result { gap == marks[i + 1] - marks[i] }

  if marks.size == 1 { return [] }
  gaps_of(marks[..marks.size - 1]) + [marks[marks.size - 1] - marks[marks.size - 2]]
}

proof fn marks_are_apart(ruler: Marks, low: Int, high: Int, distances: u64) {
  require golomb.records_stand(), 0 <= low <= high < ruler.list.size
  require rise(ruler.list), is_ruler(ruler.list), are_unused(distances, ruler.from(low).list)
  claim ruler.list[high] - ruler.list[low] >= least_total(~distances, high - low)
  claim ruler.list[high] - ruler.list[low] >= golomb.least_span(high - low + 1)

  marks = ruler.list[low..high + 1]
  golomb.part_is_ruler(marks, ruler.list)
  golomb.span_is_enough(marks, ruler.list[low], ruler.list[high])
  gaps = gaps_of(marks)
  prove every j in 0..gaps.size {
    every i in 0..j { gaps[i] != gaps[j] }
  } by {
    golomb.signal_misses(marks, marks[j], marks[i + 1], marks[i])
  }

  prove every i, gap in gaps { gap >= 64 or has_bit(~distances, gap) } by {
    rest = ruler.from(low).list
    prove gap == rest[i + 1] - rest[i] and gap > 0
  }

  gaps_add_up(gaps, ~distances)
}
