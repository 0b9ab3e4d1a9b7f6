part of golomb

pub proof fn signal_misses(marks: [Int], a: Int, b: Int, c: Int) {
  require is_ruler(marks), marks.has(a), marks.has(b), marks.has(c), c != a, c != b
  claim not marks.has(a + b - c)
}

pub proof fn ruler_is_distinct(marks: [Int]) {
  require is_ruler(marks)
  claim are_distinct(marks)
}

pub proof fn part_misses(part: [Int], whole: [Int], target: Int) {
  require is_part(part, whole), misses(whole, target)
  claim misses(part, target)
}

pub proof fn part_is_ruler(part: [Int], whole: [Int]) {
  require is_ruler(whole), is_part(part, whole), are_distinct(part)
  claim is_ruler(part)
}

pub proof fn mark_is_dropped(before: [Int], mark: Int, after: [Int]) {
  require are_distinct(before + [mark] + after)
  claim Marks { list: before + [mark] + after }.without(mark).list == before + after
}

pub proof fn span_is_enough(marks: [Int], first: Int, last: Int) {
  require records_stand(), marks.size >= 1, is_ruler(marks), lie_within(marks, first, last)
  claim last - first >= least_span(marks.size)

  if marks.size <= 28 {
    record_stands(Marks { list: marks }, first, last)
    return
  }

  ruler_is_distinct(marks)
  part_is_ruler(marks[..28], marks)
  record_stands(Marks { list: marks[..28] }, first, last)

  // Each pair needs a distance of its own.
  distances_differ(marks, marks.size, first, last)
  pigeonhole_in_range(distances(marks, marks.size), distance => distance, 1, last - first + 1)
}

proof fn record_stands(marks: Marks, first: Int, last: Int) {
  require records_stand(), 1 <= marks.list.size <= 28, is_ruler(marks.list)
  require lie_within(marks.list, first, last)
  claim last - first >= published_lengths[marks.list.size - 1]
}

spec fn gap(a: Int, b: Int) -> Int { max(a - b, b - a) }

// The distances between the first `count` marks.
spec fn distances(marks: [Int], count: Int) -> List<Int> {
  require 0 <= count <= marks.size
  claim 2 * result.size == count * (count - 1)
  claim every distance in result {
    any j in 0..count {
      any i in 0..j { distance == gap(marks[i], marks[j]) }
    }
  }

  if count == 0 { return [] }
  distances(marks, count - 1) + marks[..count - 1].map(mark => gap(mark, marks[count - 1]))
}

proof fn distances_differ(marks: [Int], count: Int, first: Int, last: Int) {
  require 0 <= count <= marks.size, is_ruler(marks), lie_within(marks, first, last)
  claim are_distinct(distances(marks, count)), lie_within(distances(marks, count), 1, last - first)

  ruler_is_distinct(marks)
  if count == 0 { return }
  distances_differ(marks, count - 1, first, last)
  prove every k in 0..count - 1 {
    every j in 0..count {
      every i in 0..j {
        (i == k and j == count - 1) or gap(marks[i], marks[j]) != gap(marks[k], marks[count - 1])
      }
    }
  } by {
    gaps_differ(marks, marks[i], marks[j], marks[k], marks[count - 1])
  }
}

proof fn gaps_differ(marks: [Int], a: Int, b: Int, c: Int, d: Int) {
  require is_ruler(marks), marks.has(a), marks.has(b), marks.has(c), marks.has(d), a != b
  claim gap(a, b) != gap(c, d) or (a == c and b == d) or (a == d and b == c)
}

// The channel at a position that's counted up or down from `origin`.
pub spec fn channel_at(position: Int, origin: Int, is_mirrored: Bool) -> Int {
  if is_mirrored { origin - position } else { origin + position }
}

pub spec fn are_moved(positions: [Int], marks: [Int], origin: Int, is_mirrored: Bool) -> Bool {
  every position in positions { marks.has(channel_at(position, origin, is_mirrored)) }
}

pub proof fn moved_misses(positions: [Int], marks: [Int], origin: Int, is_mirrored: Bool, t: Int) {
  require are_moved(positions, marks, origin, is_mirrored)
  require misses(marks, channel_at(t, origin, is_mirrored))
  claim misses(positions, t)
}

pub proof fn moved_is_ruler(positions: [Int], marks: [Int], origin: Int, is_mirrored: Bool) {
  require are_moved(positions, marks, origin, is_mirrored), are_distinct(positions), is_ruler(marks)
  claim is_ruler(positions)
}

pub proof fn part_is_clear(part: [Int], whole: [Int], protected: Channels) {
  require is_ruler(whole), spares_all(whole, protected), is_part(part, whole), are_distinct(part)
  claim is_ruler(part), spares_all(part, protected)
}

pub spec fn in_order(marks: [Int]) -> List<Int> {
  require are_distinct(marks)
  claim result.size == marks.size, is_part(result, marks), rise(result)

  last = marks.last() else return []
  others = in_order(marks[..marks.size - 1])
  at = others.find_where(mark => mark > last) else others.size
  others[..at] + [last] + others[at..]
}

pub proof fn part_keeps_off(part: [Int], whole: [Int], origin: Int, protected: Channels) {
  require is_ruler(whole),
    keep_off(whole, origin, protected),
    is_part(part, whole),
    are_distinct(part)
  claim is_ruler(part), keep_off(part, origin, protected)
}

pub proof fn mark_is_missed(marks: [Int], margin: Margin, a: Int, b: Int, c: Int, t: Int) {
  require keep_own_margin(marks, 0, margin), marks.has(a), marks.has(b), marks.has(c), marks.has(t)
  claim c == a or c == b or not margin.covers(t, a + b - c)
}

pub proof fn covered_is_missed(marks: [Int], origin: Int, margin: Margin, channel: Int, t: Int) {
  require stay_clear(marks, origin, margin, channel), margin.covers(channel, origin + t)
  claim misses(marks, t), origin + t == channel or not marks.has(t)
}

// The part's marks are counted from `by` channels further up than the whole's.
pub proof fn part_keeps_margin(
  part: [Int],
  whole: [Int],
  origin: Int,
  by: Int,
  protected: Channels,
  margin: Margin,
) {
  require keep_margin(whole, origin, protected, margin), every mark in part { whole.has(mark + by) }
  claim keep_margin(part, origin + by, protected, margin)
}
