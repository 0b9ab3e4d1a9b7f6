part of uniform

// Whether `waiting` more can be placed on the open channels.
spec fn can_finish<size>(rows: Rows<size>, open: [u64; size], waiting: Int) -> Bool {
  opaque
  any rest: Marks {
    rest.list.size == waiting and rows.allow(rest) and row.has_all(open, rest.list)
  }
}

// The same, with one of them on this channel and the others on those that are left.
spec fn can_go_on<size>(rows: Rows<size>, channel: Int, left: [u64; size], waiting: Int) -> Bool {
  opaque
  any rest: Marks {
    rest.list.has(channel)
      and rest.without(channel).list.size == waiting - 1
      and rows.allow(rest)
      and row.has_all(left, rest.without(channel).list)
  }
}

spec fn can_start_over<size>(root: Level<size>, count: Int) -> Bool {
  opaque
  any rest: Marks {
    rest.list.size == count and root.rows.allow(rest) and every mark in rest.list {
      0 <= mark < 64 * size and (row.has(root.open, mark) or mark == root.last_good)
    }
  }
}

spec fn is_ahead<size>(levels: [Level<size>], count: Int, depth: Int, open: [u64; size]) -> Bool {
  0 <= depth < levels.size
    and (depth == 0 or can_start_over(levels[0], count))
    and (can_finish(levels[depth].rows, open, count - depth)
      or any k in 0..depth { can_finish(levels[k].rows, levels[k].open, count - k) })
}

proof fn open_is_enough<size>(rows: Rows<size>, open: [u64; size], waiting: Int) {
  claim if can_finish(rows, open, waiting) { row.ones(open) >= waiting }

  prove every rest: Marks {
    if rows.allow(rest) and row.has_all(open, rest.list) { row.ones(open) >= rest.list.size }
  } by {
    row.count_is_enough(open, rest.list)
  }
}

proof fn channel_is_tried<size>(
  rows: Rows<size>,
  before: [u64; size],
  waiting: Int,
  channel: Int,
  open: [u64; size],
  left: [u64; size],
) {
  require every i in 0..64 * size { row.has(open, i) == (row.has(before, i) and i != channel) }
  require every rest: Marks {
    if rows.allow(rest) and rest.list.has(channel) and row.has_all(before, rest.list) {
      row.has_all(left, rest.without(channel).list)
    }
  }

  spec is_kept = can_finish(rows, open, waiting)
    or (can_go_on(rows, channel, left, waiting) and row.ones(left) >= waiting - 1)
  claim if can_finish(rows, before, waiting) { is_kept }

  prove every rest: Marks {
    if rest.list.size == waiting and rows.allow(rest) and row.has_all(before, rest.list) {
      can_finish(rows, open, waiting)
        or (can_go_on(rows, channel, left, waiting) and row.ones(left) >= waiting - 1)
    }
  } by {
    if rest.list.has(channel) { row.count_is_enough(left, rest.without(channel).list) }
  }
}
