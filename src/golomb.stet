// Channels that are clear of each other's false signals, as the marks of a Golomb ruler. Only
// claims use this.
part proofs/golomb

import ./grid { Channels }
import ./margin { Margin }

// Any list of numbers, for a claim to range over.
pub spec data Marks { list: List<Int> }

pub spec fn Marks.without(self, mark: Int) -> Marks {
  claim every other in result.list { other != mark and @list.has(other) }
  claim every other in @list { other == mark or result.list.has(other) }
  claim if are_distinct(@list) { are_distinct(result.list) }
  claim if are_distinct(@list) and @list.has(mark) { result.list.size == @list.size - 1 }

  Marks { list: @list.filter(other => other != mark) }
}

pub spec fn Marks.from(self, index: Int) -> Marks {
  require 0 <= index <= @list.size

  Marks { list: @list[index..] }
}

// Whether these are some of the marks, once each.
pub spec fn Marks.has_each(self, placed: [Int]) -> Bool {
  are_distinct(placed) and is_part(placed, @list)
}

pub spec fn Marks.without_each(self, placed: [Int]) -> Marks {
  claim every mark in result.list { @list.has(mark) and not placed.has(mark) }
  claim every mark in @list { result.list.has(mark) or placed.has(mark) }
  claim if are_distinct(@list) { are_distinct(result.list) }

  last = placed.last() else return self
  @without_each(placed[..placed.size - 1]).without(last)
}

pub spec fn Marks.lowered(self, origin: Int) -> Marks { Marks { list: lowered(@list, origin) } }

pub spec fn lowered(channels: [Int], origin: Int) -> List<Int> {
  opaque

  claim result.size == channels.size
  claim every i, channel in result { channel == channels[i] - origin }
  claim every channel in channels { result.has(channel - origin) }

  channels.map(channel => channel - origin)
}

// No mark is there twice, and no false signal lands on one.
pub spec fn is_ruler(marks: [Int]) -> Bool {
  opaque
  are_distinct(marks) and every mark in marks { misses(marks, mark) }
}

// No false signal of these marks lands on the target.
pub spec fn misses(marks: [Int], target: Int) -> Bool {
  opaque
  every a in marks {
    every b in marks {
      every c in marks { c == a or c == b or a + b - c != target }
    }
  }
}

// The target could be protected.
pub spec fn spares(marks: [Int], target: Int) -> Bool {
  not marks.has(target) and misses(marks, target)
}

pub spec fn spares_all(marks: [Int], protected: Channels) -> Bool {
  every run in protected.runs {
    every target in run.first..run.last + 1 { spares(marks, target) }
  }
}

// The same, for marks that are counted from the channel `origin`.
pub spec fn keep_off(marks: [Int], origin: Int, protected: Channels) -> Bool {
  every run in protected.runs {
    every target in run.first - origin..run.last + 1 - origin { spares(marks, target) }
  }
}

// The marks stay clear of each other, and of each protected channel. They're counted from the
// channel `origin`.
pub spec fn keep_margin(marks: [Int], origin: Int, protected: Channels, margin: Margin) -> Bool {
  opaque
  keep_own_margin(marks, origin, margin) and every run in protected.runs {
    every channel in run.first..run.last + 1 { stay_clear(marks, origin, margin, channel) }
  }
}

pub spec fn keep_own_margin(marks: [Int], origin: Int, margin: Margin) -> Bool {
  opaque
  every mark in marks { stay_clear(marks, origin, margin, origin + mark) }
}

// No other mark comes within the margin of the channel, and nor does any false signal.
pub spec fn stay_clear(marks: [Int], origin: Int, margin: Margin, channel: Int) -> Bool {
  opaque
  (every mark in marks {
    origin + mark == channel or not margin.covers(channel, origin + mark)
  })
    and every a in marks {
      every b in marks {
        every c in marks {
          c == a or c == b or not margin.covers(channel, origin + a + b - c)
        }
      }
    }
}

pub spec fn are_distinct(numbers: [Int]) -> Bool {
  every j in 0..numbers.size {
    every i in 0..j { numbers[i] != numbers[j] }
  }
}

pub spec fn rise(numbers: [Int]) -> Bool {
  every j in 0..numbers.size {
    every i in 0..j { numbers[i] < numbers[j] }
  }
}

pub spec fn is_part(part: [Int], whole: [Int]) -> Bool {
  every mark in part { whole.has(mark) }
}

pub spec fn lie_within(marks: [Int], first: Int, last: Int) -> Bool {
  every mark in marks { first <= mark <= last }
}

// For 1 to 28 marks. crowding.stet has its own copy, so that a slip there can't change what's
// assumed.
const published_lengths = [
  0, 1, 3, 6, 11, 17, 25, 34, 44, 55, 72, 85, 106, 127, 151, 177, 199, 216, 246, 283, 333, 356, 372,
  425, 480, 492, 553, 585,
]

// The one thing that the proofs take on trust: no ruler is shorter than the shortest that has been
// published. Only a search of every ruler can show that, and for 28 marks it took years.
pub spec fn records_stand() -> Bool {
  opaque
  every marks: Marks {
    if 1 <= marks.list.size <= 28 and is_ruler(marks.list) {
      any low in marks.list {
        any high in marks.list { high - low >= published_lengths[marks.list.size - 1] }
      }
    }
  }
}

// If the records stand, no ruler with this many marks is shorter. `span_is_enough` shows that.
pub spec fn least_span(count: Int) -> Int {
  require count >= 1

  if count <= 28 { published_lengths[count - 1] } else { max(585, count * (count - 1) / 2) }
}
