// The proofs assume that no Golomb ruler is shorter than the published ones. This tries them all,
// for up to 12 marks or as many as the argument says. 14 is the most that it can do.
import /src/crowding

fn main() -> u8 {
  max_marks = Env.args().first()?.to_int() else 12
  var lengths: List<Int> = [0]
  for marks in 2..=max_marks {
    length = crowding.least_span(marks)
    if can_extend(lengths, marks - 1, length - 1, 1, 0) {
      Log.line("{marks} marks fit in less than {length}")
      return 1
    }

    lengths.push(length)
  }

  0
}

// Whether `waiting` more marks fit in the `room` after the latest. `behind` has a bit for how far
// back each mark is, and `used` one for each distance so far. `lengths` are those already checked.
fn can_extend(lengths: [Int], waiting: Int, room: Int, behind: i128, used: i128) -> Bool {
  if waiting == 0 { return true }
  for step in 1..=room - lengths[waiting - 1] {
    new = behind <<% step
    if new & used == 0 and can_extend(lengths, waiting - 1, room - step, new | 1, used | new) {
      return true
    }
  }

  false
}
