// Rounds to tens, in an hour with slots of 12 minutes. Each turn lists the minutes at which it may
// start, beginning with the one that it has.
fn rounded(starts: [List<Size>]) -> List<Size> {
  hour = Timetable {
    minutes: 60,
    slot_length: 12,
    can_start: starts.map(allowed => List.filled_by(61, minute => allowed.has(minute))),
  }

  turns = List.filled_by(starts.size, row => Turn { row, start: starts[row][0] })
  round(hour, turns, List.filled_by(61, minute => minute % 10 == 0)).map(turn => turn.start)
}

test "a turn moves on to the next round minute, and never back" {
  expect rounded([[11, 10, 20, 30]]) == [20]
  expect rounded([[11, 10]]) == [11]
  expect rounded([]) == []
}

test "a turn at a round minute stays, unless the one before runs into it" {
  expect rounded([[0, 10], [20, 30]]) == [0, 20]
  expect rounded([[1, 10], [20, 22, 30]]) == [10, 30]
}

test "a turn passes over round minutes at which it can't start" {
  expect rounded([[1, 30, 40]]) == [30]
}

test "a turn with no round minute moves only as far as it's pushed" {
  expect rounded([[1, 10], [13, 21, 23, 24], [25, 35, 40]]) == [10, 23, 40]
}

test "a turn isn't rounded if that would cost a later one its slot" {
  expect rounded([[1, 10], [13, 22], [25, 34]]) == [10, 22, 34]
  expect rounded([[1, 10], [13, 22], [25, 33]]) == [1, 13, 25]
}
