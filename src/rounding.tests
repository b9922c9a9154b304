import ./fixtures { equator_lodge, moment }

// Returns the round times in a session of 40 minutes, counted from its start.
fn round_times(time_zone: Str, start: Moment, step: RoundMinutes) -> List<Int> {
  session = Session { start, end: start + 40m, guests: 1 }
  is_round = round_minutes(Lodge { ..equator_lodge, time_zone }, session, step)
  List.filled_by(is_round.size, minute => minute).filter(minute => is_round[minute])
}

test "round times go by the lodge's clocks, and not by UTC or the session's start" {
  start = moment("2027-01-09T01:37:00Z")
  expect round_times("America/Phoenix", start, 15) == [8, 23, 38]
  expect round_times("America/Phoenix", start, 10) == [3, 13, 23, 33]
  expect round_times("Asia/Kathmandu", start, 10) == [8, 18, 28, 38]
}

// Denver's clocks go back an hour, Nepal's went on 15 minutes, and Liberia's 44 and a half.
test "round times follow the clocks when they change" {
  expect round_times("America/Denver", moment("2027-11-07T01:40:00-06:00"), 15) == [5, 20, 35]
  expect round_times("Asia/Kathmandu", moment("1985-12-31T23:40:00+05:30"), 10) == [0, 10, 25, 35]
  expect round_times("Africa/Monrovia", moment("1972-01-07T00:24:30Z"), 5) == [0, 5, 10, 15]
}

test "round times need a known time zone, and a start on a whole minute" {
  expect round_times("Desert", fixtures.start, 5) fails BadRequest.no_clock_to_round_by
  expect round_times(
    "UTC",
    fixtures.start + each(1us, 1ms, 1s, 40s),
    5,
  ) fails BadRequest.start_between_minutes
}

// Rounds to tens, in an hour with slots of 12 minutes. Each turn lists the minutes at which it may
// start, beginning with the one that it has.
fn rounded(starts: [List<Size>]) -> List<Size> {
  hour = Timetable {
    minutes: 60,
    slot_length: 12,
    can_start: starts.map(allowed => List.filled_by(61, minute => allowed.has(minute))),
  }

  turns = List.filled_by(starts.size, row => Turn { row, start: starts[row][0] })
  round(hour, turns, List.filled_by(61, minute => minute % 10 == 0)).map(turn => turn.start)
}

test "a turn moves on to the next round minute, and never back" {
  expect rounded([[11, 10, 20, 30]]) == [20]
  expect rounded([[11, 10]]) == [11]
  expect rounded([]) == []
}

test "a turn at a round minute stays, unless the one before runs into it" {
  expect rounded([[0, 10], [20, 30]]) == [0, 20]
  expect rounded([[1, 10], [20, 22, 30]]) == [10, 30]
}

test "a turn passes over round minutes at which it can't start" {
  expect rounded([[1, 30, 40]]) == [30]
}

test "a turn with no round minute moves only as far as it's pushed" {
  expect rounded([[1, 10], [13, 21, 23, 24], [25, 35, 40]]) == [10, 23, 40]
}

test "a turn isn't rounded if that would cost a later one its slot" {
  expect rounded([[1, 10], [13, 22], [25, 34]]) == [10, 22, 34]
  expect rounded([[1, 10], [13, 22], [25, 33]]) == [1, 13, 25]
}
