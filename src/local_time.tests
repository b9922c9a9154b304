import ./fixtures { equator_lodge, moment }

fn in_denver(date: Str, from: Str, to: Str) -> Session {
  session(
    clock_of(Lodge { ..equator_lodge, time_zone: "America/Denver" }),
    Date.parse(date) else panic("a test's date is valid"),
    TimeOfDay.parse(from) else panic("a test's time is valid"),
    TimeOfDay.parse(to) else panic("a test's time is valid"),
    1,
  )
}

test "a session may run past midnight" {
  late = in_denver("2026-12-31", "22:30", "00:15")
  expect late.start == moment("2027-01-01T05:30:00Z") and late.minutes() == 105
}

test "a session that ends when it starts isn't a whole day" {
  expect in_denver("2027-01-08", "20:00", "20:00").minutes() == 0
}

test "a session keeps its real length when the clocks change" {
  expect in_denver("2027-03-13", "23:00", "04:00").minutes() == 240
  expect in_denver("2027-11-06", "23:00", "04:00").minutes() == 360
}

test "a time that comes twice means the first" {
  expect in_denver("2027-11-06", "23:00", "01:30").minutes() == 150
}

test "a time that can't be used is refused" {
  expect in_denver("2027-03-13", "23:00", "02:30") fails BadTime.skipped(_)
  expect in_denver("9999-12-31", "23:00", "01:00") fails BadTime.past_calendar
  expect clock_of(Lodge { ..equator_lodge, time_zone: "Desert" }) fails BadTime.unknown_zone(_)
}

// Returns how long after 23:00 a break starts and ends.
fn late_break(date: Str, from: Str, to: Str) -> (Duration, Duration) {
  late = in_denver(date, "23:00", "04:00")
  pause = break_in(
    clock_of(Lodge { ..equator_lodge, time_zone: "America/Denver" }),
    late,
    TimeOfDay.parse(from) else panic("a test's time is valid"),
    TimeOfDay.parse(to) else panic("a test's time is valid"),
  )
  (pause.start - late.start, pause.end - late.start)
}

test "a break may be before, across or after midnight" {
  expect late_break("2026-12-31", "23:00", "23:10") == (0m, 10m)
  expect late_break("2026-12-31", "23:50", "00:10") == (50m, 70m)
  expect late_break("2026-12-31", "00:00", "04:00") == (60m, 300m)
}

test "a break follows the session's rules when the clocks change" {
  expect late_break("2027-11-06", "01:30", "02:00") == (150m, 240m)
  expect late_break("2027-03-13", "01:50", "03:10") == (170m, 190m)
  expect late_break("2027-03-13", "01:50", "02:10") fails BadTime.skipped(_)
  expect late_break("2027-03-13", "02:50", "03:10") fails BadTime.skipped(_)
}
