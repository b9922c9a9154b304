import random

// An hour with slots of ten minutes. Each row lists the minutes at which it may start.
fn hour(starts: [List<Int>]) -> Timetable {
  Timetable {
    minutes: 60,
    slot_length: 10,
    can_start: starts.map(allowed => List.filled_by(61, minute => allowed.has(minute))),
  }
}

fn Timetable.order(self, rows: [Size]) -> Text {
  @arrange(rows).map(turn => "{turn.row} at {turn.start}").join(", ")
}

test "a slot starts as another ends, and a tie goes to the row that's given first" {
  timetable = hour([[0, 9, 10, 11], [0, 9, 10, 11]])
  expect timetable.order([0, 1]) == "0 at 0, 1 at 10"
  expect timetable.order([1, 0]) == "1 at 0, 0 at 10"
  expect timetable.order([]) == ""
}

test "the telescope waits if an early start would cost another row its only slot" {
  expect hour([[0, 50], [9]]).order([0, 1]) == "1 at 9, 0 at 50"
  expect hour([[0, 50], [10]]).order([0, 1]) == "0 at 0, 1 at 10"
}

test "the row that closes last may have to go first" {
  expect hour([[0, 10], [0, 45], [40]]).order([0, 1, 2]) == "1 at 0, 0 at 10, 2 at 40"
}

test "there's room for a row if the others can make way for it" {
  timetable = hour([[0, 20], [10], [0], [1, 19]])
  room = timetable.room_beside([0, 1])
  expect timetable.fits_in(room, 2) and not timetable.fits_in(room, 3)
}

// Tries every start for every row.
fn Timetable.can_place(self, rows: [Size], taken: [Int]) -> Bool {
  row = rows.first() else return true
  for start, can in @can_start[row] {
    is_free = can and taken.all(other => (other - start).abs() >= 10)
    if is_free and @can_place(rows[1..], taken + [start]) { return true }
  }

  false
}

test "there's room at just the minutes where trying every start finds some" {
  for seed in 0..300 {
    var rng = random.new(seed)
    rows: List<Size> = List.filled_by(rng.below(6), row => row)
    timetable = hour(rows.map(_ => List.filled_by(1 + rng.below(5), _ => rng.below(51))))
    expect timetable.room_beside(rows)
      == List.filled_by(61, minute => minute <= 50 and timetable.can_place(rows, [minute]))
  }
}
