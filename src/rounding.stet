// Moves a running order's slots to round times, as far as their windows and the break allow.
import ./timetable { Timetable, Turn }

// Moves each turn to the first round minute at which it's allowed and the later turns still fit. If
// there's none, it moves only as far as it has to. `is_round` has an entry for each sampled minute.
pub fn round(timetable: Timetable, turns: [Turn], is_round: [Bool]) -> List<Turn> {
  latest = latest_starts(timetable, turns)
  var moved = List<Turn>(), now: Size = 0
  for i, turn in turns {
    soonest = timetable.first_start(turn.row, max(turn.start, now)) else panic("room was left")
    start = first_round_start(timetable, turn.row, soonest, latest[i], is_round) else soonest
    moved.push(Turn { row: turn.row, start })
    now = start + timetable.slot_length
  }

  moved
}

// Returns the latest that each turn can start, with the later ones still after it in this order.
fn latest_starts(timetable: Timetable, turns: [Turn]) -> List<Size> {
  var latest = List.filled(turns.size, Size(0)), deadline = timetable.minutes
  for i, turn in reverse turns {
    deadline = timetable.last_start(turn.row, deadline) else panic("the turns fit as they are")
    latest[i] = deadline
  }

  latest
}

fn first_round_start(
  timetable: Timetable,
  row: Size,
  soonest: Size,
  latest: Size,
  is_round: [Bool],
) -> Size? {
  for start in soonest..latest + 1 {
    if is_round[start] and timetable.can_start[row][start] { return start }
  }

  none
}
