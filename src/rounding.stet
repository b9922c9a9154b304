// Moves a running order's slots to round times, as far as their windows and the break allow.
import zone { Zone }
import ./local_time
import ./lodge { Lodge }
import ./night { Session }
import ./request { BadRequest, RoundMinutes }
import ./timetable { Timetable, Turn }

// Returns whether the lodge's clocks show a round time at each sampled minute. Each is looked up,
// since the clocks may change by something other than a multiple of the step.
pub fn round_minutes(lodge: Lodge, session: Session, step: RoundMinutes) -> List<Bool> {
  clock = local_time.clock_of(lodge) catch _ { fail BadRequest.no_clock_to_round_by }
  if whole_minute(clock, session.start) is none { fail BadRequest.start_between_minutes }

  List.filled_by(session.minutes() + 1, minute => {
    whole_minute(clock, session.time_of(minute)) is some(shown) and shown % step == 0
  })
}

// Returns how many minutes past the hour the clocks show, or none if they're between two.
fn whole_minute(clock: Zone, time: Moment) -> Int? {
  shown = clock.to_local(time).time
  if shown.second == 0 and time == time.round_down(1s) { shown.minute } else { none }
}

// Moves each turn to the first round minute at which it's allowed and the later turns still fit. If
// there's none, it moves only as far as it has to. `is_round` has an entry for each sampled minute.
pub fn round(timetable: Timetable, turns: [Turn], is_round: [Bool]) -> List<Turn> {
  latest = latest_starts(timetable, turns)
  var moved = List<Turn>(), now: Size = 0
  for i, turn in turns {
    soonest = timetable.first_start(turn.row, max(turn.start, now)) else panic("room was left")
    start = first_round_start(timetable, turn.row, soonest, latest[i], is_round) else soonest
    moved.push(Turn { row: turn.row, start })
    now = start + timetable.slot_length
  }

  moved
}

// Returns the latest that each turn can start, with the later ones still after it in this order.
fn latest_starts(timetable: Timetable, turns: [Turn]) -> List<Size> {
  var latest = List.filled(turns.size, Size(0)), deadline = timetable.minutes
  for i, turn in reverse turns {
    deadline = timetable.last_start(turn.row, deadline) else panic("the turns fit as they are")
    latest[i] = deadline
  }

  latest
}

fn first_round_start(
  timetable: Timetable,
  row: Size,
  soonest: Size,
  latest: Size,
  is_round: [Bool],
) -> Size? {
  for start in soonest..latest + 1 {
    if is_round[start] and timetable.can_start[row][start] { return start }
  }

  none
}
