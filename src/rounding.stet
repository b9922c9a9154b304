// Moves a running order's slots to round times, as far as their windows and the break allow.
import zone { Zone }
import ./local_time
import ./lodge { Lodge }
import ./night { Session }
import ./request { BadRequest, RoundMinutes }
import ./timetable { Timetable, Turn }

// Returns whether the lodge's clocks show a round time at each sampled minute. Each is looked up,
// since the clocks may change by something other than a multiple of the step.
pub fn round_minutes(lodge: Lodge, session: Session, step: RoundMinutes) -> List<Bool> {
  clock = local_time.clock_of(lodge) catch _ { fail BadRequest.no_clock_to_round_by }
  if whole_minute(clock, session.start) is none { fail BadRequest.start_between_minutes }

  List.filled_by(session.minutes() + 1, minute => {
    whole_minute(clock, session.time_of(minute)) is some(shown) and shown % step == 0
  })
}

// Returns how many minutes past the hour the clocks show, or none if they're between two.
fn whole_minute(clock: Zone, time: Moment) -> Int? {
  shown = clock.to_local(time).time
  if shown.second == 0 and time == time.round_down(1s) { shown.minute } else { none }
}

// Moves each turn to the first round minute at which it's allowed and the later turns still fit. If
// there's none, it moves only as far as it has to. `is_round` has an entry for each sampled minute.
pub fn round(timetable: Timetable, turns: [Turn], is_round: [Bool]) -> List<Turn> {
  // The same rows come in the same order. None is earlier than it was, or at a time that it can't
  // be.
  claim is_delay_of(result, turns, timetable)

  // If they could all be at round minutes, they are, and each is at the first that it could be.
  claim every other: List<Turn> {
    if is_delay_of(other, turns, timetable)
        and end_in_time(other, timetable)
        and are_round(other, is_round) {
      are_round(result, is_round) and every i, turn in result { turn.start <= other[i].start }
    }
  }

  latest = latest_start_of_each(timetable, turns)
  var moved = List<Turn>(), now: Size = 0
  for i, turn in turns {
    invariant now == if i == 0 { 0 } else { moved[i - 1].start + timetable.slot_length }

    soonest = timetable.first_start(turn.row, max(turn.start, now)) else panic("room was left")
    start = first_round_start(timetable, turn.row, soonest, latest[i], is_round) else soonest
    moved.push(Turn { row: turn.row, start })
    now = start + timetable.slot_length
  }

  moved
}

// Returns the latest that each turn can start, with the later ones still after it in this order.
fn latest_start_of_each(timetable: Timetable, turns: [Turn]) -> List<Size> {
  claim result.size == turns.size
  claim every other: List<Turn> {
    if is_delay_of(other, turns, timetable) and end_in_time(other, timetable) {
      every i, turn in other { turn.start <= result[i] }
    }
  }

  var latest = List.filled(turns.size, Size(0)), deadline = timetable.minutes
  for i, turn in reverse turns {
    invariant every other: List<Turn> {
      if is_delay_of(other, turns, timetable) and end_in_time(other, timetable) {
        (every later in i..turns.size { other[later].start <= latest[later] })
          and every earlier in 0..i { other[earlier].start + timetable.slot_length <= deadline }
      }
    }

    deadline = timetable.last_start(turn.row, deadline) else panic("the turns fit as they are")
    latest[i] = deadline
  }

  latest
}

fn first_round_start(
  timetable: Timetable,
  row: Size,
  soonest: Size,
  latest: Size,
  is_round: [Bool],
) -> Size? {
  claim if result is some(start) {
    soonest <= start <= latest
      and start < is_round.size
      and is_round[start]
      and timetable.allows(row, start)
  }

  claim every start, is_on_time in is_round {
    if soonest <= start <= latest and is_on_time and timetable.allows(row, start) {
      result is some(first) and first <= start
    }
  }

  for start in soonest..latest + 1 {
    if is_round[start] and timetable.can_start[row][start] { return start }
  }

  none
}

// `moved` has the same rows in the same order, at allowed times that are no earlier, with no
// overlap.
pub spec fn is_delay_of(moved: [Turn], turns: [Turn], timetable: Timetable) -> Bool {
  moved.size == turns.size and every i, turn in moved {
    turn.row == turns[i].row
      and turn.start >= turns[i].start
      and timetable.allows(turn.row, turn.start)
      and every earlier in 0..i { moved[earlier].start + timetable.slot_length <= turn.start }
  }
}

pub spec fn are_round(turns: [Turn], is_round: [Bool]) -> Bool {
  every turn in turns { turn.start < is_round.size and is_round[turn.start] }
}

pub spec fn end_in_time(turns: [Turn], timetable: Timetable) -> Bool {
  every turn in turns { turn.start + timetable.slot_length <= timetable.minutes }
}
