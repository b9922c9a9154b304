// Chooses what to show in a session, and puts it in a running order.
import ./catalog { SkyObject }
import ./night { Night }
import ./rating { Assessment }
import ./request { Break, NamedRows, PlanRequest, PlanSize }
import ./runs { Run }
import ./timetable { Timetable }

// One object's time at the telescope.
pub data Slot {
  row: Size,  // The object's position in the catalog, from 0.
  time: Run,  // In minutes from the session's start.
  assessment: Assessment,
}

// A must-see that has no slot. Either it's a skip, or there was no room in its windows.
pub data LeftOut { row: Size, assessment: Assessment }

pub data Plan {
  slots: List<Slot>,  // In time order.
  break_time: Break?,
  left_out: List<LeftOut>,  // In the order given.
}

pub fn make(night: Night, objects: [SkyObject], wanted: PlanRequest) -> Plan {
  named = wanted.rows_in(objects)
  if wanted.break_time is some(pause) { pause.check_against(night.session) }

  assessments = objects.map(object => rating.assess(night, object))
  timetable = Timetable {
    minutes: night.session.minutes(),
    slot_length: night.minutes_needed(),
    can_start: assessments.map(
      assessment => possible_starts(night, assessment.windows, wanted.break_time)
    ),
  }

  chosen = choose(timetable, objects, assessments, named, wanted.max_objects)

  // If several could start at once, a sinking object goes before a rising one.
  by_peak = chosen.map(row => (highest_minute(night, objects[row]), row)).sorted()
  slots = timetable.arrange(by_peak.map(((_, row)) => row)).map(turn => Slot {
    row: turn.row,
    time: Run { first: turn.start, last: turn.start + timetable.slot_length },
    assessment: assessments[turn.row],
  })

  left_out = named.must_see
    .filter(row => not chosen.has(row))
    .map(row => LeftOut { row, assessment: assessments[row] })
  Plan { slots, break_time: wanted.break_time, left_out }
}

// Returns whether a slot that starts at each minute would lie within one window, clear of the
// break.
fn possible_starts(night: Night, windows: [Run], break_time: Break?) -> List<Bool> {
  (session, length) = (night.session, night.minutes_needed())
  var can_start = List.filled(session.minutes() + 1, false)
  for window in windows {
    for start in window.first..window.last - length + 1 {
      can_start[start] =
        is_clear_of(break_time, session.time_of(start), session.time_of(start + length))
    }
  }

  can_start
}

fn is_clear_of(break_time: Break?, start: Moment, end: Moment) -> Bool {
  pause = break_time else return true
  end <= pause.start or pause.end <= start
}

// Returns rows that fit together. No times are fixed, so an earlier choice makes way for a later
// one.
fn choose(
  timetable: Timetable,
  objects: [SkyObject],
  assessments: [Assessment],
  named: NamedRows,
  max_objects: PlanSize,
) -> List<Size> {
  var chosen = List<Size>()
  for row in named.must_see {
    if timetable.fits_in(timetable.room_beside(chosen), row) { chosen.push(row) }
  }

  allowed = List.filled_by(objects.size, row => Size(row)).filter(row => not named.omitted.has(row))
  while chosen.size < max_objects {
    room = timetable.room_beside(chosen)
    candidates = allowed.filter(row => not chosen.has(row) and timetable.fits_in(room, row))
    best = candidates.min_by(row => rank(objects, assessments, chosen, row)) else break
    chosen.push(best)
  }

  chosen
}

// The lowest is preferred: the kind that's been chosen least, then a showpiece, then the first row.
fn rank(
  objects: [SkyObject],
  assessments: [Assessment],
  chosen: [Size],
  row: Size,
) -> (Int, Bool, Size) {
  of_its_kind = chosen.count(other => objects[other].kind == objects[row].kind)
  (of_its_kind, assessments[row].rating != :showpiece, row)
}

fn highest_minute(night: Night, object: SkyObject) -> Int {
  night.track(object).find_max_by(sample => sample.direction.altitude)
    else panic("the session's start is always sampled")
}
