// Chooses what to show in a session, and puts it in a running order.
import ./catalog { SkyObject }
import ./night { Night }
import ./rating { Assessment }
import ./runs { Run }
import ./timetable { Timetable }

pub type PlanSize = Int where 1 <= it <= 12, "must be 1 to 12"

// One object's time at the telescope.
pub data Slot {
  row: Size,  // The object's position in the catalog, from 0.
  time: Run,  // In minutes from the session's start.
  assessment: Assessment,
}

pub data Plan {
  slots: List<Slot>,  // In time order.
}

pub fn make(night: Night, objects: [SkyObject], max_objects: PlanSize) -> Plan {
  assessments = objects.map(object => rating.assess(night, object))
  timetable = Timetable {
    minutes: night.session.minutes(),
    slot_length: night.minutes_needed(),
    can_start: assessments.map(assessment => possible_starts(night, assessment.windows)),
  }

  var chosen = List<Size>()
  while chosen.size < max_objects {
    chosen.push(next_choice(timetable, objects, assessments, chosen) else break)
  }

  // If several could start at once, a sinking object goes before a rising one.
  by_peak = chosen.map(row => (highest_minute(night, objects[row]), row)).sorted()
  slots = timetable.arrange(by_peak.map(((_, row)) => row)).map(turn => Slot {
    row: turn.row,
    time: Run { first: turn.start, last: turn.start + timetable.slot_length },
    assessment: assessments[turn.row],
  })

  Plan { slots }
}

// Returns whether a slot that starts at each minute would lie within one window.
fn possible_starts(night: Night, windows: [Run]) -> List<Bool> {
  length = night.minutes_needed()
  var can_start = List.filled(night.session.minutes() + 1, false)
  for window in windows {
    for start in window.first..window.last - length + 1 { can_start[start] = true }
  }

  can_start
}

// Of the rows that fit with those chosen, prefers the kind that's been chosen least, then a
// showpiece, and then the first.
fn next_choice(
  timetable: Timetable,
  objects: [SkyObject],
  assessments: [Assessment],
  chosen: [Size],
) -> Size? {
  room = timetable.room_beside(chosen)
  candidates = List
    .filled_by(objects.size, row => row)
    .filter(row => not chosen.has(row) and timetable.fits_in(room, row))
  candidates.min_by(
    row => (
      chosen.count(other => objects[other].kind == objects[row].kind),
      assessments[row].rating != :showpiece,
    )
  )
}

fn highest_minute(night: Night, object: SkyObject) -> Int {
  night.track(object).find_max_by(sample => sample.direction.altitude)
    else panic("the session's start is always sampled")
}
