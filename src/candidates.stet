// What a running order is chosen from: each object's assessment, and the minutes at which that lets
// its slot start.
import ./catalog { SkyObject }
import ./night { Night }
import ./plan_rules { is_slot }
import ./rating { Assessment }
import ./request { Break }
import ./runs { Run }
import ./timetable { Timetable }

// An object is known by its row, which is its position in the catalog.
pub type Candidates {
  pub readonly night: read Night,
  pub readonly objects: [SkyObject],
  pub readonly break_time: Break?,
  pub readonly assessments: List<Assessment>,
  pub readonly timetable: Timetable,
}
  claim @assessments.size == @objects.size
  claim is_timetable_for(@timetable, @night, @assessments, @break_time)

// Each object starts with its assessment from the list.
pub fn Candidates.new(night: Night, objects: [SkyObject], break_time: Break?) -> Candidates {
  assessments = objects.map(object => rating.assess(night, object))
  timetable = Timetable {
    minutes: night.session.minutes(),
    slot_length: night.minutes_needed(),
    can_start: assessments.map(
      assessment => possible_starts(night, assessment.windows, break_time)
    ),
  }

  Candidates { night, objects, break_time, assessments, timetable }
}

// Lowers a showpiece to worthwhile, which may give it more minutes to start at.
pub fn Candidates.lower(edit self, row: Size) {
  lowered = rating.as_worthwhile(@night, @objects[row])
  @timetable.can_start[row] = possible_starts(@night, lowered.windows, @break_time)
  @assessments[row] = lowered
}

// Returns whether a slot that starts at each minute would lie within one window, clear of the
// break.
fn possible_starts(night: Night, windows: [Run], break_time: Break?) -> List<Bool> {
  claim result.size == night.session.minutes() + 1
  claim every start, can in result { can == is_slot(night, windows, break_time, start) }

  (session, length) = (night.session, night.minutes_needed())
  var can_start = List.filled(session.minutes() + 1, false)
  for window in windows {
    for start in window.first..window.last - length + 1 {
      can_start[start] =
        is_clear_of(break_time, session.time_of(start), session.time_of(start + length))
    }
  }

  can_start
}

fn is_clear_of(break_time: Break?, start: Moment, end: Moment) -> Bool {
  pause = break_time else return true
  end <= pause.start or pause.end <= start
}

spec fn is_timetable_for(
  timetable: Timetable,
  night: Night,
  assessments: [Assessment],
  break_time: Break?,
) -> Bool {
  timetable.minutes == night.session.minutes()
    and timetable.slot_length == night.minutes_needed()
    and timetable.can_start.size == assessments.size
    and every row, assessment in assessments {
      every start: Size {
        timetable.allows(row, start)
          == (start <= timetable.minutes and is_slot(night, assessment.windows, break_time, start))
      }
    }
}
