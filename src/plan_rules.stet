// The terms in which claims give the rules of a running order. Only claims use this.
//
// It repeats some of the planner on purpose, and mustn't call it, or one slip would change both a
// rule and its check.
import ./catalog { SkyObject }
import ./night { Night }
import ./plan { Plan, Slot }
import ./rating { Assessment }
import ./request { Break }
import ./runs { Run }
import ./timetable { has_no_overlap }

// Each object has its assessment from the list, unless it's a must-see that's a showpiece. That may
// be lowered to worthwhile, and always is before it's left out.
pub spec fn are_listed_or_lowered(
  used: [Assessment],
  listed: [Assessment],
  night: Night,
  objects: [SkyObject],
  must_see: [Size],
  shown: [Size],
) -> Bool {
  used.size == listed.size == objects.size and every row, assessment in used {
    can_lower = must_see.has(row) and listed[row].rating == :showpiece
    (identical(assessment, listed[row]) and (shown.has(row) or not can_lower))
      or (can_lower and is_lowered(assessment, night, objects[row]))
  }
}

spec fn is_lowered(assessment: Assessment, night: Night, showpiece: SkyObject) -> Bool {
  assessment.rating == :worthwhile
    and rating.as_worthwhile(night, showpiece) returns _
    and identical(assessment, rating.as_worthwhile(night, showpiece))
}

// Each slot, and each must-see that was left out, has the assessment that's given for its row.
pub spec fn goes_by(made: Plan, used: [Assessment]) -> Bool {
  (every slot in made.slots {
    slot.row < used.size and identical(slot.assessment, used[slot.row])
  })
    and every missed in made.left_out {
      missed.row < used.size and identical(missed.assessment, used[missed.row])
    }
}

// Returns the row's assessment as the plan gives it, or else as the list does.
pub spec fn assessment_in(made: Plan, row: Int, listed: Assessment) -> Assessment {
  if made.slots.find_where(slot => slot.row == row) is some(i) { return made.slots[i].assessment }
  if made.left_out.find_where(missed => missed.row == row) is some(i) {
    return made.left_out[i].assessment
  }

  listed
}

pub spec fn has_slot(slots: [Slot], row: Int) -> Bool {
  any slot in slots { slot.row == row }
}

pub spec fn are_one_at_a_time(slots: [Slot]) -> Bool {
  every later, slot in slots {
    every earlier in 0..later {
      slots[earlier].time.last <= slot.time.first and slots[earlier].row != slot.row
    }
  }
}

// A slot that starts at this minute lies wholly within one window, and at most touches the break.
pub spec fn is_slot(night: Night, windows: [Run], break_time: Break?, start: Int) -> Bool {
  end = start + night.minutes_needed()
  (any window in windows { window.first <= start and end <= window.last })
    and if break_time is some(pause) {
      night.session.time_of(end) <= pause.start or night.session.time_of(start) >= pause.end
    }
}

// Each object that's placed has a slot of its own, within the session.
pub spec fn keeps_the_rules(
  starts: [Size?],
  night: Night,
  list: [Assessment],
  break_time: Break?,
) -> Bool {
  has_no_overlap(starts, night.minutes_needed()) and every row, start in starts {
    if start is some(minute) {
      row < list.size
        and is_slot(night, list[row].windows, break_time, minute)
        and minute + night.minutes_needed() <= night.session.minutes()
    }
  }
}
