// Chooses what to show in a session, and puts it in a running order.
import ./candidates { Candidates }
import ./catalog { SkyObject }
import ./choosing
import ./night { Night }
import ./rating { Assessment }
import ./request { Break, PlanRequest }
import ./rounding
import ./runs { Run }
import ./timetable { Arrangement, Turn, has_no_overlap, places, places_all }
import ./timing

part lemmas/plan

// One object's time at the telescope.
pub data Slot {
  row: Size,               // The object's position in the catalog, from 0.
  time: Run,               // In minutes from the session's start.
  assessment: Assessment,  // A must-see may have been lowered from showpiece to worthwhile.
}

// A must-see that has no slot. Either it's a skip, or there was no room even as worthwhile.
pub data LeftOut { row: Size, assessment: Assessment }

pub data Plan {
  slots: List<Slot>,  // In time order.
  break_time: Break?,
  left_out: List<LeftOut>,  // In the order given.
}

pub fn make(night: Night, objects: [SkyObject], wanted: PlanRequest) -> Plan {
  spec listed = objects.map(object => rating.assess(night, object))

  // An object has its assessment from the list, unless it's a must-see that was lowered.
  claim if succeeds and wanted.rows_in(objects) returns asked {
    shown = result.slots.map(slot => slot.row)
    used = result.assessments(listed)
    result.goes_by(used)
      and are_listed_or_lowered(used, listed, night, objects, asked.must_see, shown)
  }

  // A slot lies within one of its object's own windows, and is clear of the break.
  claim if succeeds {
    every slot in result.slots {
      is_slot(night, slot.assessment.windows, wanted.break_time, slot.time.first)
        and slot.time.last == slot.time.first + night.minutes_needed()
    }
  }

  // There's time to set up, and then for every guest's turn.
  claim if succeeds {
    every slot in result.slots { rating.has_time_for_the_group(slot.time, night) }
  }

  // The telescope is never needed for two objects at once, and no object comes twice.
  claim if succeeds { are_one_at_a_time(result.slots) }
  claim if succeeds {
    every later, slot in result.slots {
      every earlier in result.slots[..later] { objects[earlier.row].name != objects[slot.row].name }
    }
  }

  // Guests are never promised a skip, or an object that the guide omitted.
  claim if succeeds {
    every slot in result.slots {
      slot.assessment.rating != :skip and not wanted.omit.has(objects[slot.row].name)
    }
  }

  claim if succeeds { result.slots.size <= wanted.max_objects }

  // Unless the plan is full, no arrangement of its objects has room for one that isn't omitted.
  claim if succeeds and result.slots.size < wanted.max_objects {
    every starts: Arrangement {
      if keeps_the_rules(starts, night, result.assessments(listed), wanted.break_time)
          and every slot in result.slots { places(starts, slot.row) } {
        every row, object in objects {
          if places(starts, row) { has_slot(result.slots, row) or wanted.omit.has(object.name) }
        }
      }
    }
  }

  // A must-see has a slot if any arrangement has it and the earlier must-sees that have one.
  claim if succeeds and wanted.rows_in(objects) returns asked {
    every starts: Arrangement {
      if keeps_the_rules(starts, night, result.assessments(listed), wanted.break_time) {
        every given, row in asked.must_see {
          if places(starts, row) and not has_slot(result.slots, row) {
            any earlier in asked.must_see[..given] {
              has_slot(result.slots, earlier) and not places(starts, earlier)
            }
          }
        }
      }
    }
  }

  // The guide is told of just the must-sees that have no slot.
  claim if succeeds and wanted.rows_in(objects) returns asked {
    every row: Size {
      (any missed in result.left_out { missed.row == row })
        == (asked.must_see.has(row) and not has_slot(result.slots, row))
    }
  }

  named = wanted.rows_in(objects)
  if wanted.break_time is some(pause) { pause.check_against(night.session) }
  is_round = wanted.round_to.map(step => rounding.round_minutes(night.lodge, night.session, step))

  var pool = Candidates(night, objects, wanted.break_time)
  kept = choosing.keep_must_sees(edit pool, named.must_see)
  chosen = choosing.add_others(pool, named, wanted.max_objects, kept)
  slots = timing.slots_for(pool, timing.sinking_first(night, objects, chosen), is_round)
  prove every row in named.omitted { wanted.omit.has(objects[row].name) }
  prove every starts: Arrangement {
    if every slot in slots { places(starts, slot.row) } { places_all(starts, chosen) }
  }

  left_out = named.must_see
    .filter(row => not chosen.has(row))
    .map(row => LeftOut { row, assessment: pool.assessments[row] })
  made = Plan { slots, break_time: wanted.break_time, left_out }
  proof plan_gives_back(made, listed, pool.assessments)
  made
}

// Rounding never changes which objects are shown, or their order, and makes no slot earlier.
pub proof fn rounding_only_delays(night: Night, objects: [SkyObject], wanted: PlanRequest) {
  spec unrounded = PlanRequest { ..wanted, round_to: none }

  claim if make(night, objects, wanted) returns rounded
      and make(night, objects, unrounded) returns plain {
    rounded.slots.size == plain.slots.size and every i, slot in rounded.slots {
      slot.row == plain.slots[i].row and slot.time.first >= plain.slots[i].time.first
    }
  }

  names_the_same_rows(objects, wanted)
}

// If the slots could all be delayed to round times, they are, each to the first that it could have.
pub proof fn rounds_all_if_it_can(
  night: Night,
  objects: [SkyObject],
  wanted: PlanRequest,
  other: List<Turn>,
) {
  spec unrounded = PlanRequest { ..wanted, round_to: none }

  claim if wanted.round_to is some(step)
      and rounding.round_minutes(night.lodge, night.session, step) returns is_round
      and make(night, objects, wanted) returns rounded
      and make(night, objects, unrounded) returns plain
      and could_delay_to(other, night, plain)
      and rounding.are_round(other, is_round) {
    every i, slot in rounded.slots {
      is_round[slot.time.first] and slot.time.first <= other[i].start
    }
  }

  names_the_same_rows(objects, wanted)
}

proof fn names_the_same_rows(objects: [SkyObject], wanted: PlanRequest) {
  spec unrounded = PlanRequest { ..wanted, round_to: none }

  claim if wanted.rows_in(objects) returns a and unrounded.rows_in(objects) returns b {
    a.must_see == b.must_see and a.omitted == b.omitted and identical(a, b)
  }
}

// The plan's slots could start at these times, which are no earlier, and still keep the rules.
spec fn could_delay_to(turns: [Turn], night: Night, made: Plan) -> Bool {
  turns.size == made.slots.size and every i, turn in turns {
    turn.row == made.slots[i].row
      and turn.start >= made.slots[i].time.first
      and is_slot(night, made.slots[i].assessment.windows, made.break_time, turn.start)
      and turn.start + night.minutes_needed() <= night.session.minutes()
      and every earlier in 0..i { turns[earlier].start + night.minutes_needed() <= turn.start }
  }
}

// Each object has its assessment from the list, unless it's a must-see that's a showpiece. That may
// be lowered to worthwhile, and always is before it's left out.
pub spec fn are_listed_or_lowered(
  used: [Assessment],
  listed: [Assessment],
  night: Night,
  objects: [SkyObject],
  must_see: [Size],
  shown: [Size],
) -> Bool {
  used.size == listed.size == objects.size and every row, assessment in used {
    can_lower = must_see.has(row) and listed[row].rating == :showpiece
    (identical(assessment, listed[row]) and (shown.has(row) or not can_lower))
      or (can_lower and is_lowered(assessment, night, objects[row]))
  }
}

spec fn is_lowered(assessment: Assessment, night: Night, showpiece: SkyObject) -> Bool {
  assessment.rating == :worthwhile
    and rating.as_worthwhile(night, showpiece) returns _
    and identical(assessment, rating.as_worthwhile(night, showpiece))
}

// Each slot, and each must-see that was left out, has the assessment that's given for its row.
pub spec fn Plan.goes_by(self, used: [Assessment]) -> Bool {
  (every slot in @slots {
    slot.row < used.size and identical(slot.assessment, used[slot.row])
  })
    and every missed in @left_out {
      missed.row < used.size and identical(missed.assessment, used[missed.row])
    }
}

// Returns each object's assessment as the plan gives it, or else as the list does.
pub spec fn Plan.assessments(self, listed: [Assessment]) -> [Assessment] {
  range_list(0, listed.size).map(row => @assessment_of(row, listed[row]))
}

spec fn Plan.assessment_of(self, row: Int, listed: Assessment) -> Assessment {
  if @slots.find_where(slot => slot.row == row) is some(i) { return @slots[i].assessment }
  if @left_out.find_where(missed => missed.row == row) is some(i) { return @left_out[i].assessment }
  listed
}

pub spec fn has_slot(slots: [Slot], row: Int) -> Bool {
  any slot in slots { slot.row == row }
}

pub spec fn are_one_at_a_time(slots: [Slot]) -> Bool {
  every later, slot in slots {
    every earlier in 0..later {
      slots[earlier].time.last <= slot.time.first and slots[earlier].row != slot.row
    }
  }
}

// A slot that starts at this minute lies wholly within one window, and at most touches the break.
pub spec fn is_slot(night: Night, windows: [Run], break_time: Break?, start: Int) -> Bool {
  end = start + night.minutes_needed()
  (any window in windows { window.first <= start and end <= window.last })
    and if break_time is some(pause) {
      night.session.time_of(end) <= pause.start or night.session.time_of(start) >= pause.end
    }
}

// Each object that's placed has a slot of its own, within the session.
pub spec fn keeps_the_rules(
  starts: [Size?],
  night: Night,
  list: [Assessment],
  break_time: Break?,
) -> Bool {
  has_no_overlap(starts, night.minutes_needed()) and every row, start in starts {
    if start is some(minute) {
      row < list.size
        and is_slot(night, list[row].windows, break_time, minute)
        and minute + night.minutes_needed() <= night.session.minutes()
    }
  }
}
