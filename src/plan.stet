// Makes a running order. The claims on `make` are its rules, in terms that plan_rules.stet defines,
// and rounded_plan.stet has two more about rounding.
import ./candidates { Candidates }
import ./catalog { SkyObject }
import ./choosing
import ./night { Night }
import ./plan_rules {
  are_listed_or_lowered, are_one_at_a_time, assessment_in, goes_by, has_slot, is_slot,
  keeps_the_rules,
}
import ./rating { Assessment }
import ./request { Break, PlanRequest }
import ./rounding
import ./runs { Run }
import ./timetable { Arrangement, places, places_all }
import ./timing

part lemmas/plan

// One object's time at the telescope.
pub data Slot {
  row: Size,               // The object's position in the catalog, from 0.
  time: Run,               // In minutes from the session's start.
  assessment: Assessment,  // A must-see may have been lowered from showpiece to worthwhile.
}

// A must-see that has no slot. Either it's a skip, or there was no room even as worthwhile.
pub data LeftOut { row: Size, assessment: Assessment }

pub data Plan {
  slots: List<Slot>,  // In time order.
  break_time: Break?,
  left_out: List<LeftOut>,  // In the order given.
}

// Returns each object's assessment as the plan gives it, or else as the list does.
pub spec fn Plan.assessments(self, listed: [Assessment]) -> [Assessment] {
  range_list(0, listed.size).map(row => assessment_in(self, row, listed[row]))
}

pub fn make(night: Night, objects: [SkyObject], wanted: PlanRequest) -> Plan {
  spec listed = objects.map(object => rating.assess(night, object))

  // An object has its assessment from the list, except that a must-see may be lowered to
  // worthwhile. No must-see is left out as a showpiece.
  claim if succeeds and wanted.rows_in(objects) returns asked {
    shown = result.slots.map(slot => slot.row)
    used = result.assessments(listed)
    goes_by(result, used)
      and are_listed_or_lowered(used, listed, night, objects, asked.must_see, shown)
  }

  // A slot lies within one of its object's own windows, and is clear of the break.
  claim if succeeds {
    every slot in result.slots {
      is_slot(night, slot.assessment.windows, wanted.break_time, slot.time.first)
        and slot.time.last == slot.time.first + night.minutes_needed()
    }
  }

  // There's time to set up, and then for every guest's turn.
  claim if succeeds {
    every slot in result.slots { rating.has_time_for_the_group(slot.time, night) }
  }

  // The telescope is never needed for two objects at once, and no object comes twice.
  claim if succeeds { are_one_at_a_time(result.slots) }
  claim if succeeds {
    every later, slot in result.slots {
      every earlier in result.slots[..later] { objects[earlier.row].name != objects[slot.row].name }
    }
  }

  // Guests are never promised a skip, or an object that the guide omitted.
  claim if succeeds {
    every slot in result.slots {
      slot.assessment.rating != :skip and not wanted.omit.has(objects[slot.row].name)
    }
  }

  // There are no more objects than were asked for.
  claim if succeeds { result.slots.size <= wanted.max_objects }

  // Unless the plan is full, no arrangement of its objects has room for one that isn't omitted.
  claim if succeeds and result.slots.size < wanted.max_objects {
    every starts: Arrangement {
      if keeps_the_rules(starts, night, result.assessments(listed), wanted.break_time)
          and every slot in result.slots { places(starts, slot.row) } {
        every row, object in objects {
          if places(starts, row) { has_slot(result.slots, row) or wanted.omit.has(object.name) }
        }
      }
    }
  }

  // A must-see has a slot if any arrangement has it and the earlier must-sees that have one.
  claim if succeeds and wanted.rows_in(objects) returns asked {
    every starts: Arrangement {
      if keeps_the_rules(starts, night, result.assessments(listed), wanted.break_time) {
        every given, row in asked.must_see {
          if places(starts, row) and not has_slot(result.slots, row) {
            any earlier in asked.must_see[..given] {
              has_slot(result.slots, earlier) and not places(starts, earlier)
            }
          }
        }
      }
    }
  }

  // The guide is told of just the must-sees that have no slot.
  claim if succeeds and wanted.rows_in(objects) returns asked {
    every row: Size {
      (any missed in result.left_out { missed.row == row })
        == (asked.must_see.has(row) and not has_slot(result.slots, row))
    }
  }

  named = wanted.rows_in(objects)
  if wanted.break_time is some(pause) { pause.check_against(night.session) }
  is_round = wanted.round_to.map(step => rounding.round_minutes(night.lodge, night.session, step))

  var pool = Candidates(night, objects, wanted.break_time)
  kept = choosing.keep_must_sees(edit pool, named.must_see)
  chosen = choosing.add_others(pool, named, wanted.max_objects, kept)
  slots = timing.slots_for(pool, timing.sinking_first(night, objects, chosen), is_round)
  left_out = named.must_see
    .filter(row => not chosen.has(row))
    .map(row => LeftOut { row, assessment: pool.assessments[row] })
  made = Plan { slots, break_time: wanted.break_time, left_out }
  proof {
    omitted_rows_have_omitted_names(named.omitted, wanted.omit, objects)
    placing_the_slots_places_the_chosen(made.slots, chosen)
    plan_gives_back(made, listed, pool.assessments)
  }

  made
}
