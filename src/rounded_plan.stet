// The proofs that compare a rounded plan with the same plan unrounded. Nothing here runs.
import ./catalog { SkyObject }
import ./night { Night }
import ./plan { Plan, make }
import ./plan_rules { is_slot }
import ./request { PlanRequest }
import ./rounding
import ./timetable { Turn }

// Rounding never changes which objects are shown, or their order, and makes no slot earlier.
pub proof fn rounding_only_delays(night: Night, objects: [SkyObject], wanted: PlanRequest) {
  spec unrounded = PlanRequest { ..wanted, round_to: none }

  claim if make(night, objects, wanted) returns rounded
      and make(night, objects, unrounded) returns plain {
    rounded.slots.size == plain.slots.size and every i, slot in rounded.slots {
      slot.row == plain.slots[i].row and slot.time.first >= plain.slots[i].time.first
    }
  }

  names_the_same_rows(objects, wanted)
}

// If the slots could all be delayed to round times, they are, each to the first that it could have.
pub proof fn rounds_all_if_it_can(
  night: Night,
  objects: [SkyObject],
  wanted: PlanRequest,
  other: List<Turn>,
) {
  spec unrounded = PlanRequest { ..wanted, round_to: none }

  claim if wanted.round_to is some(step)
      and rounding.round_minutes(night.lodge, night.session, step) returns is_round
      and make(night, objects, wanted) returns rounded
      and make(night, objects, unrounded) returns plain
      and could_delay_to(other, night, plain)
      and rounding.are_round(other, is_round) {
    every i, slot in rounded.slots {
      is_round[slot.time.first] and slot.time.first <= other[i].start
    }
  }

  names_the_same_rows(objects, wanted)
}

proof fn names_the_same_rows(objects: [SkyObject], wanted: PlanRequest) {
  spec unrounded = PlanRequest { ..wanted, round_to: none }

  claim if wanted.rows_in(objects) returns a and unrounded.rows_in(objects) returns b {
    a.must_see == b.must_see and a.omitted == b.omitted and identical(a, b)
  }
}

// The plan's slots could start at these times, which are no earlier, and still keep the rules.
spec fn could_delay_to(turns: [Turn], night: Night, made: Plan) -> Bool {
  turns.size == made.slots.size and every i, turn in turns {
    turn.row == made.slots[i].row
      and turn.start >= made.slots[i].time.first
      and is_slot(night, made.slots[i].assessment.windows, made.break_time, turn.start)
      and turn.start + night.minutes_needed() <= night.session.minutes()
      and every earlier in 0..i { turns[earlier].start + night.minutes_needed() <= turn.start }
  }
}
