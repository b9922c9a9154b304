// Gives the objects that were chosen for a running order their times.
import ./candidates { Candidates }
import ./catalog { SkyObject }
import ./night { Night }
import ./plan { Slot }
import ./plan_rules { are_one_at_a_time, has_slot }
import ./rounding
import ./runs { Run }
import ./timetable { Turn, are_distinct }

// Sorts the rows by how soon each is highest, and then by the catalog's order.
pub fn sinking_first(night: Night, objects: [SkyObject], rows: [Size]) -> List<Size> {
  claim result.size == rows.size and every row: Size { result.has(row) == rows.has(row) }
  claim if are_distinct(rows) { are_distinct(result) }

  peaks = Map.of(rows, row => (row, highest_minute(night, objects[row])))
  rows.sorted_by(row => (peaks[row], row))
}

fn highest_minute(night: Night, object: SkyObject) -> Int {
  night.track(object).find_max_by(sample => sample.direction.altitude)
    else panic("the session's start is always sampled")
}

// Gives each of these rows, which have to fit, the earliest slot that it can have. A tie goes to
// the row that's given first. With `is_round`, the slots are then delayed to round minutes.
pub fn slots_for(pool: Candidates, rows: [Size], is_round: List<Bool>?) -> List<Slot> {
  proved require are_distinct(rows)

  claim result.size == rows.size and every row: Size { has_slot(result, row) == rows.has(row) }
  claim are_one_at_a_time(result)
  claim every i, turn in pool.timetable.arrange(rows) {
    start = result[i].time.first
    result[i].row == turn.row
      and if is_round is none { start == turn.start } else { start >= turn.start }
  }

  claim every slot in result {
    rows.has(slot.row)
      and pool.timetable.allows(slot.row, slot.time.first)
      and slot.time.last == slot.time.first + pool.timetable.slot_length
      and slot.row < pool.assessments.size
      and identical(slot.assessment, pool.assessments[slot.row])
  }

  claim if is_round is some(minutes) {
    every other: List<Turn> {
      if rounding.is_delay_of(other, pool.timetable.arrange(rows), pool.timetable)
          and rounding.end_in_time(other, pool.timetable)
          and rounding.are_round(other, minutes) {
        every i, slot in result {
          slot.time.first < minutes.size
            and minutes[slot.time.first]
            and slot.time.first <= other[i].start
        }
      }
    }
  }

  var turns = pool.timetable.arrange(rows)
  if is_round is some(minutes) { turns = rounding.round(pool.timetable, turns, minutes) }
  turns.map(turn => Slot {
    row: turn.row,
    time: Run { first: turn.start, last: turn.start + pool.timetable.slot_length },
    assessment: pool.assessments[turn.row],
  })
}
