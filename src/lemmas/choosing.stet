// Shows that lowering a must-see makes no room for an earlier one that was left out.
part of choosing

// Take the lowered row out of an arrangement, and what's left was possible before.
proof fn later_row_makes_no_room(
  before: Timetable,
  after: Timetable,
  earlier: [Size],
  kept: [Size],
  lowered: Size,
) {
  require keeps_what_fits(before, earlier, kept), not earlier.has(lowered)
  require after.minutes == before.minutes, after.slot_length == before.slot_length
  require after.can_start.size == before.can_start.size
  require every row in 0..after.can_start.size {
    row == lowered or after.can_start[row] == before.can_start[row]
  }

  claim keeps_what_fits(after, earlier, kept)

  prove every starts: Arrangement {
    if after.is_possible(starts) {
      before.is_possible(without(starts, lowered))
        and every row in earlier { places(without(starts, lowered), row) == places(starts, row) }
    }
  }
}

spec fn without(starts: Arrangement, row: Size) -> Arrangement {
  claim result.size == starts.size
  claim every other, start in result {
    start == if other == row { none } else { starts[other] }
  }

  var rest = copy starts
  if row < rest.size { rest[row] = none }
  rest
}
