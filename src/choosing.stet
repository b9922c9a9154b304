// Chooses which objects a running order shows. No times are fixed here.
import ./candidates { Candidates }
import ./plan_rules { are_listed_or_lowered }
import ./request { NamedRows, PlanSize }
import ./timetable { Arrangement, Timetable, are_distinct, places, places_all }

part lemmas/choosing

// Returns the must-sees that fit together. A showpiece that doesn't fit is lowered to worthwhile,
// and tried again.
pub fn keep_must_sees(edit pool: Candidates, must_see: [Size]) -> List<Size> {
  proved require are_distinct(must_see)

  spec listed = old pool.assessments
  claim are_distinct(result) and result.size <= must_see.size
  claim every row in result { must_see.has(row) }
  claim keeps_what_fits(pool.timetable, must_see, result)
  claim are_listed_or_lowered(pool.assessments, listed, pool.night, pool.objects, must_see, result)

  var kept = List<Size>()
  for given, row in must_see {
    spec earlier = must_see[..given]

    // Neither keeping nor lowering a later must-see makes room for one that was left out.
    invariant keeps_what_fits(pool.timetable, earlier, kept)

    invariant every other in kept { earlier.has(other) }
    invariant are_listed_or_lowered(
      pool.assessments, listed, pool.night, pool.objects, earlier, kept,
    )

    if pool.assessments[row].rating == :showpiece
        and not pool.timetable.fits_in(pool.timetable.room_beside(kept), row) {
      spec before = pool.timetable
      pool.lower(row)
      proof later_row_makes_no_room(before, pool.timetable, earlier, kept, row)
    }

    if pool.timetable.fits_in(pool.timetable.room_beside(kept), row) { kept.push(row) }
  }

  kept
}

// Adds rows that fit with those chosen. An earlier choice makes way for a later one.
pub fn add_others(
  pool: Candidates,
  named: NamedRows,
  max_objects: PlanSize,
  take chosen: List<Size>,
) -> List<Size> {
  proved require are_distinct(chosen), chosen.size <= max_objects
  proved require every row in chosen { not named.omitted.has(row) }
  proved require keeps_what_fits(pool.timetable, named.must_see, chosen)

  claim are_distinct(result) and result.size <= max_objects
  claim every row in result { not named.omitted.has(row) }
  claim every row in old chosen { result.has(row) }
  claim keeps_what_fits(pool.timetable, named.must_see, result)
  claim if result.size < max_objects {
    every starts: Arrangement {
      if pool.timetable.is_possible(starts) and places_all(starts, result) {
        every row in 0..pool.objects.size {
          if places(starts, row) { result.has(row) or named.omitted.has(row) }
        }
      }
    }
  }

  allowed =
    List.filled_by(pool.objects.size, row => Size(row)).filter(row => not named.omitted.has(row))
  while chosen.size < max_objects {
    // Choosing more never makes room for a must-see that was left out.
    invariant keeps_what_fits(pool.timetable, named.must_see, chosen)

    room = pool.timetable.room_beside(chosen)
    fitting = allowed.filter(row => not chosen.has(row) and pool.timetable.fits_in(room, row))
    best = fitting.min_by(row => rank(pool, chosen, row)) else break
    chosen.push(best)
  }

  chosen
}

// The lowest is preferred: the kind that's been chosen least, then a showpiece, then the first row.
fn rank(pool: Candidates, chosen: [Size], row: Size) -> (Int, Bool, Size) {
  of_its_kind = chosen.count(other => pool.objects[other].kind == pool.objects[row].kind)
  (of_its_kind, pool.assessments[row].rating != :showpiece, row)
}

// Any arrangement with a must-see that wasn't chosen lacks an earlier one that was.
pub spec fn keeps_what_fits(timetable: Timetable, must_see: [Size], chosen: [Size]) -> Bool {
  every starts: Arrangement {
    every given, row in must_see {
      if timetable.is_possible(starts) and places(starts, row) and not chosen.has(row) {
        any earlier in must_see[..given] { chosen.has(earlier) and not places(starts, earlier) }
      }
    }
  }
}
