// What the guide asks of a running order, and why that may be refused.
import ./catalog { SkyObject }
import ./night { Session }
import ./timetable

pub type PlanSize = Int where 1 <= it <= 12, "must be 1 to 12"
pub type RoundMinutes = Int where it == 5 or it == 10 or it == 15, "must be 5, 10 or 15"

// A time that no slot overlaps, though slots may touch its ends.
pub data Break { start: Moment, end: Moment }

pub data PlanRequest {
  max_objects: PlanSize,
  must_see: List<Text> = [],  // If they don't all fit, the earlier ones are kept.
  omit: List<Text> = [],
  break_time: Break? = none,

  // Where they can, slots start when the lodge's clocks show a multiple of this many minutes.
  round_to: RoundMinutes? = none,
}

pub type BadRequest =
  | too_many_must_sees(PlanSize)
  | unknown_name(Text)    // The request gives a name that no row of the catalog has.
  | ambiguous_name(Text)  // Two rows of the catalog have this name, whether it's asked for or not.
  | repeated_name(Text)   // The request gives this name twice, among its must-sees and omissions.
  | break_outside_session
  | empty_break
  | start_between_minutes
  | no_clock_to_round_by

BadRequest is Shown {
  fn text(self) -> Text {
    match self {
      :too_many_must_sees(size) => "there are more must-sees than a plan of {size} can hold"
      :unknown_name(name) => "no row of the catalog is named exactly \"{name}\""
      :ambiguous_name(name) => "more than one row of the catalog is named \"{name}\""
      :repeated_name(name) => "\"{name}\" is given twice, as a must-see or to omit"
      :break_outside_session => "the break isn't wholly within the session"
      :empty_break => "the break doesn't end after it starts"
      :start_between_minutes => "round times need a session that starts on a whole minute"
      :no_clock_to_round_by => "round times need a time_zone such as America/Phoenix"
    }
  }
}

internal fn Break.check_against(self, session: Session) {
  is_within = [@start, @end].all(time => session.start <= time <= session.end)
  if not is_within { fail BadRequest.break_outside_session }
  if @end <= @start { fail BadRequest.empty_break }
}

// The positions in the catalog of the objects that a request names, in the order given.
pub data NamedRows { must_see: List<Size>, omitted: List<Size> }

internal fn PlanRequest.rows_in(self, objects: [SkyObject]) -> NamedRows {
  claim if succeeds {
    are_rows_of(result.must_see, @must_see, objects) and are_rows_of(result.omitted, @omit, objects)
  }

  claim if succeeds {
    timetable.are_distinct(result.must_see) and @must_see.size <= @max_objects
  }

  claim if succeeds {
    every row in result.must_see { not result.omitted.has(row) }
  }

  claim if succeeds { have_distinct_names(objects) }

  if @must_see.size > @max_objects { fail BadRequest.too_many_must_sees(@max_objects) }
  check_names_differ(objects)

  names = @must_see + @omit
  var rows = List<Size>()
  for done, name in names {
    invariant are_rows_of(rows, names[..done], objects) and timetable.are_distinct(rows)

    row = row_named(objects, name)
    if rows.has(row) { fail BadRequest.repeated_name(name) }
    rows.push(row)
  }

  NamedRows { must_see: rows[..@must_see.size], omitted: rows[@must_see.size..] }
}

// A row that's repeated, as when two lists are joined, could be shown twice.
fn check_names_differ(objects: [SkyObject]) {
  claim succeeds == have_distinct_names(objects)

  var seen = Set<Text>()
  for done, object in objects {
    invariant every name: Text {
      seen.has(name) == any earlier in objects[..done] { earlier.name == name }
    }

    if seen.has(object.name) { fail BadRequest.ambiguous_name(object.name) }
    seen.add(object.name)
  }
}

fn row_named(objects: [SkyObject], name: Str) -> Size {
  proved require have_distinct_names(objects)

  claim if succeeds { is_only_row_of(result, name, objects) }

  objects.find_where(object => object.name == name) else fail BadRequest.unknown_name(name)
}

pub spec fn have_distinct_names(objects: [SkyObject]) -> Bool {
  every later, object in objects {
    every earlier in 0..later { objects[earlier].name != object.name }
  }
}

pub spec fn are_rows_of(rows: [Size], names: [Text], objects: [SkyObject]) -> Bool {
  rows.size == names.size and every i, row in rows { is_only_row_of(row, names[i], objects) }
}

spec fn is_only_row_of(row: Size, name: Str, objects: [SkyObject]) -> Bool {
  row < objects.size and every other, object in objects { (object.name == name) == (other == row) }
}
