// What the guide asks of a running order, and why that may be refused.
import ./catalog { SkyObject }
import ./night { Session }

pub type PlanSize = Int where 1 <= it <= 12, "must be 1 to 12"

// A time that no slot overlaps, though slots may touch its ends.
pub data Break { start: Moment, end: Moment }

pub data PlanRequest {
  max_objects: PlanSize,
  must_see: List<Text> = [],  // If they don't all fit, the earlier ones are kept.
  omit: List<Text> = [],
  break_time: Break? = none,
}

pub type BadRequest =
  | too_many_must_sees(PlanSize)
  | unknown_name(Text)
  | ambiguous_name(Text)
  | repeated_name(Text)
  | break_outside_session
  | empty_break

BadRequest is Shown {
  fn text(self) -> Text {
    match self {
      :too_many_must_sees(size) => "there are more must-sees than a plan of {size} can hold"
      :unknown_name(name) => "no row of the catalog is named exactly \"{name}\""
      :ambiguous_name(name) => "more than one row of the catalog is named \"{name}\""
      :repeated_name(name) => "\"{name}\" is given twice, as a must-see or to omit"
      :break_outside_session => "the break isn't wholly within the session"
      :empty_break => "the break doesn't end after it starts"
    }
  }
}

internal fn Break.check_against(self, session: Session) {
  is_within = [@start, @end].all(time => session.start <= time <= session.end)
  if not is_within { fail BadRequest.break_outside_session }
  if @end <= @start { fail BadRequest.empty_break }
}

// The positions in the catalog of the objects that a request names, in the order given.
pub data NamedRows { must_see: List<Size>, omitted: List<Size> }

internal fn PlanRequest.rows_in(self, objects: [SkyObject]) -> NamedRows {
  if @must_see.size > @max_objects { fail BadRequest.too_many_must_sees(@max_objects) }

  var seen = Set<Text>()
  for name in @must_see + @omit {
    if seen.has(name) { fail BadRequest.repeated_name(name) }
    seen.add(name)
  }

  NamedRows {
    must_see: @must_see.map(name => row_named(objects, name)),
    omitted: @omit.map(name => row_named(objects, name)),
  }
}

fn row_named(objects: [SkyObject], name: Str) -> Size {
  row = objects.find_where(object => object.name == name) else fail BadRequest.unknown_name(name)
  if objects[row + 1..].any(object => object.name == name) { fail BadRequest.ambiguous_name(name) }
  row
}
