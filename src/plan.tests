import ./fixtures { Scene, on_equator }
import ./request { PlanSize }

// It's a showpiece from 30 to 150 degrees after it rises, and moves a degree in four minutes.
fn star(name: Str, risen: F64) -> SkyObject {
  SkyObject { ..on_equator("star", risen, "1,,"), name }
}

fn high_stars(count: Size) -> List<SkyObject> { List.filled_by(count, i => star("S{i}", 50.0)) }

fn cluster(name: Str, risen: F64) -> SkyObject {
  SkyObject { ..on_equator("cluster", risen, "1,10,"), name }
}

// Plans two hours, in slots of 20 minutes.
fn order(
  objects: [SkyObject],
  max_objects: PlanSize,
  must_see: [Text] = [],
  omit: [Text] = [],
) -> Text {
  made = make(Scene {}.night(), objects, PlanRequest { max_objects, must_see, omit })
  slots = made.slots.map(slot => "{objects[slot.row].name} {slot.time.first}-{slot.time.last}")
  (slots + made.left_out.map(missed => "no {objects[missed.row].name}")).join(", ")
}

test "a new kind is chosen first, then a showpiece, and then the earliest in the catalog" {
  objects = [star("Low", 0.1), star("A", 50.0), star("B", 50.0), cluster("Cluster", 0.1)]
  expect order(objects, 1) == "A 0-20"
  expect order(objects, 2) == "A 0-20, Cluster 40-60"
  expect order(objects, 3) == "A 0-20, B 20-40, Cluster 40-60"
  expect order(objects, 12) == "A 0-20, B 20-40, Low 40-60, Cluster 60-80"
}

test "the object that's highest soonest goes first" {
  expect order([star("Rising", 40.0), star("Overhead", 80.0), star("Sinking", 100.0)], 3)
    == "Sinking 0-20, Overhead 20-40, Rising 40-60"
}

test "slots fill the session to its last minute" {
  expect order(high_stars(7), 12) == "S0 0-20, S1 20-40, S2 40-60, S3 60-80, S4 80-100, S5 100-120"
}

test "a catalog with nothing to show gets no slots" {
  expect order([], 12) == "" and order([star("Below", -40.0)], 12) == ""
}

test "of two must-sees that clash, the first is kept, and the other's place is filled" {
  objects = [star("A", 164.0), star("B", 164.0), star("C", 50.0), star("Below", -40.0)]
  expect order(objects, 2, ["B", "A"]) == "B 0-20, C 20-40, no A"
  expect order(objects, 3, ["Below", "A", "B"]) == "A 0-20, C 20-40, no Below, no B"
}

// Each of these is a showpiece for 23 minutes, and worthwhile for 103.
test "a must-see is lowered to make it fit, but no other object is" {
  objects = [star("A", 144.0), star("B", 144.0), star("C", 144.0)]
  expect order(objects, 3) == "A 0-20"
  expect order(objects, 3, ["C", "A"]) == "C 0-20, A 20-40"
}

test "a showpiece that's been kept isn't lowered to make way for a later must-see" {
  expect order([star("A", 144.0), star("Low", 164.0)], 2, ["A", "Low"]) == "A 0-20, no Low"
  expect order([star("A", 144.0), star("Low", 164.0)], 2, ["Low", "A"]) == "Low 0-20, A 20-40"
}

test "a must-see counts toward its kind only if it's kept" {
  objects = [star("A", 50.0), star("B", 50.0), cluster("C", 50.0), star("Below", -40.0)]
  expect order(objects, 2, ["B"]) == "B 0-20, C 20-40"
  expect order(objects + [cluster("D", 50.0)], 3, ["Below"]) == "A 0-20, B 20-40, C 40-60, no Below"
}

test "an omitted object stays out, even with room to spare" {
  expect order([star("A", 50.0), star("B", 50.0)], 12, omit: ["A"]) == "B 0-20"
}

// The break's times are counted from the session's start.
fn starts_around(from: Duration, to: Duration) -> List<Size> {
  break_time = Break { start: fixtures.start + from, end: fixtures.start + to }
  wanted = PlanRequest { max_objects: 12, break_time }
  make(Scene {}.night(), high_stars(7), wanted).slots.map(slot => slot.time.first)
}

test "slots may touch the break, but not overlap it by a second" {
  expect starts_around(40m, 60m) == [0, 20, 60, 80, 100]
  expect starts_around(40m - 1s, 60m + 1s) == [0, 61, 81]
  expect starts_around(30m + 10s, 30m + 20s) == [0, 31, 51, 71, 91]
}

test "a break may take the whole session, but no more, and has to take some of it" {
  expect starts_around(0m, 120m) == []
  expect starts_around(-1s, 10m) fails request.BadRequest.break_outside_session
  expect starts_around(110m, 120m + 1s) fails request.BadRequest.break_outside_session
  expect starts_around(10m, each(10m, 9m)) fails request.BadRequest.empty_break
}

// Rounds slots of 20 minutes to quarters of an hour.
fn rounded_starts(objects: [SkyObject], break_time: Break? = none) -> List<Size> {
  wanted = PlanRequest { max_objects: 12, break_time, round_to: 15 }
  make(Scene {}.night(), objects, wanted).slots.map(slot => slot.time.first)
}

test "rounding pushes no slot past the session's end" {
  stars = high_stars(6)
  expect rounded_starts(stars[..4]) == [0, 30, 60, 90]
  expect rounded_starts(stars[..5]) == [0, 30, 60, 80, 100]
  expect rounded_starts(stars) == [0, 20, 40, 60, 80, 100]
}

// The sinking stars are showpieces for 47 minutes.
test "rounding pushes no slot out of its window" {
  expect rounded_starts([star("A", 138.0), star("B", 138.0), star("C", 50.0)]) == [0, 20, 45]
}

test "a slot that would be rounded into the break goes after it, if there's room" {
  stars = high_stars(4)
  pause = Break { start: fixtures.start + 45m, end: fixtures.start + 65m }
  expect rounded_starts(stars[..2], pause) == [0, 75]
  expect rounded_starts(stars, pause) == [0, 20, 75, 95]
}
