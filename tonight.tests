// Uses the library as another project would, on the example lodge.
import ./src/fixtures { moment }

const lodge_json: Str = embed "example/lodge.json"
const catalog_csv: Str = embed "example/catalog.csv"
const horizon_csv: Str = embed "example/horizon.csv"
const sun_csv: Str = embed "example/sun.csv"
const moon_csv: Str = embed "example/moon.csv"

test "a lowered must-see has worthwhile windows and no reason, and is still listed as a showpiece" {
  (site, objects) = (parse_lodge(lodge_json), parse_catalog(catalog_csv))
  start = moment("2027-01-08T18:30:00-07:00")
  times = Session { start, end: start + 3h, guests: 12 }
  evening = Night(site, parse_horizon(horizon_csv), parse_sun(sun_csv), parse_moon(moon_csv), times)
  break_time = Break {
    start: moment("2027-01-08T20:50:00-07:00"),
    end: moment("2027-01-08T21:10:00-07:00"),
  }

  wanted = PlanRequest { max_objects: 1, must_see: ["Crab Nebula"], break_time }

  [slot] = make_plan(evening, objects, wanted).slots else panic("there's room for one")
  crab = objects[slot.row]
  expect crab.name == "Crab Nebula" and slot.time == Run { first: 0, last: 23 }
  expect slot.assessment.rating == :worthwhile
  expect slot.assessment.windows == [Run { first: 0, last: 180 }]
  expect explain(evening, crab, slot.assessment, clock_of(site)) is none

  listed = assess(evening, crab)
  expect listed.rating == :showpiece and listed.windows == [Run { first: 119, last: 180 }]
}
