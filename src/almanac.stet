// The guide's sun and moon tables. They give geocentric J2000 positions, so one table serves any
// place. A time between two rows is interpolated, and a time outside them is never guessed.
import csv
import ./angles { Declination, RightAscension }
import ./sheets
import ./sphere { Equatorial, Horizontal, Location }

part lemmas/almanac

// Across a longer gap than this, a straight path is too far from the real one.
pub table Body | longest_gap_days: Int {
  sun          | 10
  moon         | 2
}

// How many degrees the table's sun may be from the real one.
const max_sun_error = 1.0

// A real moon is about 7 percent lit at 30 degrees from the sun, so one that's this dim, further
// away, is the mark of a table in fractions.
const unlit_percent = 1.0
const max_unlit_distance = 30.0

pub type BadTable =
  | repeated_time(Moment)
  | not_covered(Body, Moment)
  | moon_too_dim(Moment)
  | sun_out_of_place(Moment)

BadTable is Shown {
  fn text(self) -> Text {
    match self {
      :repeated_time(time) => "there are two rows for {time}"
      :not_covered(body, time) => "the {body.name} table doesn't cover {time}; "
        + "it needs a row on each side, at most {body.longest_gap_days} days apart"
      :moon_too_dim(time) => "the moon table has the moon at most {unlit_percent} percent lit "
        + "at {time}, over {max_unlit_distance} degrees from the sun; "
        + "percent_lit runs from 0 to 100, not 0 to 1"
      :sun_out_of_place(time) => "the sun table is over {max_sun_error} degree from the real sun "
        + "at {time}; it has to give the sun's J2000 place"
    }
  }
}

pub type Percent = F64 where 0.0 <= it <= 100.0, "must be 0 to 100"

pub data SunRow { time: Moment, ra: RightAscension, dec: Declination }
pub data MoonRow { time: Moment, ra: RightAscension, dec: Declination, percent_lit: Percent }
SunRow is csv.Csv
MoonRow is csv.Csv

pub type SunTable { rows: List<Row> }
  claim are_in_order(@rows)

pub type MoonTable { rows: List<Row> }
  claim are_in_order(@rows)

// Both tables have this kind of row, so that they're sorted and interpolated by the same code.
data Row { time: Moment, position: Equatorial, percent_lit: Percent }

// The sun has no phases. This only fills the field in its rows, and no answer depends on it.
const sun_percent_lit = 100.0

// The rows are sorted by time, and no time is repeated.
spec fn are_in_order(rows: [Row]) -> Bool {
  every later in 0..rows.size {
    every earlier in 0..later { rows[earlier].time < rows[later].time }
  }
}

pub data Moon { direction: Horizontal, percent_lit: Percent }

// Takes the rows in any order.
pub fn SunTable.new(rows: [SunRow]) -> SunTable fails BadTable {
  SunTable { rows: in_order(rows.map(row => Row(row.time, row.ra, row.dec, sun_percent_lit))) }
}

pub fn MoonTable.new(rows: [MoonRow]) -> MoonTable fails BadTable {
  MoonTable { rows: in_order(rows.map(row => Row(row.time, row.ra, row.dec, row.percent_lit))) }
}

// Reads CSV with the columns time, ra and dec.
pub fn parse_sun(text: Str) -> SunTable { SunTable.new(sheets.read_rows<SunRow>(text)) }

// Reads CSV with the columns time, ra, dec and percent_lit.
pub fn parse_moon(text: Str) -> MoonTable { MoonTable.new(sheets.read_rows<MoonRow>(text)) }

internal fn SunTable.position(self, at: Moment) -> Equatorial { row_at(@rows, :sun, at).position }

internal fn SunTable.is_in_place(self, at: Moment) -> Bool {
  @position(at).angle_to(sphere.real_sun(at)) <= max_sun_error
}

internal fn SunTable.altitude(self, location: Location, at: Moment) -> F64 {
  row_at(@rows, :sun, at).direction(location).altitude
}

// How much lower the moon looks on the horizon than from the Earth's center. It varies by 0.07.
const mean_moon_parallax = 0.95

internal fn MoonTable.seen_from(self, location: Location, at: Moment) -> Moon {
  claim never panics

  row = row_at(@rows, :moon, at)
  geocentric = row.direction(location)
  altitude = geocentric.altitude - mean_moon_parallax * sphere.cos(geocentric.altitude)
  Moon { direction: Horizontal { ..geocentric, altitude }, percent_lit: row.percent_lit }
}

// Only a table in fractions is caught. Any other value is trusted, so that the guide can try a
// brighter or a dimmer moon.
internal fn MoonTable.is_too_dim(self, sun: SunTable, at: Moment) -> Bool {
  (moon_row, sun_row) = (row_at(@rows, :moon, at), row_at(sun.rows, :sun, at))
  moon_row.percent_lit <= unlit_percent
    and moon_row.position.angle_to(sun_row.position) > max_unlit_distance
}

// The moon's radius and refraction keep its top edge in view until its center is this low.
const moonset_altitude = -0.83

pub fn is_moon_up(direction: Horizontal) -> Bool { direction.altitude > moonset_altitude }

fn Row.new(time: Moment, ra: RightAscension, dec: Declination, percent_lit: Percent) -> Row {
  Row { time, position: Equatorial { ra: ra.degrees, dec: dec.degrees }, percent_lit }
}

fn Row.direction(self, location: Location) -> Horizontal {
  @position.precessed_to(@time).seen_from(location, @time)
}

fn in_order(take rows: List<Row>) -> List<Row> {
  claim if succeeds { are_in_order(result) and is_permutation(result, old rows) }

  rows.sort_by(row => row.time)
  for i in 1..rows.size {
    if rows[i].time == rows[i - 1].time { fail BadTable.repeated_time(rows[i].time) }
  }

  rows
}

fn row_at(rows: [Row], body: Body, time: Moment) -> Row {
  next = rows.partition_point(row => row.time <= time)
  before = rows.get(next - 1) else fail BadTable.not_covered(body, time)
  if before.time == time { return before }

  after = rows.get(next) else fail BadTable.not_covered(body, time)
  gap = after.time - before.time
  if gap > 24h * body.longest_gap_days { fail BadTable.not_covered(body, time) }

  share = (time - before.time).float_seconds() / gap.float_seconds()
  Row {
    time,
    position: before.position.toward(after.position, share),
    percent_lit: blend(before.percent_lit, after.percent_lit, share),
  }
}

type Share = F64 where 0.0 <= it <= 1.0

// This only adds and multiplies positive numbers, so not even rounding can turn a fuller row into a
// dimmer moon. `sphere.interpolate` subtracts, and could.
fn blend(from: Percent, to: Percent, share: Share) -> Percent {
  min(from * (1.0 - share) + to * share, 100.0)
}
