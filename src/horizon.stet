// The outline of the ridges around the telescope: surveyed points, joined by straight lines.
import csv
import ./sheets
import ./sphere { Bearing, Distance, Elevation, interpolate }

pub data Point { azimuth: Bearing, altitude: Elevation }
Point is csv.Csv

// The points are sorted, each at its own azimuth. The last one is repeated a turn earlier and the
// first a turn later, so that every azimuth from 0 to 360 lies between two of them.
pub type Horizon { corners: List<sphere.Horizontal> }

pub type BadOutline = no_points | two_heights(azimuth: F64)

BadOutline is Shown {
  fn text(self) -> Text {
    match self {
      :no_points => "the outline has no points; for a flat horizon, give the row 0,0"
      :two_heights(azimuth) => "azimuth {azimuth} has two altitudes; "
        + "for a cliff, give its foot and its top slightly different azimuths"
    }
  }
}

// Takes the points in any order.
pub fn Horizon.new(points: [Point]) -> Horizon {
  var corners = points.map(point => {
    sphere.Horizontal { azimuth: point.azimuth.floor_mod(360.0), altitude: point.altitude }
  })

  corners.sort_by(corner => corner.azimuth)
  corners.dedup()

  // Nothing says which side of a cliff is the high one, and a wrong guess would open up a ridge.
  for i in 1..corners.size {
    azimuth = corners[i].azimuth
    if azimuth == corners[i - 1].azimuth { fail BadOutline.two_heights(azimuth) }
  }

  if corners.is_empty() { fail BadOutline.no_points }
  (first, last) = (corners[0], corners[corners.size - 1])
  corners.insert(0, sphere.Horizontal { ..last, azimuth: last.azimuth - 360.0 })
  corners.push(sphere.Horizontal { ..first, azimuth: first.azimuth + 360.0 })
  Horizon { corners }
}

// Reads CSV with the columns azimuth and altitude.
pub fn parse(text: Str) -> Horizon { Horizon.new(sheets.read_rows<Point>(text)) }

// Returns the index of the corner that ends the stretch of outline at this azimuth.
fn Horizon.corner_after(self, azimuth: Bearing) -> Int {
  1 + @corners[1..].partition_point(corner => corner.azimuth < azimuth)
}

pub fn Horizon.altitude_at(self, azimuth: Bearing) -> F64 {
  after = @corner_after(azimuth)
  (left, right) = (@corners[after - 1], @corners[after])
  share = (azimuth - left.azimuth) / (right.azimuth - left.azimuth)
  interpolate(left.altitude, right.altitude, share)
}

// Returns the outline's greatest altitude on the shorter way between two azimuths, and for `reach`
// degrees beyond each.
pub fn Horizon.highest_between(self, a: Bearing, b: Bearing, reach: Distance = 0.0) -> F64 {
  (low, high) = (min(a, b), max(a, b))
  if high - low <= 180.0 { return @highest_around(low, high, reach) }
  max(@highest_around(high, 360.0, reach), @highest_around(0.0, low, reach))
}

// What reaches past north carries on at the other end of the outline.
fn Horizon.highest_around(self, low: Bearing, high: Bearing, reach: Distance) -> F64 {
  (from, to) = (low - reach, high + reach)
  var highest = @highest_clockwise(max(from, 0.0), min(to, 360.0))
  if from <= 0.0 {
    highest = max(highest, @highest_clockwise(from + 360.0, 360.0))
  }

  if to >= 360.0 { highest = max(highest, @highest_clockwise(0.0, to - 360.0)) }
  highest
}

fn Horizon.highest_clockwise(self, low: Bearing, high: Bearing) -> F64 {
  var highest = max(@altitude_at(low), @altitude_at(high))
  for corner in @corners[@corner_after(low)..@corner_after(high)] {
    highest = max(highest, corner.altitude)
  }

  highest
}
