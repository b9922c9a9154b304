// The outline of the ridges around the telescope: surveyed points, joined by straight lines.
import csv
import ./sheets
import ./sphere { Bearing, Distance, Elevation, interpolate }

part lemmas/horizon

pub data Point { azimuth: Bearing, altitude: Elevation }
Point is csv.Csv

// The points are sorted, each at its own azimuth. The last one is repeated a turn earlier and the
// first a turn later, so that every azimuth from 0 to 360 lies between two of them.
pub type Horizon { corners: List<Corner>, internal readonly lowest_altitude: Elevation }
  claim @corners.size >= 2
    and @corners[0].azimuth < 0.0
    and @corners[@corners.size - 1].azimuth >= 360.0
  claim every later in 0..@corners.size {
    every earlier in 0..later { @corners[earlier].azimuth < @corners[later].azimuth }
  }
  claim every corner in @corners { @lowest_altitude <= corner.altitude }
  claim any corner in @corners { @lowest_altitude == corner.altitude }
  claim has_no_wide_slope(@corners)

type Unwound = F64 where -360.0 <= it <= 720.0
data Corner { azimuth: Unwound, altitude: Elevation }

// No slope is guessed across more than a quarter of the skyline, give or take rounding. The limit
// is written out so that a slip in the code's constants can't change it too. The first stretch is
// left out only because it repeats the last.
spec fn has_no_wide_slope(corners: [Corner]) -> Bool {
  every i in 2..corners.size {
    corners[i].altitude == corners[i - 1].altitude
      or corners[i].azimuth - corners[i - 1].azimuth <= 90.0 + 1e-9
  }
}

pub type BadOutline = no_points | two_heights(azimuth: F64) | wide_gap(from: F64, to: F64)

BadOutline is Shown {
  fn text(self) -> Text {
    match self {
      :no_points => "the outline has no points; for a flat horizon, give the row 0,0"
      :two_heights(azimuth) => "azimuth {azimuth} has two altitudes; "
        + "for a cliff, give its foot and its top slightly different azimuths"
      :wide_gap(from, to) => "azimuths {from} and {to} are over {widest_slope} degrees apart and "
        + "differ in altitude; the outline needs a point between them"
    }
  }
}

const widest_slope = 90.0  // In degrees of azimuth.

// Rounding puts 38.3 and 128.3 just over 90 degrees apart.
const rounding_allowance = 1e-9

// Takes the points in any order.
pub fn Horizon.new(points: [Point]) -> Horizon fails BadOutline {
  // No peak is lost in the sorting, however narrow it is.
  claim if succeeds {
    every point in points { result.has_corner_at(point) }
  }

  var corners = sorted_corners(points)
  if corners.is_empty() { fail BadOutline.no_points }
  refuse_two_heights(corners)
  prove every corner in corners { 0.0 <= corner.azimuth < 360.0 }
  prove corners[0].azimuth + 360.0 >= 360.0 and corners[corners.size - 1].azimuth - 360.0 < 0.0
  wrap_past_north(edit corners)
  refuse_wide_gaps(corners)

  lowest = corners.min_by(corner => corner.altitude) else panic("there are corners")
  Horizon { corners, lowest_altitude: lowest.altitude }
}

// Azimuth 360 becomes 0, and a point that's repeated counts once.
fn sorted_corners(points: [Point]) -> List<Corner> {
  var corners = points.map(point => {
    Corner {
      azimuth: if point.azimuth == 360.0 { 0.0 } else { point.azimuth },
      altitude: point.altitude,
    }
  })

  corners.sort_by(corner => corner.azimuth)
  corners.dedup()
  corners
}

// Nothing says which side of a cliff is the high one, and a wrong guess would open up a ridge.
fn refuse_two_heights(sorted: [Corner]) {
  for i in 1..sorted.size {
    azimuth = sorted[i].azimuth
    if azimuth == sorted[i - 1].azimuth { fail BadOutline.two_heights(azimuth) }
  }
}

// Repeats the last corner a turn earlier, and the first a turn later.
fn wrap_past_north(edit corners: List<Corner>) {
  (first, last) = (corners[0], corners[corners.size - 1])
  corners.insert(0, Corner { ..last, azimuth: last.azimuth - 360.0 })
  corners.push(Corner { ..first, azimuth: first.azimuth + 360.0 })
}

// Rows may have been lost from so wide a gap, and a straight line would open up their ridge.
fn refuse_wide_gaps(wrapped: [Corner]) {
  claim succeeds == has_no_wide_slope(wrapped)

  for i in 2..wrapped.size {
    (left, right) = (wrapped[i - 1], wrapped[i])
    is_wide = right.azimuth - left.azimuth > widest_slope + rounding_allowance
    if is_wide and left.altitude != right.altitude {
      // The last corner repeats the guide's first point, so it's named by that one's azimuth.
      to = if i == wrapped.size - 1 { wrapped[1].azimuth } else { right.azimuth }
      fail BadOutline.wide_gap(left.azimuth, to)
    }
  }
}

spec fn Horizon.has_corner_at(self, point: Point) -> Bool {
  any corner in @corners {
    corner.altitude == point.altitude
      and (corner.azimuth == point.azimuth or (corner.azimuth == 0.0 and point.azimuth == 360.0))
  }
}

// Reads CSV with the columns azimuth and altitude.
pub fn parse(text: Str) -> Horizon { Horizon.new(sheets.read_rows<Point>(text)) }

// Returns the index of the corner that ends the stretch of outline at this azimuth.
fn Horizon.corner_after(self, azimuth: Bearing) -> Int {
  claim 1 <= result < @corners.size
  claim @corners[result - 1].azimuth < azimuth <= @corners[result].azimuth

  1 + @corners[1..].partition_point(corner => corner.azimuth < azimuth)
}

pub fn Horizon.altitude_at(self, azimuth: Bearing) -> F64 {
  spec left = @corners[@corner_after(azimuth) - 1]
  spec right = @corners[@corner_after(azimuth)]
  claim min(left.altitude, right.altitude) <= result <= max(left.altitude, right.altitude)
  claim @lowest_altitude <= result
  claim never panics

  after = @corner_after(azimuth)
  proof slope_keeps_its_direction(@corners[after - 1], @corners[after], azimuth, azimuth)
  on_slope(@corners[after - 1], @corners[after], azimuth)
}

fn on_slope(left: Corner, right: Corner, azimuth: F64) -> F64 {
  share = (azimuth - left.azimuth) / (right.azimuth - left.azimuth)

  // Rounding could take the slope just past its end.
  (foot, top) = (min(left.altitude, right.altitude), max(left.altitude, right.altitude))
  interpolate(left.altitude, right.altitude, share).clamp(foot, top)
}

// Returns the outline's greatest altitude on the shorter way between two azimuths, and for `reach`
// degrees beyond each.
pub fn Horizon.highest_between(self, a: Bearing, b: Bearing, reach: Distance = 0.0) -> F64 {
  claim not result.is_nan()
  claim every azimuth: Bearing {
    if is_within(azimuth, a, reach) or is_within(azimuth, b, reach) {
      @altitude_at(azimuth) <= result
    }
  }

  (low, high) = (min(a, b), max(a, b))
  if high - low <= 180.0 { return @highest_around(low, high, reach) }
  max(@highest_around(high, 360.0, reach), @highest_around(0.0, low, reach))
}

// What reaches past north carries on at the other end of the outline.
fn Horizon.highest_around(self, low: Bearing, high: Bearing, reach: Distance) -> F64 {
  require low <= high

  claim not result.is_nan()
  claim every azimuth: Bearing {
    if is_within(azimuth, low, reach) or is_within(azimuth, high, reach) {
      @altitude_at(azimuth) <= result
    }
  }

  (from, to) = (low - reach, high + reach)
  prove from <= high - reach and low + reach <= to
  prove from + 360.0 <= high - reach + 360.0 and low + reach - 360.0 <= to - 360.0
  prove every azimuth: Bearing {
    if is_within(azimuth, low, reach) or is_within(azimuth, high, reach) {
      max(from, 0.0) <= azimuth <= min(to, 360.0)
        or (from <= 0.0 and azimuth >= from + 360.0)
        or (to >= 360.0 and azimuth <= to - 360.0)
    }
  }

  var highest = @highest_clockwise(max(from, 0.0), min(to, 360.0))
  if from <= 0.0 {
    highest = max(highest, @highest_clockwise(from + 360.0, 360.0))
  }

  if to >= 360.0 { highest = max(highest, @highest_clockwise(0.0, to - 360.0)) }
  highest
}

fn Horizon.highest_clockwise(self, low: Bearing, high: Bearing) -> F64 {
  require low <= high

  claim every azimuth: Bearing {
    if low <= azimuth <= high { @altitude_at(azimuth) <= result }
  }

  claim not result.is_nan()

  var highest = max(@altitude_at(low), @altitude_at(high))
  (from, to) = (@corner_after(low), @corner_after(high))
  for i in from..to {
    invariant @altitude_at(low) <= highest and @altitude_at(high) <= highest
    invariant every done in from..i { @corners[done].altitude <= highest }

    highest = max(highest, @corners[i].altitude)
  }

  prove every azimuth: Bearing {
    if low <= azimuth <= high { @altitude_at(azimuth) <= highest }
  } by {
    ends_or_corners_are_highest(self, low, azimuth, high, highest)
  }

  highest
}

// The azimuth is no further from the center than `reach`, on either side of north.
pub spec fn is_within(azimuth: Bearing, center: F64, reach: Distance) -> Bool {
  (from, to) = (center - reach, center + reach)
  from <= azimuth <= to
    or (from <= 0.0 and azimuth >= from + 360.0)
    or (to >= 360.0 and azimuth <= to - 360.0)
}
