// Between two corners the outline only rises or only falls, rounding included.
part of horizon

proof fn slope_keeps_its_direction(left: Corner, right: Corner, first: F64, second: F64) {
  require left.azimuth < right.azimuth, left.azimuth <= first <= second <= right.azimuth

  claim if left.altitude <= right.altitude {
    on_slope(left, right, first) <= on_slope(left, right, second) <= right.altitude
  } else {
    on_slope(left, right, second) <= on_slope(left, right, first) <= left.altitude
  }

  width = right.azimuth - left.azimuth
  share_keeps_order(first - left.azimuth, second - left.azimuth, width)
  line_keeps_its_direction(
    left.altitude,
    right.altitude,
    (first - left.azimuth) / width,
    (second - left.azimuth) / width,
  )
}

proof fn share_keeps_order(less: F64, more: F64, whole: F64) {
  require 0.0 <= less <= more <= whole, 0.0 < whole <= 1080.0

  claim 0.0 <= less / whole <= more / whole <= 1.0
}

proof fn line_keeps_its_direction(from: Elevation, to: Elevation, less: F64, more: F64) {
  require 0.0 <= less <= more <= 1.0

  claim if from <= to { interpolate(from, to, less) <= interpolate(from, to, more) }
  claim if from > to { interpolate(from, to, more) <= interpolate(from, to, less) }

  rise = to - from
  prove if from <= to { 0.0 <= rise <= 180.0 }
  prove if from > to { -180.0 <= rise <= 0.0 }
}

proof fn ends_or_corners_are_highest(
  outline: Horizon,
  low: Bearing,
  azimuth: Bearing,
  high: Bearing,
  top: F64,
) {
  require low <= azimuth <= high
  require outline.altitude_at(low) <= top, outline.altitude_at(high) <= top
  require every corner in outline.corners {
    if low <= corner.azimuth < high { corner.altitude <= top }
  }

  claim outline.altitude_at(azimuth) <= top

  after = outline.corner_after(azimuth)
  (left, right) = (outline.corners[after - 1], outline.corners[after])

  // Going uphill from the azimuth leads to a corner, unless the range ends first.
  if left.altitude <= right.altitude {
    if high <= right.azimuth { slope_keeps_its_direction(left, right, azimuth, high) }
  } else if left.azimuth < low {
    slope_keeps_its_direction(left, right, low, azimuth)
  }
}

pub proof fn more_reach_covers_more(center: Bearing, less: Distance, more: Distance) {
  require less <= more

  claim every azimuth: Bearing {
    if is_within(azimuth, center, less) { is_within(azimuth, center, more) }
  }

  prove center - more <= center - less and center + less <= center + more
  prove center - more + 360.0 <= center - less + 360.0
  prove center + less - 360.0 <= center + more - 360.0
}
