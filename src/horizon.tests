const outline = "Altitude, Azimuth\n20,90\n10,10\n,\n4,350\n0,180\n"

test "the outline runs straight between its points, and wraps through north" {
  ridges = parse(outline)
  expect ridges.altitude_at(90.0) == 20.0
  expect ridges.altitude_at(50.0) == 15.0
  expect ridges.altitude_at(each(0.0, 360.0)) == 7.0
  expect ridges.altitude_at(355.0) == 5.5
}

test "one point makes a level horizon" (point: Point, azimuth: Bearing) {
  expect Horizon.new([point]).altitude_at(azimuth) == point.altitude
}

test "a peak between two azimuths is found, even across north" {
  expect parse(outline).highest_between(135.0, 50.0) == 20.0
  expect parse("azimuth,altitude\n359,0\n0,30\n1,0\n180,50\n").highest_between(358.0, 2.0) == 30.0
}

test "so is one that's just within reach, on either side of north" {
  (peak, azimuth) = each((359.0, 1.0), (1.0, 359.0), (100.0, 102.0), (100.0, 98.0))
  ridges = parse("azimuth,altitude\n{peak - 0.01},0\n{peak},30\n{peak + 0.01},0\n")
  expect ridges.highest_between(azimuth, azimuth, 2.01) == 30.0
  expect ridges.highest_between(azimuth, azimuth, 1.98) == 0.0
}

test "an outline may close on itself, but not disagree with itself" {
  expect parse("azimuth,altitude\n0,5\n180,9\n360,5\n").altitude_at(270.0) == 7.0
  expect parse("azimuth,altitude\n0,5\n360,6\n") fails BadOutline.two_heights(_)
  expect parse("azimuth,altitude\n") fails BadOutline.no_points
}

test "a point that isn't on the sky is refused" {
  row = each("361,5", "-1,5", "10,91", "10,NaN", "10,")
  expect parse("azimuth,altitude\n{row}\n") fails csv.RecordError { line: 2, .. }
}

type WholeAzimuth = Int where 0 <= it < 360

// Walks a degree at a time to the nearest point on each side.
fn model_altitude(heights: Map<WholeAzimuth, Elevation>, azimuth: Int) -> F64 {
  var back = 0, ahead = 1
  while not heights.has((azimuth - back).floor_mod(360)) { back += 1 }
  while not heights.has((azimuth + ahead).floor_mod(360)) { ahead += 1 }
  left = heights[(azimuth - back).floor_mod(360)]
  right = heights[(azimuth + ahead).floor_mod(360)]
  (left * F64(ahead) + right * F64(back)) / F64(back + ahead)
}

test "the highest point matches a walk along the outline" (
  heights: Map<WholeAzimuth, Elevation>,
  from: WholeAzimuth,
  span: WholeAzimuth,
  reach: WholeAzimuth,
) {
  if heights.is_empty() { return }
  ridges =
    Horizon.new(heights.map((azimuth, altitude) => Point { azimuth: F64(azimuth), altitude }))
  to = from + span / 2
  var highest = -90.0
  for azimuth in from..=to { highest = max(highest, model_altitude(heights, azimuth)) }
  expect ridges.highest_between(F64(from), F64(to % 360)).is_near(highest, 1e-9)

  for azimuth in from - reach / 2..=to + reach / 2 {
    highest = max(highest, model_altitude(heights, azimuth))
  }

  expect ridges.highest_between(F64(to % 360), F64(from), F64(reach / 2)).is_near(highest, 1e-9)
}
