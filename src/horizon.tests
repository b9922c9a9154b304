const outline = "Altitude, Azimuth\n20,90\n10,10\n,\n4,350\n0,180\n2,265\n"

test "the outline runs straight between its points, and wraps through north" {
  ridges = parse(outline)
  expect ridges.altitude_at(90.0) == 20.0
  expect ridges.altitude_at(50.0) == 15.0
  expect ridges.altitude_at(each(0.0, 360.0)) == 7.0
  expect ridges.altitude_at(355.0) == 5.5
}

test "one point makes a level horizon" (point: Point, azimuth: Bearing) {
  expect Horizon.new([point]).altitude_at(azimuth) == point.altitude
}

test "a peak between two azimuths is found, even across north" {
  expect parse(outline).highest_between(135.0, 50.0) == 20.0
  ridges = parse("azimuth,altitude\n359,0\n0,30\n1,0\n90.5,25\n180,50\n269.5,25\n")
  expect ridges.highest_between(358.0, 2.0) == 30.0
}

test "a peak that's just within reach is found, on either side of north" {
  (peak, azimuth) = each((359.0, 1.0), (1.0, 359.0), (100.0, 102.0), (100.0, 98.0))
  ridges = parse("azimuth,altitude\n{peak - 0.01},0\n{peak},30\n{peak + 0.01},0\n")
  expect ridges.highest_between(azimuth, azimuth, 2.01) == 30.0
  expect ridges.highest_between(azimuth, azimuth, 1.98) == 0.0
}

test "an outline may close on itself, but not disagree with itself" {
  expect parse("azimuth,altitude\n0,5\n90,7\n180,9\n270,7\n360,5\n").altitude_at(315.0) == 6.0
  expect parse("azimuth,altitude\n0,5\n360,6\n") fails BadOutline.two_heights(_)
  expect parse("azimuth,altitude\n") fails BadOutline.no_points
}

test "a point that isn't on the sky is refused" {
  row = each("361,5", "-1,5", "10,91", "10,NaN", "10,")
  expect parse("azimuth,altitude\n{row}\n") fails csv.RecordError { line: 2, .. }
}

test "points that are written just 90 degrees apart are accepted, whatever their decimals" {
  for tenths in 0..900 {
    rows = List.filled_by(4, i => "{tenths / 10 + 90 * i}.{tenths % 10},{i}")
    expect parse("azimuth,altitude\n{rows.join("\n")}") succeeds
  }
}

test "a gap across north is named by the guide's own azimuths" {
  expect parse("azimuth,altitude\n280.1,5\n190.1,6\n100.1,6\n10.2,6") fails BadOutline.wide_gap(
    from, to,
  )
    and from == 280.1
    and to == 10.2
}

type WholeAzimuth = Int where 0 <= it < 360

// Walks a degree at a time to the nearest point on each side.
fn model_altitude(heights: Map<WholeAzimuth, Elevation>, azimuth: Int) -> F64 {
  var back = 0, ahead = 1
  while not heights.has((azimuth - back).floor_mod(360)) { back += 1 }
  while not heights.has((azimuth + ahead).floor_mod(360)) { ahead += 1 }
  left = heights[(azimuth - back).floor_mod(360)]
  right = heights[(azimuth + ahead).floor_mod(360)]
  (left * F64(ahead) + right * F64(back)) / F64(back + ahead)
}

fn outline_of(heights: Map<WholeAzimuth, Elevation>) -> List<Point> {
  heights.map((azimuth, altitude) => Point { azimuth: F64(azimuth), altitude })
}

test "an outline is refused just if a walk from one point takes over 90 degrees to another height" (
  rows: List<(WholeAzimuth, Bool)>,
) {
  if rows.is_empty() { return }
  var heights = Map<WholeAzimuth, Elevation>(), gaps = List<(F64, F64)>()
  for (azimuth, is_high) in rows {
    heights[azimuth] = if is_high { 20.0 } else { 5.0 }
  }

  for azimuth, altitude in heights {
    var ahead = 1
    while not heights.has((azimuth + ahead) % 360) { ahead += 1 }
    next = (azimuth + ahead) % 360
    if ahead > 90 and heights[next] != altitude { gaps.push((F64(azimuth), F64(next))) }
  }

  if gaps.is_empty() {
    expect Horizon.new(outline_of(heights)) succeeds
  } else {
    expect Horizon.new(outline_of(heights)) fails BadOutline.wide_gap(from, to)
      and gaps.has((from, to))
  }
}

test "the highest point matches a walk along the outline" (
  heights: Map<WholeAzimuth, Elevation>,
  from: WholeAzimuth,
  span: WholeAzimuth,
  reach: WholeAzimuth,
) {
  if heights.is_empty() { return }

  // These lie on the outline, and only keep its gaps from being refused.
  quarters = [0, 90, 180, 270].filter(azimuth => not heights.has(azimuth)).map(azimuth => Point {
    azimuth: F64(azimuth),
    altitude: model_altitude(heights, azimuth).clamp(-90.0, 90.0),
  })

  ridges = Horizon.new(outline_of(heights) + quarters)
  to = from + span / 2
  var highest = -90.0
  for azimuth in from..=to { highest = max(highest, model_altitude(heights, azimuth)) }
  expect ridges.highest_between(F64(from), F64(to % 360)).is_near(highest, 1e-9)

  for azimuth in from - reach / 2..=to + reach / 2 {
    highest = max(highest, model_altitude(heights, azimuth))
  }

  expect ridges.highest_between(F64(to % 360), F64(from), F64(reach / 2)).is_near(highest, 1e-9)
}
