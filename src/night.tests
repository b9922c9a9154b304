import ./fixtures { Scene, on_equator }

test "a track runs from the session's first minute to its last" {
  track = Scene {}.night().track(on_equator("star", 20.0, "1,,"))
  expect track.size == 121
  expect track[0].direction.altitude.is_near(20.0, 0.001)
  expect track[120].direction.altitude.is_near(50.082, 0.001)
  expect track.all(sample => sample.direction.azimuth.is_near(90.0, 0.001))
}

test "the moon counts from when it rises, even behind a ridge" {
  track = Scene { moon_risen: -10.0, ridges: "0,30" }.night().track(on_equator("star", 50.0, "1,,"))
  expect track[40].moon_distance is none and track[40].moon_glow == 0.0
  expect track[41].moon_distance is some(angle) and angle.is_near(60.95, 0.01)
  expect track[41].moon_glow > track[41].night_glow
}

test "a spire that's crossed between two samples counts at both" {
  star = fixtures.listed("X,star,{fixtures.risen_by(30.0)},40,1,,")
  open = Scene {}.night().track(star)
  spire = (open[10].direction.azimuth + open[11].direction.azimuth) / 2.0
  track = Scene { ridges: "{spire - 0.001},0\n{spire},80\n{spire + 0.001},0" }.night().track(star)
  expect track[9..13].map(sample => sample.ridge_altitude) == [0.0, 80.0, 80.0, 0.0]
}

test "an object that covers the zenith has to clear the ridges on every side" {
  track = Scene { ridges: "0,0\n269,0\n270,80\n271,0" }.night()
    .track(on_equator("cluster", 88.6, "1,60,"))

  // It climbs the eastern sky, and its edge passes overhead between minutes 3 and 4.
  expect track[1..5].map(sample => sample.ridge_altitude) == [0.0, 0.0, 80.0, 80.0]
}

test "a session that outlasts the tables is refused" {
  expect Scene { minutes: 1440 }.night().lights.size == 1441
  expect Scene { minutes: 1441 }.night() fails almanac.BadTable.not_covered(:sun, _)
}
