import random
import ./almanac { Percent }
import ./fixtures { Scene, SkyRow, between, night_from, on_equator, start }

test "a track runs from the session's first minute to its last" {
  track = Scene {}.night().track(on_equator("star", 20.0, "1,,"))
  expect track.size == 121
  expect track[0].direction.altitude.is_near(20.0, 0.001)
  expect track[120].direction.altitude.is_near(50.082, 0.001)
  expect track.all(sample => sample.direction.azimuth.is_near(90.0, 0.001))
}

test "the moon counts from when it rises, even behind a ridge" {
  track = Scene { moon_risen: -10.0, ridges: "0,30" }.night().track(on_equator("star", 50.0, "1,,"))
  expect track[40].moon_distance is none and track[40].moon_glow == 0.0
  expect track[41].moon_distance is some(angle) and angle.is_near(60.95, 0.01)
  expect track[41].moon_glow > track[41].night_glow
}

test "a spire that's crossed between two samples counts at both" {
  star = fixtures.listed("X,star,{fixtures.risen_by(30.0)},40,1,,")
  open = Scene {}.night().track(star)
  spire = (open[10].direction.azimuth + open[11].direction.azimuth) / 2.0
  track = Scene { ridges: "{spire - 0.001},0\n{spire},80\n{spire + 0.001},0" }.night().track(star)
  expect track[9..13].map(sample => sample.ridge_altitude) == [0.0, 80.0, 80.0, 0.0]
}

test "an object that covers the zenith has to clear the ridges on every side" {
  track = Scene { ridges: "0,0\n269,0\n270,80\n271,0" }.night()
    .track(on_equator("cluster", 88.6, "1,60,"))

  // It climbs the eastern sky, and its edge passes overhead between minutes 3 and 4.
  expect track[1..5].map(sample => sample.ridge_altitude) == [0.0, 0.0, 80.0, 80.0]
}

test "a session that outlasts the tables is refused" {
  expect Scene { minutes: 1440 }.night().lights.size == 1441
  expect Scene { minutes: 1441 }.night() fails almanac.BadTable.not_covered(:sun, _)
}

test "a gap at a session's end is reported before a moon that's too dim from its start" {
  scene = Scene { moon_risen: 60.0, percent_lit: 0.5 }
  expect scene.night() fails almanac.BadTable.moon_too_dim(_)
  expect Scene { ..scene, minutes: 1441 }.night() fails almanac.BadTable.not_covered(:sun, _)
}

// The haversine formula, with none of the library's code.
fn degrees_apart(a: Equatorial, b: Equatorial) -> F64 {
  (across, up) = ((a.ra - b.ra).to_radians(), (a.dec - b.dec).to_radians())
  narrowing = a.dec.to_radians().cos() * b.dec.to_radians().cos()
  haversine = (up / 2.0).sin().powi(2) + narrowing * (across / 2.0).sin().powi(2)
  2.0 * haversine.sqrt().asin().to_degrees()
}

// In two hours, the moon moves a degree east from `moon`, and its lit part changes evenly. Returns
// what the guide is told if the session is refused.
fn refusal_of(sun: Equatorial, moon: Equatorial, lit: (Percent, Percent)) -> Text? {
  (end, later_moon) = (start + 2h, Equatorial { ..moon, ra: moon.ra + 1.0 })
  rows = [
    SkyRow { time: start, sun, moon, percent_lit: lit.0 },
    SkyRow { time: end, sun, moon: later_moon, percent_lit: lit.1 },
  ]
  _ = night_from(rows, Session { start, end, guests: 1 }) catch e { return "{e}" }
  none
}

test "a session is refused just when the moon is nearly unlit far from the sun, at some minute" {
  var rng = random.new(1), seen = Set<(Bool, Bool, Bool)>()
  for _ in 0..2000 {
    sun = Equatorial { ra: between(edit rng, 0.0, 360.0), dec: between(edit rng, -23.0, 23.0) }
    ahead = if rng.below(4) == 0 {
      between(edit rng, 0.0, 360.0)
    } else {
      between(edit rng, 28.0, 32.0)
    }

    moon = Equatorial { ra: sun.ra + ahead, dec: sun.dec + between(edit rng, -5.0, 5.0) }
    (lit, later_lit) = (between(edit rng, 0.0, 2.0), between(edit rng, 0.0, 2.0))
    is_wrong = List.filled_by(121, minute => {
      share = F64(minute) / 120.0
      lit + (later_lit - lit) * share <= 1.0
        and degrees_apart(sun, Equatorial { ..moon, ra: moon.ra + share }) > 30.0
    })

    refusal = refusal_of(sun, moon, (lit, later_lit))
    expect (refusal is not none) == is_wrong.has(true)
    if refusal is some(text) { expect text.contains("percent_lit runs from 0 to 100") }
    seen.add((is_wrong[0], is_wrong.has(true), is_wrong[120]))
  }

  // It was wrong at both ends, at either one, only in between, and never.
  expect seen.size == 5
}

test "at any phase, a true table is accepted, and it's refused in fractions beyond 30 degrees" {
  sun = Equatorial { ra: 0.0, dec: 0.0 }
  for degrees in 0..360 {
    ahead = F64(degrees) + 0.5
    (lit, later_lit) = (50.0 - 50.0 * sphere.cos(ahead), 50.0 - 50.0 * sphere.cos(ahead + 1.0))
    moon = Equatorial { ra: ahead, dec: 0.0 }
    expect refusal_of(sun, moon, (lit, later_lit)) is none
    expect (refusal_of(sun, moon, (lit / 100.0, later_lit / 100.0)) is none)
      == (ahead + 1.0 < 30.0 or ahead > 330.0)
  }
}

test "far from the sun, 1 percent is refused, up or down, and any more is trusted" {
  scene = Scene { sun_risen: 240.0, moon_risen: each(60.0, 300.0) }
  expect Scene { ..scene, percent_lit: 1.0 }.night() fails _
  expect Scene { ..scene, percent_lit: 1.000001 }.night() succeeds
}
