// Tries the rules in NOTES.md on generated evenings, from the guide's tables to the assessment.
// This covers the geometry that the proofs take as given, and the time between samples.
import random
import zone
import ./angles { Declination }
import ./catalog { SkyObject }
import ./fixtures {
  Scene, SkyRow, barely_lit, between, equator_lodge, night_from, on_equator, ridge_height, risen_by,
  risen_to, start,
}
import ./horizon { Horizon, Point }
import ./lodge { Guests, Lodge }
import ./night { Session }
import ./rating { Assessment, Rating, assess }
import ./report
import ./sphere { Horizontal, Location }

data Evening {
  latitude: F64,
  ridges: List<Point>,
  guests: Guests,
  sun_risen: F64,
  moon_risen: F64,
  moon_dec: F64,
  object: SkyObject,
}

// The ridges are low hills, with spires that an object crosses in about a minute.
fn evening(seed: Int) -> Evening {
  var rng = random.new(seed), ridges = List<Point>()
  for sector in 0..12 {
    (foot, hill) =
      (F64(sector) * 30.0 + between(edit rng, 0.0, 29.0), between(edit rng, -2.0, 30.0))
    ridges.push(Point { azimuth: foot, altitude: hill })
    ridges.push(Point { azimuth: foot + 0.1, altitude: between(edit rng, 0.0, 80.0) })
    ridges.push(Point { azimuth: foot + 0.2, altitude: hill })
  }

  Evening {
    latitude: between(edit rng, -50.0, 50.0),
    ridges,
    guests: Guests(1 + rng.below(30)),
    sun_risen: between(edit rng, 165.0, 220.0),
    moon_risen: between(edit rng, -20.0, 180.0),
    moon_dec: between(edit rng, -28.0, 28.0),
    object: SkyObject {
      name: "X",
      kind: :galaxy,
      ra: risen_by(between(edit rng, -20.0, 170.0)),
      dec: Declination { degrees: between(edit rng, -70.0, 70.0) },
      magnitude: between(edit rng, 4.0, 10.0),
      size: between(edit rng, 1.0, 15.0),
    },
  }
}

// The same evening, but with a cluster that may fill the eyepiece, among mesas with sheer sides.
fn evening_among_cliffs(seed: Int) -> Evening {
  var rng = random.new(-seed), ridges = List<Point>()
  turn = between(edit rng, 0.0, 360.0)
  for sector in 0..18 {
    (foot, width) = (turn + F64(sector) * 20.0, between(edit rng, 0.1, 5.0))
    top = between(edit rng, 30.0, 88.0)
    for (along, altitude) in [(0.0, 5.0), (0.01, top), (width, top), (width + 0.01, 5.0)] {
      ridges.push(Point { azimuth: (foot + along).floor_mod(360.0), altitude })
    }
  }

  plain = evening(seed)
  object = SkyObject { ..plain.object, kind: :cluster, size: between(edit rng, 15.0, 72.0) }
  Evening { ..plain, ridges, object }
}

// The moon moves 13 degrees east in the day between the two rows.
fn Evening.assess(self, percent_lit: F64, next_day_percent_lit: F64) -> Assessment {
  sun = risen_to(@sun_risen)
  (moon, later_moon) = (risen_to(@moon_risen, @moon_dec), risen_to(@moon_risen - 13.0, @moon_dec))
  rows = [
    SkyRow { time: start, sun, moon, percent_lit },
    SkyRow { time: start + 24h, sun, moon: later_moon, percent_lit: next_day_percent_lit },
  ]
  site = Lodge { ..equator_lodge, location: Location { latitude: @latitude, longitude: 0.0 } }
  session = Session { start, end: start + 2h, guests: @guests }
  assess(night_from(rows, session, site, Horizon(@ridges)), @object)
}

// The next three use the textbook's spherical triangles, and none of the library's code.
fn Evening.center(self, second: Int) -> Horizontal {
  hour_angle = (40.78917 + F64(second) * 360.0 / 86_164.09 - @object.ra.degrees).to_radians()
  (latitude, dec) = (@latitude.to_radians(), @object.dec.degrees.to_radians())
  altitude = (latitude.sin() * dec.sin() + latitude.cos() * dec.cos() * hour_angle.cos()).asin()
  northward = dec.tan() * latitude.cos() - latitude.sin() * hour_angle.cos()
  Horizontal {
    altitude: altitude.to_degrees(),
    azimuth: (-hour_angle.sin()).atan2(northward).to_degrees(),
  }
}

// Returns twelve points around the object's edge, like the hours on a clock.
fn Evening.rim(self, second: Int) -> List<Horizontal> {
  center = @center(second)
  (up, radius) = (center.altitude.to_radians(), ((@object.size else 0.0) / 120.0).to_radians())
  List.filled_by(12, hour => {
    turn = (F64(hour) * 30.0).to_radians()
    height = up.sin() * radius.cos() + up.cos() * radius.sin() * turn.cos()
    aside = (turn.sin() * radius.sin() * up.cos()).atan2(radius.cos() - up.sin() * height)
    Horizontal {
      altitude: height.asin().to_degrees(),
      azimuth: center.azimuth + aside.to_degrees(),
    }
  })
}

fn Evening.height_above_ridge(self, direction: Horizontal) -> F64 {
  direction.altitude - ridge_height(@ridges, direction.azimuth)
}

test "a recommended object is clear of the ridges, even between the sampled minutes" {
  var split_nights = 0
  for seed in 0..400 {
    tonight = evening(seed)
    windows = tonight.assess(barely_lit, barely_lit).windows
    if windows.size > 1 { split_nights += 1 }
    for window in windows {
      for second in window.first * 60..=window.last * 60 by 10 {
        expect tonight.height_above_ridge(tonight.center(second)) > 1.0
      }
    }
  }

  expect split_nights >= 10
}

test "every side of a large object that's recommended is clear of the cliffs beside it" {
  var split_nights = 0
  for seed in 0..200 {
    tonight = evening_among_cliffs(seed)
    windows = tonight.assess(barely_lit, barely_lit).windows
    if windows.size > 1 { split_nights += 1 }
    for window in windows {
      for second in window.first * 60..=window.last * 60 by 30 {
        expect tonight.rim(second).all(point => tonight.height_above_ridge(point) > 1.0)
      }
    }
  }

  expect split_nights >= 10
}

// At the equator, the sun sinks from altitude 0 at the start, or else rises to it at the end.
test "a planet is shown just while the sun is low enough, and a degree below the whole outline" {
  var rng = random.new(1), kept_by_outline = 0
  for _ in 0..300 {
    var ridges = "", lowest = 90.0
    for point in 0..=rng.below(6) {
      (azimuth, altitude) = (between(edit rng, 0.0, 360.0), between(edit rng, -9.0, 12.0))
      ridges.add("{azimuth},{altitude}\n")
      lowest = min(lowest, altitude)

      // A slope can't be wider than 90 degrees.
      if point == 0 {
        for quarter in [0, 90, 180, 270] { ridges.add("{quarter},{altitude}\n") }
      }
    }

    (max_sun_altitude, is_dusk) = (between(edit rng, -6.0, -1.0), rng.below(2) == 0)
    thresholds = lodge.Thresholds { ..equator_lodge.thresholds, max_sun_altitude }
    site = Lodge { ..equator_lodge, thresholds }
    tonight = Scene { lodge: site, ridges, sun_risen: if is_dusk { 180.0 } else { -30.0 } }.night()
    windows = assess(tonight, on_equator("planet", 70.0, "-8,0.5,")).windows
    for minute, lit in tonight.lights {
      expect windows.any(window => window.first <= minute <= window.last)
        == (lit.sun_altitude <= max_sun_altitude and lit.sun_altitude <= lowest - 1.0)
    }

    if lowest - 1.0 < max_sun_altitude { kept_by_outline += 1 }
  }

  expect 100 <= kept_by_outline <= 200
}

test "a moon table with a fuller moon never improves a rating" {
  var changes = Set<(Rating, Rating)>()
  for seed in 0..200 {
    tonight = evening(seed)
    ratings = [(barely_lit, 2.0), (40.0, 50.0), (80.0, 72.0), (99.0, 100.0)].map(
      ((today, next_day)) => tonight.assess(today, next_day).rating
    )
    for i in 1..ratings.size {
      expect Int(ratings[i]) <= Int(ratings[i - 1])
      changes.add((ratings[0], ratings[i]))
    }
  }

  expect changes.size == 6  // Every way to keep or lose a rating came up.
}

test "a moon that's barely lit cures what's blamed on moonlight, and nothing else" {
  var blamed = 0
  for seed in 0..200 {
    full = evening(seed).assess(100.0, 100.0)
    new = evening(seed).assess(barely_lit, barely_lit)
    some(:unmet(unmet)) = full.limit else continue
    if unmet.condition == :moonlight {
      blamed += 1
      expect Int(new.rating) > Int(full.rating)
        or (new.limit is some(:unmet(other)) and other.condition == :moon_distance)
    } else if unmet.condition != :moon_distance {
      expect new.rating == full.rating
    }
  }

  expect blamed >= 10
}

test "any lodge and any object get a list" (site: Lodge, object: SkyObject, sun: u8, moon: u8) {
  quick = Lodge { ..site, pace: lodge.Pace { setup_minutes: 0, seconds_per_guest: 12 } }
  scene = Scene { lodge: quick, minutes: 5, sun_risen: F64(sun), moon_risen: F64(moon) }
  expect report.write_list(scene.night(), [object], zone.Zone.new_utc()).contains("(1)")
}
