import ./fixtures { moment }

test "sidereal time matches Meeus's example 12.b" {
  expect sidereal_angle(moment("1987-04-10T19:21:00Z"), 0.0).is_near(128.7378734, 0.0001)
}

test "Venus from Washington matches Meeus's example 13.b" {
  washington = Location { latitude: 38.92139, longitude: -77.06556 }
  venus = Equatorial { ra: 347.31934, dec: -6.71989 }
  seen = venus.seen_from(washington, moment("1987-04-10T19:21:00Z"))
  expect seen.altitude.is_near(15.1249, 0.002)
  expect seen.azimuth.is_near(248.0337, 0.002)
}

test "the precession of Theta Persei matches Meeus's example 21.b" {
  moved = Equatorial { ra: 41.054063, dec: 49.227750 }.precessed_to(moment("2028-11-13T04:33:36Z"))
  expect moved.ra.is_near(41.547214, 0.00001)
  expect moved.dec.is_near(49.348483, 0.00001)
}

test "the pole is as high as the latitude, everywhere and always" (location: Location, at: Moment) {
  seen = Equatorial { ra: 0.0, dec: 90.0 }.seen_from(location, at)
  expect seen.altitude.is_near(location.latitude, 1e-9)
}

test "from the southern hemisphere, the equator culminates in the north" {
  (namib, at) = (Location { latitude: -25.0, longitude: 16.0 }, moment("2027-01-08T20:00:00Z"))
  seen = Equatorial { ra: sidereal_angle(at, 16.0), dec: 0.0 }.seen_from(namib, at)
  expect seen.angle_to(Horizontal { altitude: 65.0, azimuth: 0.0 }) < 0.0001
}

test "moving across zero hours takes the short way" {
  between = Equatorial { ra: 355.0, dec: 0.0 }.toward(Equatorial { ra: 9.0, dec: 0.0 }, 0.5)
  expect between.ra.is_near(2.0, 1e-9)
}

test "the angle between two directions may pass over the zenith" {
  east = Horizontal { altitude: 60.0, azimuth: 90.0 }
  expect east.angle_to(Horizontal { altitude: 50.0, azimuth: 270.0 }).is_near(70.0, 1e-9)
}

test "a disc spans more azimuth the higher it is" {
  (altitude, radius, expected) = each(
    (0.0, 2.0, 2.0),
    (60.0, 0.5, 1.0),
    (45.0, 30.0, 45.0),
    (89.6, 0.5, 180.0),
    (90.0, 0.0, 0.0),
  )
  expect Horizontal { altitude, azimuth: 0.0 }.half_width(radius).is_near(expected, 0.0001)
}

test "the sun's J2000 place matches Meeus's example 26.b" {
  published = Equatorial { ra: 198.47359, dec: -7.82251 }
  expect real_sun(moment("1992-10-13T00:00:00Z")).angle_to(published) < 0.01
}

test "all through this century, it's where the Earth's orbit puts it" {
  for day in 0..37_000 by 11 {
    at = moment("2000-01-01T00:00:00Z") + 24h * day
    expect real_sun(at).angle_to(fixtures.true_sun(at)) < 0.02
  }
}
