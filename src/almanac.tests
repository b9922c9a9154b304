import ./fixtures { moment }

const north_pole = Location { latitude: 90.0, longitude: 0.0 }

const moon_rows = """
  time,ra,dec,percent_lit
  2000-01-02T00:00:00Z,00:00,+04:00,50
  2000-01-01T00:00:00Z,00:00,-04:00,40
  2000-01-05T00:00:00Z,02:00,+10:00,80
  """

test "the moon is interpolated between unsorted rows, and lowered by parallax" {
  moon = parse_moon(moon_rows).seen_from(north_pole, moment("2000-01-01T12:00:00Z"))
  expect moon.percent_lit == 45.0
  expect moon.direction.altitude.is_near(-0.95, 0.001)
  expect not is_moon_up(moon.direction)
}

test "rounding doesn't make a fuller row into a dimmer moon" {
  moons = ["0.1", "0.10000000000000002"].map(lit => {
    moon = parse_moon(moon_rows.replace(",40", ",{lit}").replace(",50", ",0.5"))
    moon.seen_from(north_pole, moment("2000-01-01T12:00:00Z")).percent_lit
  })

  expect moons[0] <= moons[1]
}

test "a row covers its own time, even at the end of the table" {
  moon = parse_moon(moon_rows).seen_from(north_pole, moment("2000-01-05T00:00:00Z"))
  expect moon.percent_lit == 80.0 and is_moon_up(moon.direction)
}

test "a time before the table, in a long gap or after it is refused" {
  at = moment(each("1999-12-31T23:59:00Z", "2000-01-02T00:01:00Z", "2000-01-05T00:01:00Z"))
  expect parse_moon(moon_rows).seen_from(north_pole, at) fails BadTable.not_covered(:moon, _)
  expect SunTable.new([]).altitude(north_pole, at) fails BadTable.not_covered(:sun, _)
}

test "rows may be just as far apart as README.md says, and no more" {
  (first, origin) = (moment("2000-01-01T00:00:00Z"), RightAscension { degrees: 0.0 })
  (dec, extra) = (Declination { degrees: 0.0 }, each(0s, 1s))
  sun = SunTable([first, first + 240h + extra].map(time => SunRow { time, ra: origin, dec }))
  moon = MoonTable([first, first + 48h + extra].map(time => MoonRow {
    time,
    ra: origin,
    dec,
    percent_lit: 50.0,
  }))

  if extra == 0s {
    expect sun.altitude(north_pole, first + 1h).is_near(0.0, 0.001)
    expect moon.seen_from(north_pole, first + 12h).percent_lit == 50.0
  } else {
    expect sun.altitude(north_pole, first + 1h) fails BadTable.not_covered(:sun, _)
    expect moon.seen_from(north_pole, first + 12h) fails BadTable.not_covered(:moon, _)
  }
}

test "two rows for one time are refused, however it's written" {
  expect parse_moon(moon_rows + "\n2000-01-01T17:00:00-07:00,1h,0,50") fails BadTable.repeated_time(
    _
  )
}

test "the sun sets at Greenwich when the almanac says" {
  sun = parse_sun("""
    time,ra,dec
    2000-01-01T00:00:00Z,18:42:54,-23:04:16
    2000-01-02T00:00:00Z,18:47:19,-22:59:30
    """)
  greenwich = Location { latitude: 51.48, longitude: 0.0 }
  expect sun.altitude(greenwich, moment("2000-01-01T16:01:00Z")).is_near(-0.83, 0.1)
}
