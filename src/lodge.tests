import ./fixtures

test "a lodge reads back from its JSON" (lodge: Lodge) { expect parse(json.encode(lodge)) == lodge }

test "a setting that's misspelled, impossible or out of order is refused" {
  text = json.encode(fixtures.equator_lodge)
  expect parse(text) == fixtures.equator_lodge
  (good, bad) = each(
    (`"latitude":0`, `"latitude":91`),
    (`"latitude":0`, `"elevation":900,"latitude":0`),
    (`"max_sun_altitude":-6`, `"max_sun_altitude":0`),
    (`"ridge_clearance":1`, `"ridge_clearance":-1`),
    (`"seconds_per_guest":90`, `"seconds_per_guest":0`),
    (`"min_altitude":30`, `"min_altitude":9`),
    (`"magnitude_margin":6`, `"magnitude_margin":2`),
    (`"min_contrast":-1`, `"min_contrast":-3`),
  )
  expect parse(text.replace(good, bad)) fails json.Error { .. }
}

test "a showpiece's framing can't ask for less in any way" {
  usual = fixtures.equator_lodge.thresholds.worthwhile
  stricter = Standard {
    ..usual,
    framing: each(
      Framing { ..usual.framing, max_percent_of_field: 99.0 },
      Framing { ..usual.framing, min_apparent_size_arcmin: 51.0 },
      Framing { ..usual.framing, min_apparent_split_arcmin: 6.0 },
    ),
  }

  expect stricter.is_as_strict_as(usual) and not usual.is_as_strict_as(stricter)
}

test "the group's time is rounded up to a whole minute" {
  pace = Pace { setup_minutes: 5, seconds_per_guest: 90 }
  expect pace.minutes_for(10) == 20
  expect pace.minutes_for(11) == 22
}
