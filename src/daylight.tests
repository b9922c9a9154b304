import ./fixtures { equator_lodge, moment }
import ./sphere { Location }

const true_rows = """
  time,ra,dec
  2027-01-05T00:00:00Z,19:00.9,-22:42
  2027-01-09T00:00:00Z,19:18.4,-22:13
  """

fn check_at(time_zone: Str, longitude: Longitude, rows: Str = true_rows) {
  start = moment("2027-01-08T20:00:00Z")
  site = Lodge { ..equator_lodge, time_zone, location: Location { latitude: 0.0, longitude } }
  check(site, almanac.parse_sun(rows), Session { start, end: start + 2h, guests: 1 })
}

test "a sun that's out of place, or missing, is refused even under UTC" {
  expect check_at("UTC", 0.0) succeeds
  expect check_at("UTC", 0.0, true_rows.replace(",-", ",")) fails BadTable.sun_out_of_place(_)
  expect check_at("UTC", 0.0, "time,ra,dec") fails BadTable.not_covered(:sun, _)
}

test "exactly four hours is accepted, even in a zone that's off the hour" {
  expect check_at("Asia/Kathmandu", each(26.25, 146.25)) succeeds
  expect check_at("Asia/Kathmandu", each(26.24, 146.26)) fails BadTime.far_from_solar_time(_, _)
}

test "clocks that are a whole day ahead of the sun are accepted" {
  expect check_at("Pacific/Kiritimati", -157.4) succeeds
}

test "only the zone that's named UTC is exempt" {
  expect check_at("UTC", 180.0) succeeds
  expect check_at(each("Etc/UTC", "Europe/London"), 180.0) fails BadTime.far_from_solar_time(_, _)
  expect check_at("Desert", 0.0) fails BadTime.unknown_zone(_)
}
