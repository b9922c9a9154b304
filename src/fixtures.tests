// Values that several test files share.
import random
import time
import ./catalog { SkyObject }
import ./light { Sky }
import ./lodge { Guests, Lodge, Pace, Standard, Thresholds }
import ./sphere { Equatorial, Location }
import ./almanac { MoonRow, MoonTable, Percent, SunRow, SunTable }
import ./angles { Declination, RightAscension }
import ./horizon { Horizon, Point }
import ./night { Night, Session }
import ./optics { Eyepiece, Framing, Telescope }

pub fn moment(text: Str) -> Moment { time.parse(text) else panic("a test's time is valid") }

// Makes an object from a row of a catalog.
pub fn listed(row: Str) -> SkyObject {
  catalog.parse("name,kind,ra,dec,magnitude,size_arcmin,width_arcmin\n{row}")[0]
}

// These give 50x with a field of 72 arcminutes, 200x with 15, and 400x, which is too much.
pub const telescope = Telescope {
  aperture_mm: 200.0,
  focal_length_mm: 2000.0,
  max_magnification: 250.0,
  eyepieces: [
    Eyepiece { name: "10 mm", focal_length_mm: 10.0, apparent_field: 50.0 },
    Eyepiece { name: "40 mm", focal_length_mm: 40.0, apparent_field: 60.0 },
    Eyepiece { name: "5 mm", focal_length_mm: 5.0, apparent_field: 50.0 },
  ],
}

pub const framing = Framing {
  max_percent_of_field: 100.0,
  min_apparent_size_arcmin: 50.0,
  min_apparent_split_arcmin: 5.0,
}

// From the equator, an object at declination 0 rises straight up at a degree every four minutes,
// so its windows can be worked out by hand. Ten guests need 20 minutes.
pub const equator_lodge = Lodge {
  location: Location { latitude: 0.0, longitude: 0.0 },
  time_zone: "UTC",
  sky: Sky { darkness: 21.7, extinction: 0.2 },
  telescope,
  pace: Pace { setup_minutes: 5, seconds_per_guest: 90 },
  thresholds: Thresholds {
    ridge_clearance: 1.0,
    max_sun_altitude: -6.0,
    min_moon_distance: 10.0,
    worthwhile: Standard { min_altitude: 10.0, magnitude_margin: 3.0, min_contrast: -2.0, framing },
    showpiece: Standard { min_altitude: 30.0, magnitude_margin: 6.0, min_contrast: -1.0, framing },
  },
}

// In the year 2000, precession doesn't move anything.
pub const start = moment("2000-01-01T20:00:00Z")

// Returns the right ascension that has risen this many degrees past the east point at `start`.
// It's overhead at 90, and sets at 180.
pub fn risen_by(degrees: F64) -> RightAscension {
  sidereal_angle_at_start = 40.78917
  RightAscension { degrees: (sidereal_angle_at_start + 90.0 - degrees).floor_mod(360.0) }
}

// An object at declination 0. `looks` is its magnitude, size and width.
pub fn on_equator(kind: Str, risen: F64, looks: Str) -> SkyObject {
  listed("X,{kind},{risen_by(risen)},0,{looks}")
}

// Returns the position at this declination whose right ascension is `risen_by(degrees)`.
pub fn risen_to(degrees: F64, dec: F64 = 0.0) -> Equatorial {
  Equatorial { ra: risen_by(degrees).degrees, dec }
}

// A made-up row for both the sun table and the moon table.
pub data SkyRow { time: Moment, sun: Equatorial, moon: Equatorial, percent_lit: Percent }

// Fails just as `Night.new` does.
pub fn night_from(
  rows: [SkyRow],
  session: Session,
  site: Lodge = equator_lodge,
  outline: Horizon = level_outline,
) -> Night {
  sun = rows.map(row => SunRow { time: row.time, ra: ra_of(row.sun), dec: dec_of(row.sun) })
  moon = rows.map(row => MoonRow {
    time: row.time,
    ra: ra_of(row.moon),
    dec: dec_of(row.moon),
    percent_lit: row.percent_lit,
  })

  Night(site, outline, SunTable(sun), MoonTable(moon), session)
}

const level_outline = Horizon([Point { azimuth: 0.0, altitude: 0.0 }])

fn ra_of(at: Equatorial) -> RightAscension { RightAscension { degrees: at.ra.floor_mod(360.0) } }
fn dec_of(at: Equatorial) -> Declination { Declination { degrees: at.dec } }

// About the least that a moon may be lit when it's far from the sun.
pub const barely_lit = 1.000001

// A session at the equator lodge. By default, the sun and the moon are both far below the horizon.
pub data Scene {
  lodge: Lodge = equator_lodge,
  ridges: Text = "0,0",
  minutes: Size = 120,
  guests: Guests = 10,
  sun_risen: F64 = 240.0,
  moon_risen: F64 = 240.0,
  percent_lit: Percent = 100.0,
}

pub fn Scene.night(self) -> Night {
  (sun, moon) = (risen_to(@sun_risen), risen_to(@moon_risen))
  night_from(
    [start, start + 24h].map(time => SkyRow { time, sun, moon, percent_lit: @percent_lit }),
    Session { start, end: start + 1m * @minutes, guests: @guests },
    @lodge,
    horizon.parse("azimuth,altitude\n{@ridges}"),
  )
}

pub fn between(edit rng: random.Rng, low: F64, high: F64) -> F64 {
  low + rng.float() * (high - low)
}

pub fn clockwise(from: F64, to: F64) -> F64 { (to - from).floor_mod(360.0) }

// Finds the outline's height by a plain search, with none of the library's code.
pub fn ridge_height(ridges: [Point], azimuth: F64) -> F64 {
  left = ridges.min_by(point => clockwise(point.azimuth, azimuth)) else panic("there are ridges")
  right = ridges.min_by(point => clockwise(azimuth, point.azimuth)) else panic("there are ridges")
  slope = (right.altitude - left.altitude) / clockwise(left.azimuth, right.azimuth)
  left.altitude + slope * clockwise(left.azimuth, azimuth)
}

// Returns the real sun's J2000 place, with none of the library's code. It solves Kepler's equation
// for the Earth's orbit in JPL's "Approximate Positions of the Planets".
pub fn true_sun(at: Moment) -> Equatorial {
  centuries = (at - moment("2000-01-01T12:00:00Z")).float_seconds() / (36_525.0 * 86_400.0)
  eccentricity = 0.01671123 - 0.00004392 * centuries
  perihelion = (102.93768193 + 0.32327364 * centuries).to_radians()
  mean = (100.46457166 + 35_999.37244981 * centuries).to_radians() - perihelion
  var eccentric = mean
  for _ in 0..5 { eccentric = mean + eccentricity * eccentric.sin() }

  across = (1.0 - eccentricity * eccentricity).sqrt() * eccentric.sin()
  earth = perihelion + across.atan2(eccentric.cos() - eccentricity)
  tilt = F64(23.43928).to_radians()
  Equatorial {
    ra: (-earth.sin() * tilt.cos()).atan2(-earth.cos()).to_degrees().floor_mod(360.0),
    dec: (-earth.sin() * tilt.sin()).asin().to_degrees(),
  }
}
