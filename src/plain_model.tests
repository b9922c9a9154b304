// Compares whole assessments with a slow, plain version of README.md and NOTES.md, on generated
// lodges. It has its own positions, ridge search and optics, and works in magnitudes. All that it
// takes from the library is the sky's glow, which light.tests compares with published figures.
import math
import random
import ./almanac
import ./angles { Declination, RightAscension }
import ./catalog { Kind, SkyObject }
import ./conditions { Condition }
import ./fixtures { SkyRow, between, clockwise, night_from, ridge_height }
import ./horizon { Horizon, Point }
import ./light { Sky }
import ./lodge { Guests, Lodge, Pace, Standard, Thresholds }
import ./night { Night, Session }
import ./optics { Eyepiece, Framing, Telescope }
import ./rating { Rating }
import ./runs { Run }
import ./sphere { Equatorial, Horizontal, Location, cos, sin }

const start = fixtures.moment("2027-01-09T00:00:00Z")
const sidereal_angle_at_start = 108.3073
const minutes = 90

// The sun stands still, and the moon moves evenly from `moon` at the start to `later_moon`.
data Trial {
  site: Lodge,
  ridges: List<Point>,
  guests: Guests,
  sun: Equatorial,
  moon: Equatorial,
  later_moon: Equatorial,
  percent_lit: F64,
  later_percent_lit: F64,
  object: SkyObject,
}

// Whatever is drawn, a `base` of 1 asks for more than one of 0.
fn any_standard(edit rng: random.Rng, base: F64) -> Standard {
  Standard {
    min_altitude: 20.0 * (base + rng.float()),
    magnitude_margin: 3.0 * (base + rng.float()),
    min_contrast: -3.0 + 1.5 * (base + rng.float()),
    framing: Framing {
      max_percent_of_field: 100.0 - 25.0 * (base + rng.float()),
      min_apparent_size_arcmin: 60.0 * (base + rng.float()),
      min_apparent_split_arcmin: 4.0 * (base + rng.float()),
    },
  }
}

fn any_lodge(edit rng: random.Rng) -> Lodge {
  (latitude, longitude) = (between(edit rng, -55.0, 55.0), between(edit rng, -180.0, 180.0))
  var eyepieces = List<Eyepiece>()
  for name in ["A", "B", "C", "D"] {
    focal_length_mm = between(edit rng, 4.0, 55.0)
    eyepieces.push(Eyepiece {
      name,
      focal_length_mm,
      apparent_field: between(edit rng, 40.0, 90.0),
    })
  }

  Lodge {
    location: Location { latitude, longitude },
    time_zone: "UTC",
    sky: Sky { darkness: between(edit rng, 19.0, 22.0), extinction: between(edit rng, 0.1, 0.5) },
    telescope: Telescope {
      aperture_mm: between(edit rng, 80.0, 500.0),
      focal_length_mm: between(edit rng, 600.0, 2500.0),
      max_magnification: between(edit rng, 60.0, 300.0),
      eyepieces,
    },
    pace: Pace { setup_minutes: u16(rng.below(8)), seconds_per_guest: u16(20 + rng.below(100)) },
    thresholds: Thresholds {
      ridge_clearance: between(edit rng, 0.0, 4.0),
      max_sun_altitude: between(edit rng, -18.0, -1.0),
      min_moon_distance: between(edit rng, 1.0, 50.0),
      worthwhile: any_standard(edit rng, 0.0),
      showpiece: any_standard(edit rng, 1.0),
    },
  }
}

// Returns a position that's this far west of the meridian at the start.
fn past_meridian(site: Lodge, hour_angle: F64, dec: F64) -> Equatorial {
  ra = sidereal_angle_at_start + site.location.longitude - hour_angle
  Equatorial { ra: ra.floor_mod(360.0), dec }
}

fn trial(seed: Int) -> Trial {
  var rng = random.new(seed), ridges = List<Point>()
  site = any_lodge(edit rng)
  for sector in 0..24 {
    azimuth = (F64(sector) + rng.float()) * 15.0
    ridges.push(Point { azimuth, altitude: 60.0 * rng.float().powi(4) - 3.0 })
  }

  dec = site.location.latitude * 0.6 + between(edit rng, -40.0, 40.0)
  place = past_meridian(site, between(edit rng, -100.0, 80.0), dec)
  kind = Kind.all[rng.below(Kind.all.size)]
  size = F64(10.0).pow(between(edit rng, 0.0, 2.0) - if kind == :double { 2.2 } else { 0.1 })
  moon = past_meridian(site, between(edit rng, -115.0, 100.0), between(edit rng, -28.0, 28.0))
  percent_lit = between(edit rng, 0.0, 99.0)
  Trial {
    site,
    ridges,
    guests: Guests(1 + rng.below(20)),
    sun: past_meridian(site, between(edit rng, 85.0, 150.0), between(edit rng, -23.0, 23.0)),
    moon,
    later_moon: Equatorial { ra: moon.ra + 0.8, dec: moon.dec + 0.2 },
    percent_lit,
    later_percent_lit: percent_lit + 1.0,
    object: SkyObject {
      name: "X",
      kind,
      ra: RightAscension { degrees: place.ra },
      dec: Declination { degrees: place.dec },
      magnitude: between(edit rng, 3.0, 11.0),
      size: if kind == :star { none } else { size },
      width: if kind == :galaxy { size * between(edit rng, 0.2, 1.0) } else { none },
    },
  }
}

data Verdict {
  rating: Rating,
  eyepiece: Text? = none,
  windows: List<Run> = [],
  limit: Condition? = none,
  longest_run: Run? = none,
  also: Condition? = none,
}

fn Trial.night(self) -> Night {
  end = start + 1m * minutes
  rows = [
    SkyRow { time: start, sun: @sun, moon: @moon, percent_lit: @percent_lit },
    SkyRow { time: end, sun: @sun, moon: @later_moon, percent_lit: @later_percent_lit },
  ]
  night_from(rows, Session { start, end, guests: @guests }, @site, Horizon(@ridges))
}

fn Trial.library_verdict(self) -> Verdict {
  found = rating.assess(@night(), @object)
  verdict = Verdict { rating: found.rating, eyepiece: found.eyepiece?.name, windows: found.windows }
  some(:unmet(unmet)) = found.limit else return verdict
  Verdict { ..verdict, limit: unmet.condition, longest_run: unmet.longest_run, also: unmet.also }
}

// Precession is 27 years at the yearly rates of 2000, which is good to a few thousandths of a
// degree.
fn Trial.seen(self, at: Equatorial, minute: Int) -> Horizontal {
  ra = at.ra + 0.34617 + 0.15044 * sin(at.ra) * sin(at.dec) / cos(at.dec)
  (dec, latitude) = (at.dec + 0.15044 * cos(at.ra), @site.location.latitude)
  hour_angle = sidereal_angle_at_start + @site.location.longitude + F64(minute) * 0.2506845 - ra
  height = sin(latitude) * sin(dec) + cos(latitude) * cos(dec) * cos(hour_angle)
  northward = sin(dec) / cos(dec) * cos(latitude) - sin(latitude) * cos(hour_angle)
  Horizontal {
    altitude: height.asin().to_degrees(),
    azimuth: (-sin(hour_angle)).atan2(northward).to_degrees(),
  }
}

fn Trial.object_at(self, minute: Int) -> Horizontal {
  @seen(Equatorial { ra: @object.ra.degrees, dec: @object.dec.degrees }, minute.clamp(0, minutes))
}

fn Trial.geocentric_moon_at(self, minute: Int) -> Horizontal {
  share = F64(minute) / F64(minutes)
  @seen(Equatorial { ra: @moon.ra + 0.8 * share, dec: @moon.dec + 0.2 * share }, minute)
}

fn Trial.is_refused(self) -> Bool {
  List.filled_by(minutes + 1, minute => minute).any(minute => {
    @percent_lit + F64(minute) / F64(minutes) <= 1.0
      and @geocentric_moon_at(minute).angle_to(@seen(@sun, minute)) > 30.0
  })
}

fn Trial.moon_at(self, minute: Int) -> Horizontal {
  from_center = @geocentric_moon_at(minute)
  Horizontal { ..from_center, altitude: from_center.altitude - 0.95 * cos(from_center.altitude) }
}

// Returns the highest ridge under the object, from the minute before to the minute after.
fn Trial.ridge_at(self, minute: Int) -> F64 {
  (here, radius) = (@object_at(minute).azimuth, (@object.size else 0.0) / 120.0)
  var left = here, right = here
  for center in [minute - 1, minute, minute + 1].map(each_minute => @object_at(each_minute)) {
    azimuth = here + clockwise(here - 180.0, center.azimuth) - 180.0
    left = min(left, azimuth - radius / cos(center.altitude))
    right = max(right, azimuth + radius / cos(center.altitude))
  }

  var highest = max(ridge_height(@ridges, left), ridge_height(@ridges, right))
  for point in @ridges {
    if clockwise(left, point.azimuth) <= right - left { highest = max(highest, point.altitude) }
  }

  highest
}

fn Trial.power(self, eyepiece: Eyepiece) -> F64 {
  @site.telescope.focal_length_mm / eyepiece.focal_length_mm
}

// Returns the width of the beam that gets into the eye, measured at the aperture.
fn Trial.used_mm(self, eyepiece: Eyepiece) -> F64 {
  min(@site.telescope.aperture_mm, 7.0 * @power(eyepiece))
}

fn Trial.eyepiece_for(self, wanted: Framing) -> Eyepiece? {
  suitable = @site.telescope.eyepieces.filter(eyepiece => {
    if @power(eyepiece) > @site.telescope.max_magnification { return false }
    apparent = (@object.size else return true) * @power(eyepiece)
    if apparent / 60.0 / eyepiece.apparent_field > wanted.max_percent_of_field / 100.0 {
      return false
    }

    if @object.kind != :double { return apparent >= wanted.min_apparent_size_arcmin }
    apparent >= wanted.min_apparent_split_arcmin
      and (@object.size else 0.0) * 60.0 * @site.telescope.aperture_mm >= 116.0
  })

  suitable.sorted_by(eyepiece => @power(eyepiece)).max_by(eyepiece => @used_mm(eyepiece))
}

// Returns how many magnitudes the object has to spare in this glow: in brightness, and in contrast.
fn Trial.to_spare(
  self,
  wanted: Standard,
  eyepiece: Eyepiece,
  altitude: F64,
  glow: F64,
) -> (F64, F64) {
  sky = 26.331 - 2.5 * glow.log10()
  height = sin(max(altitude, 0.0))
  dimming = @site.sky.extinction / (height + 0.025 * (-11.0 * height).exp())

  naked_eye = 7.93 - 5.0 * (F64(10.0).pow(4.316 - sky / 5.0) + 1.0).log10()
  faintest = naked_eye + 5.0 * (@used_mm(eyepiece) / 7.0).log10() - (dimming - @site.sky.extinction)
  brightness = faintest - @object.magnitude - wanted.magnitude_margin
  if @object.kind is not :globular | :nebula | :galaxy { return (brightness, F64.infinity()) }

  size = @object.size else panic("only a star has no size")
  square_arcseconds = math.pi * (size * 30.0) * ((@object.width else size) * 30.0)
  surface = @object.magnitude + 2.5 * square_arcseconds.log10() + dimming
  (brightness, sky - surface - wanted.min_contrast)
}

// In the order that NOTES.md gives.
const conditions_in_order: List<Condition> = [
  :horizon,
  :ridge,
  :altitude,
  :eyepiece,
  :brightness,
  :contrast,
  :twilight,
  :moonlight,
  :moon_distance,
]

// Counts the conditions that are met before one isn't. Each has to be met with `slack` to spare.
fn Trial.conditions_met(self, wanted: Standard, minute: Int, slack: F64) -> Int {
  (thresholds, sky) = (@site.thresholds, @site.sky)
  (object, moon, sun) = (@object_at(minute), @moon_at(minute), @seen(@sun, minute))
  lower_edge = object.altitude - (@object.size else 0.0) / 120.0
  if object.altitude < slack { return 0 }
  if lower_edge - @ridge_at(minute) - thresholds.ridge_clearance < slack { return 1 }
  if object.altitude - wanted.min_altitude < slack { return 2 }
  eyepiece = @eyepiece_for(wanted.framing) else return 3

  var glow = sky.night_glow(object.altitude)
  in_the_dark = @to_spare(wanted, eyepiece, object.altitude, glow)
  if in_the_dark.0 < slack { return 4 }
  if in_the_dark.1 < slack { return 5 }

  glow += sky.twilight_glow(object.altitude, sun.altitude)
  in_twilight = @to_spare(wanted, eyepiece, object.altitude, glow)
  if thresholds.max_sun_altitude - sun.altitude < slack { return 6 }
  if @ridges.any(point => point.altitude - 1.0 - sun.altitude < slack) { return 6 }
  if min(in_twilight.0, in_twilight.1) < slack { return 6 }
  if -0.83 - moon.altitude > slack { return 9 }

  risen = Horizontal { ..moon, altitude: max(moon.altitude, -0.82) }
  glow += light.at_phase(
    sky.full_moon_glow(object, risen),
    @percent_lit + F64(minute) / F64(minutes),
  )
  in_moonlight = @to_spare(wanted, eyepiece, object.altitude, glow)
  if min(in_moonlight.0, in_moonlight.1) < slack { return 7 }
  if object.angle_to(moon) - thresholds.min_moon_distance < slack { 8 } else { 9 }
}

fn stretches(met: [Int], count: Int) -> List<Run> {
  var found = List<Run>()
  for first in 0..met.size {
    if met[first] < count or (first > 0 and met[first - 1] >= count) { continue }
    var last = first
    while last + 1 < met.size and met[last + 1] >= count { last += 1 }
    found.push(Run { first, last })
  }

  found
}

fn first_to_fail(met: [Int], stretch: Run?) -> Condition? {
  run = try stretch
  for index, condition in conditions_in_order {
    if met[run.first..run.last + 1].any(count => count <= index) { return condition }
  }

  none
}

fn Trial.has_time(self, run: Run) -> Bool {
  pace = @site.pace
  (run.last - run.first) * 60
    >= Int(pace.setup_minutes) * 60 + Int(@guests) * pace.seconds_per_guest
}

fn Trial.model_verdict(self, slack: F64) -> Verdict {
  var verdict = Verdict { rating: :skip }
  thresholds = @site.thresholds
  for (grade, wanted) in [
    (Rating.showpiece, thresholds.showpiece),
    (Rating.worthwhile, thresholds.worthwhile),
  ] {
    met = List.filled_by(minutes + 1, minute => @conditions_met(wanted, minute, slack))
    windows = stretches(met, 9).filter(run => @has_time(run))
    if not windows.is_empty() {
      return Verdict {
        ..verdict,
        rating: grade,
        eyepiece: @eyepiece_for(wanted.framing)?.name,
        windows,
      }
    }

    var count = 1
    while stretches(met, count).any(run => @has_time(run)) { count += 1 }
    verdict.limit = conditions_in_order[count - 1]
    verdict.longest_run = stretches(met, count).max_by(run => run.last - run.first)
    verdict.also = first_to_fail(met, verdict.longest_run)
  }

  verdict
}

test "an assessment is what the plain model gives" {
  var compared = 0, seen = Set<(Rating, Condition?)>()
  for seed in 0..1500 {
    tonight = trial(seed)
    if tonight.is_refused() {
      expect tonight.library_verdict() fails almanac.BadTable.moon_too_dim(_)
      compared += 1
      continue
    }

    // The model's positions are a little rough, so it can't call a minute that's this close.
    slack = 0.01
    expected = tonight.model_verdict(slack)
    if expected != tonight.model_verdict(-slack) { continue }

    expect (seed, tonight.library_verdict()) == (seed, expected)
    compared += 1
    seen.add((expected.rating, expected.limit))
  }

  expect compared >= 1350

  // Every condition has made a skip, and all but the horizon and the ridge have cost a showpiece.
  expect seen.size == 9 + 7 + 1
}

test "a showpiece that's lowered to worthwhile loses none of its time" {
  var showpieces = 0
  for seed in 0..1500 {
    tonight = trial(seed)
    if tonight.is_refused() { continue }
    (evening, object) = (tonight.night(), tonight.object)
    listed = rating.assess(evening, object)
    if listed.rating != :showpiece { continue }

    wider = rating.as_worthwhile(evening, object).windows
    for window in listed.windows {
      expect wider.any(other => other.first <= window.first and window.last <= other.last)
    }

    showpieces += 1
  }

  expect showpieces > 50
}
