// One evening's session, sampled once a minute, and an object's track through it.
import ./almanac { Moon, MoonTable, SunTable }
import ./catalog { SkyObject }
import ./horizon { Horizon }
import ./light { Glow, Sky }
import ./lodge { Guests, Lodge }
import ./sphere { Bearing, Distance, Equatorial, Horizontal, Location }

part lemmas/night

pub data Session { start: Moment, end: Moment, guests: Guests } where start <= end

pub fn Session.minutes(self) -> Size {
  // The last sample is in the session's last minute, so no window runs past its end.
  claim @time_of(result) <= @end and @end - @time_of(result) < 1m

  (@end - @start).ms() / 60_000
}

pub fn Session.time_of(self, minute: Int) -> Moment { @start + 1m * minute }

pub data SunAndMoon { sun_altitude: F64, moon: Moon }

pub type Night {
  pub readonly lodge: Lodge,
  pub readonly horizon: Horizon,
  pub readonly session: Session,
  internal readonly lights: List<SunAndMoon>,
}
  // Both the start and the end of the session are sampled.
  claim @lights.size == @session.minutes() + 1

// Fails if either table doesn't cover the whole session, or the moon is too dim for its place.
pub fn Night.new(
  take lodge: Lodge,
  take horizon: Horizon,
  sun: SunTable,
  moon: MoonTable,
  session: Session,
) -> Night fails almanac.BadTable {
  claim if succeeds {
    identical(result.lodge, old lodge)
      and identical(result.horizon, old horizon)
      and result.session == session
  }

  claim if succeeds {
    every minute, lit in result.lights {
      sun.altitude((old lodge).location, session.time_of(minute)) returns sun_altitude
        and moon.seen_from((old lodge).location, session.time_of(minute)) returns seen
        and identical(lit, SunAndMoon { sun_altitude, moon: seen })
    }
  }

  var lights = List<SunAndMoon>()
  for minute in 0..session.minutes() + 1 {
    time = session.time_of(minute)
    lights.push(SunAndMoon {
      sun_altitude: sun.altitude(lodge.location, time),
      moon: moon.seen_from(lodge.location, time),
    })
  }

  // This comes last, so that a gap in either table is reported first, wherever it is.
  refuse_dim_moon(sun, moon, session)
  Night { lodge, horizon, session, lights }
}

fn refuse_dim_moon(sun: SunTable, moon: MoonTable, session: Session) {
  for minute in 0..session.minutes() + 1 {
    time = session.time_of(minute)
    if moon.is_too_dim(sun, time) { fail almanac.BadTable.moon_too_dim(time) }
  }
}

// Returns how long the whole group takes to see one object.
pub fn Night.minutes_needed(self) -> Size {
  spec seconds =
    Int(@lodge.pace.setup_minutes) * 60 + Int(@session.guests) * @lodge.pace.seconds_per_guest

  // A minute more than they need could cost an object its window.
  claim seconds <= result * 60 < seconds + 60

  @lodge.pace.minutes_for(@session.guests)
}

// Where an object is at one minute, and what the sky is like around it.
pub data Sample {
  direction: Horizontal,
  // The highest ridge that any part of it passes, from the minute before to the minute after.
  ridge_altitude: F64,
  sun_altitude: F64,
  moon_distance: F64?,  // This is none while the moon is down.
  night_glow: Glow,
  twilight_glow: Glow,
  moon_glow: Glow,
}

pub fn Sample.moonless_glow(self) -> F64 { @night_glow + @twilight_glow }
pub fn Sample.total_glow(self) -> F64 { @moonless_glow() + @moon_glow }

// Some part of the object is at this azimuth. With `returns`, this has an answer even if the width
// couldn't be calculated, so the claims that use it needn't assume that it can be.
pub spec fn Sample.spans(self, azimuth: Bearing, object: SkyObject) -> Bool {
  if @direction.half_width((object.size else 0.0) / 120.0) returns reach {
    horizon.is_within(azimuth, @direction.azimuth, reach)
  }
}

// Nothing on the outline under any part of the object is higher than this sample's ridge.
pub spec fn Sample.has_highest_ridge(self, outline: Horizon, object: SkyObject) -> Bool {
  every azimuth: Bearing {
    if @spans(azimuth, object) { outline.altitude_at(azimuth) <= @ridge_altitude }
  }
}

// Returns a sample for each minute of the session.
pub fn Night.track(self, object: SkyObject) -> List<Sample> {
  spec places = path_of(object, @lodge.location, @session)
  claim result.size == @session.minutes() + 1
  claim every minute, sample in result {
    identical(
      sample,
      Sample(
        @lodge.sky,
        @lights[minute],
        places[minute].center,
        ridge_passed(@horizon, places, minute),
      ),
    )
  }

  claim every minute, sample in result {
    identical(sample.sun_altitude, @lights[minute].sun_altitude)
  }

  claim every sample in result { sample.has_highest_ridge(@horizon, object) }

  path = path_of(object, @lodge.location, @session)
  List.filled_by(@lights.size, minute => {
    Sample(@lodge.sky, @lights[minute], path[minute].center, ridge_passed(@horizon, path, minute))
  })
}

// The catalog doesn't say which way an object is turned, so it's a disc as wide as its long axis.
data Place { center: Horizontal, half_width: Distance }

fn path_of(object: SkyObject, location: Location, session: Session) -> List<Place> {
  claim every place in result {
    identical(place.half_width, place.center.half_width((object.size else 0.0) / 120.0))
  }

  position =
    Equatorial { ra: object.ra.degrees, dec: object.dec.degrees }.precessed_to(session.start)
  List.filled_by(session.minutes() + 1, minute => {
    center = position.seen_from(location, session.time_of(minute))
    Place { center, half_width: center.half_width(object.radius_degrees()) }
  })
}

// Looking along the path catches a spire so narrow that the object crosses it between two samples,
// and looking to each side catches a cliff that hides only its edge.
fn ridge_passed(ridges: Horizon, path: [Place], minute: Int) -> F64 {
  claim every azimuth: Bearing {
    if horizon.is_within(azimuth, path[minute].center.azimuth, path[minute].half_width) {
      ridges.altitude_at(azimuth) <= result
    }
  }

  (before, here, after) =
    (path[max(minute - 1, 0)], path[minute], path[min(minute + 1, path.size - 1)])
  max(ridge_between(ridges, before, here), ridge_between(ridges, here, after))
}

fn ridge_between(ridges: Horizon, a: Place, b: Place) -> F64 {
  claim not result.is_nan()
  claim every azimuth: Bearing {
    if horizon.is_within(azimuth, a.center.azimuth, a.half_width) {
      ridges.altitude_at(azimuth) <= result
    }
  }

  reach = max(a.half_width, b.half_width)
  highest = ridges.highest_between(a.center.azimuth, b.center.azimuth, reach)
  proof horizon.more_reach_covers_more(a.center.azimuth, a.half_width, reach)
  highest
}

fn Sample.new(sky: Sky, lights: SunAndMoon, direction: Horizontal, ridge_altitude: F64) -> Sample {
  moon = lights.moon
  Sample {
    direction,
    ridge_altitude,
    sun_altitude: lights.sun_altitude,
    moon_distance: if almanac.is_moon_up(moon.direction) {
      direction.angle_to(moon.direction)
    } else {
      none
    },
    night_glow: sky.night_glow(direction.altitude),
    twilight_glow: sky.twilight_glow(direction.altitude, lights.sun_altitude),
    moon_glow: light.at_phase(sky.full_moon_glow(direction, moon.direction), moon.percent_lit),
  }
}
