// Refuses the mistakes in a lodge's files that would pass day off as night: a sun that isn't the
// real one, or a longitude on the wrong side of the world.
import ./almanac { BadTable, SunTable }
import ./local_time { BadTime }
import ./lodge { Lodge }
import ./night { Session }
import ./sphere { Longitude }

pub fn check(lodge: Lodge, sun: SunTable, session: Session) fails BadTable | BadTime {
  claim if succeeds {
    every minute in 0..=session.minutes() {
      sun.position(session.time_of(minute)) returns given
        and given.angle_to(sphere.real_sun(session.time_of(minute))) <= 1.0
    }
  }

  for minute in 0..session.minutes() + 1 {
    time = session.time_of(minute)
    is_in_place = sun.position(time).angle_to(sphere.real_sun(time)) <= 1.0
    if not is_in_place { fail BadTable.sun_out_of_place(time) }
  }

  // An observatory may keep UTC wherever it is.
  if lodge.time_zone == "UTC" { return }
  offset = local_time.clock_of(lodge).offset_at(session.start)
  if hours_from_solar_time(offset.seconds, lodge.location.longitude) > 4.0 {
    fail BadTime.far_from_solar_time(lodge.time_zone, lodge.location.longitude)
  }
}

// Whole days don't count, since the date line bends around some islands.
fn hours_from_solar_time(offset_seconds: Int, longitude: Longitude) -> F64 {
  ahead = (F64(offset_seconds) / 3600.0 - longitude / 15.0).floor_mod(24.0)
  min(ahead, 24.0 - ahead)
}
