// Refuses the mistakes in a lodge's files that would pass day off as night: a sun that isn't the
// real one, or a longitude on the wrong side of the world.
import ./almanac { BadTable, SunTable }
import ./local_time { BadTime, max_hours_from_solar_time }
import ./lodge { Lodge }
import ./night { Session }
import ./sphere { Longitude }

pub fn check(lodge: Lodge, sun: SunTable, session: Session) fails BadTable | BadTime {
  // The degree is written out so that a slip in the code's constant can't change it too.
  claim if succeeds {
    every minute in 0..=session.minutes() {
      sun.position(session.time_of(minute)) returns given
        and given.angle_to(sphere.real_sun(session.time_of(minute))) <= 1.0
    }
  }

  refuse_misplaced_sun(sun, session)
  refuse_distant_clocks(lodge, session)
}

fn refuse_misplaced_sun(sun: SunTable, session: Session) {
  for minute in 0..session.minutes() + 1 {
    time = session.time_of(minute)
    if not sun.is_in_place(time) { fail BadTable.sun_out_of_place(time) }
  }
}

fn refuse_distant_clocks(lodge: Lodge, session: Session) {
  // An observatory may keep UTC wherever it is.
  if lodge.time_zone == "UTC" { return }
  offset = local_time.clock_of(lodge).offset_at(session.start)
  if hours_from_solar_time(offset.seconds, lodge.location.longitude) > max_hours_from_solar_time {
    fail BadTime.far_from_solar_time(lodge.time_zone, lodge.location.longitude)
  }
}

// Whole days don't count, since the date line bends around some islands.
fn hours_from_solar_time(offset_seconds: Int, longitude: Longitude) -> F64 {
  ahead = (F64(offset_seconds) / 3600.0 - longitude / 15.0).floor_mod(24.0)
  min(ahead, 24.0 - ahead)
}
