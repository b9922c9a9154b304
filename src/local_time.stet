// Turns the times on the lodge's clocks into a session.
import time { Date, TimeOfDay }
import tzdata
import zone { LocalTime, Zone }
import ./lodge { Guests, Lodge }
import ./night { Session }

pub type BadTime = unknown_zone(Text) | skipped(LocalTime) | past_calendar

BadTime is Shown {
  fn text(self) -> Text {
    match self {
      :unknown_zone(name) => "the lodge's time_zone, {name}, isn't a name such as America/Phoenix"
      :skipped(local) => "the lodge's clocks skip {local}"
      :past_calendar => "the session ends after the year 9999"
    }
  }
}

pub fn clock_of(lodge: Lodge) -> Zone {
  tzdata.load(lodge.time_zone) else fail BadTime.unknown_zone(lodge.time_zone)
}

// The session starts on `date`. If `to` is earlier than `from`, it ends on the next day.
pub fn session(clock: Zone, date: Date, from: TimeOfDay, to: TimeOfDay, guests: Guests) -> Session {
  days = if to.ms_since_midnight() < from.ms_since_midnight() { 1 } else { 0 }
  end_date = date.plus_days(days) else fail BadTime.past_calendar
  Session {
    start: moment_of(clock, LocalTime { date, time: from }),
    end: moment_of(clock, LocalTime { date: end_date, time: to }),
    guests,
  }
}

fn moment_of(clock: Zone, local: LocalTime) -> Moment {
  match clock.to_moment(local) {
    :unique(moment) | :ambiguous(moment, _) => moment
    :skipped(_, _) => fail BadTime.skipped(local)
  }
}
