// Turns the times on the lodge's clocks into a session, or a break in one.
import time { Date, TimeOfDay }
import tzdata
import zone { LocalTime, Zone }
import ./lodge { Guests, Lodge }
import ./night { Session }
import ./request { Break }

// How far the lodge's clocks may be from mean solar time at its longitude.
internal const max_hours_from_solar_time = 4.0

pub type BadTime =
  | unknown_zone(Text)
  | skipped(LocalTime)
  | past_calendar
  | far_from_solar_time(time_zone: Text, longitude: F64)

BadTime is Shown {
  fn text(self) -> Text {
    match self {
      :unknown_zone(name) => "the lodge's time_zone, {name}, isn't a name such as America/Phoenix"
      :skipped(local) => "the lodge's clocks skip {local}"
      :past_calendar => "the session ends after the year 9999"
      :far_from_solar_time(name, longitude) => "the lodge's time_zone, {name}, is over "
        + "{max_hours_from_solar_time} hours from solar time at its longitude, {longitude}; "
        + "west is negative"
    }
  }
}

pub fn clock_of(lodge: Lodge) -> Zone {
  tzdata.load(lodge.time_zone) else fail BadTime.unknown_zone(lodge.time_zone)
}

// The session starts on `date`. If `to` is earlier than `from`, it ends on the next day.
pub fn session(clock: Zone, date: Date, from: TimeOfDay, to: TimeOfDay, guests: Guests) -> Session {
  start = LocalTime { date, time: from }
  end = at_or_after(start, to)
  Session { start: moment_of(clock, start), end: moment_of(clock, end), guests }
}

// A time that's earlier than the session's start is on the next day.
pub fn break_in(clock: Zone, evening: Session, from: TimeOfDay, to: TimeOfDay) -> Break {
  opening = clock.to_local(evening.start)
  Break {
    start: moment_of(clock, at_or_after(opening, from)),
    end: moment_of(clock, at_or_after(opening, to)),
  }
}

fn at_or_after(start: LocalTime, time: TimeOfDay) -> LocalTime {
  days = if time < start.time { 1 } else { 0 }
  LocalTime { date: start.date.plus_days(days) else fail BadTime.past_calendar, time }
}

fn moment_of(clock: Zone, local: LocalTime) -> Moment {
  match clock.to_moment(local) {
    :unique(moment) | :ambiguous(moment, _) => moment
    :skipped(_, _) => fail BadTime.skipped(local)
  }
}
