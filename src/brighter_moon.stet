// The proof that a brighter moon never improves a rating. Nothing here runs.
import ./almanac { MoonRow, MoonTable, SunTable }
import ./catalog { SkyObject }
import ./conditions { Condition, Criteria }
import ./horizon { Horizon }
import ./lodge { Lodge }
import ./night { Night, Sample, Session }
import ./rating { assess, criteria_for }
import ./sieve { has_window, meets_all }

// This starts from the rows of the guide's moon table, in any order.
pub proof fn brighter_table_never_improves_a_rating(
  lodge: Lodge,
  horizon: Horizon,
  sun: SunTable,
  dim: [MoonRow],
  bright: [MoonRow],
  session: Session,
  object: SkyObject,
) {
  require almanac.only_has_a_fuller_moon(bright, dim)

  claim if MoonTable(dim) returns dim_table
      and MoonTable(bright) returns bright_table
      and Night(lodge, horizon, sun, dim_table, session) returns dim_night
      and Night(lodge, horizon, sun, bright_table, session) returns bright_night
      and assess(dim_night, object) returns in_dim
      and assess(bright_night, object) returns in_bright {
    Int(in_bright.rating) <= Int(in_dim.rating)
  }

  if MoonTable(dim) returns dim_table
      and MoonTable(bright) returns bright_table
      and Night(lodge, horizon, sun, dim_table, session) returns dim_night
      and Night(lodge, horizon, sun, bright_table, session) returns bright_night {
    // The moon stays fuller from the rows to the table, and from the table to each minute.
    almanac.fuller_rows_make_a_fuller_table(dim, bright)
    night.fuller_table_makes_a_fuller_night(lodge, horizon, sun, dim_table, bright_table, session)
    brighter_moon_never_improves_a_rating(dim_night, bright_night, object)
  }
}

pub proof fn brighter_moon_never_improves_a_rating(dim: Night, bright: Night, object: SkyObject) {
  require bright.only_has_a_fuller_moon_than(dim)

  claim if assess(dim, object) returns in_dim and assess(bright, object) returns in_bright {
    Int(in_bright.rating) <= Int(in_dim.rating)
  }

  if dim.track(object) returns dim_track and bright.track(object) returns bright_track {
    night.fuller_moon_only_adds_glow(dim, bright, object)
    window_survives(
      criteria_for(dim, object, :showpiece),
      dim_track,
      bright_track,
      dim.minutes_needed(),
    )
    window_survives(
      criteria_for(dim, object, :worthwhile),
      dim_track,
      bright_track,
      dim.minutes_needed(),
    )
  }
}

proof fn window_survives(criteria: Criteria, dim: [Sample], bright: [Sample], minutes: Int) {
  require dim.size == bright.size
  require every minute in 0..dim.size { bright[minute].only_has_more_moonlight_than(dim[minute]) }

  claim if has_window(criteria, bright, minutes) { has_window(criteria, dim, minutes) }

  prove every minute in 0..dim.size {
    if meets_all(criteria, bright[minute]) { meets_all(criteria, dim[minute]) }
  } by {
    minute_survives(criteria, dim[minute], bright[minute])
  }
}

proof fn minute_survives(criteria: Criteria, dim: Sample, bright: Sample) {
  require bright.only_has_more_moonlight_than(dim)

  claim every condition: Condition {
    if criteria.meets(condition, bright) { criteria.meets(condition, dim) }
  }

  prove dim.total_glow() <= bright.total_glow()
}
