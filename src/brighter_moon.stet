// The proof that a brighter moon never improves a rating. Nothing here runs.
import ./catalog { SkyObject }
import ./conditions { Condition, Criteria }
import ./light { Glow, Sky }
import ./night { Night, Sample, SunAndMoon }
import ./rating { assess, criteria_for }
import ./sieve { has_window, meets_all }

pub proof fn brighter_moon_never_improves_a_rating(dim: Night, bright: Night, object: SkyObject) {
  require bright.only_has_a_fuller_moon_than(dim)

  claim if assess(dim, object) returns in_dim and assess(bright, object) returns in_bright {
    Int(in_bright.rating) <= Int(in_dim.rating)
  }

  if dim.track(object) returns dim_track and bright.track(object) returns bright_track {
    night.fuller_moon_only_adds_glow(dim, bright, object)
    window_survives(
      criteria_for(dim, object, :showpiece),
      dim_track,
      bright_track,
      dim.minutes_needed(),
    )
    window_survives(
      criteria_for(dim, object, :worthwhile),
      dim_track,
      bright_track,
      dim.minutes_needed(),
    )
  }
}

proof fn window_survives(criteria: Criteria, dim: [Sample], bright: [Sample], minutes: Int) {
  require dim.size == bright.size
  require every minute in 0..dim.size { bright[minute].only_has_more_moonlight_than(dim[minute]) }

  claim if has_window(criteria, bright, minutes) { has_window(criteria, dim, minutes) }

  prove every minute in 0..dim.size {
    if meets_all(criteria, bright[minute]) { meets_all(criteria, dim[minute]) }
  } by {
    minute_survives(criteria, dim[minute], bright[minute])
  }
}

proof fn minute_survives(criteria: Criteria, dim: Sample, bright: Sample) {
  require bright.only_has_more_moonlight_than(dim)

  claim every condition: Condition {
    if criteria.meets(condition, bright) { criteria.meets(condition, dim) }
  }

  prove dim.total_glow() <= bright.total_glow()
}
