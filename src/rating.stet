// Rates an object for a night. This is the library's main entry point.
import ./catalog { SkyObject }
import ./conditions { Condition, Criteria }
import ./horizon { Horizon }
import ./lodge { Standard }
import ./night { Night, Sample }
import ./optics { Eyepiece }
import ./rules { Rules }
import ./runs { Run }
import ./sieve { Limit, has_window, is_clear, misses_nothing, sift }
import ./sphere { Bearing }

part lemmas/rating

// From worst to best.
pub type Rating = skip | worthwhile | showpiece

pub data Assessment {
  rating: Rating,
  eyepiece: Eyepiece? = none,  // This is none for a skip.

  // The times when the object earns its rating, in minutes from the session's start. A skip has
  // none.
  windows: List<Run> = [],

  // What keeps the object from the next rating up. This is none for a showpiece, even one that a
  // plan has lowered to worthwhile.
  limit: Limit? = none,
}

// Returns what the object has to meet throughout each window of this rating. A skip has fallen
// short of being worthwhile.
pub fn criteria_for(night: Night, object: SkyObject, rating: Rating) -> Criteria {
  claim identical(result.rules(), rules_for(night, object, rating))

  thresholds = night.lodge.thresholds
  Criteria(
    night.lodge,
    night.horizon,
    if rating == :showpiece { thresholds.showpiece } else { thresholds.worthwhile },
    object,
  )
}

// Returns the criteria that the limit of a skip, or of a worthwhile object, refers to.
pub fn criteria_missed(night: Night, object: SkyObject, rating: Rating) -> Criteria {
  claim identical(
    result.rules(),
    rules_for(night, object, if rating == :skip { :worthwhile } else { :showpiece }),
  )

  criteria_for(night, object, if rating == :skip { :worthwhile } else { :showpiece })
}

pub fn assess(night: Night, object: SkyObject) -> Assessment {
  spec samples = night.track(object)
  spec pace = night.lodge.pace

  // Every sampled minute of a window meets all the conditions.
  claim every window in result.windows {
    is_clear(criteria_for(night, object, result.rating), samples, window.first, window.last)
  }

  // It keeps the guide's own thresholds for the rating, through the eyepiece that's named.
  claim (result.eyepiece is none) == (result.rating == :skip)
  claim if result.eyepiece is some(eyepiece) {
    every window in result.windows {
      every minute in window.first..=window.last {
        rules_for(night, object, result.rating).are_kept(eyepiece, samples[minute])
      }
    }
  }

  // That eyepiece is one that the lodge owns, and the best of them for the rating.
  claim if result.eyepiece is some(eyepiece) {
    framing = rules_for(night, object, result.rating).standard.framing
    rules.is_best_fit(:fits(eyepiece), object, night.lodge.telescope, framing)
  }

  // Whatever the thresholds are, the object is never behind a ridge or the moon, and the sun is a
  // degree down.
  claim every window in result.windows {
    every minute in window.first..=window.last { is_safe(samples[minute]) }
  }

  // Its lowest point clears the guide's outline at every azimuth that it spans.
  claim every window in result.windows {
    every minute in window.first..=window.last {
      is_in_the_open(samples[minute], night.horizon, rules_for(night, object, result.rating))
    }
  }

  // No guest is at the eyepiece while the sun could be in view, in any direction.
  claim every window in result.windows {
    every minute in window.first..=window.last {
      hides_the_sun(night.horizon, night.lights[minute].sun_altitude)
    }
  }

  // There's time to set up, and then for every guest's turn.
  claim every window in result.windows {
    (window.last - window.first - pace.setup_minutes) * 60
      >= Int(night.session.guests) * pace.seconds_per_guest
  }

  // Every stretch that's long enough is reported, at its full length, in order and once.
  claim misses_nothing(
    result.windows,
    criteria_for(night, object, result.rating),
    samples,
    night.minutes_needed(),
  )
  claim runs.are_in_order(result.windows)

  // The object gets the best rating for which it has a window.
  claim result.windows.is_empty() == (result.rating == :skip)
  claim result.rating == earned(night, object, samples)

  // Anything less than a showpiece is told what really keeps it from the next rating up.
  claim (result.limit is none) == (result.rating == :showpiece)
  claim if result.limit is some(limit) {
    limit.is_true_of(criteria_missed(night, object, result.rating), samples, night.minutes_needed())
  }

  claim if result.limit is some(:unmet(unmet)) {
    unmet.has_true_evidence(criteria_missed(night, object, result.rating), samples)
  }

  // The time that a limit leaves is either usable, or comes with what else spoils it.
  claim if result.limit is some(:unmet(unmet)) {
    unmet.tells_what_else_fails(criteria_missed(night, object, result.rating), samples)
  }

  // The moon is never blamed for an object that would fall short anyway.
  claim if result.limit is some(limit) and limit.blames_the_moon() {
    sieve.has_window_but_for_the_moon(
      criteria_missed(night, object, result.rating),
      samples,
      night.minutes_needed(),
    )
  }

  (track, minutes) = (night.track(object), night.minutes_needed())
  showpiece = criteria_for(night, object, :showpiece)
  shortfall = match sift(showpiece, track, minutes) {
    :windows(windows) => {
      proof clear_windows_keep_the_rules(showpiece, track, windows)
      proof clear_windows_hide_the_sun(showpiece, night, track, windows)
      proof clear_windows_are_in_the_open(
        showpiece,
        rules_for(night, object, :showpiece),
        night.horizon,
        samples,
        windows,
      )
      return Assessment { rating: :showpiece, eyepiece: showpiece.eyepiece(), windows }
    }
    :limited(limit) => limit
  }

  worthwhile = criteria_for(night, object, :worthwhile)
  match sift(worthwhile, track, minutes) {
    :windows(windows) => {
      proof clear_windows_keep_the_rules(worthwhile, track, windows)
      proof clear_windows_hide_the_sun(worthwhile, night, track, windows)

      // As for a showpiece, clearing each sample's ridge clears all of the outline under it.
      proof clear_windows_are_in_the_open(
        worthwhile,
        rules_for(night, object, :worthwhile),
        night.horizon,
        samples,
        windows,
      )
      Assessment { rating: :worthwhile, eyepiece: worthwhile.eyepiece(), windows, limit: shortfall }
    }
    :limited(limit) => Assessment { rating: :skip, limit }
  }
}

// Holds a showpiece only to the worthwhile thresholds, which may give it more time.
pub fn as_worthwhile(night: Night, showpiece: SkyObject) -> Assessment {
  spec samples = night.track(showpiece)
  spec wanted = rules_for(night, showpiece, :worthwhile)

  // These say what `assess` does of an object that's only worthwhile.
  claim result.rating == :worthwhile
  claim result.eyepiece is some(eyepiece)
    and rules.is_best_fit(
      :fits(eyepiece),
      showpiece,
      night.lodge.telescope,
      wanted.standard.framing,
    )

  claim if result.eyepiece is some(eyepiece) {
    every window in result.windows {
      every minute in window.first..=window.last { wanted.are_kept(eyepiece, samples[minute]) }
    }
  }

  claim every window in result.windows {
    every minute in window.first..=window.last {
      is_safe(samples[minute])
        and is_in_the_open(samples[minute], night.horizon, wanted)
        and hides_the_sun(night.horizon, night.lights[minute].sun_altitude)
    }
  }

  claim misses_nothing(
    result.windows,
    criteria_for(night, showpiece, :worthwhile),
    samples,
    night.minutes_needed(),
  )

  (criteria, track) = (criteria_for(night, showpiece, :worthwhile), night.track(showpiece))
  :windows(windows) = sift(criteria, track, night.minutes_needed())
    else panic("a showpiece can't ask for less than worthwhile does")
  proof clear_windows_keep_the_rules(criteria, track, windows)
  proof clear_windows_hide_the_sun(criteria, night, track, windows)
  proof clear_windows_are_in_the_open(criteria, wanted, night.horizon, track, windows)
  Assessment { rating: :worthwhile, eyepiece: criteria.eyepiece(), windows }
}

pub spec fn rules_for(night: Night, object: SkyObject, rating: Rating) -> Rules {
  standard = match rating {
    :showpiece => night.lodge.thresholds.showpiece
    :worthwhile | :skip => night.lodge.thresholds.worthwhile
  }

  Rules { lodge: night.lodge, lowest_ridge: night.horizon.lowest_altitude, standard, object }
}

pub spec fn is_safe(sample: Sample) -> Bool {
  sample.direction.altitude > sample.ridge_altitude
    and sample.direction.altitude > 0.0
    and sample.sun_altitude <= -1.0
    and if sample.moon_distance is some(distance) { distance >= 1.0 }
}

pub spec fn is_in_the_open(sample: Sample, outline: Horizon, rules: Rules) -> Bool {
  opaque
  every azimuth: Bearing {
    if sample.spans(azimuth, rules.object) {
      rules.clears(sample.direction.altitude, outline.altitude_at(azimuth))
    }
  }
}

pub spec fn hides_the_sun(outline: Horizon, sun_altitude: F64) -> Bool {
  opaque
  every azimuth: Bearing { sun_altitude <= outline.altitude_at(azimuth) - 1.0 }
}

pub spec fn earned(night: Night, object: SkyObject, track: [Sample]) -> Rating {
  if has_window(criteria_for(night, object, :showpiece), track, night.minutes_needed()) {
    return :showpiece
  }

  if has_window(criteria_for(night, object, :worthwhile), track, night.minutes_needed()) {
    :worthwhile
  } else {
    :skip
  }
}
