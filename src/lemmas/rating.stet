// Carries what's known of each condition over to whole windows.
part of rating

proof fn clear_windows_keep_the_rules(criteria: Criteria, track: [Sample], windows: [Run]) {
  require every window in windows { is_clear(criteria, track, window.first, window.last) }

  claim every window in windows {
    every minute in window.first..=window.last {
      is_safe(track[minute])
        and criteria.fit is :fits(eyepiece)
        and criteria.rules().are_kept(eyepiece, track[minute])
    }
  }
}

proof fn clear_windows_are_in_the_open(
  criteria: Criteria,
  rules: Rules,
  outline: Horizon,
  track: [Sample],
  windows: [Run],
) {
  require identical(rules, criteria.rules())
  require every window in windows { is_clear(criteria, track, window.first, window.last) }
  require every sample in track { sample.has_highest_ridge(outline, criteria.object) }

  claim every window in windows {
    every minute in window.first..=window.last { is_in_the_open(track[minute], outline, rules) }
  }

  prove every sample in track {
    if sieve.meets_all(criteria, sample) { is_in_the_open(sample, outline, rules) }
  } by {
    clear_minute_is_in_the_open(criteria, outline, sample)
  }
}

proof fn clear_minute_is_in_the_open(criteria: Criteria, outline: Horizon, sample: Sample) {
  require criteria.meets(:ridge, sample), sample.has_highest_ridge(outline, criteria.object)

  claim is_in_the_open(sample, outline, criteria.rules())

  prove every azimuth: Bearing {
    if sample.spans(azimuth, criteria.object) {
      criteria.rules().clears(sample.direction.altitude, outline.altitude_at(azimuth))
    }
  } by {
    lower_ridge_is_cleared(
      criteria.rules(),
      sample.direction.altitude,
      outline.altitude_at(azimuth),
      sample.ridge_altitude,
    )
  }
}

proof fn lower_ridge_is_cleared(rules: Rules, altitude: F64, lower: F64, higher: F64) {
  require lower <= higher, rules.clears(altitude, higher)

  claim rules.clears(altitude, lower)

  clearance = rules.lodge.thresholds.ridge_clearance
  prove lower + clearance <= higher + clearance
  prove 0.0 <= (rules.object.size else 0.0) / 120.0 <= 90.0
}

proof fn clear_windows_hide_the_sun(
  criteria: Criteria,
  night: Night,
  track: [Sample],
  windows: [Run],
) {
  require criteria.lowest_ridge == night.horizon.lowest_altitude, track.size == night.lights.size
  require every minute, sample in track {
    identical(sample.sun_altitude, night.lights[minute].sun_altitude)
  }

  require every window in windows { is_clear(criteria, track, window.first, window.last) }

  claim every window in windows {
    every minute in window.first..=window.last {
      hides_the_sun(night.horizon, night.lights[minute].sun_altitude)
    }
  }

  prove every sample in track {
    if criteria.meets(:twilight, sample) { hides_the_sun(night.horizon, sample.sun_altitude) }
  } by {
    lowest_point_hides_the_sun(night.horizon, sample.sun_altitude)
  }
}

proof fn lowest_point_hides_the_sun(outline: Horizon, sun_altitude: F64) {
  claim if sun_altitude <= outline.lowest_altitude - 1.0 { hides_the_sun(outline, sun_altitude) }

  prove every azimuth: Bearing {
    outline.lowest_altitude - 1.0 <= outline.altitude_at(azimuth) - 1.0
  }
}
