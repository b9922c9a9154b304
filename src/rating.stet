// Rates an object for a night. This is the library's main entry point.
import ./catalog { SkyObject }
import ./conditions { Condition, Criteria }
import ./lodge { Standard }
import ./night { Night, Sample }
import ./optics { Eyepiece }
import ./runs { Run }

// From worst to best.
pub type Rating = skip | worthwhile | showpiece

pub data Assessment {
  rating: Rating,
  eyepiece: Eyepiece?,  // This is none for a skip.

  // The times when the object earns its rating, in minutes from the session's start. A skip has
  // none.
  windows: List<Run>,
}

// Returns what the object has to meet throughout each window of this rating. A skip has fallen
// short of being worthwhile.
pub fn criteria_for(night: Night, object: SkyObject, rating: Rating) -> Criteria {
  thresholds = night.lodge.thresholds
  Criteria(
    night.lodge,
    if rating == :showpiece { thresholds.showpiece } else { thresholds.worthwhile },
    object,
  )
}

pub spec fn meets_all(criteria: Criteria, sample: Sample) -> Bool {
  every condition: Condition { criteria.meets(condition, sample) }
}

pub spec fn is_clear(criteria: Criteria, track: [Sample], first: Int, last: Int) -> Bool {
  0 <= first <= last < track.size
    and every minute in first..=last { meets_all(criteria, track[minute]) }
}

pub spec fn has_window(criteria: Criteria, track: [Sample], minutes: Int) -> Bool {
  any first in 0..track.size { is_clear(criteria, track, first, first + minutes) }
}

pub fn assess(night: Night, object: SkyObject) -> Assessment {
  spec samples = night.track(object)
  spec pace = night.lodge.pace

  // Every sampled minute of a window meets all the conditions.
  claim every window in result.windows {
    is_clear(criteria_for(night, object, result.rating), samples, window.first, window.last)
  }

  // The object is never behind a ridge, and the sun is never up, whatever the thresholds are.
  claim every window in result.windows {
    every minute in window.first..=window.last { is_safe(samples[minute]) }
  }

  // There's time to set up, and then for every guest's turn.
  claim every window in result.windows {
    (window.last - window.first - pace.setup_minutes) * 60
      >= Int(night.session.guests) * pace.seconds_per_guest
  }

  // The object gets the best rating for which it has a window.
  claim result.windows.is_empty() == (result.rating == :skip)
  claim result.rating == earned(night, object, samples)

  track = night.track(object)
  showpiece = try_for(criteria_for(night, object, :showpiece), track, night.minutes_needed())
  if not showpiece.windows.is_empty() {
    return Assessment {
      rating: :showpiece,
      eyepiece: showpiece.eyepiece,
      windows: showpiece.windows,
    }
  }

  worthwhile = try_for(criteria_for(night, object, :worthwhile), track, night.minutes_needed())
  if not worthwhile.windows.is_empty() {
    return Assessment {
      rating: :worthwhile,
      eyepiece: worthwhile.eyepiece,
      windows: worthwhile.windows,
    }
  }

  Assessment { rating: :skip, eyepiece: none, windows: [] }
}

pub spec fn is_safe(sample: Sample) -> Bool {
  sample.direction.altitude > sample.ridge_altitude
    and sample.direction.altitude > 0.0
    and sample.sun_altitude <= -1.0
}

pub spec fn earned(night: Night, object: SkyObject, track: [Sample]) -> Rating {
  if has_window(criteria_for(night, object, :showpiece), track, night.minutes_needed()) {
    return :showpiece
  }

  if has_window(criteria_for(night, object, :worthwhile), track, night.minutes_needed()) {
    :worthwhile
  } else {
    :skip
  }
}

data Trial { eyepiece: Eyepiece?, windows: List<Run> }

fn try_for(criteria: Criteria, track: [Sample], minutes: Size) -> Trial {
  claim every window in result.windows {
    is_clear(criteria, track, window.first, window.last) and window.minutes() >= minutes
  }

  claim result.windows.is_empty() == not has_window(criteria, track, minutes)

  obstacles = track.map(sample => criteria.obstacle(sample))
  windows = runs.lasting(obstacles.map(obstacle => obstacle is none), minutes)
  Trial { eyepiece: if criteria.fit is :fits(eyepiece) { eyepiece } else { none }, windows }
}
