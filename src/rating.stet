// Rates an object for a night.
import ./catalog { SkyObject }
import ./conditions { Condition, Criteria }
import ./horizon { Horizon }
import ./lodge { Standard }
import ./night { Night, Sample }
import ./optics { Eyepiece }
import ./rules { Rules }
import ./runs { Run }
import ./sieve { Limit, has_window, is_clear, misses_nothing, sift }
import ./sphere { Bearing }

part lemmas/rating

// From worst to best.
pub type Rating = skip | worthwhile | showpiece

pub data Assessment {
  rating: Rating,
  eyepiece: Eyepiece? = none,  // This is none for a skip.

  // The times when the object earns its rating, in minutes from the session's start. A skip has
  // none.
  windows: List<Run> = [],

  // What keeps the object from the next rating up. This is none for a showpiece, even one that a
  // plan has lowered to worthwhile.
  limit: Limit? = none,
}

// Returns what the object has to meet throughout each window of this rating. A skip has fallen
// short of being worthwhile.
pub fn criteria_for(night: Night, object: SkyObject, rating: Rating) -> Criteria {
  claim identical(result.rules(), rules_for(night, object, rating))

  thresholds = night.lodge.thresholds
  Criteria(
    night.lodge,
    night.horizon,
    if rating == :showpiece { thresholds.showpiece } else { thresholds.worthwhile },
    object,
  )
}

// Returns the criteria that the limit of a skip, or of a worthwhile object, refers to.
pub fn criteria_missed(night: Night, object: SkyObject, rating: Rating) -> Criteria {
  claim identical(
    result.rules(),
    rules_for(night, object, if rating == :skip { :worthwhile } else { :showpiece }),
  )

  criteria_for(night, object, if rating == :skip { :worthwhile } else { :showpiece })
}

pub fn assess(night: Night, object: SkyObject) -> Assessment {
  spec samples = night.track(object)

  claim result.keeps_its_promises(night, object, samples)

  // The object gets the best rating for which it has a window.
  claim result.rating == earned(night, object, samples)

  // Anything less than a showpiece is told what really keeps it from the next rating up.
  claim (result.limit is none) == (result.rating == :showpiece)
  claim if result.limit is some(limit) {
    limit.is_true_of(criteria_missed(night, object, result.rating), samples, night.minutes_needed())
  }

  claim if result.limit is some(:unmet(unmet)) {
    unmet.has_true_evidence(criteria_missed(night, object, result.rating), samples)
  }

  // The time that a limit leaves is either usable, or comes with what else spoils it.
  claim if result.limit is some(:unmet(unmet)) {
    unmet.tells_what_else_fails(criteria_missed(night, object, result.rating), samples)
  }

  // The moon is never blamed for an object that would fall short anyway.
  claim if result.limit is some(limit) and limit.blames_the_moon() {
    sieve.has_window_but_for_the_moon(
      criteria_missed(night, object, result.rating),
      samples,
      night.minutes_needed(),
    )
  }

  track = night.track(object)
  shortfall = match try_for(:showpiece, night, object, track) {
    :earned(assessment) => return assessment
    :limited(limit) => limit
  }

  match try_for(:worthwhile, night, object, track, shortfall) {
    :earned(assessment) => assessment
    :limited(limit) => Assessment { rating: :skip, limit }
  }
}

// Holds a showpiece only to the worthwhile thresholds, which may give it more time.
pub fn as_worthwhile(night: Night, showpiece: SkyObject) -> Assessment {
  claim result.rating == :worthwhile
  claim result.keeps_its_promises(night, showpiece, night.track(showpiece))

  :earned(assessment) = try_for(:worthwhile, night, showpiece, night.track(showpiece))
    else panic("a showpiece can't ask for less than worthwhile does")
  assessment
}

type Attempt = earned(Assessment) | limited(Limit)

// Holds the object to the thresholds of one rating. `shortfall` is what kept it from the rating
// above. The track is passed in because it's costly, and serves for both ratings.
fn try_for(
  rating: Rating,
  night: Night,
  object: SkyObject,
  track: [Sample],
  take shortfall: Limit? = none,
) -> Attempt {
  proved require rating != :skip,
    night.track(object) returns _,
    identical(track, night.track(object))

  claim if result is :earned(assessment) {
    assessment.rating == rating and assessment.keeps_its_promises(night, object, track)
  }

  criteria = criteria_for(night, object, rating)
  match sift(criteria, track, night.minutes_needed()) {
    :windows(windows) => {
      proof clear_windows_keep_the_rules(criteria, track, windows)
      proof clear_windows_hide_the_sun(criteria, night, track, windows)
      proof clear_windows_are_in_the_open(
        criteria,
        rules_for(night, object, rating),
        night.horizon,
        track,
        windows,
      )
      :earned(Assessment { rating, eyepiece: criteria.eyepiece(), windows, limit: shortfall })
    }
    :limited(limit) => :limited(limit)
  }
}

// What every assessment promises of its eyepiece and windows, whether it's listed or lowered.
internal spec fn Assessment.keeps_its_promises(
  self,
  night: Night,
  object: SkyObject,
  track: [Sample],
) -> Bool {
  opaque
  (criteria, wanted) = (criteria_for(night, object, @rating), rules_for(night, object, @rating))

  // Only a skip has no eyepiece, and no window.
  (@eyepiece is none) == (@rating == :skip)
    and @windows.is_empty() == (@rating == :skip)
    // The eyepiece is one that the lodge owns, and the best of them for the rating.
    and (if @eyepiece is some(eyepiece) {
      rules.is_best_fit(:fits(eyepiece), object, night.lodge.telescope, wanted.standard.framing)
    })
    // Every sampled minute of a window meets all the conditions, and the whole group has time.
    and (every window in @windows {
      is_clear(criteria, track, window.first, window.last)
        and has_time_for_the_group(window, night)
        and every minute in window.first..=window.last {
          @eyepiece is some(eyepiece) and is_fit_to_show(night, wanted, eyepiece, track, minute)
        }
    })
    // Every stretch that's long enough is reported, at its full length, in order and once.
    and misses_nothing(@windows, criteria, track, night.minutes_needed())
    and runs.are_in_order(@windows)
}

// There's time to set up, and then for every guest's turn.
pub spec fn has_time_for_the_group(time: Run, night: Night) -> Bool {
  (time.last - time.first - night.lodge.pace.setup_minutes) * 60
    >= Int(night.session.guests) * night.lodge.pace.seconds_per_guest
}

pub spec fn is_fit_to_show(
  night: Night,
  wanted: Rules,
  eyepiece: Eyepiece,
  track: [Sample],
  minute: Int,
) -> Bool {
  0 <= minute < min(track.size, night.lights.size)
    // The object keeps the guide's own thresholds for the rating, through this eyepiece.
    and wanted.are_kept(eyepiece, track[minute])
    and is_safe(track[minute])
    and is_in_the_open(track[minute], night.horizon, wanted)
    and hides_the_sun(night.horizon, night.lights[minute].sun_altitude)
}

pub spec fn rules_for(night: Night, object: SkyObject, rating: Rating) -> Rules {
  standard = match rating {
    :showpiece => night.lodge.thresholds.showpiece
    :worthwhile | :skip => night.lodge.thresholds.worthwhile
  }

  Rules { lodge: night.lodge, lowest_ridge: night.horizon.lowest_altitude, standard, object }
}

// Whatever the thresholds are, the object isn't behind a ridge or the moon, and the sun is a degree
// down.
pub spec fn is_safe(sample: Sample) -> Bool {
  sample.direction.altitude > sample.ridge_altitude
    and sample.direction.altitude > 0.0
    and sample.sun_altitude <= -1.0
    and if sample.moon_distance is some(distance) { distance >= 1.0 }
}

// The object's lowest point clears the guide's outline at every azimuth that it spans.
pub spec fn is_in_the_open(sample: Sample, outline: Horizon, rules: Rules) -> Bool {
  opaque
  every azimuth: Bearing {
    if sample.spans(azimuth, rules.object) {
      rules.clears(sample.direction.altitude, outline.altitude_at(azimuth))
    }
  }
}

// The sun couldn't be in view, in any direction.
pub spec fn hides_the_sun(outline: Horizon, sun_altitude: F64) -> Bool {
  opaque
  every azimuth: Bearing { sun_altitude <= outline.altitude_at(azimuth) - 1.0 }
}

pub spec fn earned(night: Night, object: SkyObject, track: [Sample]) -> Rating {
  if has_window(criteria_for(night, object, :showpiece), track, night.minutes_needed()) {
    return :showpiece
  }

  if has_window(criteria_for(night, object, :worthwhile), track, night.minutes_needed()) {
    :worthwhile
  } else {
    :skip
  }
}
