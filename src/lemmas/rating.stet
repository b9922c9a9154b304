// Carries what's known of each condition over to whole windows.
part of rating

proof fn clear_windows_keep_the_rules(criteria: Criteria, track: [Sample], windows: [Run]) {
  require every window in windows { is_clear(criteria, track, window.first, window.last) }

  claim every window in windows {
    every minute in window.first..=window.last {
      is_safe(track[minute])
        and criteria.fit is :fits(eyepiece)
        and criteria.rules().are_kept(eyepiece, track[minute])
    }
  }

  prove every sample in track {
    if sieve.meets_all(criteria, sample) {
      is_safe(sample)
        and criteria.fit is :fits(eyepiece)
        and criteria.rules().are_kept(eyepiece, sample)
    }
  } by {
    clear_minute_keeps_the_rules(criteria, sample)
  }
}

proof fn clear_minute_keeps_the_rules(criteria: Criteria, sample: Sample) {
  require sieve.meets_all(criteria, sample)

  claim is_safe(sample)
  claim criteria.fit is :fits(eyepiece) and criteria.rules().are_kept(eyepiece, sample)

  prove criteria.meets(:horizon, sample) and criteria.meets(:ridge, sample)
  prove criteria.meets(:eyepiece, sample) and criteria.meets(:twilight, sample)
}
