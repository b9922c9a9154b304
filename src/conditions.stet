// The conditions that an object has to meet at each minute.
import ./catalog { SkyObject }
import ./horizon { Horizon }
import ./lodge { Lodge, Standard }
import ./night { Sample }
import ./optics { Eyepiece, Fit }
import ./rules { Rules }

// Conditions are tried in this order. The moon comes last, so that it's blamed only when nothing
// else is in the way.
pub type Condition =
  | horizon        // The object has risen.
  | ridge          // All of it is clear of the ridges.
  | altitude       // It's as high as the guide wants.
  | eyepiece       // An eyepiece frames it.
  | brightness     // It's bright enough for the telescope on a dark night.
  | contrast       // It stands out from a dark night's sky.
  | twilight       // The sun is low enough, and its glow doesn't drown the object.
  | moonlight      // Nor does the moon's glow on top of that.
  | moon_distance  // The moon is down, or far enough away.

// The sun's center has to be this many degrees below all of the outline, to protect guests' eyes.
const sun_clearance = 1.0

// What one object needs in order to meet one of the guide's standards.
pub type Criteria {
  pub readonly lodge: Lodge,
  pub readonly lowest_ridge: F64,  // The altitude of the whole outline's lowest point.
  pub readonly standard: Standard,
  pub readonly object: SkyObject,
  pub readonly fit: Fit,
}
  claim rules.is_best_fit(@fit, @object, @lodge.telescope, @standard.framing)

pub spec fn Criteria.rules(self) -> Rules {
  Rules { lodge: @lodge, lowest_ridge: @lowest_ridge, standard: @standard, object: @object }
}

pub fn Criteria.new(
  lodge: Lodge,
  outline: Horizon,
  standard: Standard,
  object: SkyObject,
) -> Criteria {
  Criteria {
    lodge,
    lowest_ridge: outline.lowest_altitude,
    standard,
    object,
    fit: lodge.telescope.fit(object, standard.framing),
  }
}

pub fn Criteria.eyepiece(self) -> Eyepiece? {
  if @fit is :fits(eyepiece) { eyepiece } else { none }
}

pub fn Criteria.meets(self, condition: Condition, sample: Sample) -> Bool {
  // This follows from the next claim, but only by way of float arithmetic. The lemma
  // `clear_windows_keep_the_rules` needs it ready-made, to show that a minute `is_safe`.
  claim if result and condition == :ridge { sample.direction.altitude > sample.ridge_altitude }

  // A condition asks for just what the guide's thresholds do, and no more.
  claim result == @rules().allow(condition, @fit, sample)

  (thresholds, altitude) = (@lodge.thresholds, sample.direction.altitude)
  match condition {
    :horizon => altitude > 0.0
    :ridge => altitude > @altitude_to_clear(sample.ridge_altitude)
    :altitude => altitude >= @standard.min_altitude
    :eyepiece => @fit is :fits(_)
    :brightness => @is_bright_enough(altitude, sample.night_glow)
    :contrast => @stands_out(altitude, sample.night_glow)
    :twilight => sample.sun_altitude <= thresholds.max_sun_altitude
      and sample.sun_altitude <= @lowest_ridge - sun_clearance
      and @shows_against(altitude, sample.moonless_glow())
    :moonlight => @shows_against(altitude, sample.total_glow())
    :moon_distance => (sample.moon_distance else return true) >= thresholds.min_moon_distance
  }
}

// Returns the first condition that isn't met.
pub fn Criteria.obstacle(self, sample: Sample) -> Condition? {
  claim every condition: Condition {
    if gets_past(result, condition) { @meets(condition, sample) }
  }

  claim if result is some(condition) { not @meets(condition, sample) }

  Condition.all.first_where(condition => not @meets(condition, sample))
}

// Returns true if a minute with this obstacle meets the condition, and all of those before it.
pub fn gets_past(obstacle: Condition?, condition: Condition) -> Bool {
  Int(obstacle else return true) > Int(condition)
}

// Returns the altitude that the object's center has to exceed in order to clear a ridge.
pub fn Criteria.altitude_to_clear(self, ridge_altitude: F64) -> F64 {
  ridge_altitude + @lodge.thresholds.ridge_clearance + @object.radius_degrees()
}

fn Criteria.shows_against(self, altitude: F64, glow: F64) -> Bool {
  claim result == @rules().shows(@fit, altitude, glow)

  @is_bright_enough(altitude, glow) and @stands_out(altitude, glow)
}

fn Criteria.is_bright_enough(self, altitude: F64, glow: F64) -> Bool {
  claim result == @rules().has_margin(@fit, altitude, glow)

  :fits(eyepiece) = @fit else return false
  magnitude = @object.magnitude - @lodge.telescope.gain(eyepiece) + @standard.magnitude_margin
  glow < @lodge.sky.brightest_for_star(magnitude, altitude)
}

fn Criteria.stands_out(self, altitude: F64, glow: F64) -> Bool {
  claim result == @rules().has_contrast(altitude, glow)

  brightness = @object.surface_brightness() else return true
  glow <= @lodge.sky.surface_glow(brightness + @standard.min_contrast, altitude)
}
