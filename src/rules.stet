// What the guide's thresholds mean, as README.md gives them. Only claims use this.
//
// It repeats conditions.stet and optics.stet on purpose, and mustn't call them, or one slip would
// change both a rule and its check. All that it shares is the model of light.
import ./catalog { SkyObject }
import ./conditions { Condition }
import ./lodge { Lodge, Standard }
import ./night { Sample }
import ./optics { Eyepiece, Fit, Framing, Telescope }

// One object, held to one of a lodge's standards.
pub spec data Rules { lodge: Lodge, lowest_ridge: F64, standard: Standard, object: SkyObject }

pub spec fn Rules.are_kept(self, eyepiece: Eyepiece, sample: Sample) -> Bool {
  is_framed(@object, @lodge.telescope, eyepiece, @standard.framing)
    and every condition: Condition { @allow(condition, :fits(eyepiece), sample) }
}

pub spec fn Rules.allow(self, condition: Condition, fit: Fit, sample: Sample) -> Bool {
  (thresholds, altitude) = (@lodge.thresholds, sample.direction.altitude)
  moonless = sample.night_glow + sample.twilight_glow
  match condition {
    :horizon => altitude > 0.0
    :ridge => @clears(altitude, sample.ridge_altitude)
    :altitude => altitude >= @standard.min_altitude
    :eyepiece => fit is :fits(_)
    :brightness => @has_margin(fit, altitude, sample.night_glow)
    :contrast => @has_contrast(altitude, sample.night_glow)
    :twilight => sample.sun_altitude <= thresholds.max_sun_altitude
      and sample.sun_altitude <= @lowest_ridge - 1.0
      and @shows(fit, altitude, moonless)
    :moonlight => @shows(fit, altitude, moonless + sample.moon_glow)
    :moon_distance => match sample.moon_distance {
      some(distance) => distance >= thresholds.min_moon_distance
      none => true
    }
  }
}

pub spec fn Rules.clears(self, altitude: F64, ridge_altitude: F64) -> Bool {
  radius = (@object.size else 0.0) / 120.0
  altitude > ridge_altitude + @lodge.thresholds.ridge_clearance + radius
}

pub spec fn Rules.shows(self, fit: Fit, altitude: F64, glow: F64) -> Bool {
  @has_margin(fit, altitude, glow) and @has_contrast(altitude, glow)
}

// A star that's fainter than the object by the margin would still show in a sky this bright.
pub spec fn Rules.has_margin(self, fit: Fit, altitude: F64, glow: F64) -> Bool {
  :fits(eyepiece) = fit else return false
  faintest = @object.magnitude - gain_of(@lodge.telescope, eyepiece) + @standard.magnitude_margin
  glow < @lodge.sky.brightest_for_star(faintest, altitude)
}

pub spec fn Rules.has_contrast(self, altitude: F64, glow: F64) -> Bool {
  brightness = @object.surface_brightness() else return true
  glow <= @lodge.sky.surface_glow(brightness + @standard.min_contrast, altitude)
}

pub spec fn is_framed(
  object: SkyObject,
  telescope: Telescope,
  eyepiece: Eyepiece,
  framing: Framing,
) -> Bool {
  power = power_of(telescope, eyepiece)
  if not (power <= telescope.max_magnification) { return false }
  size = object.size else return true

  field_arcmin = eyepiece.apparent_field * 60.0 / power
  size <= field_arcmin * framing.max_percent_of_field / 100.0
    and if object.kind == :double {
      size * power >= framing.min_apparent_split_arcmin
        and size * 60.0 >= 116.0 / telescope.aperture_mm
    } else {
      size * power >= framing.min_apparent_size_arcmin
    }
}

// It's the lodge's, and of those that frame the object, it wastes the least light, and then has the
// lowest power. There's a misfit only if none frames it.
pub spec fn is_best_fit(
  fit: Fit,
  object: SkyObject,
  telescope: Telescope,
  framing: Framing,
) -> Bool {
  :fits(chosen) = fit else return every owned in telescope.eyepieces {
    not is_framed(object, telescope, owned, framing)
  }

  is_framed(object, telescope, chosen, framing)
    and (any owned in telescope.eyepieces { identical(owned, chosen) })
    and every owned in telescope.eyepieces {
      if is_framed(object, telescope, owned, framing) { not is_better(telescope, owned, chosen) }
    }
}

spec fn is_better(telescope: Telescope, one: Eyepiece, other: Eyepiece) -> Bool {
  (light, other_light) = (pupils_of_light(telescope, one), pupils_of_light(telescope, other))
  light > other_light
    or (light == other_light and power_of(telescope, one) < power_of(telescope, other))
}

spec fn power_of(telescope: Telescope, eyepiece: Eyepiece) -> F64 {
  telescope.focal_length_mm / eyepiece.focal_length_mm
}

pub spec fn gain_of(telescope: Telescope, eyepiece: Eyepiece) -> F64 {
  opaque
  5.0 * pupils_of_light(telescope, eyepiece).log10()
}

// The width of the aperture whose light gets into a guest's eye, in 7 mm pupils.
spec fn pupils_of_light(telescope: Telescope, eyepiece: Eyepiece) -> F64 {
  min(telescope.aperture_mm / 7.0, power_of(telescope, eyepiece))
}
