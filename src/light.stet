// How bright the sky is behind an object, and how bright a sky the object can stand.
//
// The night sky and the moonlight follow Krisciunas and Schaefer (PASP 103, 1033), and the faintest
// visible star follows Schaefer (PASP 102, 212).
import json { Json }
import ./almanac { Percent }
import ./sphere { Horizontal, cos, sin }

part lemmas/light

// Sky brightness in nanolamberts. Unlike magnitudes, these add up, and more is brighter.
pub type Glow = F64 where 0.0 <= it <= 1e15

pub type Darkness = F64 where 10.0 <= it <= 23.0, "must be 10 to 23 magnitudes per square arcsecond"
pub type Extinction = F64 where 0.05 <= it <= 2.0, "must be 0.05 to 2 magnitudes"

pub data Sky {
  darkness: Darkness,      // What a sky quality meter reads overhead on a moonless night.
  extinction: Extinction,  // How much the air dims a star that's overhead.
}

Sky is Json

// Returns the share of light that's left after dimming by this many magnitudes.
fn dimmed(magnitudes: F64) -> F64 { F64(10.0).pow(-0.4 * magnitudes) }

const one_nanolambert_in_magnitudes = 26.331

// Converts magnitudes per square arcsecond to nanolamberts.
fn glow_of(magnitudes: F64) -> F64 { dimmed(magnitudes - one_nanolambert_in_magnitudes) }

// Returns how much air starlight crosses, where 1 is straight up. This is Rozenberg's formula,
// which ends at the horizon.
fn airmass(altitude: F64) -> F64 {
  height = sin(max(altitude, 0.0))
  1.0 / (height + 0.025 * (-11.0 * height).exp())
}

// The same for light that the air itself gives off or scatters, which grows less near the horizon.
fn scattering_airmass(altitude: F64) -> F64 { 1.0 / (1.0 - 0.96 * cos(altitude).powi(2)).sqrt() }

// Returns how much brighter the sky is at this altitude than overhead.
fn Sky.brightening(self, altitude: F64) -> F64 {
  air = scattering_airmass(altitude)
  air * dimmed(@extinction * (air - 1.0))
}

pub fn Sky.night_glow(self, altitude: F64) -> Glow { glow_of(@darkness) * @brightening(altitude) }

// Overhead, twilight fades by about a magnitude for each degree that the sun sinks.
const sky_at_sunset = 7.2
const fading_per_degree = 1.05
const sky_by_day = 4.0

pub fn Sky.twilight_glow(self, altitude: F64, sun_altitude: F64) -> Glow {
  overhead = max(sky_at_sunset - fading_per_degree * sun_altitude, sky_by_day)
  glow_of(overhead) * @brightening(altitude)
}

// Returns what the moon would add to the sky in this direction if it were full.
pub fn Sky.full_moon_glow(self, direction: Horizontal, moon: Horizontal) -> Glow {
  if not almanac.is_moon_up(moon) { return 0.0 }
  angle = direction.angle_to(moon)
  rayleigh = F64(10.0).pow(5.36) * (1.06 + cos(angle).powi(2))
  aerosol = F64(10.0).pow(6.15 - angle / 40.0)
  moonlight = dimmed(3.84 + @extinction * scattering_airmass(moon.altitude))
  scattered_share = 1.0 - dimmed(@extinction * scattering_airmass(direction.altitude))
  (rayleigh + aerosol) * moonlight * scattered_share
}

pub fn at_phase(full_moon: Glow, percent_lit: Percent) -> F64 {
  share_of_full_moon(percent_lit) * full_moon
}

// Returns the moon's light as a share of a full moon's. A half moon gives only 9%.
//
// This is a fit to the published phase curve. It only adds and multiplies positive numbers, so not
// even rounding can make a fuller moon dimmer.
fn share_of_full_moon(percent_lit: Percent) -> F64 {
  lit = percent_lit / 100.0
  lit_8 = eighth_power(lit)
  gradual = 0.045 * lit + 0.27 * squared(lit)
  surge_near_full = 0.38 * lit_8 + 0.305 * eighth_power(lit_8)
  gradual + surge_near_full
}

fn squared(x: F64) -> F64 { x * x }
fn eighth_power(x: F64) -> F64 { squared(squared(squared(x))) }

pub proof fn fuller_moon_glows_more(full_moon: Glow, less: Percent, more: Percent) {
  require less <= more

  claim at_phase(full_moon, less) <= at_phase(full_moon, more)

  fuller_moon_is_brighter(less, more)
}

// Returns the brightest sky in which the naked eye sees a star of this magnitude, or 0 if it's too
// faint for any sky.
pub fn Sky.brightest_for_star(self, magnitude: F64, altitude: F64) -> F64 {
  // Schaefer's formula already allows for the air overhead.
  seen = magnitude + @extinction * (airmass(altitude) - 1.0)
  room = F64(10.0).pow((7.93 - seen) / 5.0) - 1.0
  if room > 0.0 { glow_of(21.58) * squared(room) } else { 0.0 }
}

// Returns how bright a surface looks through the air, given its magnitudes per square arcsecond.
pub fn Sky.surface_glow(self, brightness: F64, altitude: F64) -> F64 {
  glow_of(brightness + @extinction * airmass(altitude))
}
