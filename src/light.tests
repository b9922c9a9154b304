const mauna_kea = Sky { darkness: 21.587, extinction: 0.172 }

fn magnitudes_of(glow: F64) -> F64 { one_nanolambert_in_magnitudes - 2.5 * glow.log10() }

// Returns the direction that's this far from the southern horizon, passing overhead.
fn along_meridian(angle: F64) -> Horizontal {
  if angle <= 90.0 { return Horizontal { altitude: angle, azimuth: 180.0 } }
  Horizontal { altitude: 180.0 - angle, azimuth: 0.0 }
}

test "moonlight is strongest near the moon, and weakest at a right angle to it" {
  (angle, expected) = each((30.0, 1160.0), (60.0, 530.0), (90.0, 437.0), (120.0, 818.0))
  full = mauna_kea.full_moon_glow(along_meridian(30.0 + angle), along_meridian(30.0))

  // The paper's figures are for a phase angle of 30 degrees, which dims the moon by 0.783.
  expect (full * dimmed(0.783)).is_near(expected, expected * 0.005)
}

// The figures above are for one site and one moon. This is the paper's formula, as it's printed.
test "moonlight follows the paper for any air, and from near the moon to across the sky" {
  (extinction, moon, target) = (each(0.1, 0.5), each(3.0, 50.0, 90.0), each(10.0, 55.0, 160.0))
  angle = (target - moon).abs()
  airmasses = [moon, target].map(along => (1.0 - 0.96 * sin(90.0 - along).powi(2)).pow(-0.5))
  scattering = 229_087.0 * (1.06 + cos(angle).powi(2)) + F64(10.0).pow(6.15 - angle / 40.0)
  expected = scattering * F64(10.0).pow(-0.4 * 3.84)
    * F64(10.0).pow(-0.4 * extinction * airmasses[0])
    * (1.0 - F64(10.0).pow(-0.4 * extinction * airmasses[1]))

  glow =
    Sky { ..mauna_kea, extinction }.full_moon_glow(along_meridian(target), along_meridian(moon))
  expect glow.is_near(expected, expected * 1e-5)
}

test "the phase curve is within a quarter of a magnitude of the published one" {
  phase_angle = F64(each(0..=135))
  published = 0.026 * phase_angle + 4e-9 * phase_angle.powi(4)
  fitted = -2.5 * share_of_full_moon(50.0 * (1.0 + cos(phase_angle))).log10()
  expect fitted.is_near(published, 0.25)
}

test "a moon that's new or has set adds nothing" {
  expect share_of_full_moon(0.0) == 0.0
  expect mauna_kea.full_moon_glow(along_meridian(10.0), along_meridian(-1.0)) == 0.0
}

test "the night sky is as dark as measured overhead, and brighter lower down" {
  expect mauna_kea.night_glow(90.0).is_near(79.0, 0.1)
  expect magnitudes_of(mauna_kea.night_glow(90.0)).is_near(21.587, 1e-9)
  expect magnitudes_of(mauna_kea.night_glow(30.0)).is_near(21.05, 0.01)
}

test "twilight outshines the night sky at 12 degrees down, and is gone at 18" {
  expect mauna_kea.twilight_glow(90.0, -12.0) > 4.0 * mauna_kea.night_glow(90.0)
  expect mauna_kea.twilight_glow(90.0, -18.0) < 0.02 * mauna_kea.night_glow(90.0)
}

test "twilight is brighter the higher the sun is, until it's day" {
  (sun_altitude, expected) = each((-6.0, 13.5), (-1.0, 8.25), (30.0, 4.0))
  expect magnitudes_of(mauna_kea.twilight_glow(90.0, sun_altitude)).is_near(expected, 1e-9)
}

test "the naked eye reaches magnitude 6 in a rural sky and 4 in a city" {
  expect magnitudes_of(mauna_kea.brightest_for_star(6.0, 90.0)).is_near(20.8, 0.05)
  expect magnitudes_of(mauna_kea.brightest_for_star(4.0, 90.0)).is_near(18.0, 0.05)
  expect mauna_kea.brightest_for_star(each(8.0, 20.0), 90.0) == 0.0
}

test "at 30 degrees up, light crosses twice the air" {
  expect mauna_kea.brightest_for_star(5.0, 30.0)
    .is_near(mauna_kea.brightest_for_star(5.172, 90.0), 0.1)
  expect magnitudes_of(mauna_kea.surface_glow(20.0, 30.0)).is_near(20.344, 0.001)
}
