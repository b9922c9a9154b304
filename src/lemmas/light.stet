// Each step of the phase curve keeps two moons in order, rounding included.
part of light

proof fn fuller_moon_is_brighter(less: Percent, more: Percent) {
  require less <= more

  claim 0.0 <= share_of_full_moon(less) <= share_of_full_moon(more) <= 1.01

  (low, high) = (less / 100.0, more / 100.0)
  (low_8, high_8) = (eighth_power(low), eighth_power(high))
  powers_keep_order(low, high)
  powers_keep_order(low_8, high_8)
  sum_keeps_order(0.045 * low, 0.27 * squared(low), 0.045 * high, 0.27 * squared(high))
  sum_keeps_order(
    0.38 * low_8,
    0.305 * eighth_power(low_8),
    0.38 * high_8,
    0.305 * eighth_power(high_8),
  )
  sum_keeps_order(
    0.045 * low + 0.27 * squared(low),
    0.38 * low_8 + 0.305 * eighth_power(low_8),
    0.045 * high + 0.27 * squared(high),
    0.38 * high_8 + 0.305 * eighth_power(high_8),
  )
}

proof fn sum_keeps_order(a: F64, b: F64, more_a: F64, more_b: F64) {
  require 0.0 <= a <= more_a <= 1.0, 0.0 <= b <= more_b <= 1.0

  claim 0.0 <= a + b <= more_a + more_b
}

proof fn powers_keep_order(low: F64, high: F64) {
  require 0.0 <= low <= high <= 1.0

  claim 0.0 <= squared(low) <= squared(high) <= 1.0
  claim 0.0 <= eighth_power(low) <= eighth_power(high) <= 1.0
}
