// Works out the decay time, R * C * ln(start / threshold), in whole milliseconds.
//
// In floats that formula can round to just under a whole millisecond that the exact time is just
// over, and its parts can overflow. So this module uses integers, and rounds only toward a longer
// wait. In t ms the voltage falls by a factor of e^x, where x = t / RC. That's at least
// (1 + x / n)^n for any n, so a wait is long enough once this is more than start / threshold.

import big { Nat, power }

// n is 2 to this power. With `fraction_bits`, it keeps the estimate within 2^-50 ms of the exact
// time, for any wait that fits in an Int.
const squarings = 128
const fraction_bits = 320

// Rounding takes less than 2^-191 of the estimate. The first division loses at most one part in
// 2^fraction_bits, and each squaring doubles the loss and adds one more. That comes to fewer than
// 2^(squarings + 1) parts, and 320 - 129 is 191.
const accurate_bits = fraction_bits - (squarings + 1)

// Every finite F64 is a whole multiple of 2^-1074, which this module calls a unit.
const unit_bits = 1074

// The exact size of a finite number, in units, as IEEE 754 defines it.
spec fn units(x: F64) -> Int {
  exponent = Int(x.bits()) / power(2, 52) % 2048
  fraction = Int(x.bits()) % power(2, 52)
  if exponent == 0 { fraction } else { (power(2, 52) + fraction) * power(2, exponent - 1) }
}

// base^(2^times).
spec fn squared(base: Int, times: Int) -> Int {
  opaque

  if times <= 0 { base } else { squared(base, times - 1) * squared(base, times - 1) }
}

// The next two functions say what `wait_ms` promises. They spell out 128, 1074 and 191 on purpose.
// If they used `squarings`, `unit_bits` and `accurate_bits`, a slip in one of those would change
// the promise along with the code, and the proof would still pass.

// start / threshold < (1 + x / n)^n, where x = ms / RC, with the fractions multiplied out.
pub spec fn is_long_enough(ms: Int, farads: F64, ohms: F64, start: F64, threshold: F64) -> Bool {
  n_time_constants = units(farads) * units(ohms) * 1000 * power(2, 128)
  elapsed = ms * power(2, 1074 + 1074)
  units(start) * squared(n_time_constants, 128)
    < units(threshold) * squared(n_time_constants + elapsed, 128)
}

// The converse, with room for rounding: (1 + x / n)^n * (1 - 2^-191) <= start / threshold.
pub spec fn is_too_short(ms: Int, farads: F64, ohms: F64, start: F64, threshold: F64) -> Bool {
  n_time_constants = units(farads) * units(ohms) * 1000 * power(2, 128)
  elapsed = ms * power(2, 1074 + 1074)
  units(threshold) * squared(n_time_constants + elapsed, 128) * (power(2, 191) - 1)
    <= units(start) * squared(n_time_constants, 128) * power(2, 191)
}

// Returns the first whole millisecond at which the voltage is sure to be below the threshold, or
// none if that doesn't fit in an Int. The numbers have to be finite and above zero, and `start` has
// to be above `threshold`.
pub fn time_ms(farads: F64, ohms: F64, start: F64, threshold: F64) -> Int? {
  proved require farads.is_finite() and ohms.is_finite() and threshold.is_finite()
  proved require farads > 0.0 and ohms > 0.0 and threshold > 0.0

  claim if result is some(ms) {
    ms > 0 and is_long_enough(ms, farads, ohms, start, threshold)
  }

  claim match result {
    some(ms) => ms == 1 or is_too_short(ms - 1, farads, ohms, start, threshold)
    none => is_too_short(Int.max_value(), farads, ohms, start, threshold)
  }

  curve = Curve {
    time_constant: to_units(farads).mul(to_units(ohms)).mul(Nat.from_u64(1000)),
    start: to_units(start),
    threshold: to_units(threshold),
  }

  var too_short = 0, enough = Int.max_value()
  if not curve.is_below_after(enough) { return none }

  while enough - too_short > 1 {
    invariant 0 <= too_short < enough and is_long_enough(enough, farads, ohms, start, threshold)
    invariant too_short == 0 or is_too_short(too_short, farads, ohms, start, threshold)

    middle = too_short + (enough - too_short) / 2
    if curve.is_below_after(middle) { enough = middle } else { too_short = middle }
  }

  enough
}

fn to_units(x: F64) -> Nat {
  claim result.value() == units(x)
  claim if x.is_finite() and x > 0.0 { result.value() > 0 }

  exponent = Int((x.bits() >> 52) & 0x7ff)
  fraction = x.bits() % (1 << 52)
  if exponent == 0 { return Nat.from_u64(fraction) }
  Nat.from_u64(fraction + (1 << 52)).shl(exponent - 1)
}

// One cable's fall from a starting voltage to a threshold. The voltages are in units, and the time
// constant is RC in milliseconds, times 2^(2 * unit_bits).
type Curve { time_constant: Nat, start: Nat, threshold: Nat }
  claim @time_constant.value() > 0 and @threshold.value() > 0

fn Curve.is_below_after(self, ms: Int) -> Bool {
  require ms >= 0

  spec bottom = @time_constant.value() * power(2, squarings)
  spec top = bottom + ms * power(2, 2 * unit_bits)

  claim if result {
    @start.value() * squared(bottom, squarings) < @threshold.value() * squared(top, squarings)
  }

  claim if not result {
    @threshold.value() * squared(top, squarings) * (power(2, accurate_bits) - 1)
      <= @start.value() * squared(bottom, squarings) * power(2, accurate_bits)
  }

  n_time_constants = @time_constant.shl(squarings)
  elapsed = Nat.from_u64(u64(ms)).shl(2 * unit_bits)
  needed = fixed_point(@start, @threshold)
  var factor = fixed_point(n_time_constants.add(elapsed), n_time_constants)
  spec one = power(2, fraction_bits)

  for i in 0..squarings {
    // The factor is never more than its exact value, (top / bottom)^(2^i).
    invariant factor.value() * squared(bottom, i) <= one * squared(top, i)

    // And for as long as it's being squared, rounding has taken very little from it.
    invariant if factor.value() <= needed.value() {
      squared(top, i) * (one - (2 * power(2, i) - 1)) <= factor.value() * squared(bottom, i)
    }

    proof if factor.value() <= needed.value() {
      prove power(2, i) <= power(2, squarings) by { big.power_of_two_is_monotonic(i, squarings) }
      squaring_loses_little(
        factor.value(),
        one,
        squared(top, i),
        squared(bottom, i),
        2 * power(2, i) - 1,
      )
    }

    proof squaring_keeps_bound(factor.value(), one, squared(top, i), squared(bottom, i))

    // Once the factor is large enough, more squaring would only make it too large to hold.
    if factor.compare(needed) <= 0 { factor = factor.mul(factor).shr(fraction_bits) }
  }

  proof if factor.value() > needed.value() {
    fractions_in_order(
      @start.value(),
      @threshold.value(),
      factor.value(),
      one,
      squared(top, squarings),
      squared(bottom, squarings),
    )
  } else {
    near_fractions_in_order(
      @start.value(),
      @threshold.value(),
      factor.value(),
      one,
      squared(top, squarings),
      squared(bottom, squarings),
      2 * power(2, squarings) - 1,
      power(2, accurate_bits),
    )
  }

  factor.compare(needed) > 0
}

// Returns top / bottom, rounded down to `fraction_bits` binary places.
fn fixed_point(top: Nat, bottom: Nat) -> Nat {
  proved require bottom.value() > 0

  claim result.value() * bottom.value()
    <= top.value() * power(2, fraction_bits)
    < (result.value() + 1) * bottom.value()

  division =
    top.shl(fraction_bits).div_rem(bottom) else panic("a positive float is at least one unit")
  division.quotient
}

// If factor / one is at most top / bottom, then neither it nor its rounded square is more than the
// square of top / bottom.
proof fn squaring_keeps_bound(factor: Int, one: Int, top: Int, bottom: Int) {
  require factor >= 0, one > 0, 0 < bottom <= top, factor * bottom <= one * top

  claim 0 < bottom * bottom <= top * top
  claim factor * (bottom * bottom) <= one * (top * top)
  claim (factor * factor / one) * (bottom * bottom) <= one * (top * top)

  rounded = factor * factor / one
  mul_monotonic(rounded * one, factor * factor, bottom * bottom)
}

// If factor / one is short of top / bottom by at most lost / one of it, then squaring both doubles
// that share, and rounding adds at most 1 / one to it.
proof fn squaring_loses_little(factor: Int, one: Int, top: Int, bottom: Int, lost: Int) {
  require factor >= 0, 0 <= lost <= one, one > 0, 0 < bottom <= top
  require top * (one - lost) <= factor * bottom

  claim (top * top) * (one - (2 * lost + 1)) <= (factor * factor / one) * (bottom * bottom)

  rounded = factor * factor / one
  prove (top * (one - lost)) * (top * (one - lost)) <= (factor * bottom) * (factor * bottom)
  mul_monotonic(factor * factor, (rounded + 1) * one, bottom * bottom)
}

// If e / f * (1 - lost / d) <= c / d <= a / b, and lost / d <= 1 / parts, then
// e / f * (1 - 1 / parts) <= a / b.
proof fn near_fractions_in_order(
  a: Int,
  b: Int,
  c: Int,
  d: Int,
  e: Int,
  f: Int,
  lost: Int,
  parts: Int,
) {
  require b > 0, d > 0, e > 0, f > 0, parts > 0
  require c * b <= a * d, e * (d - lost) <= c * f, lost * parts <= d

  claim b * e * (parts - 1) <= a * f * parts
}

// If a / b < c / d <= e / f, then a / b < e / f.
proof fn fractions_in_order(a: Int, b: Int, c: Int, d: Int, e: Int, f: Int) {
  require b > 0, d > 0, f > 0, a * d < c * b, c * f <= d * e

  claim a * f < b * e
}
