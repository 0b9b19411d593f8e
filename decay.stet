// Works out the decay time, R * C * ln(start / threshold), in whole milliseconds.
//
// In floats that formula can round to just under a whole millisecond that the exact time is just
// over, and its parts can overflow. So this module uses integers, and rounds only toward a longer
// wait. In t ms the voltage falls by a factor of e^x, where x = t / RC. That's at least
// (1 + x / n)^n for any n, so a wait is long enough once this is more than start / threshold.

import big { Nat }

// n is 2 to this power. With `fraction_bits`, it keeps the estimate within 2^-50 ms of the exact
// time, for any wait that fits in an Int.
const squarings = 128
const fraction_bits = 320

// Every finite F64 is a whole multiple of 2^-1074, which this module calls a unit.
const unit_bits = 1074

// Returns the exact size of a finite number, in units.
fn to_units(x: F64) -> Nat {
  exponent = Int((x.bits() >> 52) & 0x7ff)
  fraction = x.bits() % (1 << 52)
  if exponent == 0 { return Nat.from_u64(fraction) }
  Nat.from_u64(fraction + (1 << 52)).shl(exponent - 1)
}

// One cable's fall from a starting voltage to a threshold.
pub type Curve {
  // RC in milliseconds, times 2^(2 * unit_bits).
  time_constant: Nat,
  // start / threshold, rounded down to `fraction_bits` binary places.
  ratio: Nat,
}

// The numbers have to be finite and above zero, and `start` has to be above `threshold`.
pub fn Curve.new(farads: F64, ohms: F64, start: F64, threshold: F64) -> Curve {
  Curve {
    time_constant: to_units(farads).mul(to_units(ohms)).mul(Nat.from_u64(1000)),
    ratio: divide(to_units(start).shl(fraction_bits), to_units(threshold)),
  }
}

// Returns the first positive whole millisecond at which the voltage is sure to be below the
// threshold, or none if that doesn't fit in an Int.
pub fn Curve.time_to_threshold(self) -> Int? {
  var too_short = 0, enough = Int.max_value()
  if not @is_below_after(enough) { return none }

  while enough - too_short > 1 {
    middle = too_short + (enough - too_short) / 2
    if @is_below_after(middle) { enough = middle } else { too_short = middle }
  }

  enough
}

fn Curve.is_below_after(self, ms: Int) -> Bool {
  require ms >= 0

  elapsed = Nat.from_u64(u64(ms)).shl(2 * unit_bits)
  one = Nat.from_u64(1).shl(fraction_bits)
  var factor = one.add(divide(elapsed.mul(one), @time_constant.shl(squarings)))
  for _ in 0..squarings {
    // Squaring only makes the factor larger, and would soon make it too large to hold.
    if factor.compare(@ratio) > 0 { return true }
    factor = factor.mul(factor).shr(fraction_bits)
  }

  factor.compare(@ratio) > 0
}

fn divide(dividend: Nat, divisor: Nat) -> Nat {
  division = dividend.div_rem(divisor) else panic("a positive float is at least one unit")
  division.quotient
}
