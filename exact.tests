// A plain model of the wait, from SPEC.md's formula. It sums a series for the logarithm, and shares
// no code with the library.

import big { Integer }

const places = 512

// Returns the first whole millisecond after R * C * ln(volts / safe), for volts >= safe.
pub fn wait_ms(farads: F64, ohms: F64, volts: F64, safe: F64) -> Integer {
  (c, c_exponent) = split(farads)
  (r, r_exponent) = split(ohms)
  (v, v_exponent) = split(volts)
  (s, s_exponent) = split(safe)
  logarithm = ln(v, s).add(ln(2, 1).mul_int(v_exponent - s_exponent))
  time = logarithm.mul_int(c).mul_int(r).mul_int(1000)
  shift = c_exponent + r_exponent - places
  whole = if shift >= 0 { time.shl(shift) } else { time.shr(-shift) }
  whole.add_int(1)
}

// Returns m and e, where x = m * 2^e and m has 53 bits.
fn split(x: F64) -> (Int, Int) {
  (fraction, exponent) = x.frexp()
  (fraction.ldexp(53).to_int() else panic("x is finite"), exponent - 53)
}

// Returns ln(a / b) * 2^places, for a / b from 1/2 to 2. That's 2 * (z + z^3 / 3 + z^5 / 5 + ...),
// where z = (a - b) / (a + b).
fn ln(a: Int, b: Int) -> Integer {
  var power = over(Integer.from_int(a - b).shl(places), a + b), sum = Integer.from_int(0), n = 1
  while not power.is_zero() {
    sum = sum.add(over(power, n))
    power = over(over(power.mul_int(a - b).mul_int(a - b), a + b), a + b)
    n += 2
  }

  sum.mul_int(2)
}

fn over(a: Integer, b: Int) -> Integer {
  division = a.div_rem_truncated(Integer.from_int(b)) else panic("b is positive")
  division.quotient
}
