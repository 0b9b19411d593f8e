import ./exact

fn cable(farads: Positive, ohms: Positive, safe: Positive) -> Setup {
  Setup { capacitance_farads: farads, bleed_ohms: ohms, safe_volts: safe }
}

fn wait_for(farads: Positive, ohms: Positive, volts: Volts, safe: Positive) -> Int {
  wait_ms(cable(farads, ohms, safe), volts)
}

// These waits were worked out with Python's decimal module, to 120 digits.
test wait_for {
  2e-6, 1e6, 5000.0, 50.0                  => 9211
  1e-9, 1e4, 500.0, 60.0                   => 1
  1e-5, 1e8, 4e5, 30.0                     => 9_498_023
  1.0, 1.0, 2.0, 1.0                       => 694

  // Neighboring floats, on either side of 1000 ms. The formula in floats gives 1000 for both.
  2e-6, 1e6, 82.4360635350064, 50.0        => 1000
  2e-6, 1e6, 82.43606353500641, 50.0       => 1001

  // In floats, a part of the formula would underflow, overflow or lose its digits.
  1e-200, 1e-200, 100.0, 50.0              => 1
  1e306, 1e-306, 100.0, 50.0               => 694
  1.0, 1.0, 1.7976931348623157e308, 5e-324 => 1_454_223
  1e15, 1e15, 50.00000000000001, 50.0      => 142_108_547_152_020_028
}

test "a voltage below the threshold needs no wait" {
  expect wait_for(2e-6, 1e6, each(0.0, -0.0, 1.0, 49.99999999999999), 50.0) == 0
}

test "a voltage at the threshold isn't below it yet" {
  expect wait_for(2e-6, 1e6, 50.0, 50.0) == 1
  expect wait_for(2e18, 5e36, 50.0, 50.0) == 1
}

test "a wait that doesn't fit in an Int is refused, and not cut short" {
  expect wait_for(1e8, 1.3e8, 100.0, 50.0) == 9_010_913_347_279_289_023
  expect wait_for(1e8, 1.34e8, 100.0, 50.0) fails :wait_too_long
  expect wait_for(F64.max_value(), F64.max_value(), 100.0, 50.0) fails :wait_too_long
}

fn expect_exact_wait(farads: Positive, ohms: Positive, volts: Volts, safe: Positive) {
  wanted = if volts < safe { 0 } else { exact.wait_ms(farads, ohms, volts, safe).to_int() }
  found: Int? = wait_for(farads, ohms, volts, safe) catch :wait_too_long { none }
  expect found == wanted
}

test "the wait is the exact time rounded up, for any numbers" (
  farads: Positive,
  ohms: Positive,
  volts: Volts,
  safe: Positive,
) {
  expect_exact_wait(farads, ohms, volts, safe)
}

test "the wait is the exact time rounded up, where that's a hair from a whole millisecond" (
  nanofarads: u16,
  kilohms: u16,
  twentieths: u8,
) {
  farads = (F64(nanofarads) + 1.0) * 1e-9
  ohms = (F64(kilohms) + 1.0) * 1e3
  time_constant_ms = farads * ohms * 1000.0
  whole_ms = (time_constant_ms * F64(twentieths) / 20.0).floor()
  volts = 50.0 * (whole_ms / time_constant_ms).exp()
  for near in [volts.nextafter(0.0), volts, volts.nextafter(F64.infinity())] {
    expect_exact_wait(farads, ohms, near, 50.0)
  }
}
