// Proves that the checks on what comes in from Rust let every valid value through. The claims in
// discharge.stet can't say that, since they only see the values that got in. This file isn't built.

import ./discharge {
  CalibrationFactor, Confirmation, Panel, Positive, Probe, Setup, Volts, wait_ms,
  wait_until_confirmed, wait_until_safe,
}

// A probe that reports its voltage whenever SPEC.md allows that reading.
type SteadyProbe { volts: F64 }

SteadyProbe is Probe {
  fn read(self, max_volts: F64) -> Probe.read {
    if @volts.is_finite() and 0.0 <= @volts <= max_volts { return :volts(@volts) }
    :failed("not a valid reading")
  }
}

// An answer that breaks the `guarded claim` on `Probe.read` is a fault if it's from Rust, and a
// panic if it's from Stet. So this shows that no valid reading is rejected, on any range.
pub fn read_any_valid_voltage(volts: F64, max_volts: Positive) {
  claim never panics

  with Probe = SteadyProbe { volts } { _ = Probe.read(max_volts) }
}

pub proof fn only_impossible_numbers_are_refused(x: F64) {
  claim (Positive.of(x) is not none) == (0.0 < x <= F64.max_value())
  claim (Volts.of(x) is not none) == (0.0 <= x <= F64.max_value())
  claim (CalibrationFactor.of(x) is not none) == (0.5 <= x <= 2.0)
}

pub proof fn no_setup_has_an_odd_factor(setup: Setup) {
  claim 0.5 <= setup.calibration_factor <= 2.0
}

// A probe that couldn't would make every cable look safe, however high its voltage.
pub proof fn every_probe_can_show_a_charged_cable(setup: Setup) {
  claim setup.safe_volts <= setup.probe_max_volts
  claim setup.safe_volts <= setup.probe_max_volts * setup.calibration_factor
}

// Building a Setup that breaks its `where` would panic.
pub fn build_any_valid_setup(
  farads: Positive,
  ohms: Positive,
  safe: Positive,
  top: Positive,
  factor: CalibrationFactor,
) {
  claim never panics

  if safe > top or top * factor < safe { return }
  _ = Setup {
    capacitance_farads: farads,
    bleed_ohms: ohms,
    safe_volts: safe,
    probe_max_volts: top,
    calibration_factor: factor,
  }
}

// A display that shows nothing.
type NoDisplay {}

NoDisplay is Panel {
  fn show_countdown(self, _ms_left: Int) {}
  fn show_still_charged(self, _volts: F64) {}
  fn show_unconfirmed(self, _volts: F64, _place: Int, _count: Int) {}
  fn show_safe(self, _volts: F64) {}
  fn show_not_cleared(self, _reason: Str) {}
}

// So would passing an export a value that breaks its `require`, or the type of its parameter.
pub fn pass_any_valid_arguments(setup: Setup, volts: Volts, reading: F64) {
  claim never panics except ["deep recursion"]

  _ = wait_ms(setup, volts) catch _ {}
  with Probe = SteadyProbe { volts: reading }, Panel = NoDisplay {} {
    _ = wait_until_safe(setup, volts) catch _ {}
  }
}

pub fn pass_any_valid_confirmation(
  setup: Setup,
  volts: Volts,
  count: Int,
  gap_ms: Int,
  limit_ms: Int,
  reading: F64,
) {
  claim never panics except ["deep recursion"]

  if count < 1 or gap_ms < 1 or limit_ms < 0 { return }
  with Probe = SteadyProbe { volts: reading }, Panel = NoDisplay {} {
    _ = wait_until_confirmed(setup, volts, Confirmation { count, gap_ms, limit_ms }) catch _ {}
  }
}
