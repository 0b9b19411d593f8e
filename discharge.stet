// Waits until a cable's stored charge has bled below a safe voltage.

import ./decay

// A finite number above zero.
pub type Positive = F64 where it.is_finite() and it > 0.0, "must be finite and above zero"

// A finite voltage that isn't negative.
pub type Volts = F64 where it.is_finite() and it >= 0.0, "must be finite and not negative"

// The cable, and the station that it's connected to.
pub data Setup {
  // The cable's capacitance.
  capacitance_farads: Positive,
  // The resistance that the charge bleeds through.
  bleed_ohms: Positive,
  // The cable is safe below this voltage, and not at it.
  safe_volts: Positive,
}

// Why a cable wasn't declared safe.
pub type Fault = wait_too_long

Fault is Shown {
  fn text(self) -> Text {
    match self {
      :wait_too_long => "the wait is too long to count in milliseconds"
    }
  }
}

// Returns how many whole milliseconds the cable needs to fall from `volts` to below the safe
// voltage. That's only a prediction, and doesn't show that a cable is safe.
export fn wait_ms(setup: Setup, volts: Volts) -> Int fails Fault {
  if volts < setup.safe_volts { return 0 }

  // Any time at all takes it below the threshold, however slow the decay.
  if volts == setup.safe_volts { return 1 }

  curve = decay.Curve.new(setup.capacitance_farads, setup.bleed_ohms, volts, setup.safe_volts)
  curve.time_to_threshold() else fail :wait_too_long
}
