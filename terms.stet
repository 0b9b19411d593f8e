// Defines the terms that the claims in discharge.stet use. None of this runs. It repeats some of
// the code's arithmetic on purpose: if the two shared it, one slip would change both and still be
// proved.

part of discharge

// ---- Readings ----

spec fn corrected(reading: F64, setup: Setup) -> F64 { reading * setup.calibration_factor }

// The top of the range may stand for any higher voltage, so it's never low.
spec fn is_low_reading(reading: F64, setup: Setup) -> Bool {
  0.0 <= reading < setup.probe_max_volts and corrected(reading, setup) < setup.safe_volts
}

spec fn is_high_reading(reading: F64, setup: Setup) -> Bool {
  corrected(reading, setup) >= setup.safe_volts
}

spec fn is_low_answer(answer: Probe.read?, setup: Setup) -> Bool {
  answer is some(:volts(reading)) and is_low_reading(reading, setup)
}

// Whether `volts` is the corrected voltage of the probe's latest answer.
spec fn is_latest_reading(volts: F64, setup: Setup) -> Bool {
  last Probe.read returned :volts(reading) and volts == corrected(reading, setup)
}

// Whether `volts` is the latest reading, or the last measured voltage if none has been taken.
spec fn is_latest_voltage(volts: F64, last_volts: F64, setup: Setup) -> Bool {
  if Probe.read called { is_latest_reading(volts, setup) } else { volts == last_volts }
}

spec fn is_any_reading_infinite(setup: Setup) -> Bool {
  any Probe.read returned :volts(reading) { corrected(reading, setup) == F64.infinity() }
}

// ---- Messages ----

spec fn readings_shown() -> Int {
  Panel.show_still_charged.calls.size
    + Panel.show_unconfirmed.calls.size
    + Panel.show_safe.calls.size
}

// Whether this is the latest reading, the only one with no message, and no countdown came after it.
spec fn is_unshown_reading(shown: F64, setup: Setup) -> Bool {
  is_latest_reading(shown, setup)
    and readings_shown() == Probe.read.calls.size - 1
    and count_down.calls.size == Probe.read.calls.size
}

// Whether nothing at all is shown.
spec fn is_silent() -> Bool {
  readings_shown() == 0
    and Panel.show_countdown never called
    and Panel.show_not_cleared never called
}

// ---- Time ----

// The sleep that has been asked for, which may be less than the time on the clock.
spec fn slept_micros() -> Int { Timer.sleep.calls.sum(call => call.args.time.micros()) }

spec fn is_sleep_cut_short() -> Bool {
  any Timer.sleep returned end { end is not :woke }
}

// The gap only comes between readings, so it doesn't lengthen the first wait.
spec fn wait_due(computed: Int, confirmation: Confirmation) -> Int {
  if Probe.read called { max(computed, confirmation.gap_ms) } else { computed }
}

// ---- The confirmed wait ----

// A call's corrected voltage, or infinity if it gave no reading.
spec fn volts_of(call: CallOf<Probe.read>, setup: Setup) -> F64 {
  if call.result is some(:volts(reading)) { corrected(reading, setup) } else { F64.infinity() }
}

// How many of these readings are in the current count. A rise starts a new one.
spec fn count_after(reads: [CallOf<Probe.read>], setup: Setup) -> Int {
  opaque

  claim 0 <= result <= reads.size

  latest = reads.last() else return 0
  if not is_low_answer(latest.result, setup) { return 0 }

  at = reads.size - 1
  so_far = count_after(reads[..at], setup)
  is_rise = any i in at - so_far..at {
    volts_of(latest, setup) > volts_of(reads[i], setup) + setup.safe_volts / 10.0
  }

  if is_rise { 1 } else { so_far + 1 }
}

spec fn current_count(setup: Setup) -> Int { count_after(Probe.read.calls, setup) }

// The quickest way to clear the cable from here is this wait, and then low readings with no rise.
spec fn can_still_clear(wait: Int, setup: Setup, confirmation: Confirmation) -> Bool {
  gaps = confirmation.count - (current_count(setup) + 1)
  slept_micros() + (wait + gaps * confirmation.gap_ms) * 1000 <= confirmation.limit_ms * 1000
}

spec fn is_true_record(record: Record, last_volts: F64, setup: Setup) -> Bool {
  is_latest_voltage(record.volts, last_volts, setup)
    and record.readings == Probe.read.calls.size
    and record.slept_ms * 1000 == slept_micros()
}
