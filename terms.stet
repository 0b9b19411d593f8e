// Defines the terms that the claims in discharge.stet use. None of this runs. It repeats some of
// the code's arithmetic on purpose: if the two shared it, one slip would change both and still be
// proved.

part of discharge

// ---- Readings ----

spec fn corrected(reading: F64, setup: Setup) -> F64 { reading * setup.calibration_factor }

// The top of the range may stand for any higher voltage, so it's never low.
spec fn is_low_reading(reading: F64, setup: Setup) -> Bool {
  0.0 <= reading < setup.probe_max_volts and corrected(reading, setup) < setup.safe_volts
}

spec fn is_high_reading(reading: F64, setup: Setup) -> Bool {
  corrected(reading, setup) >= setup.safe_volts
}

spec fn is_low_answer(answer: Probe.read?, setup: Setup) -> Bool {
  answer is some(:volts(reading)) and is_low_reading(reading, setup)
}

// Whether `volts` is the corrected voltage of the probe's latest answer.
spec fn is_latest_reading(volts: F64, setup: Setup) -> Bool {
  last Probe.read returned :volts(reading) and volts == corrected(reading, setup)
}

// Whether `volts` is the latest reading, or the last measured voltage if none has been taken.
spec fn is_latest_voltage(volts: F64, last_volts: F64, setup: Setup) -> Bool {
  if Probe.read called { is_latest_reading(volts, setup) } else { volts == last_volts }
}

// Whether every answer so far was a valid reading, at the safe voltage or above.
spec fn is_every_reading_high(setup: Setup) -> Bool {
  every Probe.read returned answer {
    answer is :volts(reading)
      and 0.0 <= reading <= setup.probe_max_volts
      and is_high_reading(reading, setup)
  }
}

spec fn is_any_reading_infinite(setup: Setup) -> Bool {
  any Probe.read returned :volts(reading) { corrected(reading, setup) == F64.infinity() }
}

// ---- Messages ----

spec fn readings_shown() -> Int {
  Panel.show_still_charged.calls.size
    + Panel.show_unconfirmed.calls.size
    + Panel.show_safe.calls.size
}

// Whether this is the latest reading, the only one with no message, and no countdown came after it.
spec fn is_unshown_reading(shown: F64, setup: Setup) -> Bool {
  is_latest_reading(shown, setup)
    and readings_shown() == Probe.read.calls.size - 1
    and count_down.calls.size == Probe.read.calls.size
}

spec fn is_unshown_low_reading(shown: F64, setup: Setup) -> Bool {
  is_unshown_reading(shown, setup)
    and last Probe.read returned :volts(reading)
    and is_low_reading(reading, setup)
}

spec fn is_unshown_high_reading(shown: F64, setup: Setup) -> Bool {
  is_unshown_reading(shown, setup)
    and last Probe.read returned :volts(reading)
    and is_high_reading(reading, setup)
}

// Whether nothing at all is shown, and no wait begins. With `never called`, and not a total of
// zero, this also holds of a call that goes on to panic or never ends.
spec fn is_silent() -> Bool {
  Panel.show_still_charged never called
    and Panel.show_unconfirmed never called
    and Panel.show_safe never called
    and count_down never called
    and Panel.show_countdown never called
    and Panel.show_not_cleared never called
}

// ---- Faults ----

// Whether a call that ends with this fault, or with none, has shown "not cleared" as it should.
spec fn is_warned_of(ending: Fault?) -> Bool {
  if ending is some(fault) and fault is not :interrupted {
    Panel.show_not_cleared("{fault}") called
  } else {
    Panel.show_not_cleared never called
  }
}

// Whether a call ends with each of these faults just when its cause has happened. A read only ends
// with `:canceled` if the call was, since a driver's own arrives as `:timed_out`.
spec fn is_true_cause(ending: Fault?, setup: Setup) -> Bool {
  is_probe_failed = any Probe.read returned answer {
    answer is not (:volts(_) | :malformed | :canceled)
  }

  (ending is some(:bad_reading)) == (Probe.read returned :malformed)
    and (ending is some(:wait_too_long)) == (wait_ms failed _ or is_any_reading_infinite(setup))
    and (ending is some(:interrupted)) == (is_sleep_cut_short() or Probe.read returned :canceled)
    and (ending is some(:probe_failed(_))) == is_probe_failed
    and every Probe.read returned answer {
      if answer is :failed(reason) { ending is some(:probe_failed(given)) and given == reason }
    }
}

// ---- Time ----

// The sleep that has been asked for, which may be less than the time on the clock.
spec fn slept_micros() -> Int { Timer.sleep.calls.sum(call => call.args.time.micros()) }

spec fn is_sleep_cut_short() -> Bool {
  any Timer.sleep returned end { end is not :woke }
}

// The gap only comes between readings, so it doesn't lengthen the first wait.
spec fn wait_due(computed: Int, gap_ms: Int) -> Int {
  if Probe.read called { max(computed, gap_ms) } else { computed }
}

// Whether it's time to work out a wait from these arguments. They have to be the caller's setup and
// the latest voltage, which has been shown and has no wait yet. So only a wait that's needed can be
// too long to count.
spec fn is_wait_needed(used: Setup, from: F64, last_volts: F64, setup: Setup) -> Bool {
  identical(used, setup)
    and is_latest_voltage(from, last_volts, setup)
    and readings_shown() == Probe.read.calls.size
    and wait_ms.calls.size == Probe.read.calls.size
    and count_down.calls.size == Probe.read.calls.size
}

// Whether it's time to count down `ms`. Every reading so far has to be valid and shown, and `ms`
// has to be the wait that's due for the latest voltage.
spec fn is_wait_due(ms: Int, last_volts: F64, setup: Setup, gap_ms: Int) -> Bool {
  every Probe.read returned answer { answer is :volts(_) }
    and readings_shown() == Probe.read.calls.size
    and wait_ms.calls.size == Probe.read.calls.size + 1
    and last wait_ms(used, from) returned computed
    and identical(used, setup)
    and is_latest_voltage(from, last_volts, setup)
    and ms == wait_due(computed, gap_ms)
}

// Whether the next reading has had a whole countdown of its own.
spec fn is_countdown_over() -> Bool {
  count_down.calls.size == Probe.read.calls.size + 1 and last count_down returned _
}

spec fn has_slept_since_each_reading(gap_ms: Int) -> Bool {
  after Probe.read returned _ { slept_micros() >= gap_ms * 1000 }
}

// ---- The confirmed wait ----

// A call's corrected voltage, or infinity if it gave no reading.
spec fn volts_of(call: CallOf<Probe.read>, setup: Setup) -> F64 {
  if call.result is some(:volts(reading)) { corrected(reading, setup) } else { F64.infinity() }
}

// Whether there have been at least `count` readings, and the latest `count` were all valid and low.
spec fn are_latest_low(count: Int, setup: Setup) -> Bool {
  reads = Probe.read.calls
  reads.size >= count
    and every i in reads.size - count..reads.size { is_low_answer(reads[i].result, setup) }
}

// Whether none of the latest `count` readings is more than a tenth of the safe voltage above an
// earlier one of them. This states the harm, so it doesn't rely on `count_after`.
spec fn are_latest_level(count: Int, setup: Setup) -> Bool {
  reads = Probe.read.calls
  every later in reads.size - count..reads.size {
    every earlier in reads.size - count..later {
      volts_of(reads[later], setup) <= volts_of(reads[earlier], setup) + setup.safe_volts / 10.0
    }
  }
}

// How many of these readings are in the current count. A rise starts a new one.
spec fn count_after(reads: [CallOf<Probe.read>], setup: Setup) -> Int {
  opaque

  claim 0 <= result <= reads.size

  latest = reads.last() else return 0
  if not is_low_answer(latest.result, setup) { return 0 }

  at = reads.size - 1
  so_far = count_after(reads[..at], setup)
  is_rise = any i in at - so_far..at {
    volts_of(latest, setup) > volts_of(reads[i], setup) + setup.safe_volts / 10.0
  }

  if is_rise { 1 } else { so_far + 1 }
}

spec fn current_count(setup: Setup) -> Int { count_after(Probe.read.calls, setup) }

// The quickest way to clear the cable from here is this wait, and then low readings with no rise.
spec fn can_still_clear(wait: Int, setup: Setup, confirmation: Confirmation) -> Bool {
  gaps = confirmation.count - (current_count(setup) + 1)
  slept_micros() + (wait + gaps * confirmation.gap_ms) * 1000 <= confirmation.limit_ms * 1000
}

// Whether the wait that's due has been worked out but not begun, and is too long for the limit.
spec fn is_next_wait_hopeless(setup: Setup, confirmation: Confirmation) -> Bool {
  count_down.calls.size == Probe.read.calls.size
    and wait_ms.calls.size == Probe.read.calls.size + 1
    and last wait_ms returned computed
    and not can_still_clear(wait_due(computed, confirmation.gap_ms), setup, confirmation)
}

spec fn is_true_record(record: Record, last_volts: F64, setup: Setup) -> Bool {
  is_latest_voltage(record.volts, last_volts, setup)
    and record.readings == Probe.read.calls.size
    and record.slept_ms * 1000 == slept_micros()
}
