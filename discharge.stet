// Waits until a cable's stored charge has bled below a safe voltage.

// terms.stet defines the terms that the claims use, and proofs/loops.stet has the loops' lemmas.
part terms, proofs/loops

import ./decay

// The claims on the two waits are enough, since nothing else can clear a cable.
claim never uses Probe.read except [wait_until_safe, wait_until_confirmed]
claim never uses Panel except [wait_until_safe, wait_until_confirmed]
claim never uses Panel.show_unconfirmed except [wait_until_confirmed]

// So are those on `count_down`, since nothing else shows a countdown or sleeps.
claim never uses Panel.show_countdown except [count_down]
claim never uses Timer.sleep except [count_down]

// `tasks` has a sleep that doesn't go through Timer, and time limits that would cut a wait short.
claim never uses tasks

// A finite number above zero.
pub type Positive = F64 where it.is_finite() and it > 0.0, "must be finite and above zero"

// A finite voltage that isn't negative.
pub type Volts = F64 where it.is_finite() and it >= 0.0, "must be finite and not negative"

// A factor outside this range is likely a typing slip, such as 102 for 1.02.
pub type CalibrationFactor = F64 where 0.5 <= it <= 2.0, "must be from 0.5 to 2"

// The cable, and the station that it's connected to.
pub data Setup {
  // The cable's capacitance.
  capacitance_farads: Positive,
  // The resistance that the charge bleeds through.
  bleed_ohms: Positive,
  // The cable is safe below this voltage, and not at it.
  safe_volts: Positive,
  // The top of the probe's range. A probe may read this for any higher voltage, so a threshold
  // above it, as it's read or as it's corrected, would clear a cable that's still charged.
  probe_max_volts: Positive,
  // The true voltage is the probe's reading times this. It's 1 for a probe that reads true.
  calibration_factor: CalibrationFactor,
}
  where safe_volts <= probe_max_volts, "the safe voltage must be within the probe's range",
    safe_volts <= probe_max_volts * calibration_factor,
    "the probe's range times its calibration factor must reach the safe voltage"

// What it takes for `wait_until_confirmed` to clear a cable.
pub data Confirmation {
  // How many readings in a row have to be below the safe voltage, with no rise among them.
  count: Int where it >= 1,
  // The fewest milliseconds between readings.
  gap_ms: Int where it >= 1,
  // The most milliseconds that the call may sleep in all.
  limit_ms: Int where it >= 0,
}

// How far `wait_until_confirmed` got.
pub data Record {
  // The latest corrected reading, or the last measured voltage if none was taken.
  volts: Volts,
  // How many readings were taken, high or low.
  readings: u64,
  // The milliseconds slept, which leave out the time spent in the display and the probe.
  slept_ms: Int,
}

// The station's voltage probe.
pub port Probe {
  // Takes a new reading, on a range that goes up to `max_volts`. Return what the probe says, even
  // if that's impossible, since the library checks and corrects it. Return `failed` if there's no
  // reading. `timed_out` and `canceled` count as that too, and `malformed` counts as an impossible
  // reading. The probe has to filter mains hum, whose dips look just like a safe cable.
  read(max_volts: F64) readonly within forever -> volts(F64) | failed(Text)
    guarded claim if result is :volts(volts) { volts.is_finite() and 0.0 <= volts <= max_volts }
}

// What the operator sees. The wait doesn't run on during these calls, so keep them quick. An error
// from any of them ends the wait at once, and comes back as the cause of its error. Each reading
// has already been corrected by the calibration factor.
pub port Panel {
  // Shows the time until the next reading. It's called as a wait begins, and then each time that a
  // whole number of seconds is left, down to 0.
  show_countdown(ms_left: Int)

  // Shows a reading that wasn't low enough. Another countdown follows, unless it's too long.
  show_still_charged(volts: F64)

  // Shows a low reading that's only number `place` of the `count` in a row that are needed, as in
  // "12 V, 1 of 3". The cable isn't safe yet, so this mustn't look like the verdict. Only
  // `wait_until_confirmed` calls it.
  show_unconfirmed(volts: F64, place: Int, count: Int)

  // Declares the cable safe, and shows the reading that cleared it.
  show_safe(volts: F64)

  // Warns that the wait has ended without clearing the cable. `reason` is the fault's text, which
  // says to ground it. This has to replace any countdown or verdict that's on the display.
  show_not_cleared(reason: Str)
}

// Why a cable wasn't declared safe. A wait shows each of these but `interrupted` as "not cleared".
pub type Fault =
  // The probe's reading was negative, not finite or above its range.
  | bad_reading
  // The probe gave no reading, for this reason.
  | probe_failed(Text)
  // The call was canceled, or its caller's time limit cut a sleep short. A caller in Rust gets
  // `Error::Call` for those instead.
  | interrupted
  // The wait would be over 292 million years, which is more milliseconds than 64 bits can count.
  // That includes the wait for a reading that corrects to infinity.
  | wait_too_long
  // No readings could still clear the cable within the limit, so it has to be grounded. Only
  // `wait_until_confirmed` gives this.
  | out_of_time(Record)

Fault is Shown {
  fn text(self) -> Text {
    warning = "must be treated as charged, and must be grounded"
    match self {
      :bad_reading =>
        "the probe's reading was negative, not finite or above its range; the cable {warning}"
      :probe_failed(reason) => "the probe failed: {reason}; the cable {warning}"
      :interrupted => "the wait was interrupted; the cable {warning}"
      :wait_too_long => "the wait is too long to count in milliseconds; the cable {warning}"
      :out_of_time(_) => "the cable can't be cleared in time: it {warning}"
    }
  }
}

// Returns how many whole milliseconds the cable needs to fall from `volts` to below the safe
// voltage. That's only a prediction, and doesn't show that a cable is safe.
export fn wait_ms(setup: Setup, volts: Volts) -> Int fails Fault {
  // It always gives an answer or a fault. The only recursion is in `big`'s arithmetic.
  claim never panics except ["deep recursion"]
  claim terminates

  claim (succeeds and result == 0) == (volts < setup.safe_volts)
  claim if succeeds { result >= 0 } else { fails :wait_too_long }
  claim if volts == setup.safe_volts { succeeds and result == 1 }
  claim if succeeds and volts > setup.safe_volts {
    decay.is_long_enough(
      result, setup.capacitance_farads, setup.bleed_ohms, volts, setup.safe_volts,
    )
  }

  // It's rounded up by less than a millisecond, and only refused if no Int would be long enough.
  claim if fails or result > 1 {
    decay.is_too_short(
      if fails { Int.max_value() } else { result - 1 },
      setup.capacitance_farads,
      setup.bleed_ohms,
      volts,
      setup.safe_volts,
    )
  }

  if volts < setup.safe_volts { return 0 }

  // Any time at all takes it below the threshold, however slow the decay.
  if volts == setup.safe_volts { return 1 }

  wait = decay.time_ms(setup.capacitance_farads, setup.bleed_ohms, volts, setup.safe_volts)
  wait else fail :wait_too_long
}

// Sleeps for as long as `last_volts` needs to decay, and then reads the probe. It repeats that from
// each corrected reading until one is below the safe voltage, and returns that voltage. After any
// error, treat the cable as charged.
export fn wait_until_safe(setup: Setup, last_volts: Volts) waits -> Volts fails Fault {
  spec ending = if fails found { some(found) } else { none }

  // Safety: only a low reading that's just been taken clears the cable, and it's the last message.
  claim before Panel.show_safe(shown) {
    0.0 <= shown < setup.safe_volts and is_unshown_low_reading(shown, setup)
  }

  claim if succeeds { Panel.show_safe(result) called } else { Panel.show_safe never called }
  claim after Panel.show_safe returned _ { is_silent() }

  // Safety: each reading follows the whole of the wait that's due.
  claim before count_down(ms) { is_wait_due(ms, last_volts, setup, gap_ms: 0) }
  claim before Probe.read(max_volts) { is_countdown_over() and max_volts == setup.probe_max_volts }

  // Safety: a fault ends with "not cleared" on the display, unless the call was interrupted.
  claim is_warned_of(ending)
  claim after Panel.show_not_cleared returned _ { is_silent() }

  // Each reading gets one message, straight away. What goes wrong is the right fault, not a panic.
  claim before Panel.show_still_charged(shown) { is_unshown_high_reading(shown, setup) }
  claim before wait_ms(used, from) { is_wait_needed(used, from, last_volts, setup) }
  claim if fails :wait_too_long { readings_shown() == Probe.read.calls.size }
  claim is_true_cause(ending, setup)
  claim never panics except ["deep recursion"]

  // The first low reading clears the cable. Until then it never gives up, and always sleeps again.
  claim succeeds == any Probe.read returned :volts(reading) { is_low_reading(reading, setup) }
  claim if succeeds { is_latest_reading(result, setup) }
  claim before Probe.read { is_every_reading_high(setup) }
  claim before count_down(ms) { ms >= 1 or Probe.read never called }
  claim never fails :out_of_time(_)

  {
    var wait = wait_ms(setup, last_volts)
    loop {
      invariant is_in_step()

      count_down(wait)
      volts = setup.correct(read_probe(setup.probe_max_volts))
      if volts < setup.safe_volts {
        Panel.show_safe(volts)
        return volts
      }

      Panel.show_still_charged(volts)
      wait = wait_ms(setup, finite_or_fail(volts))
    }
  } catch fault {
    warn_of(fault)
    fail fault
  }
}

// Waits as `wait_until_safe` does, but only clears the cable after `count` low readings in a row,
// with at least `gap_ms` between readings. One that's more than a tenth of the safe voltage above
// the lowest in the count is a rise, and is the first of a new count. It gives up as soon as the
// count can't be completed within `limit_ms` of sleep. After any error, treat the cable as charged.
export fn wait_until_confirmed(
  setup: Setup,
  last_volts: Volts,
  confirmation: Confirmation,
) waits -> Record fails Fault {
  spec ending = if fails found { some(found) } else { none }

  // Safety: only a low reading that's just been taken clears the cable, and it's the last message.
  claim before Panel.show_safe(shown) {
    0.0 <= shown < setup.safe_volts and is_unshown_low_reading(shown, setup)
  }

  claim if succeeds { Panel.show_safe(result.volts) called } else { Panel.show_safe never called }
  claim after Panel.show_safe returned _ { is_silent() }

  // Safety: the latest `count` readings were all low, didn't rise, and were at least the gap apart.
  claim before Panel.show_safe { are_latest_low(confirmation.count, setup) }
  claim before Panel.show_safe { are_latest_level(confirmation.count, setup) }
  claim before Probe.read { has_slept_since_each_reading(confirmation.gap_ms) }

  // Safety: each reading follows the whole of the wait that's due.
  claim before count_down(ms) { is_wait_due(ms, last_volts, setup, confirmation.gap_ms) }
  claim before Probe.read(max_volts) { is_countdown_over() and max_volts == setup.probe_max_volts }

  // Safety: a fault ends with "not cleared" on the display, unless the call was interrupted.
  claim is_warned_of(ending)
  claim after Panel.show_not_cleared returned _ { is_silent() }

  // Each reading gets one message, straight away. What goes wrong is the right fault, not a panic.
  claim before Panel.show_still_charged(shown) { is_unshown_high_reading(shown, setup) }
  claim before wait_ms(used, from) { is_wait_needed(used, from, last_volts, setup) }
  claim if fails :wait_too_long { readings_shown() == Probe.read.calls.size }
  claim is_true_cause(ending, setup)
  claim never panics except ["deep recursion"]

  // A complete count clears the cable, and until then each low reading is shown with its place.
  claim succeeds == (current_count(setup) >= confirmation.count)
  claim before Panel.show_unconfirmed(shown, place, count) {
    is_unshown_reading(shown, setup)
      and place == current_count(setup)
      and 0 < place < count == confirmation.count
  }

  // The limit bounds the sleep and the readings, and it gives up just when it can't finish in time.
  claim before Timer.sleep(time) {
    slept_micros() + time.micros() <= confirmation.limit_ms * 1000
  }

  claim before Probe.read {
    Probe.read.calls.size * confirmation.gap_ms <= confirmation.limit_ms
  }

  claim before count_down(ms) {
    current_count(setup) < confirmation.count and can_still_clear(ms, setup, confirmation)
  }

  claim if fails :out_of_time(_) { is_next_wait_hopeless(setup, confirmation) }

  // The record is true.
  claim if succeeds { is_true_record(result, last_volts, setup) }
  claim if fails :out_of_time(record) { is_true_record(record, last_volts, setup) }

  {
    var record = Record { volts: last_volts, readings: 0, slept_ms: 0 }
    var streak = Streak.empty, wait = wait_ms(setup, last_volts)
    loop {
      invariant is_in_step() and record.readings == Probe.read.calls.size
      invariant is_streak_of(streak, Probe.read.calls, setup)
      invariant 0 <= streak.size() < confirmation.count
      invariant record.slept_ms * 1000 == slept_micros()
      invariant (record.readings - 1) * confirmation.gap_ms <= record.slept_ms
      invariant if record.readings > 0 { wait >= confirmation.gap_ms }
      invariant last wait_ms returned computed and wait == wait_due(computed, confirmation.gap_ms)
      invariant has_slept_since_each_reading(0)

      if not confirmation.has_time(record.slept_ms, wait, streak.size()) {
        fail Fault.out_of_time(record)
      }

      count_down(wait)
      volts = setup.correct(read_probe(setup.probe_max_volts))

      // The first step isn't needed, but without it the proof takes about a minute longer.
      prove has_slept_since_each_reading(0)
      proof lowest_finds_rise(Probe.read.calls, streak, setup)
      proof count_is_low_and_level(Probe.read.calls, setup)

      if volts < setup.safe_volts {
        streak = streak.after_low(volts, setup)
        if streak.size() == confirmation.count {
          Panel.show_safe(volts)
          return record.after_reading(volts, wait)
        }

        Panel.show_unconfirmed(volts, streak.size(), confirmation.count)
      } else {
        streak = :empty
        Panel.show_still_charged(volts)
      }

      record = record.after_reading(finite_or_fail(volts), wait)

      // A low reading's computed wait is zero, which leaves the gap.
      wait = max(confirmation.gap_ms, wait_ms(setup, record.volts))
    }
  } catch fault {
    warn_of(fault)
    fail fault
  }
}

// Shows the fault that a wait is ending with. An interrupted call shows nothing more.
fn warn_of(fault: Fault) {
  if fault is not :interrupted { Panel.show_not_cleared("{fault}") }
}

// Returns a valid reading's corrected voltage.
fn Setup.correct(self, reading: Volts) -> F64 {
  claim result >= 0.0

  // The top of the range may stand for any higher voltage, so it's never low.
  claim if reading == @probe_max_volts { result >= @safe_volts }

  // With a factor of 1, a reading is taken as it is.
  claim if @calibration_factor == 1.0 { result == reading }

  // Entering the factor of a probe that reads low never makes a cable look safer.
  claim if @calibration_factor >= 1.0 { result >= reading }

  reading * @calibration_factor
}

// Ends the call if a huge reading has corrected to infinity, which no wait would bring down. Show
// the reading first, so that the operator sees why.
fn finite_or_fail(volts: F64) -> Volts {
  if not volts.is_finite() { fail Fault.wait_too_long }
  volts
}

// The low readings in a row that count toward clearing the cable, and the lowest of them.
type Streak = empty | lows(size: Int, lowest: F64)

fn Streak.size(self) -> Int {
  match self {
    :empty => 0
    :lows(size, _) => size
  }
}

// Adds a low reading. After a rise the charge may be coming back, so only that reading counts.
// This and `after_reading` are inline so that the loop's invariants remove their overflow guards.
inline fn Streak.after_low(self, volts: F64, setup: Setup) -> Streak {
  match self {
    :lows(_, lowest) if volts > lowest + setup.rise_tolerance() => :lows(1, volts)
    :lows(size, lowest) => :lows(size + 1, min(lowest, volts))
    :empty => :lows(1, volts)
  }
}

// How many volts a reading may be above the lowest in its streak, and still not be a rise.
fn Setup.rise_tolerance(self) -> F64 { @safe_volts / 10.0 }

inline fn Record.after_reading(self, volts: Volts, waited_ms: Int) -> Record {
  Record { volts, readings: @readings + 1, slept_ms: @slept_ms + waited_ms }
}

// Whether the count would be complete within the limit, if every reading from the end of this wait
// on were low. An i128 holds the total for any Ints, so one that's too large for an Int is simply
// over the limit.
fn Confirmation.has_time(self, slept_ms: Int, wait: Int, lows: Int) -> Bool {
  gaps = i128(@count) - lows - 1
  i128(slept_ms) + wait + gaps * @gap_ms <= @limit_ms
}

const tick_ms = 1000

fn count_down(ms: Int) {
  require ms >= 0

  claim if succeeds { slept_micros() == ms * 1000 }
  claim fails == is_sleep_cut_short()
  claim if fails { fails :interrupted }

  // The operator is shown exactly the time that's still to be slept, so 0 only once it's all over.
  claim before Panel.show_countdown(shown) {
    shown * 1000 == ms * 1000 - slept_micros() and not is_sleep_cut_short()
  }

  // It's shown at the start and after each sleep, and each sleep runs to the next whole second.
  claim before Panel.show_countdown { Panel.show_countdown.calls.size == Timer.sleep.calls.size }
  claim before Timer.sleep(time) {
    Panel.show_countdown.calls.size == Timer.sleep.calls.size + 1
      and 0s < time <= 1s
      and (ms * 1000 - slept_micros() - time.micros()) % 1_000_000 == 0
  }

  claim if succeeds { Panel.show_countdown(0) called }

  var ms_left = ms
  Panel.show_countdown(ms_left)
  while ms_left > 0 {
    invariant slept_micros() == (ms - ms_left) * 1000
    invariant Panel.show_countdown(ms_left) called

    // The odd part of a second goes first, so that the later ticks are on whole seconds.
    step = (ms_left - 1) % tick_ms + 1
    if Timer.sleep(Duration.from_ms(step)) is not :woke { fail Fault.interrupted }
    ms_left -= step
    Panel.show_countdown(ms_left)
  }
}

fn read_probe(max_volts: Positive) -> Volts {
  match Probe.read(max_volts) {
    :volts(volts) => volts
    :failed(reason) => fail Fault.probe_failed(reason)
    :timed_out => fail Fault.probe_failed("it gave up on the reading")
    :malformed => fail Fault.bad_reading
    :canceled => fail Fault.interrupted
  }
}
