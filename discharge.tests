import math { tau }
import sim
import tasks
import ./exact

// ---- Setups and helpers that several groups share ----

// RC is 2 s, so 5000 V needs 9211 ms, and 100 V needs 1387 ms.
const station = Setup {
  capacitance_farads: 2e-6,
  bleed_ohms: 1e6,
  safe_volts: 50.0,
  probe_max_volts: 10_000.0,
  calibration_factor: 1.0,
}

// RC is 1 s, so 500 V needs 2303 ms, and 100 V needs 694 ms.
const bench = Setup {
  capacitance_farads: 1e-6,
  bleed_ohms: 1e6,
  safe_volts: 50.0,
  probe_max_volts: 1000.0,
  calibration_factor: 1.0,
}

fn calibrated(factor: CalibrationFactor) -> Setup { Setup { ..bench, calibration_factor: factor } }

const three_lows = Confirmation { count: 3, gap_ms: 500, limit_ms: 10_000 }

fn record_of(volts: Volts, readings: u64, slept_ms: Int) -> Record {
  Record { volts, readings, slept_ms }
}

// A probe that gives these readings in turn, and notes when it was asked.
type ScriptedProbe { readings: List<F64>, start: MonotonicTime, read_at_ms: List<Int> = [] }

ScriptedProbe is Probe {
  fn read(edit self, _max_volts: F64) -> Probe.read {
    @read_at_ms.push((Clock.monotonic() - @start).ms())
    :volts(@readings[@read_at_ms.size - 1])
  }
}

fn script(take readings: List<F64>) -> ScriptedProbe {
  sim.set_max_delay(0ms)
  ScriptedProbe { readings, start: Clock.monotonic() }
}

// The time before each reading, since the one before it.
fn ScriptedProbe.waits(self) -> List<Int> {
  List.filled_by(
    @read_at_ms.size,
    i => @read_at_ms[i] - if i == 0 { 0 } else { @read_at_ms[i - 1] },
  )
}

type Message =
  | countdown(Int)
  | still_charged(F64)
  | unconfirmed(F64, Int, Int)
  | safe(F64)
  | not_cleared(Text)

type FakePanel { shown: List<Message> = [] }

FakePanel is Panel {
  fn show_countdown(edit self, ms_left: Int) { @shown.push(:countdown(ms_left)) }
  fn show_still_charged(edit self, volts: F64) { @shown.push(:still_charged(volts)) }

  fn show_unconfirmed(edit self, volts: F64, place: Int, count: Int) {
    @shown.push(:unconfirmed(volts, place, count))
  }

  fn show_safe(edit self, volts: F64) { @shown.push(:safe(volts)) }
  fn show_not_cleared(edit self, reason: Str) { @shown.push(:not_cleared(reason)) }
}

// Every message but the countdowns.
fn FakePanel.readings(self) -> List<Message> {
  @shown.filter(message => message is not :countdown(_))
}

with Panel = FakePanel {}

fn not_cleared(fault: Fault) -> Message { :not_cleared("{fault}") }

const gave_up = Message.not_cleared(
  "the cable can't be cleared in time: it must be treated as charged, and must be grounded"
)

// A display that takes 300 ms to show anything.
type SlowPanel {}

SlowPanel is Panel {
  fn show_countdown(self, _ms_left: Int) { Sim.delay(300) }
  fn show_still_charged(self, _volts: F64) { Sim.delay(300) }
  fn show_unconfirmed(self, _volts: F64, _place: Int, _count: Int) { Sim.delay(300) }
  fn show_safe(self, _volts: F64) { Sim.delay(300) }
  fn show_not_cleared(self, _reason: Str) { Sim.delay(300) }
}

// Runs the confirmed wait, or the single-reading wait if there's no confirmation.
fn run_wait(setup: Setup, last_volts: Volts, confirmation: Confirmation?) {
  match confirmation {
    some(given) => _ = wait_until_confirmed(setup, last_volts, given)
    none => _ = wait_until_safe(setup, last_volts)
  }
}

// Tries both waits, each in a run of its own.
fn either_wait(setup: Setup, last_volts: Volts) {
  run_wait(setup, last_volts, each(none, some(three_lows)))
}

// Returns the record of a confirmed wait that has to give up.
fn record_on_giving_up(
  last_volts: Volts,
  confirmation: Confirmation,
  setup: Setup = bench,
) -> Record {
  _ = wait_until_confirmed(setup, last_volts, confirmation) catch :out_of_time(record) {
    return record
  }

  panic("the cable was cleared")
}

// What the operator and the station get from a confirmed wait.
data Outcome { is_cleared: Bool, record: Record, waits: List<Int>, shown: List<Message> }

// Runs the confirmed wait on `bench`, with a probe and a display of its own.
fn observed(
  last_volts: Volts,
  confirmation: Confirmation,
  readings: [Volts],
  factor: CalibrationFactor = 1.0,
) -> Outcome {
  setup = calibrated(factor)
  var probe = script(copy readings), panel = FakePanel {}
  (is_cleared, record) = with Probe = edit probe, Panel = edit panel {
    (true, wait_until_confirmed(setup, last_volts, confirmation)) catch :out_of_time(record) {
      (false, record)
    }
  }

  Outcome { is_cleared, record, waits: probe.waits(), shown: panel.readings() }
}

table Level  | volts: Volts {
  dead       | 0.0
  low        | 12.0
  just_under | 49.99999999999999
  threshold  | 50.0
  high       | 100.0
  full_scale | 1000.0
}

type SmallCount = Int where 1 <= it <= 4

// ---- The computed wait ----

fn setup_of(farads: Positive, ohms: Positive, safe: Positive) -> Setup {
  Setup {
    capacitance_farads: farads,
    bleed_ohms: ohms,
    safe_volts: safe,
    probe_max_volts: safe,
    calibration_factor: 1.0,
  }
}

fn wait_for(farads: Positive, ohms: Positive, volts: Volts, safe: Positive) -> Int {
  wait_ms(setup_of(farads, ohms, safe), volts)
}

// These waits were worked out with Python's decimal module, to 120 digits.
test wait_for {
  2e-6, 1e6, 5000.0, 50.0                  => 9211
  1e-9, 1e4, 500.0, 60.0                   => 1
  1e-5, 1e8, 4e5, 30.0                     => 9_498_023
  1.0, 1.0, 2.0, 1.0                       => 694

  // Neighboring floats, on either side of 1000 ms. The formula in floats gives 1000 for both.
  2e-6, 1e6, 82.4360635350064, 50.0        => 1000
  2e-6, 1e6, 82.43606353500641, 50.0       => 1001

  // In floats, a part of the formula would underflow, overflow or lose its digits.
  1e-200, 1e-200, 100.0, 50.0              => 1
  1e306, 1e-306, 100.0, 50.0               => 694
  1.0, 1.0, 1.7976931348623157e308, 5e-324 => 1_454_223
  1e15, 1e15, 50.00000000000001, 50.0      => 142_108_547_152_020_028
}

test "a voltage below the threshold needs no wait" {
  expect wait_for(2e-6, 1e6, each(0.0, -0.0, 1.0, 49.99999999999999), 50.0) == 0
}

test "a voltage at the threshold isn't below it yet" {
  expect wait_for(2e-6, 1e6, 50.0, 50.0) == 1
  expect wait_for(2e18, 5e36, 50.0, 50.0) == 1
}

test "a wait that doesn't fit in an Int is refused, and not cut short" {
  expect wait_for(1e8, 1.3e8, 100.0, 50.0) == 9_010_913_347_279_289_023
  expect wait_for(1e8, 1.34e8, 100.0, 50.0) fails :wait_too_long
  expect wait_for(F64.max_value(), F64.max_value(), 100.0, 50.0) fails :wait_too_long
}

fn expect_exact_wait(farads: Positive, ohms: Positive, volts: Volts, safe: Positive) {
  wanted = if volts < safe { 0 } else { exact.wait_ms(farads, ohms, volts, safe).to_int() }
  found: Int? = wait_for(farads, ohms, volts, safe) catch :wait_too_long { none }
  expect found == wanted
}

test "the wait is the exact time rounded up, for any numbers" (
  farads: Positive,
  ohms: Positive,
  volts: Volts,
  safe: Positive,
) {
  expect_exact_wait(farads, ohms, volts, safe)
}

test "the wait is the exact time rounded up, where that's a hair from a whole millisecond" (
  nanofarads: u16,
  kilohms: u16,
  twentieths: u8,
) {
  farads = (F64(nanofarads) + 1.0) * 1e-9
  ohms = (F64(kilohms) + 1.0) * 1e3
  time_constant_ms = farads * ohms * 1000.0
  whole_ms = (time_constant_ms * F64(twentieths) / 20.0).floor()
  volts = 50.0 * (whole_ms / time_constant_ms).exp()
  for near in [volts.nextafter(0.0), volts, volts.nextafter(F64.infinity())] {
    expect_exact_wait(farads, ohms, near, 50.0)
  }
}

// ---- Only a reading, taken after the whole wait, clears a cable ----

test "the probe is read after the wait, and its reading is returned" with Probe = script([49.9]) {
  expect wait_until_safe(station, 5000.0) == 49.9
  expect Probe.read_at_ms == [9211]
}

test "a cable that was already low is still read" with Probe = script([3.0]) {
  expect wait_until_safe(station, 10.0) == 3.0
  expect Probe.read_at_ms == [0]
}

test "a high reading overrules a low last voltage" with Probe = script([5000.0, 49.0]) {
  expect wait_until_safe(station, 0.0) == 49.0
  expect Probe.read_at_ms == [0, 9211]
}

test "each high reading extends the wait by its own decay time"
    with Probe = script([100.0, 10_000.0, 50.0, 0.0]) {
  expect wait_until_safe(station, 5000.0) == 0.0
  expect Probe.read_at_ms == [9211, 9211 + 1387, 9211 + 1387 + 10_597, 9211 + 1387 + 10_597 + 1]
}

test "the last voltage may be above the probe's range" with Probe = script([1.0]) {
  expect wait_until_safe(station, 50_000.0) == 1.0
  expect Probe.read_at_ms == [13_816]
}

// ---- The countdown ----

test "the operator sees each countdown, each high reading, and the one that cleared the cable"
    with Probe = script([82.4360635350064, 48.5]) {
  _ = wait_until_safe(station, 200.0)
  expect Panel.shown == [
    :countdown(2773),
    :countdown(2000),
    :countdown(1000),
    :countdown(0),
    :still_charged(82.4360635350064),
    :countdown(1000),
    :countdown(0),
    :safe(48.5),
  ]
}

test "a gap of more than a second is counted down too" with Probe = script([40.0, 30.0, 20.0]) {
  confirmation = Confirmation { ..three_lows, gap_ms: 2500 }
  expect wait_until_confirmed(bench, 500.0, confirmation) == record_of(20.0, 3, 7303)

  first_wait = [2303, 2000, 1000, 0].map(ms => Message.countdown(ms))
  gap = [2500, 2000, 1000, 0].map(ms => Message.countdown(ms))
  expect Panel.shown
    == first_wait
      + [Message.unconfirmed(40.0, 1, 3)]
      + gap
      + [Message.unconfirmed(30.0, 2, 3)]
      + gap
      + [Message.safe(20.0)]
}

// A display that notes when it showed each countdown.
type TimedPanel { start: MonotonicTime, ticks: List<Tick> = [] }
data Tick { at_ms: Int, ms_left: Int }

TimedPanel is Panel {
  fn show_countdown(edit self, ms_left: Int) {
    @ticks.push(Tick { at_ms: (Clock.monotonic() - @start).ms(), ms_left })
  }

  fn show_still_charged(edit self, _volts: F64) {}
  fn show_unconfirmed(edit self, _volts: F64, _place: Int, _count: Int) {}
  fn show_safe(edit self, _volts: F64) {}
  fn show_not_cleared(edit self, _reason: Str) {}
}

test "a countdown of minutes or hours shows the true time left, on every second"
    with Probe = script([1.0]), Panel = TimedPanel { start: Clock.monotonic() } {
  (farads, wait) = each((2e-5, 92_104), (2e-4, 921_035), (2e-3, 9_210_341))
  _ = wait_until_safe(Setup { ..station, capacitance_farads: farads }, 5000.0)

  var wanted: List<Tick> = [Tick { at_ms: 0, ms_left: wait }]
  for seconds in reverse 0..=wait / 1000 {
    wanted.push(Tick { at_ms: wait - seconds * 1000, ms_left: seconds * 1000 })
  }

  expect Panel.ticks == wanted
  expect Probe.read_at_ms == [wait]
}

test "the time that the display takes is added to the wait"
    with Probe = script([1.0]), Panel = SlowPanel {} {
  _ = wait_until_safe(station, 200.0)
  expect Probe.read_at_ms == [2773 + 4 * 300]
}

// ---- The count of low readings ----

test "a healthy cable is cleared by its third low reading" with Probe = script([40.0, 30.0, 20.0]) {
  confirmation = Confirmation { ..three_lows, limit_ms: each(10_000, 3303) }
  expect wait_until_confirmed(bench, 500.0, confirmation) == record_of(20.0, 3, 3303)
  expect Probe.waits() == [2303, 500, 500]
  expect Panel.shown == [
    :countdown(2303),
    :countdown(2000),
    :countdown(1000),
    :countdown(0),
    :unconfirmed(40.0, 1, 3),
    :countdown(500),
    :countdown(0),
    :unconfirmed(30.0, 2, 3),
    :countdown(500),
    :countdown(0),
    :safe(20.0),
  ]
}

test "the count starts over when the charge comes back"
    with Probe = script([40.0, 45.0, 100.0, 30.0, 20.0, 10.0]) {
  expect wait_until_confirmed(bench, 500.0, three_lows) == record_of(10.0, 6, 4997)
  expect Probe.waits() == [2303, 500, 500, 694, 500, 500]
  expect Panel.readings() == [
    :unconfirmed(40.0, 1, 3),
    :unconfirmed(45.0, 2, 3),
    :still_charged(100.0),
    :unconfirmed(30.0, 1, 3),
    :unconfirmed(20.0, 2, 3),
    :safe(10.0),
  ]
}

test "a low last voltage needs no first wait, and doesn't count as a reading"
    with Probe = script([5.0, 5.0, 5.0]) {
  expect wait_until_confirmed(bench, 10.0, three_lows) == record_of(5.0, 3, 1000)
  expect Probe.waits() == [0, 500, 500]
}

test "a last voltage of exactly the safe one has a first wait of 1 ms, and not the gap"
    with Probe = script([40.0, 30.0, 20.0]) {
  expect wait_until_confirmed(bench, 50.0, three_lows) == record_of(20.0, 3, 1001)
  expect Probe.waits() == [1, 500, 500]
}

test "dips that are fewer than the count don't clear a stuck cable"
    with Probe = script(List.filled_by(30, i => if i % 3 == 0 { 51.0 } else { 49.9 })) {
  expect record_on_giving_up(51.0, three_lows) == record_of(51.0, 19, 9020)
  expect Panel.show_safe never called
}

// ---- A rise starts the count over ----

test "a cable whose charge is coming back isn't cleared until it falls again"
    with Probe = script([10.0, 30.0, 48.75, 60.0, 40.0, 30.0, 20.0]) {
  expect wait_until_confirmed(bench, 500.0, three_lows) == record_of(20.0, 7, 5303)
  expect Probe.waits() == [2303] + List.filled(6, 500)
  expect Panel.readings() == [
    :unconfirmed(10.0, 1, 3),
    :unconfirmed(30.0, 1, 3),
    :unconfirmed(48.75, 1, 3),
    :still_charged(60.0),
    :unconfirmed(40.0, 1, 3),
    :unconfirmed(30.0, 2, 3),
    :safe(20.0),
  ]
}

test "exactly a tenth of the safe voltage isn't a rise" with Probe = script([40.0, 45.0, 45.0]) {
  expect wait_until_confirmed(bench, 500.0, three_lows) == record_of(45.0, 3, 3303)
}

test "a rise is measured from the lowest reading in the count, and starts a new one" {
  readings: [Volts; 5] = each(
    [40.0, 44.0, 48.0, 47.0, 46.0],
    [45.0, 10.0, 20.0, 19.0, 18.0],
    [40.0, 45.0, 45.00000000000001, 49.0, 46.0],
  )
  outcome = observed(500.0, three_lows, readings)
  expect outcome.record == record_of(readings[4], 5, 4303)
  expect outcome.shown == [
    :unconfirmed(readings[0], 1, 3),
    :unconfirmed(readings[1], 2, 3),
    :unconfirmed(readings[2], 1, 3),
    :unconfirmed(readings[3], 2, 3),
    :safe(readings[4]),
  ]
}

test "a rise goes by the safe voltage" with Probe = script([20.0, 23.0, 23.5, 22.0, 21.0]) {
  setup = Setup { ..bench, safe_volts: 30.0 }
  expect wait_until_confirmed(setup, 500.0, three_lows) == record_of(21.0, 5, 4814)
  expect Probe.waits() == [2814, 500, 500, 500, 500]
  expect Panel.readings() == [
    :unconfirmed(20.0, 1, 3),
    :unconfirmed(23.0, 2, 3),
    :unconfirmed(23.5, 1, 3),
    :unconfirmed(22.0, 2, 3),
    :safe(21.0),
  ]
}

test "a slow rise starts a longer count over, once it adds up to more than a tenth"
    with Probe = script([44.0, 46.5, 49.0, 49.5, 49.0, 48.0, 47.0]) {
  confirmation = Confirmation { ..three_lows, count: 4 }
  expect wait_until_confirmed(bench, 500.0, confirmation) == record_of(47.0, 7, 5303)
  expect Panel.readings() == [
    :unconfirmed(44.0, 1, 4),
    :unconfirmed(46.5, 2, 4),
    :unconfirmed(49.0, 3, 4),
    :unconfirmed(49.5, 1, 4),
    :unconfirmed(49.0, 2, 4),
    :unconfirmed(48.0, 3, 4),
    :safe(47.0),
  ]
}

test "a rise at the last moment is shown, and the confirmed wait gives up"
    with Probe = script([40.0, 30.0, 36.0]) {
  confirmation = Confirmation { ..three_lows, limit_ms: 3303 }
  expect record_on_giving_up(500.0, confirmation) == record_of(36.0, 3, 3303)
  expect Panel.readings()
    == [:unconfirmed(40.0, 1, 3), :unconfirmed(30.0, 2, 3), :unconfirmed(36.0, 1, 3), gave_up]
}

test "a rise is in corrected volts, and giving up goes by the new count"
    with Probe = script([5.0, 8.0, 0.0]) {
  confirmation = Confirmation { ..three_lows, limit_ms: 3303 }
  expect record_on_giving_up(500.0, confirmation, calibrated(2.0)) == record_of(16.0, 2, 2803)
  expect Panel.readings() == [:unconfirmed(10.0, 1, 3), :unconfirmed(16.0, 1, 3), gave_up]
}

test "the single-reading wait has no rule about a rise" with Probe = script([48.75]) {
  expect wait_until_safe(bench, 10.0) == 48.75
}

// ---- The limit, and giving up ----

test "a limit that's a millisecond short gives up with only the warning shown, and nothing read"
    with Probe = script([40.0, 30.0, 20.0]) {
  confirmation = Confirmation { ..three_lows, limit_ms: 3302 }
  expect record_on_giving_up(500.0, confirmation) == record_of(500.0, 0, 0)
  expect Panel.shown == [gave_up]
  expect Probe.read never called
}

test "the time that the display takes doesn't count toward the limit"
    with Probe = script([40.0, 30.0, 20.0]), Panel = SlowPanel {} {
  confirmation = Confirmation { ..three_lows, limit_ms: 3303 }
  expect wait_until_confirmed(bench, 500.0, confirmation) == record_of(20.0, 3, 3303)
  expect Probe.waits() == [2303 + 4 * 300, 500 + 3 * 300, 500 + 3 * 300]
}

test "the confirmed wait gives up on a cable with an open bleed resistor"
    with Probe = script(List.filled(9, 500.0)) {
  expect record_on_giving_up(500.0, three_lows) == record_of(500.0, 3, 6909)
  expect Probe.waits() == [2303, 2303, 2303]
  expect Panel.readings() == List.filled(3, Message.still_charged(500.0)) + [gave_up]
  expect Panel.shown.last_items(2) == [:still_charged(500.0), gave_up]
}

test "the confirmed wait gives up on a cable that's stuck at the threshold"
    with Probe = script(List.filled(9, 50.0)) {
  confirmation = Confirmation { ..three_lows, limit_ms: 5000 }
  expect record_on_giving_up(500.0, confirmation) == record_of(50.0, 4, 3803)
  expect Probe.waits() == [2303, 500, 500, 500]
  expect Panel.readings() == List.filled(4, Message.still_charged(50.0)) + [gave_up]
}

const one_look = Confirmation { count: 1, gap_ms: 500, limit_ms: 0 }

test "a limit of zero allows one reading, which may clear the cable" with Probe = script([5.0]) {
  expect wait_until_confirmed(bench, 10.0, one_look) == record_of(5.0, 1, 0)
  expect Panel.shown == [:countdown(0), :safe(5.0)]
}

test "a high reading is shown before giving up" with Probe = script([60.0]) {
  expect record_on_giving_up(10.0, one_look) == record_of(60.0, 1, 0)
  expect Panel.shown == [:countdown(0), :still_charged(60.0), gave_up]
}

test "giving up at once doesn't leave the previous cable's verdict on the display"
    with Probe = script([3.0, 3.0, 3.0]) {
  _ = wait_until_confirmed(bench, 500.0, three_lows)
  confirmation = Confirmation { ..three_lows, limit_ms: 3000 }
  expect record_on_giving_up(5000.0, confirmation) == record_of(5000.0, 0, 0)
  expect Panel.shown.last_items(2) == [:safe(3.0), gave_up]
  expect Probe.read.calls.size == 3
}

test "a total that's too large to count gives up at once" with Probe = script([]) {
  most = Int.max_value()
  (count, gap_ms) = each((1 << 62, 1 << 62), (most, most), (2, most), (most, 1), (5, 1 << 62))
  confirmation = Confirmation { count, gap_ms, limit_ms: most }
  expect record_on_giving_up(500.0, confirmation) == record_of(500.0, 0, 0)
  expect Panel.shown == [gave_up]
}

test "a total that grows too large to count after a reading gives up then"
    with Probe = script([500.0]) {
  confirmation = Confirmation { count: 1, gap_ms: Int.max_value(), limit_ms: Int.max_value() }
  expect record_on_giving_up(500.0, confirmation) == record_of(500.0, 1, 2303)
}

test "a limit changes nothing if the readings fit in it, and a millisecond less gives up" (
  last: Level,
  levels: [Level; 5],
  count: SmallCount,
  gap: u8,
) {
  no_limit = Confirmation { count, gap_ms: Int(gap) * 4 + 1, limit_ms: Int.max_value() }
  readings = levels.map(level => level.volts) + List.filled(count, Level.dead.volts)
  whole = observed(last.volts, no_limit, readings)
  needed = whole.waits.sum()
  expect whole.is_cleared
  expect observed(last.volts, Confirmation { ..no_limit, limit_ms: needed }, readings) == whole
  if needed == 0 { return }

  cut = observed(last.volts, Confirmation { ..no_limit, limit_ms: needed - 1 }, readings)
  expect not cut.is_cleared
  expect cut.waits.sum() < needed and cut.waits == whole.waits[..cut.waits.size]
}

// ---- The calibration factor ----

test "a probe that reads low doesn't clear the cable early" with Probe = script([48.0, 32.0]) {
  expect wait_until_safe(calibrated(1.25), 500.0) == 40.0
  expect Probe.waits() == [2303, 183]
  expect Panel.readings() == [:still_charged(60.0), :safe(40.0)]
}

test "a probe that reads high clears it on the corrected voltage" with Probe = script([60.0]) {
  expect wait_until_safe(calibrated(0.75), 500.0) == 45.0
  expect Probe.waits() == [2303]
  expect Panel.readings() == [:safe(45.0)]
}

test "a reading that corrects to the threshold isn't low" with Probe = script([40.0, 39.0]) {
  expect wait_until_safe(calibrated(1.25), 500.0) == 48.75
  expect Probe.waits() == [2303, 1]
  expect Panel.readings() == [:still_charged(50.0), :safe(48.75)]
}

test "the confirmed wait counts, shows and records corrected voltages"
    with Probe = script([32.0, 44.0, 36.0, 24.0, 16.0]) {
  expect wait_until_confirmed(calibrated(1.25), 500.0, three_lows) == record_of(20.0, 5, 4303)
  expect Probe.waits() == [2303, 500, 500, 500, 500]
  expect Panel.readings() == [
    :unconfirmed(40.0, 1, 3),
    :still_charged(55.0),
    :unconfirmed(45.0, 1, 3),
    :unconfirmed(30.0, 2, 3),
    :safe(20.0),
  ]
}

test "a valid reading may correct to above the range, and giving up records that voltage"
    with Probe = script(List.filled(9, 900.0)) {
  expect record_on_giving_up(500.0, three_lows, calibrated(1.25)) == record_of(1125.0, 3, 8531)
  expect Probe.waits() == [2303, 3114, 3114]
  expect Panel.readings() == List.filled(3, Message.still_charged(1125.0)) + [gave_up]
}

test "giving up at once records the last voltage as it was given" with Probe = script([]) {
  confirmation = Confirmation { ..three_lows, limit_ms: 3302 }
  expect record_on_giving_up(500.0, confirmation, calibrated(1.25)) == record_of(500.0, 0, 0)
  expect Panel.shown == [gave_up]
}

test "the last voltage isn't corrected" with Probe = script([10.0]) {
  (factor, last_volts, wait, volts) = each((2.0, 40.0, 0, 20.0), (0.5, 60.0, 183, 5.0))
  expect wait_until_safe(calibrated(factor), last_volts) == volts
  expect Probe.waits() == [wait]
  expect Panel.readings() == [:safe(volts)]
}

expect wait_ms(calibrated(2.0), 500.0) == 2303
expect wait_ms(calibrated(0.5), 500.0) == 2303

// ---- The top of the probe's range ----

test "a reading of 20 kV on a 40 kV probe extends the wait"
    with Probe = script([20_000.0, 40_000.0, 1.0]) {
  expect wait_until_safe(Setup { ..station, probe_max_volts: 40_000.0 }, 0.0) == 1.0
  expect Probe.read_at_ms == [0, 11_983, 11_983 + 13_370]
}

test "a probe that's stuck at the top of its range never clears the cable"
    with Probe = script(List.filled(100, 50.0)) {
  narrow = Setup { ..station, probe_max_volts: 50.0 }
  expect tasks.limit_waits(50ms, () => wait_until_safe(narrow, 0.0)) fails :interrupted
  expect Probe.read.calls.size >= 50
}

test "the top of a range of just the safe voltage is corrected like any other reading"
    with Probe = script([50.0, 20.0, 20.0, 20.0]) {
  setup = Setup { ..bench, probe_max_volts: 50.0, calibration_factor: 2.0 }
  expect wait_until_confirmed(setup, 500.0, three_lows) == record_of(40.0, 4, 3997)
  expect Probe.waits() == [2303, 694, 500, 500]
  expect Panel.readings()
    == [:still_charged(100.0), :unconfirmed(40.0, 1, 3), :unconfirmed(40.0, 2, 3), :safe(40.0)]
}

// The top of this probe's range corrects to exactly the safe voltage.
const short_range = Setup { ..bench, probe_max_volts: 100.0, calibration_factor: 0.5 }

test "a probe that's stuck at a top that corrects to just the safe voltage clears nothing"
    with Probe = script(List.filled(100, 100.0)) {
  expect tasks.limit_waits(50ms, () => wait_until_safe(short_range, 0.0)) fails :interrupted
  expect Probe.read.calls.size >= 50
  expect Panel.show_safe never called
}

test "if the top corrects to just the safe voltage, any reading below the top clears the cable" {
  (reading, volts) = each((80.0, 40.0), (99.99999999999999, 49.99999999999999))
  with Probe = script([100.0, reading]) {
    expect wait_until_safe(short_range, 500.0) == volts
    expect Probe.waits() == [2303, 1]
    expect Panel.readings() == [:still_charged(50.0), :safe(volts)]
  }
}

test "the top of the range starts the count over, and the confirmed wait gives up if it stays there"
    with Probe = script([60.0, 60.0] + List.filled(9, 100.0)) {
  confirmation = Confirmation { ..three_lows, limit_ms: 5000 }
  expect record_on_giving_up(500.0, confirmation, short_range) == record_of(50.0, 4, 3803)
  expect Probe.waits() == [2303, 500, 500, 500]
  expect Panel.readings() == [
    :unconfirmed(30.0, 1, 3),
    :unconfirmed(30.0, 2, 3),
    :still_charged(50.0),
    :still_charged(50.0),
    gave_up,
  ]
}

// ---- Faults ----

fn message_for(fault: Fault) -> Text { "{fault}" }

test "every fault gives its cause, and says to ground the cable" {
  (fault, cause) = each(
    (Fault.bad_reading, "the probe's reading was negative, not finite or above its range"),
    (Fault.probe_failed("no contact"), "the probe failed: no contact"),
    (Fault.interrupted, "the wait was interrupted"),
    (Fault.wait_too_long, "the wait is too long to count in milliseconds"),
  )
  expect message_for(fault) == "{cause}; the cable must be treated as charged, and must be grounded"
}

expect message_for(:out_of_time(record_of(500.0, 3, 6909)))
  == "the cable can't be cleared in time: it must be treated as charged, and must be grounded"

// Tries each answer that isn't a valid reading, and returns it with the fault that it causes.
fn each_failed_answer() -> (Probe.read, Fault) {
  each(
    (Probe.read.malformed, Fault.bad_reading),
    (Probe.read.failed("no contact"), Fault.probe_failed("no contact")),
    (Probe.read.timed_out, Fault.probe_failed("it gave up on the reading")),
    (Probe.read.canceled, Fault.interrupted),
  )
}

// An interrupted call shows nothing more.
fn warning_of(fault: Fault) -> List<Message> {
  if fault is :interrupted { [] } else { [not_cleared(fault)] }
}

test "a failed reading is followed by its warning, unless the call was interrupted"
    with Probe = script([]) {
  (answer, fault) = each_failed_answer()
  Probe.read.answer_next(answer)
  expect either_wait(bench, 500.0) fails found and found == fault
  expect Panel.shown
    == [Message.countdown(2303), :countdown(2000), :countdown(1000), :countdown(0)]
      + warning_of(fault)
}

test "a fault ends the call, though the next reading would be low" with Probe = script([1.0]) {
  (answer, fault) = each_failed_answer()
  Probe.read.answer_next(:volts(100.0))
  Probe.read.answer_next(answer)
  expect wait_until_safe(station, 5000.0) fails found and found == fault
  expect Probe.read.calls.size == 2
  expect Panel.readings() == [Message.still_charged(100.0)] + warning_of(fault)
}

test "a fault partway through the count ends the call" with Probe = script([1.0]) {
  (answer, fault) = each_failed_answer()
  Probe.read.answer_next(:volts(40.0))
  Probe.read.answer_next(:volts(30.0))
  Probe.read.answer_next(answer)
  expect wait_until_confirmed(bench, 500.0, three_lows) fails found and found == fault
  expect Probe.read.calls.size == 3
  expect Panel.readings()
    == [Message.unconfirmed(40.0, 1, 3), :unconfirmed(30.0, 2, 3)] + warning_of(fault)
}

test "a sleep that's cut short doesn't lead to a reading" with Probe = script([1.0]) {
  expect tasks.limit_waits(9210ms, () => wait_until_safe(station, 5000.0)) fails :interrupted
  expect Probe.read never called
  expect Panel.shown.last() == :countdown(1000)
}

test "a gap that's cut short doesn't lead to a reading" with Probe = script([40.0, 30.0, 20.0]) {
  expect tasks.limit_waits(
    3302ms,
    () => wait_until_confirmed(bench, 500.0, three_lows),
  ) fails :interrupted
  expect Probe.read.calls.size == 2
  expect Panel.shown.last() == :countdown(500)
}

test "a first wait that's too long to count shows only the warning" with Probe = script([]) {
  slow = Setup { ..bench, capacitance_farads: 1e10, bleed_ohms: 1e10 }
  expect either_wait(slow, 500.0) fails :wait_too_long
  expect Panel.shown == [not_cleared(:wait_too_long)]
}

test "a wait that's too long to count ends the call, with no countdown for it"
    with Probe = script([5000.0]) {
  last_volts = each(0.0, 5000.0)
  slow = Setup { ..station, capacitance_farads: 1e12 }
  expect wait_until_safe(slow, last_volts) fails :wait_too_long
  before: List<Message> = if last_volts == 0.0 {
    [:countdown(0), :still_charged(5000.0)]
  } else {
    []
  }

  expect Panel.shown == before + [not_cleared(:wait_too_long)]
}

test "a wait that's too long to count ends the confirmed wait, even partway through the count"
    with Probe = script([40.0, 500.0]) {
  slow = Setup { ..bench, capacitance_farads: 1e12 }
  expect wait_until_confirmed(slow, 500.0, three_lows) fails :wait_too_long
  expect Panel.shown == [not_cleared(:wait_too_long)]
  expect wait_until_confirmed(slow, 10.0, three_lows) fails :wait_too_long
  expect Panel.shown.last_items(2) == [:still_charged(500.0), not_cleared(:wait_too_long)]
}

const widest = Setup { ..bench, probe_max_volts: F64.max_value(), calibration_factor: 2.0 }

test "a reading that corrects to infinity is shown, and its wait is too long to count"
    with Probe = script([each(9e307, F64.max_value()), 1.0]) {
  expect either_wait(widest, 0.0) fails :wait_too_long
  expect Panel.shown == [:countdown(0), :still_charged(F64.infinity()), not_cleared(:wait_too_long)]
}

test "a reading that corrects to infinity partway through the count is shown, and gives no record"
    with Probe = script([20.0, 1e308]) {
  expect wait_until_confirmed(widest, 10.0, three_lows) fails :wait_too_long
  expect Panel.readings()
    == [:unconfirmed(40.0, 1, 3), :still_charged(F64.infinity()), not_cleared(:wait_too_long)]
}

test "a huge but finite voltage partway through the count gives up, and is recorded"
    with Probe = script([20.0, 8e307]) {
  expect record_on_giving_up(10.0, three_lows, widest) == record_of(1.6e308, 2, 500)
  expect Panel.readings() == [:unconfirmed(40.0, 1, 3), :still_charged(1.6e308), gave_up]
}

test "a reading that corrects to the largest number has an ordinary wait"
    with Probe = script([F64.max_value() / 2.0, 1.0]) {
  expect wait_until_safe(widest, 0.0) == 2.0
  expect Probe.waits() == [0, 705_871]
  expect Panel.readings() == [:still_charged(F64.max_value()), :safe(2.0)]
}

// ---- Both waits against plain models ----

fn modeled_wait(volts: Volts) -> Int {
  if volts < 50.0 { return 0 }
  exact.wait_ms(1e-6, 1e6, volts, 50.0).to_int() else panic("it's a few seconds")
}

// The latest reading's place in the count, or 0 if it's high.
fn place_of_last(readings: [Volts]) -> Int {
  var counted = List<F64>()
  for volts in readings {
    if counted.min() is some(lowest) and volts > lowest + 5.0 { counted.clear() }
    if volts < 50.0 { counted.push(volts) } else { counted.clear() }
  }

  counted.size
}

// A plain model of the confirmed wait on `bench`, which shares no code with the library.
fn modeled(
  last_volts: Volts,
  confirmation: Confirmation,
  readings: [Volts],
  factor: CalibrationFactor,
) -> Outcome {
  var taken = List<Volts>(), waits = List<Int>(), shown = List<Message>(), is_cleared = false
  var wait = modeled_wait(last_volts)
  while not is_cleared {
    still_needed = confirmation.count - place_of_last(taken + [0.0])
    if waits.sum() + wait + still_needed * confirmation.gap_ms > confirmation.limit_ms { break }

    volts = readings[taken.size] * factor
    waits.push(wait)
    taken.push(volts)
    if volts >= 50.0 {
      shown.push(:still_charged(volts))
      wait = max(confirmation.gap_ms, modeled_wait(volts))
    } else if place_of_last(taken) < confirmation.count {
      shown.push(:unconfirmed(volts, place_of_last(taken), confirmation.count))
      wait = confirmation.gap_ms
    } else {
      shown.push(:safe(volts))
      is_cleared = true
    }
  }

  if not is_cleared { shown.push(gave_up) }
  record = record_of(taken.last() else last_volts, u64(taken.size), waits.sum())
  Outcome { is_cleared, record, waits, shown }
}

// These take the levels across the threshold both ways, and some of their products are rounded.
table Calibration | factor: CalibrationFactor {
  least           | 0.5
  just_under      | 0.9999999999999999
  just_over       | 1.0000000000000002
  four_percent    | 1.04
  greatest        | 2.0
}

test "with any factor, the single-reading wait goes by each reading times that factor" (
  last: Level,
  levels: [Level; 4],
  thousandths: u16,
) {
  factor = F64(500 + Int(thousandths) % 1501) / 1000.0
  readings = levels.map(level => level.volts) + [Level.dead.volts]
  corrected = readings.map(reading => reading * factor)
  cleared_at = corrected.find_where(volts => volts < 50.0) else panic("the last reading is 0")
  highs = corrected[..cleared_at]

  with Probe = script(readings) {
    expect wait_until_safe(calibrated(factor), last.volts) == corrected[cleared_at]
    expect Probe.waits() == [modeled_wait(last.volts)] + highs.map(volts => modeled_wait(volts))
    expect Panel.readings()
      == highs.map(volts => Message.still_charged(volts)) + [Message.safe(corrected[cleared_at])]
  }
}

test "the confirmed wait agrees with a plain model" (
  last: Level,
  levels: [Level; 8],
  count: SmallCount,
  gap: u8,
  limit: u16,
  calibration: Calibration,
) {
  confirmation = Confirmation { count, gap_ms: Int(gap) * 4 + 1, limit_ms: Int(limit) / 4 }
  readings = levels.map(level => level.volts) + List.filled(count, Level.dead.volts)
  for factor in [1.0, calibration.factor] {
    expect observed(last.volts, confirmation, readings, factor)
      == modeled(last.volts, confirmation, readings, factor)
  }
}

// Steps of 1.25 V wander in and out of a rise, and often land on its very edge.
test "the confirmed wait agrees with the model on a drifting cable, and clears it on no rise" (
  steps: [u8; 12],
  count: SmallCount,
  limit: u16,
  calibration: Calibration,
) {
  var readings = List<Volts>(), drifted = 30.0
  for step in steps {
    drifted = (drifted + F64(Int(step) % 9 - 3) * 1.25).abs()
    readings.push(drifted)
  }

  readings.grow_by(count, 0.0)
  confirmation = Confirmation { count, gap_ms: 500, limit_ms: Int(limit) }
  for factor in [1.0, calibration.factor] {
    outcome = observed(500.0, confirmation, readings, factor)
    expect outcome == modeled(500.0, confirmation, readings, factor)
    if not outcome.is_cleared { continue }

    clearing = readings[..outcome.waits.size].last_items(count).map(reading => reading * factor)
    for at, volts in clearing { expect clearing[..at].all(earlier => volts <= earlier + 5.0) }
  }
}

// ---- No charged cable is cleared, whichever step fails ----

// A cable that decays from 5000 V, at its own rate.
type SimulatedCable { time_constant: Duration, start: MonotonicTime }

fn SimulatedCable.volts(self) -> F64 {
  5000.0 * (-(Clock.monotonic() - @start).float_seconds() / @time_constant.float_seconds()).exp()
}

SimulatedCable is Probe {
  fn read(self, _max_volts: F64) -> Probe.read {
    if sim.should_fail("read") { :failed("no contact") } else { :volts(@volts()) }
  }
}

// Runs a wait on a simulated cable while its steps fail, and returns whether it cleared the cable.
// It may only do so if the cable really is safe.
fn simulate_wait(setup: Setup, time_constant: Duration, confirmation: Confirmation?) -> Bool {
  cable = SimulatedCable { time_constant, start: Clock.monotonic() }
  with Probe = cable {
    is_cleared = simulate(
      () => {
        run_wait(setup, 5000.0, confirmation)
        true
      } catch _ {
        false
      }
    )
    expect Panel.show_safe.calls.size == if is_cleared { 1 } else { 0 }
    if is_cleared { expect cable.volts() < 50.0 }
    is_cleared
  }
}

test "whatever fails, and however wrong the setup's RC is, a charged cable isn't cleared" {
  _ = simulate_wait(station, each(1s, 2s, 7s), confirmation: none)
}

// The test above has too many steps for each of its faults to be tried. This one has a countdown
// of two sleeps, a high reading and a low one.
test "whichever step fails, a charged cable isn't cleared" {
  _ = simulate_wait(Setup { ..station, capacitance_farads: 2.5e-7 }, 251ms, confirmation: none)
}

test "whichever step fails, the confirmed wait clears no charged cable, and keeps to its limit" {
  setup = Setup { ..station, capacitance_farads: 2e-7 }
  confirmation = Confirmation { count: 2, gap_ms: 100, limit_ms: 2000 }

  // The first cable gives a high reading and two low ones, and the second is too slow.
  is_cleared = simulate_wait(setup, each(201ms, 5s), confirmation)
  expect Timer.sleep.calls.sum(call => call.args.time.ms()) <= 2000
  if is_cleared { expect Panel.show_unconfirmed called }
}

// ---- What the library can't catch, and README.md warns of ----

test "a detached probe clears a charged cable" with Probe = script([0.0, 0.0, 0.0]) {
  expect wait_until_confirmed(bench, 5000.0, three_lows) == record_of(0.0, 3, 5606)
}

test "a safe voltage of 500, typed for 50, clears a cable at 450 V"
    with Probe = script([450.0, 450.0, 450.0]) {
  setup = Setup { ..bench, safe_volts: 500.0 }
  expect wait_until_confirmed(setup, 5000.0, three_lows) == record_of(450.0, 3, 3303)
}

test "a rise of no more than a tenth within the count clears the cable"
    with Probe = script([44.0, 46.5, 49.0]) {
  expect wait_until_confirmed(bench, 500.0, three_lows) == record_of(49.0, 3, 3303)
}

// A cable that's stuck at 55 V, on a probe that lets 10 V of mains hum through.
type HummingProbe { hertz: F64, phase: F64, delay_ms: Size, start: MonotonicTime }

HummingProbe is Probe {
  fn read(self, _max_volts: F64) -> Probe.read {
    Sim.delay(@delay_ms)
    cycles = @phase + @hertz * (Clock.monotonic() - @start).float_seconds()
    :volts(55.0 + 10.0 * (tau * cycles).sin())
  }
}

// In how many of 12 tries, spread over a cycle of the hum, README.md's example clears that cable.
fn times_cleared_by_hum(hertz: F64, gap_ms: Int, delay_ms: Size) -> Int {
  sim.set_max_delay(0ms)
  setup = Setup { ..bench, capacitance_farads: 2e-6 }
  confirmation = Confirmation { count: 3, gap_ms, limit_ms: 30_000 }
  var cleared = 0
  for step in 0..12 {
    with Probe = HummingProbe {
      hertz,
      phase: F64(step) / 12.0,
      delay_ms,
      start: Clock.monotonic(),
    } {
      _ = wait_until_confirmed(setup, 55.0, confirmation) catch :out_of_time(_) { continue }
      cleared += 1
    }
  }

  cleared
}

test "hum gets past a gap of 500 and not one of 507, unless the probe's delay undoes that" {
  (hertz, delay_ms) = each((50.0, 13), (60.0, 10))
  expect times_cleared_by_hum(hertz, 500, 0) > 0
  expect times_cleared_by_hum(hertz, 507, 0) == 0
  expect times_cleared_by_hum(hertz, 507, delay_ms) > 0
}
