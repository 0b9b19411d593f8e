# discharge

After a high-voltage test, a long cable holds a dangerous charge. This library lets a test station's Rust program wait until that charge has bled away. It works out how long the decay takes, shows the operator a countdown, and then reads the station's probe. Only the probe's readings can clear the cable.

Call `wait_until_confirmed` wherever an operator will unplug the cable, and first read [what can still hurt an operator](#what-can-still-hurt-an-operator).

## Run the confirmed wait
These commands build the crate and run an example:

```sh
stet release discharge.stet --lib rust -o dist/rust
cargo run --manifest-path station/Cargo.toml --example confirm
```

This is the whole example, station/examples/confirm.rs. To start your own station from it, add `stet_discharge = { path = "…/dist/rust" }` to your dependencies, and put in your own probe and display.

```rust
use std::cell::Cell;
use std::process::ExitCode;
use stet_discharge::stet::{block_on, BoxError};
use stet_discharge::{wait_until_confirmed, Confirmation, Panel, Probe, ProbeRead, Setup};

/// Stands in for your meter's driver. Each of its readings is half the one before.
struct PretendProbe(Cell<f64>);

impl Probe for PretendProbe {
    async fn read(&self, _max_volts: f64) -> Result<ProbeRead, BoxError> {
        Ok(ProbeRead::Volts(self.0.replace(self.0.get() / 2.0)))
    }
}

/// Stands in for your display, where each message replaces the one before.
struct Screen;

impl Screen {
    fn show(&mut self, text: &str) -> Result<(), BoxError> {
        println!("{text}");
        Ok(())
    }
}

impl Panel for Screen {
    fn show_countdown(&mut self, ms_left: i64) -> Result<(), BoxError> {
        self.show(&format!("DO NOT UNPLUG: next reading in {ms_left} ms"))
    }
    fn show_still_charged(&mut self, volts: f64) -> Result<(), BoxError> {
        self.show(&format!("DO NOT UNPLUG: still at {volts} V"))
    }
    fn show_unconfirmed(&mut self, volts: f64, place: i64, count: i64) -> Result<(), BoxError> {
        self.show(&format!("DO NOT UNPLUG: {volts} V, {place} of {count}"))
    }
    fn show_safe(&mut self, volts: f64) -> Result<(), BoxError> {
        self.show(&format!("SAFE: {volts} V"))
    }
    fn show_not_cleared(&mut self, reason: String) -> Result<(), BoxError> {
        self.show(&format!("DO NOT UNPLUG: not cleared: {reason}"))
    }
}

async fn after_test(last_volts: f64, probe: &impl Probe) -> Result<(), BoxError> {
    // A call that's refused shows nothing, which would leave the previous cable's "safe" in view.
    Screen.show("DO NOT UNPLUG")?;

    let setup = Setup {
        capacitance_farads: 2e-7,
        bleed_ohms: 1e6,
        safe_volts: 50.0,
        probe_max_volts: 1000.0,
        calibration_factor: 1.0, // Use the one on your probe's certificate.
    };
    let confirmation = Confirmation {
        count: 3,
        gap_ms: 507, // Not a whole number of mains cycles. The probe still has to filter hum.
        limit_ms: 30_000,
    };
    wait_until_confirmed(&setup, last_volts, &confirmation, &mut Screen, probe).await?;
    Ok(())
}

fn main() -> ExitCode {
    if let Err(error) = block_on(after_test(5000.0, &PretendProbe(Cell::new(40.0)))) {
        // The display may be what failed, so a real station also needs a lamp or a buzzer.
        eprintln!("DO NOT UNPLUG, ground the cable: {error}");
        return ExitCode::FAILURE;
    }
    ExitCode::SUCCESS
}
```

It prints:

```text
DO NOT UNPLUG
DO NOT UNPLUG: next reading in 922 ms
DO NOT UNPLUG: next reading in 0 ms
DO NOT UNPLUG: 40 V, 1 of 3
DO NOT UNPLUG: next reading in 507 ms
DO NOT UNPLUG: next reading in 0 ms
DO NOT UNPLUG: 20 V, 2 of 3
DO NOT UNPLUG: next reading in 507 ms
DO NOT UNPLUG: next reading in 0 ms
SAFE: 10 V
```

station/ also has a demo with a simulated cable. In the second command, replace `--example confirm` with `-- --confirmed 500` to see that cable cleared, or with `-- --open-resistor 500` to see the wait give up.

## How it decides
Each reading is multiplied by `calibration_factor`, which has to be from 0.5 to 2. Use 1 if the probe has none, or if your driver already applies it. The library compares, shows and returns that corrected voltage, and the reading is *low* if it's below `safe_volts`. The last measured voltage comes from another meter, so it isn't corrected.

`probe_max_volts` is the most that the probe itself reads. It has to reach `safe_volts`, both as it is and times the factor.

The first wait is R × C × ln(volts / safe_volts) for the last measured voltage, rounded up to a whole millisecond. After that, the `Confirmation` decides:

- `count` low readings in a row clear the cable. A high reading starts the count over. So does a *rise*, which is a low reading more than `safe_volts / 10` above the lowest in the count. A rise is the new count's first reading.
- `gap_ms` is slept between readings, or a high reading's own computed wait if that's longer. The count and the gap have to be 1 or more.
- `limit_ms`, which may be 0, is the most that the call sleeps in all. The call gives up as soon as no readings could clear the cable within it.

Clearing the cable and giving up both return a `Record` of the latest voltage, the number of readings and the milliseconds slept.

There are two other calls. `wait_ms` returns just the computed wait, and shows nothing. `wait_until_safe` takes no `Confirmation`, and returns the first low reading. It's only for stations that already rely on it.

## When a call fails
After any error, treat the cable as charged. A wait shows a `Fault` as "not cleared" before it returns it, and each fault's text says to ground the cable.

- `OutOfTime` means that the confirmed wait gave up.
- `BadReading` means that a reading was negative, not finite or above the probe's range before it was corrected, or that the driver answered `Malformed`. A cable that stays above that range gives this too.
- `ProbeFailed` means that the driver answered `Failed`, `TimedOut` or `Canceled`.
- `WaitTooLong` means that one wait would take 292 million years or more.

The other errors are a `stet::Error::Call`. An impossible argument is refused as `InvalidArgument`, before anything is shown or read. An error from your `Panel` or `Probe` ends the call at once as `Aborted`, with your error as its `cause`. That takes the place of the result, even if it comes from `show_safe` or `show_not_cleared`. If a wait should go on without a display, have the other three methods return `Ok`. You can also drop the call at any point.

## What can still hurt an operator
The library can't tell these from a safe cable:

- **A detached probe** that reads 0 V clears a charged cable.
- **Noise** clears one if it dips as many times in a row as the count.
- **Mains hum** makes one dip repeat, so the probe has to filter it, at 50 Hz and 60 Hz. With 10 V of hum, a cable at 55 V can read 45 V every time. The example's gap of 507 avoids a whole number of cycles, but a delay of 10 or 13 ms in the probe or the display undoes that.
- **A meter that updates more slowly than the gap** counts one dip several times. Make the gap longer than the meter takes to update.
- **A slow rise** is cleared. With a safe voltage of 50 V, readings of 44, 46.5 and 49 V clear a cable that may go on rising. More readings or a longer gap give a rise more time to show.
- **A saturated probe** can read low if its range only just reaches the safe voltage. With a range of 100 V and a factor of 0.5, one that wavers to 99.99 is below 50 V. Leave a margin, since the library enforces none.
- **The safe voltage has no ceiling,** so 500 typed for 50 isn't caught, and clears a cable at 450 V.

These leave the operator with no warning:

- **An error that isn't a `Fault` isn't shown.** After a refused argument, an error from your `Panel` or `Probe`, or a dropped or interrupted call, the display keeps its last message. That may be a countdown of 0, or the previous cable's "safe". So clear the verdict before each call, and say yourself to ground the cable after any error, as the example does.
- **The limit isn't a deadline.** It leaves out the time that your display and probe take, and any that the timer is late by. A probe that never answers holds the call forever, so its driver has to time it out.
- **An executor whose waker panics** can stall every cable's wait, with no error, because all the waits share one timer thread. Use an executor whose wakers never panic, even after it has shut down.

**`wait_until_safe` is weaker on both counts.** One noisy dip clears the cable, and it waits forever on an open bleed resistor.

## What's proved and what's only tested
The proofs cover all inputs, and all that the probe can answer.

**Proved of both waits:**
- A cable is declared safe only on a low reading that has just been taken, and never on one at the top of the probe's range. Its corrected voltage is shown and returned, and nothing is shown after it.
- The probe is read only after the whole wait for the latest voltage has been slept, and there's no other sleep. The countdown shows exactly the time that's left, at the start and on each whole second.
- Each valid reading is shown once before the next wait, and as still charged just when it isn't low.
- Every valid argument and reading is accepted, and each `Fault` is given just when its cause has happened.
- After a `Fault`, the cable hasn't been shown as safe. Unless the call was interrupted, the last message is "not cleared" with that fault's text. It's shown once, and in no other case.
- Neither panics by itself, unless it runs out of stack or memory.

**Proved of each call:**
- `wait_until_confirmed` clears the cable as soon as the count is complete, and no sooner. The readings that clear it were all low and at least the gap apart, and none is more than a tenth of the safe voltage above an earlier one. The places that it shows and the record are true.
- It never sleeps more than the limit, or takes more than limit / gap + 1 readings. It gives up just when low readings with no rise couldn't complete the count in time.
- `wait_until_safe` clears the cable on the first low reading, and sleeps at least 1 ms after a high one.
- `wait_ms` always ends, with an answer or `WaitTooLong`. The wait is zero just when the voltage is below the safe voltage. It's never shorter than the exact decay time, and is rounded up only to the next millisecond.

It's also proved that a `Setup` can only hold a factor from 0.5 to 2 and a range that reaches the safe voltage. A factor of 1 leaves a reading as it is, and a larger one never lowers it.

**Where the proofs stop:**
- Neither wait is proved to end, so what's said of its result is proved of calls that do end.
- Time slept is the sleep that's asked for. The system's timer is trusted not to wake early.
- They don't cover your `Panel`, your `Probe` or your executor.
- "Exact" is for the floating-point numbers that are used, so a corrected voltage and the sum that marks a rise are rounded. Stet's big integers are trusted, and so is `units` in decay.stet, which says what a float's bits mean.
- They use (1 + x/n)ⁿ for eˣ, where n is 2¹²⁸, and rest on the textbook fact that eˣ is slightly larger. That can only lengthen a wait. On paper, it adds 1 ms only if the exact time is within 2⁻⁵⁰ ms of a whole one.

**Checked on every call:** invalid arguments and bad readings are caught as they arrive from Rust. That those checks catch them is only tested.

**Only tested:**
- The computed wait agrees with a high-precision model of the formula, and both waits agree with plain models.
- The confirmed wait ends if the probe and the display answer, and giving up loses nothing, since no other readings could clear the cable sooner.
- A slow display lengthens the wait and uses none of the limit, and each `Fault` has the right text.
- A gap of 507 stops simulated hum that gets past one of 500, unless the probe's delay undoes that.
- On the Rust side, the waits work on the real clock, with early polls and with several cables at once. Each of a driver's answers becomes the right `Fault`. Nothing more is shown after a refused argument, an error or a panic in your display, an error in your probe, or a dropped call.

To run all of the checks, use `stet prove --thorough` and then `stet test --thorough --scripts`.

## Updating an older station
[UPDATING.md](UPDATING.md) has the steps for a station that was written for an earlier version.
