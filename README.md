# discharge

A library for a cable test station's Rust program. It works out how long a cable's charge needs to decay, sleeps for that long while the operator sees a countdown, and reads the station's probe. It corrects each reading by the probe's calibration factor. A reading is *low* if its corrected voltage is below the safe voltage. A high one extends the wait. A wait that ends with a fault shows "not cleared".

## Which call to use
**Use `wait_until_confirmed` wherever an operator will unplug the cable.** It needs several low readings in a row, some time apart and with no clear rise, and it gives up on a cable that won't discharge, so that someone can be told to ground it.

`wait_until_safe` is for stations that already rely on it. One low reading clears the cable, even a noisy dip, and it has no limit, so it waits forever on an open bleed resistor.

**A detached probe still fools both.** If it has come off the cable and reads 0 V, the cable is cleared. Confirming also only makes noise less likely to clear a cable, since as many dips in a row as the count will still do it.

**The probe has to filter mains hum,** at 50 Hz and 60 Hz. Hum isn't random: readings that are a whole number of cycles apart all catch the same dip. A cable that's stuck at 55 V, with 10 V of hum on its readings, can then read 45 V every time. That looks just like a safe cable, so the library can't tell them apart.

## Try it
Build the crate, and run the small station in station/, which discharges a simulated cable from 5000 V:

    stet release discharge.stet --lib rust -o dist/rust
    cargo run --manifest-path station/Cargo.toml -- 5000

It prints something like this:

    DO NOT UNPLUG: next reading in 2.303 s
    DO NOT UNPLUG: next reading in 2.000 s
    DO NOT UNPLUG: next reading in 1.000 s
    DO NOT UNPLUG: still at 61.8 V
    DO NOT UNPLUG: next reading in 0.106 s
    DO NOT UNPLUG: still at 50.4 V
    DO NOT UNPLUG: next reading in 0.004 s
    SAFE: the probe reads 49.7 V

That's `wait_until_safe`. To see the confirmed wait, on a healthy cable and then with an open bleed resistor:

    cargo run --manifest-path station/Cargo.toml -- --confirmed 500
    cargo run --manifest-path station/Cargo.toml -- --open-resistor 500

The first ends something like this:

    DO NOT UNPLUG: 21.3 V, 1 of 3
    DO NOT UNPLUG: next reading in 0.500 s
    DO NOT UNPLUG: 8.3 V, 2 of 3
    DO NOT UNPLUG: next reading in 0.500 s
    SAFE: the probe reads 3.2 V
    record: 3.2 V, 4 readings, 2652 ms slept

And the second:

    DO NOT UNPLUG: still at 500 V
    DO NOT UNPLUG: not cleared: the cable can't be cleared in time: it must be treated as charged, and must be grounded
    record: 500 V, 3 readings, 3456 ms slept
    DO NOT UNPLUG: the cable can't be cleared in time: it must be treated as charged, and must be grounded

The last line is the station's own warning, which it prints to standard error after any error.

## Use it
Add `stet_discharge = { path = "dist/rust" }` to your dependencies. Implement `Probe` for your meter and `Panel` for your display, as station/src/main.rs does. Then, on any executor:

```rust
use stet_discharge::{stet, wait_until_confirmed, Confirmation, Fault, Panel, Probe, Setup};

/// What your station has to tell the operator by itself.
trait Station: Panel {
    /// Replaces all that's on the display with "do not unplug".
    fn clear_verdict(&mut self);
    /// Warns the operator even if the display has failed, as a lamp or a buzzer can.
    fn warn(&mut self, text: &str);
}

async fn after_test(station: &mut impl Station, probe: &impl Probe) -> Result<(), stet::Error<Fault>> {
    // A call that's refused shows nothing, which would leave the previous cable's "safe" in view.
    station.clear_verdict();

    let setup = Setup {
        capacitance_farads: 2e-6,
        bleed_ohms: 1e6,
        safe_volts: 50.0,
        probe_max_volts: 1000.0,
        calibration_factor: 1.0, // Use the one on your probe's certificate.
    };
    let confirmation = Confirmation {
        count: 3,
        gap_ms: 507, // Not a whole number of mains cycles. The probe still has to filter hum.
        limit_ms: 30_000,
    };
    match wait_until_confirmed(&setup, 5000.0, &confirmation, station, probe).await {
        Ok(record) => {
            println!("cleared at {} V", record.volts);
            Ok(())
        }
        Err(error) => {
            // The library shows a Fault, but no other error.
            station.warn(&format!("DO NOT UNPLUG, ground the cable: {error}"));
            Err(error)
        }
    }
}
```

- `count` is how many low readings in a row clear the cable, and `gap_ms` is the fewest milliseconds between readings. Each has to be 1 or more. A high reading starts the count over, and is followed by the gap or its own computed wait, whichever is longer.
- The example's gap is 507 because 500 is a whole number of cycles at both 50 Hz and 60 Hz. **The probe's own delay can undo that,** since it's added to the gap, as is the display's. Another 13 ms makes 26 whole cycles at 50 Hz, and 10 ms makes almost exactly 31 at 60 Hz. So no gap takes the place of a filter.
- **A rise starts the count over too,** since the charge may be coming back. A low reading is a *rise* if its corrected voltage is above the lowest one in the current count plus `safe_volts / 10`. Exactly that sum isn't one. A rise is the new count's first reading, so it's shown as "1 of 3", the gap follows, and giving up goes by the new count. `wait_until_safe` has no such rule.
- **A slower rise is still cleared.** With a safe voltage of 50 V, readings of 44, 46.5 and 49 V clear a cable that may go on rising. More readings or a longer gap give a rise more time to show.
- `limit_ms`, 0 or more, is the most that the call may sleep in all. Time spent in your display or probe doesn't count. As soon as no readings could clear the cable within it, the call ends with `Fault::OutOfTime`. That may be before any countdown or reading.
- Success and `OutOfTime` both give you a `Record`: the latest voltage, the number of readings taken and the milliseconds slept.
- `wait_until_safe(&setup, 5000.0, panel, probe)` takes no `Confirmation`, and returns just the corrected voltage.

For both waits:

- **A `Fault` is shown before it's returned.** `show_not_cleared` gets its text, which says to ground the cable. That's the last message, and it's shown once, even if nothing was shown before.
- **Clear the previous verdict before the call, and warn the operator yourself after any error.** A refused argument, an error from your `Panel` or `Probe`, and a dropped or interrupted call show nothing more, so the display keeps its last message. That may be a countdown of 0, or the previous cable's verdict if you haven't cleared it. Treat the cable as charged, and say to ground it, since the text of a `stet::Error::Call` doesn't.
- A reading that's negative, not finite or above the probe's range gives `Fault::BadReading`, so an open bleed resistor that leaves a cable above that range may give it in place of `OutOfTime`. Impossible arguments, such as a safe voltage above the probe's range, are refused before anything runs.
- **A probe that gives no reading is `Fault::ProbeFailed`,** whether its driver answers `Failed`, `TimedOut` or `Canceled`. If it answers `Malformed`, that's a `BadReading`.
- **An error from your `Panel` or `Probe` ends the call at once.** You get `stet::Error::Call`, whose `kind` is `Aborted` and whose `cause` is your error. Nothing more is shown or read. That goes for `show_safe` too: the reading was low, but the call returns the error and not the reading. And an error from `show_not_cleared` is returned in place of the `Fault`. If the wait should go on without a display, have `show_countdown`, `show_still_charged` and `show_unconfirmed` return `Ok`.
- **Timing out a silent probe is its driver's job.** Both calls wait for as long as it takes to answer. Drop the future to give up on either, at any point.
- `wait_ms(&setup, volts)` gives just the computed wait, which is R × C × ln(volts / safe_volts), rounded up to a whole millisecond.

## The calibration factor
Set `calibration_factor` from the probe's certificate: the true voltage is its reading times that factor. With 1.25, a reading of 48 is 60 V. Use 1 if the probe has none, or if your driver already applies it.

- A factor that's below 0.5, above 2 or not a number is likely a typing slip, such as 102 for 1.02. All three calls refuse it as an `InvalidArgument`, before anything is shown or read.
- Both waits use the corrected voltage in place of the reading: to compare with `safe_volts`, to work out the next wait, in every message, and in what's returned, including the `Record`.
- The last measured voltage comes from another meter, so it isn't corrected. Nor is the voltage that you give `wait_ms`.
- `probe_max_volts` is the most that the probe itself reads, and a bad reading is judged before it's corrected. So a corrected voltage may be above it.
- **The probe has to be able to read up to the safe voltage.** All three calls refuse a setup whose range times its factor is below `safe_volts`, such as 60 V and 0.75 for 50 V. Exactly the safe voltage is accepted. The safe voltage also has to be within the probe's own range.
- So a reading at the top of the range, which may stand for any higher voltage, never clears a cable. But **leave a margin:** with a range of 100 V and a factor of 0.5, a saturated probe that wavers to 99.99 reads low.

## How it's checked
The proofs cover all inputs, and all that the probe can answer. Their limits are listed after them.

**Proved of both waits:**
- A cable is declared safe only on a low reading, so never on one at the top of the probe's range. The voltage that's shown and returned is that reading's, corrected. Nothing is shown after that.
- The probe is read only after the whole wait has been slept, and the library asks for no other sleep. The first wait is computed from the last measured voltage, as it was given. Each later one is computed from the latest corrected reading.
- The countdown shows exactly the time that's still to be slept. It's shown as a wait begins, and at each whole second down to 0.
- No wait begins until the latest reading has been shown, just once and corrected. It's shown as still charged just when it's at the safe voltage or above.
- Every reading from zero to the top of the probe's range is accepted, and so is every valid argument.
- A reading that's rejected ends the call with `BadReading`, and one that corrects to infinity ends it with `WaitTooLong`. Any other `Fault` is also given just when its own cause has happened. A call that ends with a `Fault` hasn't shown the cable as safe.
- A call that ends with any `Fault` but `Interrupted` shows "not cleared" with that fault's text, once, as its last message. One that clears the cable or is interrupted doesn't show it.

**Proved of `wait_until_safe`:**
- The first low reading clears the cable.
- After any other valid reading, the next wait is at least 1 ms.

**Proved of `wait_until_confirmed`:**
- The cable is cleared as soon as the count is complete, and no sooner. Until then, each low reading is shown with its true place in the count. A high reading empties the count, and a rise is the first of a new one.
- The latest `count` readings of a cable that's cleared were all low, and none is more than a tenth of the safe voltage above an earlier one of them.
- Between two readings it sleeps for the gap or the computed wait, whichever is longer.
- It never sleeps more than the limit in all, and takes at most limit / gap + 1 readings.
- It gives up just when the count couldn't be completed within the limit, even if every reading from then on were low, with no rise. It shows the latest reading first, and doesn't start the next wait.
- The record holds the number of readings, the time slept and the latest corrected voltage. If nothing was read, it holds the last measured voltage.

**Proved of the calibration factor:**
- A setup can only hold a factor from 0.5 to 2, and a range that reaches the safe voltage, both as it's read and as it's corrected.
- With a factor of 1, a reading keeps its value.
- A factor above 1 never makes a reading smaller.

**Proved of the computed wait:**
- It's zero if the voltage is below the safe voltage, and only then. At the safe voltage it's 1 ms.
- From any higher voltage, it's never shorter than the exact decay time.
- It's rounded up no further than the next whole millisecond, apart from the tiny margin below. It's only refused as `WaitTooLong` if it would be about 292 million years or more.
- Working it out always ends.

It's also proved that none of the three calls panics by itself, unless it runs out of stack or memory.

**Where the proofs stop:**
- **Time slept means the sleep that the library asks for.** The proofs trust the system's timer not to wake early. It may wake late, and your display and probe take time too, so a call can last longer than its limit, its countdown or its record says.
- **Neither wait is proved to end.** So what's said above about clearing a cable or giving a `Fault` is proved of calls that do end. `wait_until_safe` may go on forever. That `wait_until_confirmed` ends, if the probe and the display answer, is only tested.
- **They stop at your `Panel` and `Probe`.** They don't say that a reading is the cable's true voltage, what the display draws, or what happens when your code gives an error. Nor do they cover which `Fault` your driver's `TimedOut`, `Canceled` or `Malformed` becomes.
- **The decay time rests on one textbook fact that isn't proved here.** The proofs use (1 + x/n)ⁿ in place of eˣ, where x is the wait divided by RC and n is 2¹²⁸. The fact is that eˣ is larger, but only just, so the difference can only lengthen a wait. By a calculation on paper, a wait may be 1 ms over if the exact time is less than 2⁻⁵⁰ ms short of a whole millisecond.
- **"Exact" means for the floating-point numbers that are used:** the ones that you pass, and the corrected voltage, which is a rounded product. The sum that marks a rise is rounded too. The proofs trust Stet's big integers, and `units` in decay.stet, which says what a float's bits mean.

**Checked on every call:** invalid arguments and bad readings are caught by checks that run as they arrive from Rust. That those checks catch them is tested, and not proved.

**Only tested:**
- That the wait agrees with R × C × ln(volts / safe_volts) itself. It's compared with a separate model in high precision.
- That a slow display lengthens the wait and uses none of the limit, and the text of each `Fault`.
- That no other readings could clear a cable sooner than low ones with no rise, which is why giving up loses nothing. Generated runs are cleared with a limit of exactly the time that they need.
- That both waits agree with plain models, with many factors, and on cables that drift.
- That a simulated cable at 55 V, with 10 V of hum, gets past a gap of 500 and not one of 507, unless the probe's delay undoes that.
- That no "not cleared" follows a refused argument, an error from your `Panel` or `Probe`, or a dropped call.
- The Rust side: impossible readings and arguments, probes of many ranges and factors, an error from the `Panel` at each message, a `Panel` that panics, an error from the `Probe`, a driver that gives up on a reading, real sleeps, early polls, dropping the call, several cables at once, and the demo. test/hosts.sh runs those tests.

## Updating an older station
[UPDATING.md](UPDATING.md) has the steps for a station that was written for an earlier version.
