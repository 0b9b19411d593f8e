# discharge

A library for a cable test station's Rust program. It works out how long a cable's charge needs to decay, sleeps for that long while the operator sees a countdown, and reads the station's probe. A reading below the safe voltage clears the cable, and a higher one extends the wait.

## Try it
Build the crate, and run the small station in station/, which discharges a simulated cable from 5000 V:

    stet release discharge.stet --lib rust -o dist/rust
    cargo run --manifest-path station/Cargo.toml -- 5000

It prints something like this:

    DO NOT UNPLUG: next reading in 2.303 s
    DO NOT UNPLUG: next reading in 2.000 s
    DO NOT UNPLUG: next reading in 1.000 s
    DO NOT UNPLUG: still at 61.8 V
    DO NOT UNPLUG: next reading in 0.106 s
    DO NOT UNPLUG: still at 50.4 V
    DO NOT UNPLUG: next reading in 0.004 s
    SAFE: the probe reads 49.7 V

## Use it
Add `stet_discharge = { path = "dist/rust" }` to your dependencies. Implement `Probe` for your meter and `Panel` for your display, as station/src/main.rs does. Then, on any executor:

```rust
use stet_discharge::{stet, wait_until_safe, Fault, Panel, Probe, Setup};

async fn after_test(panel: &mut impl Panel, probe: &impl Probe) -> Result<(), stet::Error<Fault>> {
    let setup = Setup {
        capacitance_farads: 2e-6,
        bleed_ohms: 1e6,
        safe_volts: 50.0,
        probe_max_volts: 1000.0,
    };
    let reading = wait_until_safe(&setup, 5000.0, panel, probe).await?;
    println!("cleared at {reading} V");
    Ok(())
}
```

- **After any error, treat the cable as charged, and tell the operator yourself.** The library shows no error, so the display keeps its last message. That may be a countdown of 0, or the previous cable's verdict if you haven't cleared it. A reading that's negative, not finite or above the probe's range gives `Fault::BadReading`. Impossible arguments, such as a safe voltage above the probe's range, are refused before anything runs.
- **A probe that gives no reading is `Fault::ProbeFailed`,** whether its driver answers `Failed`, `TimedOut` or `Canceled`. If it answers `Malformed`, that's a `BadReading`.
- **An error from your `Panel` or `Probe` ends the call at once.** You get `stet::Error::Call`, whose `kind` is `Aborted` and whose `cause` is your error. Nothing more is shown or read. That goes for `show_safe` too: the reading was low, but the call returns the error and not the reading. If the wait should go on without a display, have `show_countdown` and `show_still_charged` return `Ok`.
- **The call has no time limit.** It keeps waiting on a cable that doesn't discharge, or a probe that doesn't answer. Drop the future to give up.
- **It believes a plausible reading.** A probe that has come off the cable and reads 0 V will clear it, once the computed wait is over. So will one noisy reading that dips below the threshold.
- `wait_ms(&setup, volts)` gives just the computed wait, which is R × C × ln(volts / safe_volts), rounded up to a whole millisecond.

## How it's checked
**Proved of the wait and the verdict,** for all inputs and all that the probe can answer:
- A cable is declared safe only if the latest reading is below the threshold, and that reading is the one that's shown and returned. The first such reading does clear it, and nothing is shown after that. A reading at the top of the probe's range never does.
- Before each reading, the library sleeps for the whole wait that it computed from the latest voltage, and it asks for no other sleep.
- The countdown shows exactly the time that's still to be slept, however long the wait. It's shown as a wait begins, and at each whole second down to 0.
- Each reading that's too high is shown once, as it was read, before the next wait is worked out.
- No reading from zero to the top of the probe's range is rejected, whatever that range is. Nor is any possible setup or last voltage refused as an argument. These proofs are in proved.stet.
- A reading that was rejected ends the call with `BadReading`, and the cable isn't declared safe. Each `Fault` is given when its own cause has happened, and only then.

**Proved of the computed wait,** for the exact values of the floats that were passed:
- It's zero if the voltage is below the threshold, and only then. At the threshold it's 1 ms.
- From above the threshold, it's never shorter than the exact decay time.
- It's no longer than it has to be: a millisecond less would be too short, apart from the tiny margin below. `WaitTooLong` is only given if 2⁶³ − 1 ms would be too short in the same sense.
- Working it out always ends.

Neither call panics by itself, unless it runs out of stack or memory. That's proved too.

**Where the proofs stop:**
- They use (1 + x/n)ⁿ in place of eˣ, where x is the wait divided by RC and n is 2¹²⁸. They show that this is more than volts / safe_volts at the wait, and that a millisecond earlier it's at most that, give or take one part in 2¹⁹¹. That eˣ is larger still, but only just, is a textbook fact that isn't proved here. By a calculation on paper, the wait may be 1 ms over if the exact time is less than 2⁻⁵⁰ ms short of a whole millisecond.
- They trust the system's timer, Stet's big integers, and `units` in decay.stet, which says what a float's bits mean.
- They end at the calls of your `Panel` and `Probe`. They don't say what the display draws, or what the call returns if your code gives an error. Nor do they cover how your driver's `TimedOut`, `Canceled` or `Malformed` gets to the library.
- They don't say that `wait_until_safe` ends, since it needn't.

**Checked at run time:** the arguments, and each probe reading as it arrives from Rust.

**Only tested:**
- That the wait agrees with R × C × ln(volts / safe_volts) itself. It's compared with a separate model in high precision.
- That a slow display lengthens the wait, and the text of each `Fault`.
- The Rust side: impossible readings and arguments, probes of many ranges, an error from the `Panel` at each message, a `Panel` that panics, an error from the `Probe`, a driver that gives up on a reading, real sleeps, early polls, giving up, several cables at once, and the demo. test/hosts.sh runs those tests.
