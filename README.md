# discharge

A library for a cable test station's Rust program. It works out how long a cable's charge needs to decay, sleeps for that long while the operator sees a countdown, and reads the station's probe. A reading below the safe voltage clears the cable, and a higher one extends the wait.

## Try it
Build the crate, and run the small station in station/, which discharges a simulated cable from 5000 V:

    stet release discharge.stet --lib rust -o dist/rust
    cargo run --manifest-path station/Cargo.toml -- 5000

It prints something like this:

    DO NOT UNPLUG: next reading in 2.303 s
    DO NOT UNPLUG: next reading in 2.000 s
    DO NOT UNPLUG: next reading in 1.000 s
    DO NOT UNPLUG: still at 61.8 V
    DO NOT UNPLUG: next reading in 0.106 s
    DO NOT UNPLUG: still at 50.4 V
    DO NOT UNPLUG: next reading in 0.004 s
    SAFE: the probe reads 49.7 V

## Use it
Add `stet_discharge = { path = "dist/rust" }` to your dependencies. Implement `Probe` for your meter and `Panel` for your display, as station/src/main.rs does. Then, on any executor:

```rust
use stet_discharge::{stet, wait_until_safe, Fault, Panel, Probe, Setup};

async fn after_test(panel: &mut impl Panel, probe: &impl Probe) -> Result<(), stet::Error<Fault>> {
    let setup = Setup {
        capacitance_farads: 2e-6,
        bleed_ohms: 1e6,
        safe_volts: 50.0,
        probe_max_volts: 1000.0,
    };
    let reading = wait_until_safe(&setup, 5000.0, panel, probe).await?;
    println!("cleared at {reading} V");
    Ok(())
}
```

- **After any error, treat the cable as charged.** A reading that's negative, not finite or above the probe's range gives `Fault::BadReading`. Impossible arguments, such as a safe voltage above the probe's range, are refused before anything runs.
- **An error from your `Panel` or `Probe` ends the call at once.** You get `stet::Error::Call`, whose `kind` is `Aborted` and whose `cause` is your error. Nothing more is shown or read, so it's for the station to warn the operator, whose display may be stuck on its last message. That goes for `show_safe` too: the reading was low, but the call returns the error and not the reading. If the wait should go on without a display, have `show_countdown` and `show_still_charged` return `Ok`.
- **The call has no time limit.** It keeps waiting on a cable that doesn't discharge, or a probe that doesn't answer. Drop the future to give up.
- **It believes a plausible reading.** A probe that has come off the cable and reads 0 V will clear it, once the computed wait is over.
- `wait_ms(&setup, volts)` gives just the computed wait, which is R × C × ln(volts / safe_volts), rounded up to a whole millisecond.

## How it's checked
**Proved,** for all inputs and all that the probe can answer:
- A cable is declared safe only if the latest reading is below the threshold, and that reading is the one that's shown and returned. The first such reading does clear it. A reading at the top of the probe's range never does.
- A reading that was rejected ends the call with `BadReading`, and the cable isn't declared safe.
- Before each reading, the library sleeps for the whole wait that it computed from the latest voltage. It trusts the system's timer.
- The wait is zero if the voltage is below the threshold, and only then.
- From above the threshold, a computed wait is never shorter than the exact decay time, for the exact values of the floats that were passed. The proof shows that (1 + x/n)ⁿ is more than volts / safe_volts, where x is the wait divided by RC. That eˣ is larger still is a textbook fact, which isn't proved here.

**Checked at run time:** the arguments, and each probe reading as it arrives from Rust.

**Only tested:**
- That the wait is no longer than it has to be, and is only refused when it's too long to count. It's compared with a separate model in high precision. By design, it may be 1 ms over if the exact time is less than 2⁻⁵⁰ ms short of a whole millisecond.
- What the countdown shows, the high readings that are shown, and which `Fault` the other failures give.
- The Rust side: impossible readings, real sleeps, giving up, several cables at once, and the demo. test/hosts.sh runs those tests.
