# Updating an older station
Start at the top, and stop at the first heading that doesn't describe your station.

## If it was written before "not cleared"
Add `show_not_cleared` to each `Panel`. That's all that the station needs to keep building. Have it replace any countdown or verdict that's on the display:
```rust
fn show_not_cleared(&mut self, reason: String) -> Result<(), stet_discharge::stet::BoxError> {
    println!("DO NOT UNPLUG: not cleared: {reason}");
    Ok(())
}
```
Keep the station's own warning after an error, and clear the verdict before each call, as the example in [README.md](README.md) does. Two other things have changed: a rise starts the confirmed wait's count over, and a setup whose range times its factor is below the safe voltage is refused.

## If it was also written before the calibration factor
Add `calibration_factor: 1.0` to each `Setup`, or the probe's own factor. A factor of 1 changes no answer, but the text of each `Fault` but `OutOfTime` now ends with "; the cable must be treated as charged, and must be grounded".

## If it was also written before the confirmed wait
1. Add `show_unconfirmed` to each `Panel`. Only the confirmed wait calls it, for a low reading that doesn't complete the count. Make sure that nobody could take it for the verdict:
   ```rust
   fn show_unconfirmed(&mut self, volts: f64, place: i64, count: i64) -> Result<(), stet_discharge::stet::BoxError> {
       println!("DO NOT UNPLUG: {volts} V, {place} of {count}");
       Ok(())
   }
   ```
2. If you list every case of `Fault`, as in a `match`, add `Fault::OutOfTime(record)`. Only the confirmed wait gives it.
3. `Fault` can now hold a voltage, so it's no longer `Eq`, `Hash`, `PartialOrd` or `Ord`. `==` still works. Take those derives off any type of yours that holds one, and to sort faults or use them as keys, use their text.
