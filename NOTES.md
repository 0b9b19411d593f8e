# Notes

## Open questions
- **Should the library show a fault to the operator?** SPEC.md doesn't say, so the display is left as it was and the station has to warn them. That may be a countdown of 0, or even the previous cable's "safe" if the call ended before its first countdown. The alternative is a `show_fault` on `Panel`, though refused arguments would never reach it.
- **Is one low reading enough?** SPEC.md says so, and it is here. But a probe that has come off the cable reads 0 V and clears it. And a cable that's stuck just above the threshold is read every few milliseconds, so the first dip in a noisy probe clears it. The alternative is to ask for several low readings, some time apart.
- **What if the voltage never falls,** as with a broken bleed resistor? SPEC.md gives no limit, so the wait is extended for as long as the readings stay high, and the operator sees each one. It's for the station to give up, by dropping the call. The same goes for a probe that never answers.
- **What's the wait at exactly the threshold?** That voltage isn't below the threshold, so it isn't safe. The wait is 1 ms, the first whole millisecond at which it would be.
- **May the wait ever be 1 ms more than the exact time rounded up?** It may here, if the exact time is less than 2⁻⁵⁰ ms short of a whole millisecond, since the arithmetic errs toward a longer wait. The only known cases are waits of millions of years. The alternative is to raise the precision until each case is settled.
- **Does the probe's range apply to the last measured voltage?** It doesn't here, since the test's own meter may read far higher than the probe. That voltage only has to be finite and not negative.
- **Should a broken display stop the wait?** SPEC.md doesn't say. It does here, even at the last message, since the operator has to see the reading that cleared the cable.

## Rules that must always hold
1. A cable is only declared safe after a probe reading below the threshold, and the operator is shown that very reading.
2. The computed wait is a whole number of milliseconds, rounded up, and never shorter than the exact decay time.
3. The wait is zero for a voltage that's already below the threshold, and for no other.
4. The probe isn't read until the whole wait has been slept. A reading that's still too high extends the wait, by the time that this reading needs.
5. A reading that's negative, not finite or above the probe's range is a fault. It ends the call, and the cable isn't declared safe.
6. A probe that's stuck at the top of its range never clears a cable.
7. Every reading from zero to the top of the probe's range is accepted, however high that is.
8. The countdown shows the time that's still to be slept before the next reading, as a wait begins and on each whole second.
9. An error from the display or the probe's driver ends the call. Nothing more is shown or read, and no reading is returned.

## Other rules
- Capacitance, resistance, the threshold and the probe's range have to be finite and above zero. A zero is refused, since it's likely to be a setting that nobody filled in.
- A reading of exactly the probe's range is valid, and so is -0.0, which is zero.
- The time that the display takes is added to the wait, and never taken from it. So is any time that the executor is late by. The countdown then runs slow, and skips nothing.
