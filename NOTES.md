# Notes

## Open questions
- **Should the probe's range need a margin over the safe voltage?** A range of 100 V with a factor of 0.5 reaches exactly 50 V, so it's accepted, as the owner asked. But if that probe is saturated and wavers to 99.99, the reading is low, and can clear a cable at any voltage. README.md says to leave a margin, and nothing enforces one.

## Rules that must always hold
1. A cable is only declared safe after a probe reading whose corrected voltage is below the threshold, and the operator is shown that very voltage.
2. The computed wait is a whole number of milliseconds, rounded up, and never shorter than the exact decay time.
3. The wait is zero for a voltage that's already below the threshold, and for no other.
4. The probe isn't read until the whole wait has been slept. A reading that's still too high extends the wait, by the time that its corrected voltage needs. In the confirmed wait, it's by the gap if that's longer.
5. A reading that's negative, not finite or above the probe's range, before it's corrected, is a fault. It ends the call, and the cable isn't declared safe.
6. A probe that's stuck at the top of its range never clears a cable, whatever the calibration factor.
7. Every reading from zero to the top of the probe's range is accepted, however high that is.
8. The countdown shows the time that's still to be slept before the next reading, as a wait begins and on each whole second.
9. An error from the display or the probe's driver ends the call. Nothing more is shown or read, and no reading is returned.
10. The confirmed wait clears a cable only when its latest readings, as many as the count, were all valid and low, with at least the gap slept between each two. The last measured voltage never counts as a reading.
11. The confirmed wait never sleeps more than the limit in all, and never shortens a wait to fit.
12. The confirmed wait ends if the probe and the display answer, and gives up only when no readings could still clear the cable within the limit.
13. A reading's corrected voltage is the reading times the calibration factor, as an ordinary floating-point product. Both waits use it in place of the reading: to compare, to work out the next wait, in every message and in what's returned. No other voltage is corrected.
14. A calibration factor of 1 changes no answer.
15. When an uninterrupted wait returns a fault, its last message is "not cleared", with the fault's text. It's shown just once, and never for a cable that's cleared.
16. None of the readings that confirm a cable is more than a tenth of the safe voltage above an earlier one of them. That's in corrected volts, and by the ordinary floating-point sum: the earlier one + the safe voltage / 10.

## Other rules
- Capacitance, resistance, the threshold and the probe's range have to be finite and above zero. A zero is refused, since it's likely to be a setting that nobody filled in.
- A calibration factor that's below 0.5, above 2 or not a number is refused by all three calls, before anything is shown or read.
- The safe voltage has to be within the probe's own range, even if the factor is above 1. It also can't be above the range times the factor, as an ordinary floating-point product. All three calls refuse either, before anything is shown or read.
- Every fault's text says to treat the cable as charged, and to ground it.
- A refused argument, or a call that's dropped or interrupted, shows nothing more, so no "not cleared". Nor does `wait_ms` show its fault.
- One computed wait that's too long to count gives `WaitTooLong`, with no record, in the confirmed wait too.
- A valid reading that corrects to infinity is shown as still charged at infinity, and the call ends with `WaitTooLong`.
- The last measured voltage only has to be finite and not negative. It may be above the probe's range, since the test's own meter may read far higher.
- A reading of exactly the probe's range is valid, and so is -0.0, which is zero.
- The time that the display takes is added to the wait, and never taken from it. So is any time that the executor is late by. The countdown then runs slow, and skips nothing.
- The confirmed wait's first wait is the computed one, even if that's less than the gap.
- A low reading that doesn't complete the count is shown with its place and the count. The one that completes it is shown only as safe.
- Before each wait, including the first, the confirmed wait adds up the time slept, that wait, and one gap for each low reading that would still be needed if the next were low and not a rise. It gives up at once if that's over the limit, or too large to count. Exactly the limit fits, and a high reading is shown before giving up.
