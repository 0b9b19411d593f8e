# Notes

## Rules that must always hold
1. A cable is only declared safe after a probe reading whose corrected voltage is below the safe voltage, and the operator is shown that very voltage. A reading at the top of the probe's range never clears a cable, whatever the calibration factor.
2. The computed wait is a whole number of milliseconds, rounded up, and never shorter than the exact decay time. It's zero for a voltage that's already below the safe voltage, and for no other.
3. The probe isn't read until the whole wait has been slept. A reading that's still too high extends the wait, by the time that its corrected voltage needs. In the confirmed wait, it's by the gap if that's longer.
4. Every reading from zero to the top of the probe's range, before it's corrected, is accepted, however high that top is. Any other is a fault, which ends the call without clearing the cable.
5. A reading's corrected voltage is the reading times the calibration factor, as an ordinary floating-point product, so a factor of 1 changes nothing. Both waits use it in place of the reading: to compare, to work out the next wait, in every message and in what's returned. Only readings are corrected.
6. The countdown shows the time that's still to be slept before the next reading, as a wait begins and on each whole second.
7. When an uninterrupted wait returns a fault, its last message is "not cleared", with the fault's text. It's shown just once, and never for a cable that's cleared.
8. An error from the display or the probe's driver ends the call. Nothing more is shown or read, and no reading is returned.
9. The confirmed wait clears a cable only when its latest readings, as many as the count, were all valid and low, with at least the gap slept between each two. None of them is above an earlier one of them + the safe voltage / 10, in corrected volts and by the ordinary floating-point sum. The last measured voltage never counts as a reading.
10. The confirmed wait never sleeps more than the limit in all, and never shortens a wait to fit. It ends if the probe and the display answer and the executor wakes it, and gives up only when no readings could still clear the cable within the limit.

## Other rules
- Capacitance, resistance, the safe voltage and the probe's range have to be finite and above zero. A zero is refused, since it's likely to be a setting that nobody filled in.
- The last measured voltage has to be finite and not negative. It may be above the probe's range, since the test's own meter may read far higher.
- The range times the factor is an ordinary floating-point product, and may be exactly the safe voltage.
- The computed wait for exactly the safe voltage is 1 ms.
- A reading of -0.0 is zero, and so is valid.
- A valid reading may correct to above the probe's range. If it corrects to infinity, it's shown as still charged at infinity, and the call ends with `WaitTooLong`.
- In the confirmed wait, a computed wait that's too long to count gives `WaitTooLong`, with no record, and not `OutOfTime`.
- The gap only comes between readings, so the first wait may be shorter.
- The reading that completes the count is shown only as safe, and not with its place.
- Before each wait, including the first, the confirmed wait adds up the time slept, that wait, and one gap for each low reading that would still be needed if the next were low and not a rise. It gives up at once if that's over the limit, or too large to count. Exactly the limit fits.
- The latest reading is shown before giving up. If none was taken, the record holds the last measured voltage.
- A slow display or a late executor makes the countdown run slow, and it skips nothing.
