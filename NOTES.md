# Notes

## Open questions
- **Which fault does the confirmed wait give if one computed wait is too long to count?** The ticket gives the new fault for a total that's too large to count, and also keeps today's rule on a wait that's too long. Here that wait gives `WaitTooLong`, with no record, and the new fault is for a total of waits that can each be counted.
- **Should every fault tell the operator to ground the cable?** Only the new one's text does. But an open bleed resistor can leave a cable above the probe's range, and a reading above that range is a `BadReading`, as it always was.

## Rules that must always hold
1. A cable is only declared safe after a probe reading below the threshold, and the operator is shown that very reading.
2. The computed wait is a whole number of milliseconds, rounded up, and never shorter than the exact decay time.
3. The wait is zero for a voltage that's already below the threshold, and for no other.
4. The probe isn't read until the whole wait has been slept. A reading that's still too high extends the wait, by the time that this reading needs. In the confirmed wait, it's by the gap if that's longer.
5. A reading that's negative, not finite or above the probe's range is a fault. It ends the call, and the cable isn't declared safe.
6. A probe that's stuck at the top of its range never clears a cable.
7. Every reading from zero to the top of the probe's range is accepted, however high that is.
8. The countdown shows the time that's still to be slept before the next reading, as a wait begins and on each whole second.
9. An error from the display or the probe's driver ends the call. Nothing more is shown or read, and no reading is returned.
10. The confirmed wait clears a cable only when its latest readings, as many as the count, were all valid and low, with at least the gap slept between each two. The last measured voltage never counts as a reading.
11. The confirmed wait never sleeps more than the limit in all, and never shortens a wait to fit.
12. The confirmed wait ends if the probe and the display answer, and gives up only when no readings could still clear the cable within the limit.

## Other rules
- Capacitance, resistance, the threshold and the probe's range have to be finite and above zero. A zero is refused, since it's likely to be a setting that nobody filled in.
- The last measured voltage only has to be finite and not negative. It may be above the probe's range, since the test's own meter may read far higher.
- A reading of exactly the probe's range is valid, and so is -0.0, which is zero.
- The time that the display takes is added to the wait, and never taken from it. So is any time that the executor is late by. The countdown then runs slow, and skips nothing.
- The confirmed wait's first wait is the computed one, even if that's less than the gap.
- A low reading that doesn't complete the count is shown with its place and the count. The one that completes it is shown only as safe.
- Before each wait, including the first, the confirmed wait adds up the time slept, that wait, and one gap for each low reading that would still be needed if the next were low. It gives up at once if that's over the limit, or too large to count. Exactly the limit fits, and a high reading is shown before giving up.
