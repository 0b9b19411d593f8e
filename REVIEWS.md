# Reviews

## 2027-01-07, at 595388d: no bug found
I called the release build from a Rust program of my own, which isn't committed, and ran the demo.

- **The computed wait** matched 200-digit arithmetic on 28,681 inputs, including extreme floats and voltages built to fall a hair from a whole millisecond. The slowest took 14 ms.
- **Both waits** matched a separate model, message for message, in 10,000 runs on the real clock. These mixed factors, bad readings, tight limits, and readings on both sides of the threshold and of the range's top. The ticket's cases 1 to 7 and three odd factors gave its answers.
- **Awkward callers** shortened no wait and changed no answer: slow probes and displays, ones that call the library themselves, late polls, a new thread for each poll, a small stack, and a process that was paused. Dropping the confirmed wait at each step showed nothing more. A probe's reason came through whole when it was empty, held a NUL or was 50 MB.
- **Load:** 5,000 cables at once kept their own readings. Memory stayed at 3 MB over 300,000 calls, 9,000 dropped calls and a count of 30,000.

### For the owner to decide
None of these breaks a rule, and README.md or NOTES.md admits all but the second. I saw each one, and each could hurt an operator. The safe voltage is 50 V throughout.

1. **A detached probe clears a charged cable.** With a last voltage of 5000 V, readings of 0, 0, 0 are confirmed as safe. Should the station have to show first that the probe is attached?
2. **A rising voltage is confirmed as safe.** Corrected readings of 10, 30 and 48.75 V clear the cable with a count of 3, though its charge is coming back. Should a clear rise start the count over?
3. **A call can fail with the previous cable's "safe" still on the display.** When the first wait doesn't fit in the limit, or an argument is refused, the `Panel` gets no message at all. Should every call begin by showing "do not unplug"?
4. **Some errors don't say to ground the cable.** An error from the probe's driver reads "the call was stopped: serial port closed". A last voltage that's not a number reads "an argument is outside what the function takes: …". These aren't `Fault`s, but the cable is just as charged. Does "every fault should say to ground the cable" cover them?
5. **The limit isn't a deadline.** With a limit of 100 ms, a probe that takes 3 s to answer kept the call going for 9 s, and one that never answers would hold it forever, with no warning to ground the cable. With a gap of 1 ms, a limit of 29,999 ms took 35 s. Should the library time out the probe?
6. **A probe whose top corrects to below the safe voltage has no margin.** With a range of 60 V and a factor of 0.75, a reading of 60 is refused, but 59.99 clears the cable, so a saturated probe that wavers would too. Stuck at 60, `wait_until_safe` shows "still charged at 45 V" and reads it about 850 times a second, without end. That favors refusing such a setup, which is NOTES.md's first open question.
7. **`wait_until_safe` clears a cable on one dip,** such as 500 V and then 49 V, and never gives up on one that stays charged. Should stations still be allowed to use it?

### What's called proved
I read each sentence against its claims, and tried nine slips in a scratch copy. The prover refused seven, such as an uncorrected reading, a low reading at the top of the range, and a count that doesn't start over. It accepted these two in `wait_until_safe`, and the committed code has neither:
- Hanging after a low reading. So "the first low reading does clear it" is only proved of a call that ends.
- Not showing a reading that corrects to infinity. A test covers that.

The claims about time slept count the sleeps that are asked for, and not time on the clock.
