# Reviews

## 2027-01-07, at 595388d: no bug found
I called the release build from a Rust program of my own, which isn't committed, and ran the demo.

- **The computed wait** matched 200-digit arithmetic on 28,681 inputs, including extreme floats and voltages built to fall a hair from a whole millisecond. The slowest took 14 ms.
- **Both waits** matched a separate model, message for message, in 10,000 runs on the real clock. These mixed factors, bad readings, tight limits, and readings on both sides of the threshold and of the range's top. The ticket's cases 1 to 7 and three odd factors gave its answers.
- **Awkward callers** shortened no wait and changed no answer: slow probes and displays, ones that call the library themselves, late polls, a new thread for each poll, a small stack, and a process that was paused. Dropping the confirmed wait at each step showed nothing more. A probe's reason came through whole when it was empty, held a NUL or was 50 MB.
- **Load:** 5,000 cables at once kept their own readings. Memory stayed at 3 MB over 300,000 calls, 9,000 dropped calls and a count of 30,000.

### For the owner to decide
None of these breaks a rule, and README.md or NOTES.md admits all but the second. I saw each one, and each could hurt an operator. The safe voltage is 50 V throughout.

1. **A detached probe clears a charged cable.** With a last voltage of 5000 V, readings of 0, 0, 0 are confirmed as safe. Should the station have to show first that the probe is attached?
2. **A rising voltage is confirmed as safe.** Corrected readings of 10, 30 and 48.75 V clear the cable with a count of 3, though its charge is coming back. Should a clear rise start the count over?
3. **A call can fail with the previous cable's "safe" still on the display.** When the first wait doesn't fit in the limit, or an argument is refused, the `Panel` gets no message at all. Should every call begin by showing "do not unplug"?
4. **Some errors don't say to ground the cable.** An error from the probe's driver reads "the call was stopped: serial port closed". A last voltage that's not a number reads "an argument is outside what the function takes: …". These aren't `Fault`s, but the cable is just as charged. Does "every fault should say to ground the cable" cover them?
5. **The limit isn't a deadline.** With a limit of 100 ms, a probe that takes 3 s to answer kept the call going for 9 s, and one that never answers would hold it forever, with no warning to ground the cable. With a gap of 1 ms, a limit of 29,999 ms took 35 s. Should the library time out the probe?
6. **A probe whose top corrects to below the safe voltage has no margin.** With a range of 60 V and a factor of 0.75, a reading of 60 is refused, but 59.99 clears the cable, so a saturated probe that wavers would too. Stuck at 60, `wait_until_safe` shows "still charged at 45 V" and reads it about 850 times a second, without end. That favors refusing such a setup, which is NOTES.md's first open question.
7. **`wait_until_safe` clears a cable on one dip,** such as 500 V and then 49 V, and never gives up on one that stays charged. Should stations still be allowed to use it?

### What's called proved
I read each sentence against its claims, and tried nine slips in a scratch copy. The prover refused seven, such as an uncorrected reading, a low reading at the top of the range, and a count that doesn't start over. It accepted these two in `wait_until_safe`, and the committed code has neither:
- Hanging after a low reading. So "the first low reading does clear it" is only proved of a call that ends.
- Not showing a reading that corrects to infinity. A test covers that.

The claims about time slept count the sleeps that are asked for, and not time on the clock.

## 2027-01-07, at 637668f: no bug found
A second review, of what the first left out. I called the release build from Rust programs that aren't committed. I didn't check again what's called proved.

- **A factor of 1** gave the same answers and messages as the library from before the factor (cab973c), in 20,000 generated runs of the two waits and `wait_ms`.
- **The station's process** changed no answer with other rounding modes or tiny floats flushed to zero. No wait was shortened or lost by 23,000 signals, a fork, a date that jumps, a pause between calls, or having no file descriptors left. Under a tight memory limit, a call stopped without showing safe.
- **Races:** 9,600 confirmed waits on 64 threads, mixed with dropped calls, all agreed. None of 36,000 waits of 1 ms ended early. Dropping either wait just after its timer fired, or with a low reading ready, showed nothing more. A driver's panic or error didn't affect the next call.
- **README.md:** its example runs as written, and I tried the demo on 15 odd voltages. I updated both older stations by its steps, and they pass their own tests, apart from one each for the longer fault text. There was one snag: the `show_unconfirmed` to paste in says `stet::BoxError`, and the oldest demo imports only `BoxError`, so it didn't compile until I dropped `stet::`.

### For the owner to decide
These add to the seven above, and I saw each one. Unless it says otherwise, it's the confirmed wait with 1 µF, 1 MΩ, safe below 50 V, a range of 1000 V, a last voltage of 500 V, a count of 3, a gap of 500 ms and a limit of 10000 ms.

8. **Mains hum gets past the confirmation.** README.md admits that enough dips in a row clear a cable, but its own gap of 500 ms is a whole number of cycles at both 50 and 60 Hz, so one dip tends to repeat. With a simulated probe that doesn't filter hum, a cable stuck at 55 V with 10 V of 50 Hz hum was cleared in 48 of 48 tries. One at 70 V with 30 V of hum was cleared in 44. With a gap of 507 ms, neither was ever cleared. Nor was one at 51 V with half a volt of random noise, at 500 ms. Should README.md require a probe that filters hum, or suggest another gap?
9. **A meter that updates more slowly than the gap counts one dip several times.** With a gap of 100 ms, a meter that held one dip of 49 V for 400 ms cleared a cable at 500 V. `Probe.read` does ask for a new reading. Should README.md say that the gap has to be longer than the meter takes to update?
10. **One executor's panic can stop every cable's wait.** I stopped a hand-written executor whose waker panics once its queue is gone. That killed the one timer thread in the crate that Stet generates. Another cable's wait, and a new one after it, each needed 3.3 s and hadn't ended after 20 s, with no error. With a waker that doesn't panic, both ended. Nothing was cleared, but nobody is told to ground the cable. I don't count it as a bug, since the panic is the caller's, but NOTES.md's rule 12 and README.md's "on any executor" don't mention it. Should they, and should it be reported to Stet?
11. **A cable above the probe's range leaves a countdown of 0 on the display.** One stuck at 5000 V counts down to 0 and gives `BadReading`, with no "still charged". README.md admits this, and it's settled that the station shows faults. But if a station forgets to, the most dangerous cable looks finished. Should a wait that fails end by showing "do not unplug"?
12. **A slip in the safe voltage isn't caught, as one in the factor is.** With 500 typed for 50, a cable at 450 V is confirmed as safe. Should the safe voltage have a ceiling?
