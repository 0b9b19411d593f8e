// Invariants and lemmas for the two waits' loops. They only guide the prover, and state no rule.

part of discharge

// Whether each reading has had its countdown and its message, and the next wait is worked out.
spec fn is_in_step() -> Bool {
  count_down.calls.size == Probe.read.calls.size
    and readings_shown() == Probe.read.calls.size
    and wait_ms.calls.size == Probe.read.calls.size + 1
}

// Whether `streak` holds the size and the lowest voltage of the count that these readings leave.
spec fn is_streak_of(streak: Streak, reads: [CallOf<Probe.read>], setup: Setup) -> Bool {
  match streak {
    :empty => count_after(reads, setup) == 0
    :lows(size, lowest) =>
      0 < size == count_after(reads, setup) and is_lowest_in_count(lowest, reads, setup)
  }
}

// Whether `lowest` is the lowest voltage in the current count, if that has any.
spec fn is_lowest_in_count(lowest: F64, reads: [CallOf<Probe.read>], setup: Setup) -> Bool {
  opaque

  start = reads.size - count_after(reads, setup)
  start == reads.size
    or (every i in start..reads.size { lowest <= volts_of(reads[i], setup) }
      and any i in start..reads.size { lowest == volts_of(reads[i], setup) })
}

// To find a rise, it's enough to compare a reading with the lowest one in the count.
proof fn lowest_finds_rise(reads: [CallOf<Probe.read>], streak: Streak, setup: Setup) {
  require reads.size > 0, is_streak_of(streak, reads[..reads.size - 1], setup)

  spec volts = volts_of(reads[reads.size - 1], setup)

  claim if not is_low_answer(reads[reads.size - 1].result, setup) {
    count_after(reads, setup) == 0
  } else if streak is :lows(size, lowest) and not (volts > lowest + setup.safe_volts / 10.0) {
    count_after(reads, setup) == size + 1 and is_lowest_in_count(min(lowest, volts), reads, setup)
  } else {
    count_after(reads, setup) == 1 and is_lowest_in_count(volts, reads, setup)
  }
}

// The readings in a count are all low, and none is a rise on an earlier one.
proof fn count_is_low_and_level(reads: [CallOf<Probe.read>], setup: Setup) {
  spec start = reads.size - count_after(reads, setup)

  claim every i in start..reads.size { is_low_answer(reads[i].result, setup) }
  claim every later in start..reads.size {
    every earlier in start..later {
      volts_of(reads[later], setup) <= volts_of(reads[earlier], setup) + setup.safe_volts / 10.0
    }
  }

  if reads.size > 0 { count_is_low_and_level(reads[..reads.size - 1], setup) }
}
