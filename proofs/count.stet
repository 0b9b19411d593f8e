// Lemmas for the loop in `wait_until_confirmed`. They only guide the prover, and state no rule.

part of discharge

// Whether `lowest` is the lowest voltage in the current count, if that has any.
spec fn is_lowest_in_count(lowest: F64, reads: [CallOf<Probe.read>], setup: Setup) -> Bool {
  opaque

  start = reads.size - count_after(reads, setup)
  start == reads.size
    or (every i in start..reads.size { lowest <= volts_of(reads[i], setup) }
      and any i in start..reads.size { lowest == volts_of(reads[i], setup) })
}

// To find a rise, it's enough to compare a reading with the lowest one in the count.
proof fn lowest_finds_rise(reads: [CallOf<Probe.read>], lowest: F64, setup: Setup) {
  require reads.size > 0, is_lowest_in_count(lowest, reads[..reads.size - 1], setup)

  spec so_far = count_after(reads[..reads.size - 1], setup)
  spec volts = volts_of(reads[reads.size - 1], setup)

  claim if not is_low_answer(reads[reads.size - 1].result, setup) {
    count_after(reads, setup) == 0 and is_lowest_in_count(lowest, reads, setup)
  } else if so_far == 0 or volts > lowest + setup.safe_volts / 10.0 {
    count_after(reads, setup) == 1 and is_lowest_in_count(volts, reads, setup)
  } else {
    count_after(reads, setup) == so_far + 1 and is_lowest_in_count(min(lowest, volts), reads, setup)
  }
}

// The readings in a count are all low, and none is a rise on an earlier one.
proof fn count_is_low_and_level(reads: [CallOf<Probe.read>], setup: Setup) {
  spec start = reads.size - count_after(reads, setup)

  claim every i in start..reads.size { is_low_answer(reads[i].result, setup) }
  claim every later in start..reads.size {
    every earlier in start..later {
      volts_of(reads[later], setup) <= volts_of(reads[earlier], setup) + setup.safe_volts / 10.0
    }
  }

  if reads.size > 0 { count_is_low_and_level(reads[..reads.size - 1], setup) }
}
