// Why the peaks of a sliding window give the same answer as keeping every observation would.

part of steadiness

// Whether a signal's peaks have been given exactly its values in the run, each held until the next.
spec fn Signal.follows(self, run: [Observation], signal: Int, start: Moment) -> Bool {
  run.size >= 1
    and identical(@latest, value_in(run[run.size - 1], signal))
    and @latest.is_finite()
    and @peak.held.size == run.size - 1
    and @negated_peak.held.size == run.size - 1
    and (run.size == 1 or (@peak.start == start and @negated_peak.start == start))
    and every at in 0..run.size - 1 {
      run[at + 1].time <= run[run.size - 1].time
        and identical(@peak.held[at], Held {
          value: value_in(run[at], signal),
          until: run[at + 1].time,
        })
        and identical(@negated_peak.held[at], Held {
          value: -value_in(run[at], signal),
          until: run[at + 1].time,
        })
    }
}

// Whether the candidates are values that were held, in falling order.
spec fn is_drawn_from(candidates: [Held], held: [Held]) -> Bool {
  every i, candidate in candidates {
    (any each in held { identical(each, candidate) })
      and every j in i + 1..candidates.size { candidate.value > candidates[j].value }
  }
}

// Whether some candidate is as high, and stays in the window as long.
spec fn is_matched(held: Held, candidates: [Held]) -> Bool {
  any candidate in candidates {
    candidate.value >= held.value and candidate.until >= held.until
  }
}

// A window only moves forward.
spec fn Peak.can_slide(self, time: Moment, window_start: Moment) -> Bool {
  every each in @held { each.until <= time and @start <= window_start }
}

proof fn calm_means_within(signal: Signal, run: [Observation], index: Int, start: Moment) {
  require signal.follows(run, index, start)

  claim signal.is_calm() == stays_within(run, index, signal.tolerance, start)

  spec highest = signal.peak.max_with(signal.latest)
  spec lowest = -signal.negated_peak.max_with(-signal.latest)
  spec high = signal.peak.held.find_where(each => each.until > start and each.value == highest)
    else run.size - 1
  spec low = signal.negated_peak.held.find_where(
    each => each.until > start and each.value == -lowest
  ) else run.size - 1
  prove value_in(run[low], index) == lowest and is_held_after(run, low, start)

  prove are_extremes(run, index, start, low, high)
  same_spread(
    value_in(run[high], index),
    value_in(run[low], index),
    highest,
    lowest,
    signal.tolerance,
  )
}

// Equal floats needn't be identical, since 0 equals -0, so this takes a proof.
proof fn same_spread(a: F64, b: F64, high: F64, low: F64, tolerance: F64) {
  claim if a == high and b == low {
    is_within(a, b, tolerance) == is_within(high, low, tolerance)
  }
}
