// Decides whether a machine has settled, by watching its signals over a sliding window of time.
//
// A value is taken to hold until the next reading. So the window always includes the reading that
// was current when it opened, and a jump is seen even if readings are further apart than the window
// is long.

part proofs/steadiness

// `history` is every observation of the current run. Only the claims have it, so it takes no
// memory.
pub type Detector {
  pub readonly settle_time: Duration,
  pub readonly max_gap: Duration,
  signals: List<Signal>,
  run: Run?,
  pub readonly history: ProofOnly<List<Observation>> = proof_only([]),
}
  claim (@run is none) == (@history.size == 0)
  claim if @run is some(run) {
    run.first == @history[0].time
      and run.last == @history[@history.size - 1].time
      and every i, signal in @signals { signal.follows(@history, i, run.last - @settle_time) }
  }

// A stretch of readings with no break in it.
data Run { first: Moment, last: Moment }

pub spec data Observation { time: Moment, values: List<F64> }

// Watches one signal for each tolerance.
pub fn Detector.new(tolerances: [F64], settle_time: Duration, max_gap: Duration) -> Detector {
  claim identical(result.tolerances(), tolerances) and result.history.size == 0
  claim result.settle_time == settle_time and result.max_gap == max_gap

  signals = tolerances.map(tolerance => Signal { tolerance })
  Detector { settle_time, max_gap, signals, run: none }
}

pub spec fn Detector.tolerances(self) -> [F64] { @signals.map(signal => signal.tolerance) }

// Takes a finite value for each signal, and returns whether they've all stayed within their
// tolerances for the whole of the settle time. On average, this takes constant time.
pub fn Detector.observe(edit self, time: Moment, values: [F64]) -> Bool {
  require values.size == @signals.size
  proved require every value in values { value.is_finite() }

  claim identical(@history, run_after(old @history, Observation { time, values }, @max_gap))
  claim result == has_settled(@history, @tolerances(), @settle_time)
  claim identical(@tolerances(), (old self).tolerances())

  spec earlier = @signals
  spec history = run_after(@history, Observation { time, values }, @max_gap)
  window_start = time - @settle_time
  var first = time
  if @run is some(run) and 0s <= time - run.last <= @max_gap {
    first = run.first
    for i, edit signal in @signals {
      invariant every j, each in @signals {
        identical(each.tolerance, earlier[j].tolerance)
          and if j < i {
            each.follows(history, j, window_start)
          } else {
            identical(each, earlier[j])
          }
      }

      signal.advance(time, values[i], window_start)
    }
  } else {
    // Anything could have happened during a gap, or when the clock was set back.
    for i, edit signal in @signals {
      signal = Signal { tolerance: signal.tolerance, latest: values[i] }
    }
  }

  @run = Run { first, last: time }
  @history = proof_only(history)
  prove every i, signal in @signals {
    signal.is_calm() == stays_within(history, i, signal.tolerance, window_start)
  } by {
    calm_means_within(signal, history, i, window_start)
  }

  time - first >= @settle_time and @signals.all(signal => signal.is_calm())
}

// Starts the wait again, from the next reading.
pub fn Detector.restart(edit self) {
  claim @history.size == 0

  @run = none
  @history = proof_only([])
}

// A observation continues the run, unless it comes too late or the clock was set back.
pub spec fn run_after(
  run: [Observation],
  observation: Observation,
  max_gap: Duration,
) -> [Observation] {
  if run.size > 0 and 0s <= observation.time - run[run.size - 1].time <= max_gap {
    run + [observation]
  } else {
    [observation]
  }
}

// Whether the run has lasted for the settle time, and during the last settle time each signal's
// highest and lowest values were within its tolerance of each other.
pub spec fn has_settled(run: [Observation], tolerances: [F64], settle_time: Duration) -> Bool {
  now = run.last() else return false
  now.time - run[0].time >= settle_time
    and every i, tolerance in tolerances { stays_within(run, i, tolerance, now.time - settle_time) }
}

spec fn stays_within(run: [Observation], signal: Int, tolerance: F64, start: Moment) -> Bool {
  any high in 0..run.size {
    any low in 0..run.size {
      are_extremes(run, signal, start, low, high)
        and is_within(value_in(run[high], signal), value_in(run[low], signal), tolerance)
    }
  }
}

spec fn is_within(high: F64, low: F64, tolerance: F64) -> Bool {
  high - low <= tolerance + 1e-15 * max(high.abs(), low.abs())
}

// Whether the observations at `low` and `high` have the signal's lowest and highest values since
// `start`.
spec fn are_extremes(run: [Observation], signal: Int, start: Moment, low: Int, high: Int) -> Bool {
  0 <= low < run.size
    and 0 <= high < run.size
    and is_held_after(run, low, start)
    and is_held_after(run, high, start)
    and every at, each in run {
      if is_held_after(run, at, start) {
        value_in(run[low], signal) <= value_in(each, signal) <= value_in(run[high], signal)
      }
    }
}

spec fn is_held_after(run: [Observation], at: Int, start: Moment) -> Bool {
  if run.get(at + 1) is some(next) { next.time > start } else { true }
}

spec fn value_in(observation: Observation, signal: Int) -> F64 {
  observation.values.get(signal) else F64.nan()
}

// The lowest value is tracked as the peak of the negated values.
type Signal {
  tolerance: F64,
  latest: F64 = 0.0,
  peak: Peak = Peak {},
  negated_peak: Peak = Peak {},
}

fn Signal.advance(edit self, time: Moment, value: F64, window_start: Moment) {
  proved require @latest.is_finite()
  proved require @peak.can_slide(time, window_start) and @negated_peak.can_slide(time, window_start)

  @peak.slide(Held { value: @latest, until: time }, window_start)
  @negated_peak.slide(Held { value: -@latest, until: time }, window_start)
  @latest = value
}

fn Signal.is_calm(self) -> Bool {
  highest = @peak.max_with(@latest)
  lowest = -@negated_peak.max_with(-@latest)

  // Decimals are rounded to floats, which makes 40.2 - 40.1 a little more than 0.1.
  rounding = 1e-15 * max(highest.abs(), lowest.abs())
  highest - lowest <= @tolerance + rounding
}

data Held { value: F64, until: Moment }

// The highest value in the window. It keeps only the values that nothing later has matched, so
// they're in falling order, and the oldest is the highest. Only the claims have `held`, which is
// every value that it was given, and `start`, which is when the window opened.
type Peak {
  candidates: Deque<Held> = Deque(),
  held: ProofOnly<List<Held>> = proof_only([]),
  start: ProofOnly<Moment> = proof_only(Moment.epoch()),
}
  claim every each in @held { each.value.is_finite() }
  claim is_drawn_from(@candidates.items(), @held)
  claim every each in @held {
    if each.until > @start { is_matched(each, @candidates.items()) }
  }
  claim if @candidates.first() is some(first) { first.until > @start }

fn Peak.slide(edit self, newest: Held, window_start: Moment) {
  proved require newest.value.is_finite() and @can_slide(newest.until, window_start)

  claim identical(@held, old @held + [newest]) and @start == window_start

  while @candidates.last() is some(last) and last.value <= newest.value {
    invariant every each in @held {
      if each.until > @start {
        each.value <= newest.value or is_matched(each, @candidates.items())
      }
    }

    @candidates.pop_back()
  }

  @candidates.push_back(newest)
  @held = proof_only(@held + [newest])
  @start = proof_only(window_start)
  while @candidates.first() is some(first) and first.until <= window_start {
    @candidates.pop_front()
  }
}

fn Peak.max_with(self, value: F64) -> F64 {
  claim if value.is_finite() {
    result >= value and every each in @held {
      if each.until > @start { result >= each.value }
    }
  }

  claim if value.is_finite() {
    result == value or any each in @held { each.until > @start and result == each.value }
  }

  if @candidates.first() is some(first) { max(first.value, value) } else { value }
}
