// Decides whether a machine has settled, by watching its signals over a sliding window of time.
//
// A value is taken to hold until the next reading. So the window always includes the reading that
// was current when it opened, and a jump is seen even if readings are further apart than the window
// is long.

pub type Detector { settle_time: Duration, max_gap: Duration, signals: List<Signal>, run: Run? }

// A stretch of readings with no break in it.
data Run { first: Moment, last: Moment }

// Watches one signal for each tolerance.
pub fn Detector.new(tolerances: [F64], settle_time: Duration, max_gap: Duration) -> Detector {
  signals = tolerances.map(tolerance => Signal { tolerance })
  Detector { settle_time, max_gap, signals, run: none }
}

// Takes a finite value for each signal, and returns whether they've all stayed within their
// tolerances for the whole of the settle time. On average, this takes constant time.
pub fn Detector.observe(edit self, time: Moment, values: [F64]) -> Bool {
  require values.size == @signals.size

  window_start = time - @settle_time
  var first = time
  if @run is some(run) and 0s <= time - run.last <= @max_gap {
    first = run.first
    for i, edit signal in @signals { signal.advance(time, values[i], window_start) }
  } else {
    // Anything could have happened during a gap, or when the clock was set back.
    for i, edit signal in @signals {
      signal = Signal { tolerance: signal.tolerance, latest: values[i] }
    }
  }

  @run = Run { first, last: time }
  time - first >= @settle_time and @signals.all(signal => signal.is_calm())
}

// Starts the wait again, from the next reading.
pub fn Detector.restart(edit self) { @run = none }

// The lowest value is tracked as the peak of the negated values.
type Signal {
  tolerance: F64,
  latest: F64 = 0.0,
  peak: Peak = Peak {},
  negated_peak: Peak = Peak {},
}

fn Signal.advance(edit self, time: Moment, value: F64, window_start: Moment) {
  @peak.slide(Held { value: @latest, until: time }, window_start)
  @negated_peak.slide(Held { value: -@latest, until: time }, window_start)
  @latest = value
}

fn Signal.is_calm(self) -> Bool {
  highest = @peak.max_with(@latest)
  lowest = -@negated_peak.max_with(-@latest)
  highest - lowest <= @tolerance
}

data Held { value: F64, until: Moment }

// The highest value in the window. It keeps only the values that nothing later has matched, so
// they're in falling order, and the oldest is the highest.
type Peak { candidates: Deque<Held> = Deque() }

fn Peak.slide(edit self, newest: Held, window_start: Moment) {
  while @candidates.last() is some(last) and last.value <= newest.value { @candidates.pop_back() }
  @candidates.push_back(newest)
  while @candidates.first() is some(first) and first.until <= window_start {
    @candidates.pop_front()
  }
}

fn Peak.max_with(self, value: F64) -> F64 {
  if @candidates.first() is some(first) { max(first.value, value) } else { value }
}
