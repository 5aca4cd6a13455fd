import random

// Feeds one signal with a tolerance of 1, and returns the seconds at which it was steady.
fn steady_seconds(settle_time: Duration, readings: [(Int, F64)]) -> List<Int> {
  var detector = Detector.new([1.0], settle_time, max_gap: 10s), steady = List<Int>()
  for (second, value) in readings {
    if detector.observe(Moment.from_seconds(second), [value]) { steady.push(second) }
  }

  steady
}

test "the detector waits at the start, and again after a step" {
  readings = List.filled_by(10, second => (second, if second < 5 { 10.0 } else { 20.0 }))
  expect steady_seconds(3s, readings) == [3, 4, 8, 9]
}

test "a slow drift is steady, and a ramp of small steps isn't" {
  expect steady_seconds(4s, List.filled_by(8, i => (i, F64(i) * 0.25))) == [4, 5, 6, 7]
  expect steady_seconds(4s, List.filled_by(8, i => (i, F64(i) * 0.5))).is_empty()
}

test "a jump is seen when readings are further apart than the settle time" {
  expect steady_seconds(1s, [(0, 5.0), (10, 5.0), (20, 9.0), (30, 9.0)]) == [10, 30]
}

test "a gap starts the wait again" {
  expect steady_seconds(2s, [(0, 5.0), (2, 5.0), (13, 5.0), (14, 5.0), (15, 5.0)]) == [2, 15]
}

test "one timestamp far in the future doesn't block what follows" {
  expect steady_seconds(2s, [(0, 5.0), (9_000_000_000, 5.0), (2, 5.0), (4, 5.0)]) == [4]
}

test "with no settle time, everything is steady" {
  expect steady_seconds(0s, [(5, 1.0), (5, 50.0), (0, -9.0), (99, 7.0)]) == [5, 5, 0, 99]
}

type Small = Int where 0 <= it <= 3
type Elapsed = Int where -1 <= it <= 4
data Step { elapsed: Elapsed, a: Small, b: Small, restarts: Small }
data Sample { second: Int, a: Int, b: Int, follows_restart: Bool }

// Walks back from the latest sample until it has covered the settle time.
fn model_is_steady(history: [Sample], settle_seconds: Int) -> Bool {
  now = history[history.size - 1].second
  for start, sample in reverse history {
    if now - sample.second >= settle_seconds {
      window = history[start..]
      return window.all(x => window.all(y => x.a - y.a <= 1 and x.b - y.b <= 2))
    }

    if start == 0 or sample.follows_restart { return false }
    if sample.second - history[start - 1].second is not 0..=3 { return false }
  }

  false
}

test "the detector agrees with a model that keeps every reading" (
  settle_seconds: Small,
  steps: List<Step>,
) {
  var detector = Detector.new([1.0, 2.0], settle_seconds * 1s, max_gap: 3s)
  var history = List<Sample>(), second = 0
  for step in steps {
    second += step.elapsed
    follows_restart = step.restarts == 3
    if follows_restart { detector.restart() }
    history.push(Sample { second, a: step.a, b: step.b, follows_restart })
    is_steady = detector.observe(Moment.from_seconds(second), [F64(step.a), F64(step.b)])
    expect is_steady == model_is_steady(history, settle_seconds)
  }
}

test "the detector agrees with a slow model on a long random walk" {
  var detector = Detector.new([1.0, 2.0], 9s, max_gap: 3s), rng = random.new(1)
  var history = List<Sample>(), second = 0, a = 0, b = 0, steady = 0
  for _ in 0..5000 {
    second += rng.below(3)
    if rng.chance(0.2) { a += rng.between(-1, 1) }
    if rng.chance(0.5) { b += rng.between(-1, 1) }
    history.push(Sample { second, a, b, follows_restart: false })
    is_steady = detector.observe(Moment.from_seconds(second), [F64(a), F64(b)])
    expect is_steady == model_is_steady(history, 9)
    if is_steady { steady += 1 }
  }

  expect 1000 < steady < 4500
}

test "the detector only remembers the readings of one settle time" {
  var detector = Detector.new([1.0], 5s, max_gap: 3s)
  for i in 0..1000 { _ = detector.observe(Moment.from_seconds(i), [F64(-i)]) }
  expect detector.signals[0].peak.candidates.size == 5
}
