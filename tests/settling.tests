import random
import responsecurve { Axis, Learner, Outcome, Output, Settings }
import ./helpers { learn }

// The three tolerances differ, so that one can't stand in for another.
fn settling_in(settle_time: Duration, output_tolerance: F64? = 5.0) -> Settings {
  Settings {
    axes: [Axis.even("flow", 0.0, 20.0, 2, tolerance: 1.0), Axis.even("head", 0.0, 20.0, 2, 3.0)],
    output: Output { better: :lower, low: 0.0, high: 50.0, tolerance: output_tolerance },
    settle_time,
    max_gap: 3s,
    min_readings: 4,
  }
}

// The values are the flow, the head and the draw.
data Reading { time: Moment, values: List<F64> }

fn feed(edit learner: Learner, reading: Reading) -> Outcome {
  learner.add(reading.time, reading.values[..2], reading.values[2])
}

// Returns what becomes of a reading that follows one of (10, 10, 10).
fn second_outcome(elapsed: Duration, values: [F64]) -> Outcome {
  var learner = Learner.new(settling_in(settle_time: 2s))
  expect learner.add(Moment.epoch(), [10.0, 10.0], 10.0) == :unsteady
  learner.add(Moment.epoch() + elapsed, values[..2], values[2])
}

test "each condition and the output is held to its own tolerance" {
  (signal, tolerance) = each((0, 1.0), (1, 3.0), (2, 5.0))
  sign = each(-1.0, 1.0)
  var values = [10.0, 10.0, 10.0]
  values[signal] += sign * tolerance
  expect second_outcome(2s, values) == :binned
  values[signal] += sign * 1e-9
  expect second_outcome(2s, values) == :unsteady
}

test "the settle time and the longest gap are kept to the microsecond" {
  expect second_outcome(each(2s, 3s), [10.0, 10.0, 10.0]) == :binned
  expect second_outcome(each(-2s, 2s - 1us, 3s + 1us), [10.0, 10.0, 10.0]) == :unsteady
}

fn is_faulty(reading: Reading) -> Bool {
  reading.values.any(x => not x.is_finite()) or not (0.0 <= reading.values[2] <= 50.0)
}

// Whether this is the first reading to reach the time of one before it that was stepped back from.
fn catches_up(stream: [Reading], at: Int) -> Bool {
  var latest_since: Moment? = none
  for earlier in reverse stream[..at] {
    if earlier.time > stream[at].time { return false }
    if latest_since is some(latest) and earlier.time > latest { return true }
    latest_since = latest_since else earlier.time
  }

  false
}

// Works out what becomes of the last reading, by walking back until the settle time is covered.
fn model_outcome(stream: [Reading], settle_time: Duration, tolerances: [F64]) -> Outcome {
  now = stream[stream.size - 1]
  if is_faulty(now) or now.values[..2].any(x => x < 0.0 or x > 20.0) { return :out_of_range }
  for start, reading in reverse stream {
    if is_faulty(reading) { break }
    for later in stream[start..] {
      for i, tolerance in tolerances {
        if (later.values[i] - reading.values[i]).abs() > tolerance { return :unsteady }
      }
    }

    if now.time - reading.time >= settle_time { return :binned }
    if start == 0 or not (0s <= reading.time - stream[start - 1].time <= 3s) { break }
    if catches_up(stream, start) { break }
  }

  :unsteady
}

// A walk that strays off the grid, with a few gaps, faulty readings and steps back in time.
fn random_stream(seed: u64) -> List<Reading> {
  var rng = random.new(seed), time = Moment.epoch(), levels = [18.0, 10.0, 20.0]
  List.filled_by(300, _ => {
    time += if rng.chance(0.05) { rng.between(-2, 6) * 1s } else { rng.below(4) * 500ms }
    for i, edit level in levels {
      if rng.chance(0.15) {
        level = (level + F64((i + 1) * rng.between(-2, 2))).clamp(0.0, 21.0)
      }
    }

    var values: List<F64> = copy levels[..]
    if rng.chance(0.03) {
      values[rng.below(3)] = [F64.nan(), F64.infinity(), 60.0][rng.below(3)]
    }

    Reading { time, values }
  })
}

test "only the readings that a model calls settled shape the curve" (
  seed: u64,
  settle_steps: u8,
  watches_output: Bool,
  is_resumed: Bool,
) {
  settle_time = Int(settle_steps % 10) * 500ms
  settings = settling_in(settle_time, if watches_output { 5.0 } else { none })
  tolerances: List<F64> = if watches_output { [1.0, 3.0, 5.0] } else { [1.0, 3.0] }
  var learner = Learner.new(settings), settled = List<List<F64>>()
  if is_resumed { learner = Learner.resume(learner.freeze()) }

  stream = random_stream(seed)
  for at, reading in stream {
    outcome = model_outcome(stream[..at + 1], settle_time, tolerances)
    expect feed(edit learner, reading) == outcome
    if outcome == :binned { settled.push(reading.values) }
  }

  // The bins are just those of a learner that never saw the other readings.
  filtered = learn(settling_in(settle_time: 0s), settled)
  expect learner.curve.to_json().cut_text(`"bins"`).1 == filtered.to_json().cut_text(`"bins"`).1
  expect filtered.to_json().contains(`"bins"`) and learner.curve.tally.total() == stream.size
}

test "the random streams have plenty of each outcome" {
  var learner = Learner.new(settling_in(settle_time: 2s))
  for seed in 0..10 {
    for reading in random_stream(u64(seed)) { _ = feed(edit learner, reading) }
  }

  tally = learner.curve.tally
  expect [tally.binned, tally.unsteady, tally.out_of_range].all(count => count > 300)
}

// Returns what becomes of a reading whose flow and draw have moved from one value to another.
fn outcome_of_move(from: F64, to: F64, tolerance: F64) -> Outcome {
  var learner = Learner.new(Settings {
    ..settling_in(settle_time: 1s),
    axes: [Axis.new("flow", [-1e100, 1e100], tolerance)],
    output: Output { better: :lower, tolerance },
  })

  _ = learner.add(Moment.epoch(), [from], from)
  learner.add(Moment.from_seconds(1), [to], to)
}

test "a meter whose last digit flickers is steady, if that's its tolerance" {
  expect outcome_of_move(40.2, each(40.1, 40.3), tolerance: 0.1) == :binned
}

type Digits = Int where -1_000_000_000_000 <= it <= 1_000_000_000_000

test "a tolerance means what it does in decimals, at any level and in any unit" (
  level: Digits,
  tolerance: u16,
  places: u8,
) {
  exponent = 10 - Int(places % 40)
  distance = Int(tolerance) + each(0, 1)
  outcome = outcome_of_move(
    F64.from_decimal(level, exponent),
    F64.from_decimal(level + each(-1, 1) * distance, exponent),
    F64.from_decimal(Int(tolerance), exponent),
  )

  expect outcome == if distance <= Int(tolerance) { :binned } else { :unsteady }
}
