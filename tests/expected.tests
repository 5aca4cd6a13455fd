import random
import responsecurve { Axis, Settings, WrongConditionCount }
import ./helpers { estimate_at, learn, settings_for, sweep }

test "the expected output follows the slope within a bin" {
  curve = learn(settings_for(["flow"]), sweep(41.0, 49.0, 9, flow => 2.0 * flow))
  flow = each(41.0, 42.5, 49.0)
  estimate = estimate_at(curve, [flow])
  expect estimate.output.is_near(2.0 * flow, 1e-9) and estimate.readings == 9
}

test "the curve isn't extended, or bridged between bins" {
  points =
    sweep(41.0, 43.0, 4, _ => 1.0) + sweep(51.0, 53.0, 3, _ => 1.0) + sweep(71.0, 79.0, 9, _ => 1.0)
  curve = learn(settings_for(["flow"]), points)
  expect curve.expected([each(40.999, 43.001, 79.5)]) is :not_observed
  expect curve.expected([each(5.0, 52.0, 65.0, 100.0)]) is :too_few_readings
  expect curve.expected([each(-0.1, 100.1, F64.nan())]) is :out_of_range
  expect curve.expected([]) fails WrongConditionCount { expected: 1, given: 0 }
}

type Level = Int where 0 <= it <= 29

test "an output is known just where enough readings lie on both sides" (
  levels: List<Level>,
  at: Level,
) {
  curve = learn(settings_for(["flow"]), levels.map(level => [F64(level), 1.0]))
  neighbors = levels.filter(level => level / 10 == at / 10)
  is_surrounded = neighbors.any(level => level <= at) and neighbors.any(level => level >= at)
  expect (curve.expected([F64(at)]) is :known(_)) == (neighbors.size >= 4 and is_surrounded)
}

test "two standard errors hold the true output about 19 times in 20" {
  var rng = random.new(7), hits = 0
  for _ in 0..1000 {
    curve = learn(settings_for(["flow"]), sweep(40.0, 49.0, 60, flow => 2.0 * flow + rng.normal()))
    estimate = estimate_at(curve, [42.0])
    if (estimate.output - 84.0).abs() <= 2.0 * estimate.standard_error { hits += 1 }
  }

  expect 930 <= hits <= 975
}

test "numbers of any size give finite estimates" (seed: u64) {
  var rng = random.new(seed)
  axes = ["a", "b"].map(name => Axis.new(name, [-1e100, 1e100], tolerance: 0.0))
  scales = List.filled_by(
    3,
    _ => rng.choice([0.0, 1e-320, 1e-160, 1e-153, 1.0, 1e100]) else panic("empty"),
  )
  points = List.filled_by(6, _ => scales.map(scale => scale * F64(rng.between(-2, 2)) / 2.0))
  curve = learn(Settings { ..settings_for([]), axes }, points)
  for point in points {
    estimate = estimate_at(curve, point[..2])
    expect estimate.output.is_finite() and estimate.standard_error.is_finite()
  }
}

// The head rises with the flow, so the readings lie along a diagonal of the bin.
test "conditions that moved together say nothing of other combinations" {
  var rng = random.new(3)
  noise = each(0.0, 0.2)
  points: List<List<F64>> = List.filled_by(200, _ => {
    flow = 41.0 + 8.0 * rng.float()
    [flow, 0.5 * flow + 1.0 + noise * rng.normal(), 3.0 * flow]
  })

  curve = learn(settings_for(["flow", "head"]), points)
  expect points.all(point => curve.expected(point[..2]) is :known(_))
  expect curve.expected([42.0, 25.0]) is :not_observed
  expect curve.expected([48.0, 22.0]) is :not_observed
}

test "conditions that varied separately are known in every combination" {
  var points = List<List<F64>>()
  for flow in [41.0, 45.0, 49.0] {
    for head in [21.0, 25.0, 29.0] { points.push([flow, head, flow - head]) }
  }

  curve = learn(settings_for(["flow", "head"]), points)
  flow = each(41.0, 43.0, 49.0)
  head = each(21.0, 28.0, 29.0)
  expect estimate_at(curve, [flow, head]).output.is_near(flow - head, 1e-9)
}

test "one distant reading of a single condition is still observed" {
  curve = learn(settings_for(["flow"]), sweep(41.0, 41.1, 500, flow => flow) + [[49.0, 49.0]])
  expect estimate_at(curve, [49.0]).output.is_near(49.0, 1e-9)
}

test "the standard error is still honest when each error is much like the one before" {
  var rng = random.new(7), hits = 0
  for _ in 0..300 {
    var error = rng.normal()
    points: List<List<F64>> = List.filled_by(1000, _ => {
      error = 0.9 * error + (1.0 - 0.81).sqrt() * rng.normal()
      [42.0, 84.0 + error]
    })

    estimate = estimate_at(learn(settings_for(["flow"]), points), [42.0])
    if (estimate.output - 84.0).abs() <= 2.0 * estimate.standard_error { hits += 1 }
  }

  expect 273 <= hits <= 294
}

test "logging each value 50 times gives no more certainty" {
  var rng = random.new(7)
  points = sweep(40.0, 49.0, 100, _ => rng.normal())
  repeated = points.flat_map(point => List.filled(50, point))
  once = estimate_at(learn(settings_for(["flow"]), points), [42.0])
  often = estimate_at(learn(settings_for(["flow"]), repeated), [42.0])
  expect once.standard_error <= often.standard_error <= 1.5 * once.standard_error
}

// Two stray readings lie further out than either query, so only the trend can refuse one.
test "a combination is refused from four standard deviations off the trend" {
  var points = List<List<F64>>()
  for along in [-4.0, 4.0] {
    for across in [-0.01, 0.01] { points += List.filled(100, off_diagonal(along, across)) }
  }

  points += [off_diagonal(0.0, -0.1), off_diagonal(0.0, 0.1)]
  curve = learn(settings_for(["flow", "head"]), points)
  deviation = each(-1.0, 1.0) * ((400.0 * 0.01 * 0.01 + 2.0 * 0.1 * 0.1) / 402.0).sqrt()
  expect curve.expected(off_diagonal(0.0, 3.99 * deviation)[..2]) is :known(_)
  expect curve.expected(off_diagonal(0.0, 4.01 * deviation)[..2]) is :not_observed
}

fn off_diagonal(along: F64, across: F64) -> List<F64> {
  [45.0 + along + across, 45.0 + along - across, 1.0]
}
