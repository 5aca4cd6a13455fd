import random
import responsecurve { Axis, Curve, Estimate, Learner, Region, Row, Settings, join }
import ./helpers { cycle, estimate_at, flow_settings, learn, pump_settings }

// Shows each row on a line, with its output rounded.
fn described(curve: Curve) -> List<Text> {
  curve.rows().map(row => {
    output = match row.expected {
      :known(estimate) => estimate.output.to_fixed(6)
      :too_few_readings => "too few"
      :not_observed => "not observed"
      :out_of_range => "out of range"
    }

    "{row.region}: {row.readings} readings, {output} at {row.center}"
  })
}

fn only_estimate(curve: Curve) -> Estimate {
  [Row { expected: :known(estimate), .. }] = curve.rows() else panic("there should be one output")
  estimate
}

test "each bin with a reading has a row, with its output at its center" {
  points =
    cycle([[52.0, 11.0], [56.0, 13.0]], 30) + cycle([[41.0, 8.2], [49.0, 9.8]], 40) + [[75.0, 15.0]]
  expect described(learn(flow_settings(), points)) == [
    "flow 40 to 50: 40 readings, 9.000000 at [45]",
    "flow 50 to 60: 30 readings, 12.500000 at [55]",
  ]
}

test "a thin bin has a row, which gets its output as the learner goes on" {
  var learner = Learner.new(flow_settings())
  for _ in 0..29 { _ = learner.add(Moment.epoch(), [45.0], 9.0) }
  expect described(learner.curve) == ["flow 40 to 50: 29 readings, too few at [45]"]
  _ = learner.add(Moment.epoch(), [45.0], 9.0)
  expect described(learner.curve) == ["flow 40 to 50: 30 readings, 9.000000 at [45]"]
}

test "a curve with no binned readings has no rows" {
  expect learn(flow_settings(), cycle([[75.0, 15.0]], each(0, 1))).rows().is_empty()
}

test "a row has its output's standard error, and the scatter of single readings" {
  estimate = only_estimate(learn(flow_settings(), cycle([[45.0, 10.5], [45.0, 9.5]], 32)))
  expect estimate.output.is_near(10.0, 1e-9)
  expect estimate.standard_error.is_near(0.0898, 0.00005)
  expect estimate.scatter.is_near(0.508, 0.0005)
}

test "a center is halfway between its own bin's edges" {
  settings = pump_settings([Axis.new("flow", [0.0, 1.0, 5.0], 1.0)])
  curve = learn(settings, cycle([[1.0, 2.0], [5.0, 10.0]], 30))
  expect described(curve) == ["flow 1 to 5: 30 readings, 6.000000 at [3]"]
}

test "readings on the last bin's two edges are both in it, and in no other" {
  settings = pump_settings([Axis.new("flow", [40.0, 50.0, 60.0], 1.0)])
  curve = learn(settings, cycle([[50.0, 10.0]], 30) + cycle([[60.0, 12.0]], 30))
  expect described(curve) == ["flow 50 to 60: 60 readings, 11.000000 at [55]"]
  expect estimate_at(curve, [60.0]).output.is_near(12.0, 1e-9)
  expect curve.expected([49.999]) is :too_few_readings
  expect curve.expected([60.001]) is :out_of_range
  expect curve.needs().map(need => ("{need.region}", need.missing)) == [("flow 40 to 50", 30)]
}

// Returns ten readings at each combination, whose output is the flow plus twice the head.
fn combinations(flows: [F64], heads: [F64]) -> List<List<F64>> {
  flows.flat_map(flow => heads.flat_map(head => cycle([[flow, head, flow + 2.0 * head]], 10)))
}

fn flow_and_head() -> List<Axis> {
  [Axis.new("flow", [40.0, 50.0, 60.0], 1.0), Axis.new("head", [0.0, 10.0, 20.0], 1.0)]
}

test "with two conditions, the last one changes fastest" {
  points = combinations([51.0, 59.0], [1.0, 9.0]) + combinations([41.0, 49.0], [11.0, 19.0])
  expect described(learn(pump_settings(flow_and_head()), points)) == [
    "flow 40 to 50, head 10 to 20: 40 readings, 75.000000 at [45, 15]",
    "flow 50 to 60, head 0 to 10: 40 readings, 65.000000 at [55, 5]",
  ]
}

test "a joined curve is listed, and neither saving nor listing changes it" {
  low = learn(flow_settings(), cycle([[41.0, 8.2]], 20))
  high = learn(flow_settings(), cycle([[47.0, 9.4]], 20))
  expect described(each(low, high)) == ["flow 40 to 50: 20 readings, too few at [45]"]

  joined = join([low, high])
  saved = joined.to_json()
  expect described(joined) == ["flow 40 to 50: 40 readings, 9.000000 at [45]"]
  expect Curve.from_json(saved).rows() == joined.rows()
  expect joined.to_json() == saved
}

test "a vast grid is listed as quickly as its data allows" {
  settings = pump_settings(List.filled(6, Axis.even("x", 0.0, 100.0, bins: 100, tolerance: 1.0)))
  curve = learn(settings, cycle([List.filled(6, 0.5) + [7.0]], 30))
  expect curve.rows().map(row => (row.readings, row.center)) == [(30, List.filled(6, 0.5))]
  expect only_estimate(curve).output == 7.0
}

test "the curve isn't extended to reach a center" {
  flow = each(41.0, 45.001)
  curve = learn(flow_settings(), cycle([[flow, 8.0], [flow + 3.999, 9.0]], 30))
  expect described(curve) == ["flow 40 to 50: 30 readings, not observed at [45]"]
}

test "a row has no output if its center's conditions were only seen apart" {
  points = cycle([[41.0, 1.0, 43.0], [48.0, 1.0, 50.0], [41.0, 8.0, 57.0]], 30)
  expect described(learn(pump_settings(flow_and_head()), points))
    == ["flow 40 to 50, head 0 to 10: 30 readings, not observed at [45, 5]"]
}

test "a row has no output if only a set point's noise reaches its center" {
  points = cycle([[44.9, 9.0], [45.5, 9.0]], 30)
  expect only_estimate(learn(flow_settings(), points)).output == 9.0
  expect described(learn(flow_settings(noise: 0.25), points))
    == ["flow 40 to 50: 30 readings, not observed at [45]"]
}

test "a set point on a center has an output, though the edges' average rounds away from it" {
  settings = pump_settings([Axis.even("load", 0.0, 1.0, bins: 10, tolerance: 0.0)])
  expect described(learn(settings, cycle([[0.15, 2.0]], 30)))
    == ["load 0.1 to 0.2: 30 readings, 2.000000 at [0.15]"]
}

// The axes have uneven bins, and may be noisy. Each condition stays at a center, stays beside one,
// or wanders over its axis and a little beyond.
fn random_readings(seed: u64) -> (Settings, List<List<F64>>) {
  var rng = random.new(seed)
  axes = List.filled_by(1 + rng.below(3), _ => {
    Axis.new("x", [-4.0, 0.0, 1.0, 9.0], 1.0, noise: [0.0, 0.1, 1.0][rng.below(3)])
  })

  ranges = axes.map(_ => [(5.0, 5.0), (-3.5, -2.1), (-4.5, 9.5), (-4.5, 9.5)][rng.below(4)])
  points = List.filled_by(rng.below(200), _ => {
    ranges.map(((low, high)) => low + (high - low) * rng.float()) + [rng.normal()]
  })

  (Settings { ..pump_settings(axes), min_readings: 5 }, points)
}

fn is_inside(region: Region, point: [F64]) -> Bool {
  for i, interval in region.intervals {
    if not (interval.low <= point[i] < interval.high) { return false }
  }

  true
}

test "every binned reading is in just one row, and no output lies beyond a row's readings" (
  seed: u64,
) {
  (settings, points) = random_readings(seed)
  curve = learn(settings, points)
  rows = curve.rows()
  expect rows.sum(row => row.readings) == curve.tally.binned
  for at in 1..rows.size { expect rows[at - 1].center < rows[at].center }
  for row in rows {
    own = points.filter(point => is_inside(row.region, point))
    expect row.readings == own.size > 0
    expect row.center == row.region.intervals.map(each => (each.low + each.high) / 2.0)
    expect (row.expected is :too_few_readings) == (own.size < 5)
    if row.expected is :known(_) {
      for i, x in row.center {
        expect own.any(point => point[i] <= x) and own.any(point => point[i] >= x)
      }
    }
  }
}

test "a row says just what asking at its center does, and listing changes nothing" (seed: u64) {
  (settings, points) = random_readings(seed)
  whole = learn(settings, points)
  halves = [learn(settings, points[..points.size / 2]), learn(settings, points[points.size / 2..])]
  for curve in [whole, join(halves), Curve.from_json(whole.to_json())] {
    saved = curve.to_json()
    for row in curve.rows() { expect row.expected == curve.expected(row.center) }
    expect curve.to_json() == saved
  }
}

test "rows are in the grid's order past ten bins, whichever was visited first" {
  points: List<List<F64>> = List.filled_by(144, i => [F64(i * 7 % 12), F64(11 - i / 12), 1.0])
  settings = pump_settings(List.filled(2, Axis.even("x", 0.0, 12.0, bins: 12, tolerance: 1.0)))
  addresses: List<List<Int>> = List.filled_by(144, i => [i / 12, i % 12])
  expect learn(settings, points).rows().map(row => row.region.address) == addresses
}

test "a bin that's too narrow to have a center isn't given its neighbor's output" {
  low = 1.0 + F64.epsilon()
  high = low.nextafter(2.0)
  settings = pump_settings([Axis.new("x", [low, high, 2.0], 1.0)])
  [narrow, _] = learn(settings, cycle([[low, 3.0], [high, 4.0]], 60)).rows()
    else panic("there should be two rows")
  expect narrow.expected is :known(estimate) and estimate.output == 3.0
}
