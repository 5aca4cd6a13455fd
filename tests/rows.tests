import responsecurve { Axis, Curve, Estimate, Learner, Row, join }
import ./helpers { cycle, flow_settings, learn, pump_settings }

// Shows each row on a line, with its output rounded.
fn described(curve: Curve) -> List<Text> {
  curve.rows().map(row => {
    output = match row.expected {
      :known(estimate) => estimate.output.to_fixed(6)
      :too_few_readings => "too few"
      :not_observed => "not observed"
      :out_of_range => "out of range"
    }

    "{row.region}: {row.readings} readings, {output} at {row.center}"
  })
}

fn only_estimate(curve: Curve) -> Estimate {
  [Row { expected: :known(estimate), .. }] = curve.rows() else panic("there should be one output")
  estimate
}

test "each bin with a reading has a row, with its output at its center" {
  points =
    cycle([[52.0, 11.0], [56.0, 13.0]], 30) + cycle([[41.0, 8.2], [49.0, 9.8]], 40) + [[75.0, 15.0]]
  expect described(learn(flow_settings(), points)) == [
    "flow 40 to 50: 40 readings, 9.000000 at [45]",
    "flow 50 to 60: 30 readings, 12.500000 at [55]",
  ]
}

test "a thin bin has a row, which gets its output as the learner goes on" {
  var learner = Learner.new(flow_settings())
  for _ in 0..29 { _ = learner.add(Moment.epoch(), [45.0], 9.0) }
  expect described(learner.curve) == ["flow 40 to 50: 29 readings, too few at [45]"]
  _ = learner.add(Moment.epoch(), [45.0], 9.0)
  expect described(learner.curve) == ["flow 40 to 50: 30 readings, 9.000000 at [45]"]
}

test "a curve with no binned readings has no rows" {
  expect learn(flow_settings(), cycle([[75.0, 15.0]], each(0, 1))).rows().is_empty()
}

test "a row has its output's standard error, and the scatter of single readings" {
  estimate = only_estimate(learn(flow_settings(), cycle([[45.0, 10.5], [45.0, 9.5]], 32)))
  expect estimate.output.is_near(10.0, 1e-9)
  expect estimate.standard_error.is_near(0.0898, 0.00005)
  expect estimate.scatter.is_near(0.508, 0.0005)
}

test "a center is halfway between its own bin's edges" {
  settings = pump_settings([Axis.new("flow", [0.0, 1.0, 5.0], 1.0)])
  curve = learn(settings, cycle([[1.0, 2.0], [5.0, 10.0]], 30))
  expect described(curve) == ["flow 1 to 5: 30 readings, 6.000000 at [3]"]
}

// Returns ten readings at each combination, whose output is the flow plus twice the head.
fn combinations(flows: [F64], heads: [F64]) -> List<List<F64>> {
  flows.flat_map(flow => heads.flat_map(head => cycle([[flow, head, flow + 2.0 * head]], 10)))
}

fn flow_and_head() -> List<Axis> {
  [Axis.new("flow", [40.0, 50.0, 60.0], 1.0), Axis.new("head", [0.0, 10.0, 20.0], 1.0)]
}

test "with two conditions, the last one changes fastest" {
  points = combinations([51.0, 59.0], [1.0, 9.0]) + combinations([41.0, 49.0], [11.0, 19.0])
  expect described(learn(pump_settings(flow_and_head()), points)) == [
    "flow 40 to 50, head 10 to 20: 40 readings, 75.000000 at [45, 15]",
    "flow 50 to 60, head 0 to 10: 40 readings, 65.000000 at [55, 5]",
  ]
}

test "a joined curve is listed, and neither saving nor listing changes it" {
  low = learn(flow_settings(), cycle([[41.0, 8.2]], 20))
  high = learn(flow_settings(), cycle([[47.0, 9.4]], 20))
  expect described(each(low, high)) == ["flow 40 to 50: 20 readings, too few at [45]"]

  joined = join([low, high])
  saved = joined.to_json()
  expect described(joined) == ["flow 40 to 50: 40 readings, 9.000000 at [45]"]
  expect Curve.from_json(saved).rows() == joined.rows()
  expect joined.to_json() == saved
}

test "a vast grid is listed as quickly as its data allows" {
  settings = pump_settings(List.filled(6, Axis.even("x", 0.0, 100.0, bins: 100, tolerance: 1.0)))
  curve = learn(settings, cycle([List.filled(6, 0.5) + [7.0]], 30))
  expect curve.rows().map(row => (row.readings, row.center)) == [(30, List.filled(6, 0.5))]
  expect only_estimate(curve).output == 7.0
}

test "the curve isn't extended to reach a center" {
  flow = each(41.0, 45.001)
  curve = learn(flow_settings(), cycle([[flow, 8.0], [flow + 3.999, 9.0]], 30))
  expect described(curve) == ["flow 40 to 50: 30 readings, not observed at [45]"]
}

test "nor to a combination whose conditions were only seen apart" {
  points = cycle([[41.0, 1.0, 43.0], [48.0, 1.0, 50.0], [41.0, 8.0, 57.0]], 30)
  expect described(learn(pump_settings(flow_and_head()), points))
    == ["flow 40 to 50, head 0 to 10: 30 readings, not observed at [45, 5]"]
}

test "nor from a set point whose noise reaches the center" {
  points = cycle([[44.9, 9.0], [45.5, 9.0]], 30)
  expect only_estimate(learn(flow_settings(), points)).output == 9.0
  expect described(learn(flow_settings(noise: 0.25), points))
    == ["flow 40 to 50: 30 readings, not observed at [45]"]
}

test "a set point on a center has an output, though the edges' average rounds away from it" {
  settings = pump_settings([Axis.even("load", 0.0, 1.0, bins: 10, tolerance: 0.0)])
  expect described(learn(settings, cycle([[0.15, 2.0]], 30)))
    == ["load 0.1 to 0.2: 30 readings, 2.000000 at [0.15]"]
}
