import math
import random
import responsecurve { Axis, Curve, Estimate, Mix, Settings, compare }
import ./helpers {
  cycle, estimate_at, learn, one_bin, pump_settings, shortfall_of, shows_change, sweep,
}

// Each condition has a sensor with this much noise, and adds this slope times itself to the draw.
data Pump { noises: List<F64>, slopes: List<F64>, wear: F64 = 0.0 }

const flow_only = Pump { noises: [0.25], slopes: [0.2] }

// The pump runs at each set point in turn, and its draw has a little noise of its own. Each axis
// runs from 0 to 100 in bins of 10.
fn Pump.watch(self, set_points: [List<F64>], readings: Size, edit rng: random.Rng) -> Curve {
  axes = @noises.map(noise => Axis.even("x", 0.0, 100.0, bins: 10, tolerance: 1.0, noise: noise))
  var points = List<List<F64>>()
  for step in 0..readings {
    conditions = set_points[step % set_points.size]
    draw = math.dot(@slopes, conditions) + @wear + 0.02 * rng.normal()
    points.push(List.filled_by(axes.size, i => conditions[i] + @noises[i] * rng.normal()) + [draw])
  }

  learn(pump_settings(axes), points)
}

test "a noisy flow meter doesn't make a healthy pump look worn" {
  var rng = random.new(1)
  baseline = flow_only.watch([[45.0]], 2000, edit rng)
  expect not shows_change(compare(baseline, flow_only.watch([[45.5]], 2000, edit rng)))
}

// In 100 trials, a healthy pump seldom seems to have changed, under either mix. A pump that's worn
// by 0.18 kW nearly always does if it runs as the baseline did. If it stays at just one of the
// baseline's set points, it may be left out, but it never seems healthy.
fn expect_only_real_wear(
  pump: Pump,
  before: [List<F64>],
  after: [List<F64>],
  later_readings: Size = 600,
) {
  var rng = random.new(1), false_alarms = [0, 0], found = 0
  for _ in 0..100 {
    baseline = pump.watch(before, 2000, edit rng)
    healthy = pump.watch(after, later_readings, edit rng)
    for i, mix in Mix.all {
      if shows_change(compare(baseline, healthy, mix)) { false_alarms[i] += 1 }
    }

    worn = Pump { ..pump, wear: 0.18 }
    if shows_change(compare(baseline, worn.watch(before, 600, edit rng))) { found += 1 }
    at_one = compare(baseline, worn.watch(before[..1], 600, edit rng))
    expect at_one.shortfall is none or shows_change(at_one)
  }

  expect false_alarms.all(count => count <= 10)
  expect found >= 95
}

test "no move within a bin looks like wear, however far apart the baseline's set points were" {
  gap = each(0.0, 0.4, 0.8, 1.0, 2.0, 6.0)
  move = each(-0.5, 0.0, 0.3)
  expect_only_real_wear(flow_only, [[42.0], [42.0 + gap]], [[42.0 + move]])
}

test "the same move in many noisy bins doesn't look like wear" {
  before: List<List<F64>> = List.filled_by(20, i => [10.0 * F64(i / 2) + [4.0, 6.0][i % 2]])
  expect_only_real_wear(flow_only, before, before.filter(point => point[0] % 10.0 == 6.0))
}

// Its average flow is uncertain, and its outputs have no scatter to show it.
test "a short visit to one noisy set point doesn't look like wear" {
  expect_only_real_wear(flow_only, [[42.0], [48.0]], [[45.0]], later_readings: 30)
}

// Across their trend, all of the baseline's spread is noise.
test "a move along or across the trend of conditions that moved together doesn't look like wear" {
  pump = Pump {
    noises: each([0.25, 0.25], [0.25, 0.05], [0.25, 0.0]),
    slopes: each([0.2, 0.0], [0.0, 0.2], [0.1, 0.1]),
  }

  after: List<F64> = each([46.0, 26.0], [45.4, 25.0])
  expect_only_real_wear(pump, [[43.0, 23.0], [45.0, 25.0], [47.0, 27.0]], [after])
}

test "a move in one condition doesn't look like wear, if another varied slightly in step with it" {
  pump = Pump { noises: [0.25, 0.0], slopes: [0.2, 0.0] }
  expect_only_real_wear(pump, [[45.0, 25.0], [44.6, 22.0], [45.4, 28.0]], [[45.0, 27.5]])
}

test "a move among conditions that varied separately doesn't look like wear, whatever their slopes" {
  pump = Pump { noises: [each(0.0, 0.25), 0.25], slopes: [0.2, each(0.2, -0.2)] }
  corners: List<List<F64>> = [[44.0, 24.0], [44.0, 26.0], [46.0, 24.0], [46.0, 26.0]]
  expect_only_real_wear(pump, corners, [corners[each(0, 1)]])
}

// Learns from these points by turns, with one bin of flow from 40 to 50.
fn learn_flows(noise: F64, points: [List<F64>], count: Size) -> Curve {
  learn(one_bin(noise), cycle(points, count))
}

fn at_45(noise: F64, output: F64 = 9.0) -> Curve {
  learn_flows(noise, [[44.75, output], [45.25, output]], 100)
}

test "a bin that has seen one set point answers only within a quarter of the noise" {
  noise = each(0.25, 0.0)
  for curve in [at_45(noise), Curve.from_json(at_45(noise).to_json())] {
    for flow in [45.0, 45.06, 44.9375, 45.0625] { expect estimate_at(curve, [flow]).output == 9.0 }
    for flow in [45.07, 44.9] {
      if noise == 0.0 {
        expect estimate_at(curve, [flow]).output == 9.0
      } else {
        expect curve.expected([flow]) is :not_observed
      }
    }
  }
}

test "a spread of up to twice the noise is one set point" {
  (low, high, noise) = each((44.5, 45.5, 0.25), (44.8, 45.2, 0.1))
  points: List<List<F64>> = [[low, 9.0], [high, 9.0]]
  expect learn_flows(noise, points, 30).expected([45.1]) is :not_observed
  expect learn_flows(noise * 0.9999, points, 30).expected([45.1]) is :known(_)
}

test "a set point isn't extended beyond the readings" {
  curve = learn_flows(0.25, [[45.0, 9.0]], 30)
  expect curve.expected([45.0]) is :known(_) and curve.expected([45.01]) is :not_observed
}

test "each condition has its own noise and set point" {
  axes = [Axis.new("head", [20.0, 30.0], 1.0, 0.5), Axis.new("flow", [40.0, 50.0], 1.0, 0.25)]
  points: List<List<F64>> = [
    [22.0, 44.75, 9.0],
    [22.0, 45.25, 9.0],
    [28.0, 44.75, 9.0],
    [28.0, 45.25, 9.0],
  ]
  curve = learn(pump_settings(axes), cycle(points, 100))
  expect curve.expected([27.0, 45.06]) is :known(_)
  expect curve.expected([each(25.0, 27.0), 45.07]) is :not_observed
}

test "a move to another set point is left out of a comparison" {
  moved: List<List<F64>> = [[44.55, 8.96], [45.05, 8.96]]
  mix = each(Mix.all)
  comparison = compare(at_45(0.25), learn_flows(0.25, moved, 100), mix)
  expect comparison.shortfall is none
  expect comparison.left_out.map(bin => bin.reason) == [:different_conditions]
  expect comparison.baseline.share_left_out() == 1.0 and comparison.later.share_left_out() == 1.0
  expect shortfall_of(compare(at_45(0.0), learn_flows(0.0, moved, 100), mix)).amount
    .is_near(-0.04, 1e-9)
}

test "wear at the same set point still shows" {
  comparison = compare(at_45(0.25), at_45(0.25, output: 9.18), each(Mix.all))
  expect shortfall_of(comparison).amount.is_near(0.18, 1e-9) and shows_change(comparison)
  expect comparison.left_out.is_empty()
}

// The flow's variance is 1.0625, of which 0.0625 is noise, so the slope is 0.2 / 1.0625.
fn at_44_and_46(noise: F64) -> Curve {
  learn_flows(noise, [[43.75, 8.8], [44.25, 8.8], [45.75, 9.2], [46.25, 9.2]], 4000)
}

fn at_46(noise: F64, output: F64) -> Curve {
  learn_flows(noise, [[45.75, output], [46.25, output]], 4000)
}

test "a shortfall's standard error covers a flattened slope, but not real wear" {
  unstated = shortfall_of(compare(at_44_and_46(0.0), at_46(0.0, 9.2)))
  expect unstated.amount.is_near(0.0118, 5e-5) and unstated.standard_error.is_near(0.0011, 5e-5)

  healthy = compare(at_44_and_46(0.25), at_46(0.25, 9.2))
  expect shortfall_of(healthy).amount == unstated.amount and not shows_change(healthy)
  expect healthy.compared[0].shortfall == shortfall_of(healthy)
  expect compare(at_46(0.25, 9.2), at_44_and_46(0.25), :baseline).shortfall?.standard_error
    == shortfall_of(healthy).standard_error

  worn = compare(at_44_and_46(0.25), at_46(0.25, 9.384))
  expect shortfall_of(worn).amount.is_near(0.1958, 5e-5) and shows_change(worn)
}

test "an estimate's standard error widens by just the error that the flattening makes" {
  flow = each(43.75, 44.5, 45.0, 46.0)
  unstated = estimate_at(at_44_and_46(0.0), [flow])
  stated = estimate_at(at_44_and_46(0.25), [flow])
  error = unstated.output - 0.2 * flow
  expect stated.output == unstated.output
  expect stated.standard_error.is_near(unstated.standard_error.hypot(error), 1e-9)
}

test "stating noise only refuses answers or widens them, for numbers of any size" (seed: u64) {
  var rng = random.new(seed)
  size = 1 + rng.below(3)
  scales = List.filled_by(size + 1, _ => [0.0, 1e-320, 1e-153, 1.0, 1.0, 1e100][rng.below(6)])
  noises = scales.map(scale => [0.0, 0.05 * scale, 0.3 * scale, 1e-300, 1.0, 1e308][rng.below(6)])
  sides = List.filled_by(2, _ => {
    List.filled_by(
      5 + rng.below(20),
      _ => scales.map(scale => scale * F64(rng.between(-2, 2)) / 2.0),
    )
  })

  plain = sides.map(points => learn_anywhere(List.filled(size, 0.0), points))
  stated = sides.map(points => learn_anywhere(noises[..size], points))
  expect stated[0].tally == plain[0].tally
  for point in sides[0] + sides[1] {
    :known(wide) = stated[0].expected(point[..size]) else continue
    narrow = estimate_at(plain[0], point[..size])
    expect Estimate { ..wide, standard_error: narrow.standard_error } == narrow
    expect wide.standard_error >= narrow.standard_error and wide.standard_error.is_finite()
  }

  if compare(stated[0], stated[1]).shortfall is some(wide) {
    narrow = shortfall_of(compare(plain[0], plain[1]))
    expect wide.amount == narrow.amount and wide.standard_error >= narrow.standard_error
  }
}

fn learn_anywhere(noises: [F64], points: [List<F64>]) -> Curve {
  axes = noises.map(noise => Axis.new("x", [-1e100, 1e100], 0.0, noise))
  learn(Settings { ..pump_settings(axes), min_readings: 5 }, points)
}

test "with no noise stated, a spread that's too small to square isn't a set point" {
  curve = learn_anywhere([0.0], cycle([[0.0, 9.0], [1e-200, 9.0]], 6))
  expect curve.expected([1e-200]) is :known(_)
}

test "a bin at one set point keeps the estimates and the shortfall that it had" {
  before: List<List<F64>> = [[44.75, 8.9], [45.25, 9.0], [45.0, 9.1]]
  after: List<List<F64>> = [[44.8, 9.0], [45.3, 9.2], [45.05, 9.2]]
  (stated, plain) = (learn_flows(0.25, before, 99), learn_flows(0.0, before, 99))
  expect estimate_at(stated, [45.05]) == estimate_at(plain, [45.05])
  expect shortfall_of(compare(stated, learn_flows(0.25, after, 99)))
    == shortfall_of(compare(plain, learn_flows(0.0, after, 99)))
}

test "the flattening is still covered if another axis copies the noisy one" {
  points: List<List<F64>> = [[43.75, 8.8], [44.25, 8.8], [45.75, 9.2], [46.25, 9.2]]
  copied: List<List<F64>> = points.map(point => [point[0], point[0], point[1]])
  curve = learn_anywhere(each([0.25, 0.0], [0.0, 0.25]), cycle(copied, 4000))
  expect estimate_at(curve, [46.0, 46.0]).standard_error.is_near(0.0118, 1e-4)
}

test "conditions that varied separately each add their own flattening" {
  var points = List<List<F64>>()
  for (flow, true_flow) in [(43.75, 44.0), (44.25, 44.0), (45.75, 46.0), (46.25, 46.0)] {
    for (head, true_head) in [(22.0, 23.0), (24.0, 23.0), (26.0, 27.0), (28.0, 27.0)] {
      points.push([flow, head, 0.2 * true_flow - 0.1 * true_head])
    }
  }

  // A seventeenth of the flow's variance is noise, and a fifth of the head's.
  flattening = 0.2 / 17.0 + 0.1 / 5.0
  curves = [[0.0, 0.0], [0.25, 1.0]].map(noises => learn_anywhere(noises, cycle(points, 1600)))
  errors = curves.map(curve => estimate_at(curve, [46.0, 26.0]).standard_error)
  expect errors[1].is_near(errors[0].hypot(flattening), 1e-9)
}

test "a shortfall allows for the noise in each side's average flow" {
  errors = [0.0, 0.25].map(noise => {
    later = learn_flows(noise, [[45.0, 9.0]], 30)
    shortfall_of(compare(at_44_and_46(noise), later)).standard_error
  })

  // The baseline's scatter already shows all but a seventeenth of its own.
  jitter = 0.25 * (1.0 / 30.0 + 1.0 / 17.0 / 4000.0).sqrt()
  expect errors[1].is_near(errors[0].hypot(0.2 * jitter), 1e-9)
}

// Only the first bin is compared away from its average, and it has a quarter of the weight.
test "the overall shortfall counts each bin's flattening by its weight" {
  settings = pump_settings([Axis.new("flow", [40.0, 50.0, 60.0], 1.0, noise: 0.25)])
  flows = [43.75, 44.25, 45.75, 46.25, 55.0]
  before: List<List<F64>> = flows.map(flow => [flow, 0.2 * flow.round()])
  after = cycle(before[2..4], 20_000) + cycle(before[4..], 60_000)
  overall = shortfall_of(compare(learn(settings, cycle(before, 100_000)), learn(settings, after)))
  expect overall.standard_error.is_near(0.2 / 17.0 / 4.0, 1e-5)
}

test "a noisy condition that only follows another doesn't hide slight wear at the same set point" {
  var rng = random.new(1)
  pump = Pump { noises: [0.25, 0.0], slopes: [0.0, 0.2] }
  baseline = pump.watch([[44.8, 22.0], [45.2, 28.0]], 2000, edit rng)
  worn = Pump { ..pump, wear: 0.01 }.watch([[45.2, 28.0], [44.8, 22.0]], 100, edit rng)
  expect shows_change(compare(baseline, worn))
}

// An even spread has a standard deviation of its width over √12, so the line is at 6.93 noises.
test "a bin narrower than about seven times its noise looks like one set point" {
  (width, is_answered) = each((1.7, false), (1.8, true))
  settings = pump_settings([Axis.new("flow", [40.0, 40.0 + width], 1.0, noise: 0.25)])
  curve = learn(settings, sweep(40.0, 40.0 + width, 1000, flow => 0.2 * flow))
  expect curve.expected([40.0 + width / 2.0]) is :known(_)
  expect (curve.expected([40.0 + width / 4.0]) is :known(_)) == is_answered
}
