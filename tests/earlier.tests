// The first two curves were saved before bins had outlines. In each, the conditions took turns to
// step through 0, 3, 6 and 9 while any other stayed at 0, and the output was their sum.

import responsecurve { Axis, Curve, Learner, Tally, compare }
import ./helpers { cycle, estimate_at, learn, pump_settings }

const one_axis: [u8] = embed "earlier/one_axis.json"
const two_axes: [u8] = embed "earlier/two_axes.json"

test "an earlier curve with one condition answers wherever it did" {
  flow = each(0.0, 4.0, 9.0)
  expect estimate_at(Curve.from_json(one_axis), [flow]).output.is_near(flow, 1e-9)
}

test "an earlier curve with two conditions is read, and isn't extended" {
  curve = Curve.from_json(two_axes)
  expect curve.tally == Tally { binned: 8 } and compare(curve, curve).left_out.is_empty()
  expect curve.expected(each([8.0, 8.0], [4.51, 4.51])) is :not_observed
}

// Weighted by the first condition, the readings average to (7, 0), and by the second to (0, 7).
// Weighted by how far each is below 9, they average to (2/3, 3) and (3, 2/3).
test "it still answers among the averages that its moments give" {
  curve = Curve.from_json(two_axes)
  conditions = each([7.0, 0.0], [0.0, 7.0], [3.5, 3.5], [2.0 / 3.0, 3.0], [3.0, 2.0 / 3.0])
  expect estimate_at(curve, conditions).output.is_near(conditions[0] + conditions[1], 1e-9)
  expect curve.expected(each([7.01, 0.0], [3.51, 3.51], [1.8, 1.8])) is :not_observed
}

test "new readings widen its outline, which is saved" {
  var learner = Learner.resume(Curve.from_json(two_axes))
  _ = learner.add(Moment.epoch(), [9.0, 9.0], 18.0)
  curve = Curve.from_json(learner.curve.to_json())
  expect curve.expected(each([8.0, 8.0], [7.0, 0.0])) is :known(_)
  expect curve.to_json() == learner.curve.to_json()
}

// This one has an outline, but was saved before bins had periods.
const no_periods: [u8] = embed "earlier/no_periods.json"

test "a curve without periods answers as it did, and can go on learning" {
  curve = Curve.from_json(no_periods)
  estimate = estimate_at(curve, [5.0, 5.0])
  expect estimate.output == 10.0 and estimate.standard_error.is_near(1.0, 1e-12)

  var learner = Learner.resume(curve)
  for _ in 0..40 { _ = learner.add(Moment.epoch(), [5.0, 5.0], 10.0) }
  later = Curve.from_json(learner.curve.to_json())
  expect compare(curve, later).shortfall is some(shortfall) and shortfall.amount == 0.0
}

// This one was saved before axes had a noise. Its flow was 44.75 and 45.25 by turns, for an output
// of 9.
const no_noise: [u8] = embed "earlier/no_noise.json"

test "a curve that was saved without a noise has 0, and is compared with one that states none" {
  curve = Curve.from_json(no_noise)
  expect curve.settings.axes[0].noise == 0.0 and estimate_at(curve, [44.9]).output == 9.0
  later = learn(pump_settings([Axis.new("flow", [40.0, 50.0], 1.0)]), cycle([[45.0, 9.5]], 30))
  expect compare(curve, later).shortfall is some(shortfall) and shortfall.amount == 0.5
}
