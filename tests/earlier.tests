// The first two curves were saved before bins had outlines. In each, the conditions took turns to
// step through 0, 3, 6 and 9 while any other stayed at 0, and the output was their sum.

import random
import responsecurve { Axis, Curve, Learner, Tally, compare, join }
import ./helpers { cycle, estimate_at, flow_settings, learn, one_bin, one_box, pump_settings }

const one_axis: [u8] = embed "earlier/one_axis.json"
const two_axes: [u8] = embed "earlier/two_axes.json"

test "an earlier curve with one condition answers wherever it did" {
  flow = each(0.0, 4.0, 9.0)
  expect estimate_at(Curve.from_json(one_axis), [flow]).output.is_near(flow, 1e-9)
}

test "an earlier curve with two conditions is read, and isn't extended" {
  curve = Curve.from_json(two_axes)
  expect curve.tally == Tally { binned: 8 } and compare(curve, curve).left_out.is_empty()
  expect curve.expected(each([8.0, 8.0], [4.51, 4.51])) is :not_observed
}

// Weighted by the first condition, the readings average to (7, 0), and by the second to (0, 7).
// Weighted by how far each is below 9, they average to (2/3, 3) and (3, 2/3).
test "a curve without outlines answers among the averages that its moments give" {
  curve = Curve.from_json(two_axes)
  conditions = each([7.0, 0.0], [0.0, 7.0], [3.5, 3.5], [2.0 / 3.0, 3.0], [3.0, 2.0 / 3.0])
  expect estimate_at(curve, conditions).output.is_near(conditions[0] + conditions[1], 1e-9)
  expect curve.expected(each([7.01, 0.0], [3.51, 3.51], [1.8, 1.8])) is :not_observed
}

test "new readings widen an earlier curve's outline, which is saved" {
  var learner = Learner.resume(Curve.from_json(two_axes))
  _ = learner.add(Moment.epoch(), [9.0, 9.0], 18.0)
  curve = Curve.from_json(learner.curve.to_json())
  expect curve.expected(each([8.0, 8.0], [7.0, 0.0])) is :known(_)
  expect curve.to_json() == learner.curve.to_json()
}

// This one has an outline, but was saved before bins had periods.
const no_periods: [u8] = embed "earlier/no_periods.json"

test "a curve without periods answers as it did, and can go on learning" {
  curve = Curve.from_json(no_periods)
  estimate = estimate_at(curve, [5.0, 5.0])
  expect estimate.output == 10.0 and estimate.standard_error.is_near(1.0, 1e-12)

  var learner = Learner.resume(curve)
  for _ in 0..40 { _ = learner.add(Moment.epoch(), [5.0, 5.0], 10.0) }
  later = Curve.from_json(learner.curve.to_json())
  expect compare(curve, later).shortfall is some(shortfall) and shortfall.amount == 0.0
}

// This one was saved before axes had a noise. Its flow was 44.75 and 45.25 by turns, for an output
// of 9.
const no_noise: [u8] = embed "earlier/no_noise.json"

test "a curve that was saved without a noise has 0, and is compared with one that states none" {
  curve = Curve.from_json(no_noise)
  expect curve.settings.axes[0].noise == 0.0 and estimate_at(curve, [44.9]).output == 9.0
  later = learn(one_bin(), cycle([[45.0, 9.5]], 30))
  expect compare(curve, later).shortfall is some(shortfall) and shortfall.amount == 0.5
}

// This one has periods, but only their means. It ran at 42, but for every 16th visit at 48, which
// had a lasting error.
const no_products: [u8] = embed "earlier/no_products.json"

test "a curve whose periods have only their means answers as it did" {
  estimate = estimate_at(Curve.from_json(no_products), [48.0])
  expect estimate.output.is_near(9.6, 1e-9) and estimate.standard_error.is_near(0.006454972, 1e-9)
}

test "each earlier curve can be joined, to itself or to a new one, and saved" {
  curve = Curve.from_json(each(one_axis, two_axes, no_periods, no_noise, no_products))
  middle = curve.settings.axes.map(axis => (axis.edges[0] + axis.edges[1]) / 2.0)
  fresh = learn(curve.settings, cycle([middle + [9.0]], 5))
  curves = each([curve, curve], [curve, fresh], [fresh, curve])
  joined = join(curves)
  expect joined.tally.binned == curves[0].tally.binned + curves[1].tally.binned
  expect Curve.from_json(joined.to_json()).to_json() == joined.to_json()
  expect compare(joined, joined).compared.size == 1
}

test "each earlier curve is listed, with an output only if it has observed the center" {
  (saved, readings, output) = each<([u8], Int, F64?)>(
    (one_axis, 4, 5.0),
    (two_axes, 8, none),
    (no_periods, 4, 10.0),
    (no_noise, 100, 9.0),
    (no_products, 32_768, 9.0),
  )

  [row] = Curve.from_json(saved).rows() else panic("there should be one row")
  expect row.readings == readings
  if output is some(value) {
    expect row.expected is :known(estimate) and estimate.output.is_near(value, 1e-9)
  } else {
    expect row.expected is :not_observed
  }
}

// Returns a curve as it would have been saved before bins had this field.
fn saved_without(field: Str, curve: Curve) -> Curve {
  parts = curve.to_json().split_text(",\"{field}\":").map(part => copy part)
  ending = if field == "periods" { "]}]}" } else { "]}" }
  var text = copy parts[0]
  for part in parts[1..] {
    text.add(part.cut_text(ending).1 else panic("the field should end"))
  }

  expect not text.contains(field)
  Curve.from_json(text)
}

test "the differences between curves count, though they were saved without periods" {
  is_resumed = each(false, true)
  curves = List.filled_by(16, i => {
    level = if i % 2 == 0 { 10.1 } else { 9.9 }
    points = cycle([[45.0, level + 0.5], [45.0, level - 0.5]], if is_resumed { 512 } else { 1024 })
    var learner = Learner.resume(saved_without("periods", learn(flow_settings(), points)))
    if is_resumed {
      for point in points { _ = learner.add(Moment.epoch(), point[..1], point[1]) }
    }

    learner.freeze()
  })

  expect estimate_at(join(curves), [45.0]).standard_error.is_near(0.0258, 0.0001)
}

test "readings that were saved without periods keep their own average after a resume" {
  earlier = saved_without("periods", learn(flow_settings(), cycle([[45.0, 12.0]], 16)))
  var learner = Learner.resume(earlier)
  for _ in 0..16 { _ = learner.add(Moment.epoch(), [45.0], 10.0) }
  expect join([learner.curve]).to_json().contains(`{"first":0,"count":16,"means":[45,12]}`)
}

test "one reading without a period, among many others, doesn't spoil a joined save" (seed: u64) {
  var rng = random.new(seed)
  settings = pump_settings([Axis.new("x", [0.0, 1e14], 1.0)])
  var learner = Learner.resume(saved_without("periods", learn(settings, [[1e13, 1.0]])))
  for _ in 0..300 { _ = learner.add(Moment.epoch(), [1e13 + rng.float()], 1.0) }
  expect Curve.from_json(join([learner.curve]).to_json()).tally.binned == 301
}

test "curves that were saved without outlines, each at one set point, answer between those" {
  settings = one_box(2, 0.0, 10.0)
  curves = [[1.0, 1.0, 2.0], [9.0, 1.0, 10.0], [1.0, 9.0, 10.0]].map(
    point => saved_without("outline", learn(settings, cycle([point], 30)))
  )
  joined = join(curves)
  for curve in [joined, Curve.from_json(joined.to_json())] {
    for conditions in [[1.0, 1.0], [9.0, 1.0], [1.0, 9.0], [5.0, 5.0]] {
      expect estimate_at(curve, conditions).output.is_near(conditions[0] + conditions[1], 1e-9)
    }

    expect curve.expected([5.1, 5.1]) is :not_observed
  }
}
