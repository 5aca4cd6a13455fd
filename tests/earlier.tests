// These curves were saved before bins had outlines. In each, the conditions took turns to step
// through 0, 3, 6 and 9 while any other stayed at 0, and the output was their sum.

import responsecurve { Curve, Tally, compare }
import ./helpers { estimate_at }

const one_axis: [u8] = embed "earlier/one_axis.json"
const two_axes: [u8] = embed "earlier/two_axes.json"

test "an earlier curve with one condition answers wherever it did" {
  flow = each(0.0, 4.0, 9.0)
  expect estimate_at(Curve.from_json(one_axis), [flow]).output.is_near(flow, 1e-9)
}

test "an earlier curve with two conditions is read, and isn't extended" {
  curve = Curve.from_json(two_axes)
  expect curve.tally == Tally { binned: 8 } and compare(curve, curve).left_out.is_empty()
  expect curve.expected(each([8.0, 8.0], [4.51, 4.51])) is :not_observed
}
