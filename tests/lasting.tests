// Errors that last a whole visit, in a bin that has a usual set point and a rarer one.

import responsecurve { Curve, compare, join }
import ./helpers { cycle, estimate_at, learn, one_bin }

// Every 16th visit is at 48, and those are 0.4 too high and too low by turns.
fn rare_visits() -> List<List<F64>> {
  List.filled_by(256 * 128, i => {
    visit = i / 128
    (flow, error) = if visit % 16 == 0 { (48.0, [0.4, -0.4][visit / 16 % 2]) } else { (42.0, 0.0) }
    [flow, 0.2 * flow + error + [0.1, -0.1][i % 2]]
  })
}

// All that's known about 48 is 16 visits, so the standard error is 0.4 / √15.
test "a rarer set point is only as certain as its own visits make it" {
  points = rare_visits()
  whole = learn(one_bin(), points)
  joined = join(points.chunks(points.size / 8).map(part => learn(one_bin(), part)))
  later = learn(one_bin(), cycle([[48.0, 9.8], [48.0, 9.6]], 1000))
  for baseline in [whole, Curve.from_json(whole.to_json()), joined] {
    estimate = estimate_at(baseline, [48.0])
    expect estimate.output.is_near(9.6, 1e-9) and estimate.standard_error.is_near(0.103, 0.0005)
    shortfall = compare(baseline, later).shortfall else panic("nothing was compared")
    expect shortfall.amount.is_near(0.1, 1e-9) and shortfall.standard_error.is_near(0.103, 0.0005)

    // The row is halfway to 42, which has no lasting errors.
    expect baseline.rows()[0].expected is :known(middle)
      and middle.standard_error.is_near(0.0516, 0.0005)
  }
}
