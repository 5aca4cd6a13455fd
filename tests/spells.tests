// A machine that has a noisy sensor and one usual set point, but had a short spell at another.

import responsecurve { Curve, compare, follow }
import ./helpers { learn, on_day, one_bin, shortfall_of, shows_change }

// The pump runs at each flow for that many readings, and draws this share more than when it was
// new. The meter reads 0.25 high and low by turns.
fn run(stays: [(F64, Int)], wear: F64 = 0.0) -> Curve {
  learn(
    one_bin(noise: 0.25),
    stays.flat_map(((flow, count)) => {
      List.filled_by(count, i => [flow + [0.25, -0.25][i % 2], 0.2 * flow * (1.0 + wear)])
    }),
  )
}

fn with_spell(count: Int, wear: F64 = 0.0) -> Curve {
  run([(47.0, count), (45.0, 10_000 - count)], wear)
}

test "a short spell nearby doesn't hide wear at the usual set point" {
  worn = run([(45.0, 1000)], wear: 0.1)
  for count in 0..=1000 by 20 {
    baseline = with_spell(count)
    expect baseline.expected([45.0]) is :known(estimate) and estimate.output.is_near(9.0, 0.01)
    expect shortfall_of(compare(baseline, worn)).amount.is_near(0.9, 0.01)
  }
}

test "a spell in the chosen mix leaves the bin out, and the other mix still shows the wear" {
  (baseline, later) = (run([(45.0, 1000)]), with_spell(400, wear: 0.1))
  expect compare(baseline, later).left_out.map(bin => bin.reason) == [:different_conditions]
  expect shortfall_of(compare(baseline, later, :baseline)).amount.is_near(0.9, 0.01)
}

test "a trend can use a later curve that had a spell, but not such a baseline" {
  (steady, spell) = (run([(45.0, 1000)]), with_spell(400))
  expect not follow(steady, [on_day(0, spell)]).entries[0].is_skipped
  expect follow(spell, [on_day(0, steady)]).entries[0].is_skipped
}

test "a bin that stayed at one set point refuses the next, and a spell doesn't make it look worn" {
  expect with_spell(0).expected([45.2]) is :not_observed
  comparison = compare(with_spell(each(0, 6, 100, 400, 1000)), run([(each(45.2, 46.0), 1000)]))
  expect not shows_change(comparison)
}
