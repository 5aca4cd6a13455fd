import math
import random
import responsecurve { Axis, Curve, Mix, Settings, compare }
import ./helpers { estimate_at, expect_nothing_beyond, learn, settings_for }

// Learns from these conditions, in a single bin from 0 to 10 on each axis. The output is their sum.
fn learn_sums(conditions: [List<F64>]) -> Curve {
  axes = conditions[0].map(_ => Axis.new("x", [0.0, 10.0], tolerance: 1.0))
  settings = Settings { ..settings_for([], min_readings: 10), axes }
  learn(settings, conditions.map(point => point + [math.sum(point)]))
}

// Each condition in turn runs from 0 to 9.8, while the others stay at 0.
fn along_axes(size: Size, steps: Int = 49) -> List<List<F64>> {
  var conditions = List<List<F64>>()
  for axis in 0..size {
    for step in 0..=steps {
      conditions.push(List.filled_by(size, i => if i == axis {
        9.8 * F64(step) / F64(steps)
      } else {
        0.0
      }))
    }
  }

  conditions
}

test "two conditions that were never high together say nothing of that corner" {
  curve = learn_sums(along_axes(2, steps: each(7, 49, 500)))
  expect curve.expected(each([9.0, 9.0], [4.91, 4.91], [9.8, 0.01])) is :not_observed
  for conditions in [[4.9, 4.9], [9.8, 0.0], [0.0, 0.0], [1.0, 2.0]] {
    expect estimate_at(curve, conditions).output.is_near(math.sum(conditions), 1e-9)
  }
}

test "a curve that ran only in a corner that the other never reached isn't compared" {
  edges = learn_sums(along_axes(2))
  corner = learn_sums(List.filled(40, [9.0, 9.0]))
  mix = each(Mix.all)
  for comparison in [compare(edges, corner, mix), compare(corner, edges, mix)] {
    expect comparison.shortfall is none
    expect comparison.left_out.map(bin => bin.reason) == [:different_conditions]
    expect comparison.baseline.share_left_out() == 1.0 and comparison.later.share_left_out() == 1.0
  }
}

test "a combination is refused even if each pair of its conditions was observed" {
  size = each(3..=5)
  curve = learn_sums(along_axes(size, steps: each(7, 200)))
  expect curve.expected(List.filled(size, 9.79 / F64(size))) is :known(_)
  expect curve.expected(List.filled(size, 9.81 / F64(size))) is :not_observed
}

test "nothing is known beyond a plane that has every reading on one side" (seed: u64) {
  var rng = random.new(seed)
  size = 2 + rng.below(3)
  conditions =
    List.filled_by(10 + rng.below(250), _ => List.filled_by(size, _ => 2.0 + 6.0 * rng.float()))
  expect_nothing_beyond(learn_sums(conditions), conditions, edit rng)
}

test "the same machine, run elsewhere among the baseline's conditions, is compared and shows no wear" (
  seed: u64,
) {
  var rng = random.new(seed)
  size = 2 + rng.below(3)
  wide = List.filled_by(250, _ => List.filled_by(size, _ => 10.0 * rng.float()))
  narrow = List.filled_by(20, _ => List.filled_by(size, _ => 3.0 + rng.float()))
  comparison = compare(learn_sums(wide), learn_sums(narrow))
  expect comparison.left_out.is_empty()
  expect comparison.shortfall is some(shortfall) and shortfall.amount.abs() < 1e-9
}

test "a bin's own average is always observed, even where its outline has been trimmed" {
  var rng = random.new(1)
  sphere = List.filled_by(150, _ => {
    direction = List.filled_by(3, _ => rng.normal())
    direction.map(x => 5.0 + 4.0 * x / math.dot(direction, direction).sqrt())
  })

  // The machine nearly always runs at one point of the sphere, which may not be a kept one.
  curve = learn_sums(List.filled(10_000, sphere[each(0..4)]) + sphere + sphere)
  expect compare(curve, curve).left_out.is_empty()
}
