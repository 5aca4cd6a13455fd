import random
import ./summaries { moments_of, period_of }

test "a reading's pull is how far its error moves the estimate" {
  var rng = random.new(u64(each(0..10)))
  var points: List<List<F64>> = List.filled_by(5000, _ => {
    a = rng.float()
    b = a + rng.float()
    [a, b, 2.0 * a - 3.0 * b]
  })

  exact = Fit.new(moments_of(points)).estimate([0.9, 1.0]).output
  points[0][2] += 1.0
  moments = moments_of(points)
  fit = Fit.new(moments)
  moved = fit.estimate([0.9, 1.0]).output - exact
  pull = Weighting.new(fit, [0.9, 1.0]).pull_of(period_of(points[..1]))
  expect pull.is_near(moved, 0.01 * moved.abs())
}

test "a period's pull is the total of its readings' pulls" (seed: u64) {
  var rng = random.new(seed)
  size = 1 + rng.below(4)
  points = List.filled_by(30, _ => List.filled_by(size + 1, _ => 45.0 + rng.normal()))
  moments = moments_of(points)
  fit = Fit.new(moments)
  weighting = Weighting.new(fit, List.filled_by(size, _ => 45.0 + rng.normal()))
  own = points[..1 + rng.below(30)]
  total = math.sum_of(own, point => weighting.pull_of(period_of([point])))
  expect weighting.pull_of(period_of(own)).is_near(total, 1e-9)
}
