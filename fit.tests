import random
import ./summaries { moments_of }

test "a line agrees with the textbook's formulas" (seed: u64) {
  var rng = random.new(seed)
  xs = List.filled_by(3 + rng.below(40), _ => rng.float() * 10.0)
  ys = xs.map(x => 5.0 - 2.0 * x + rng.normal())
  at = rng.float() * 10.0

  n = F64(xs.size)
  mean_x = math.sum(xs) / n
  mean_y = math.sum(ys) / n
  squares_x = math.sum_of(xs, x => (x - mean_x).powi(2))
  slope = math.sum_of_pairs(xs, ys, (x, y) => (x - mean_x) * (y - mean_y)) / squares_x
  errors = List.filled_by(xs.size, i => ys[i] - mean_y - slope * (xs[i] - mean_x))
  variance = math.dot(errors, errors) / (n - 2.0)
  steps = math.sum_of_pairs(errors[1..], errors[..errors.size - 1], (a, b) => (a - b).powi(2))
  correlation = max(1.0 - steps / math.dot(errors, errors) / 2.0, 0.0)
  independent_share = max((1.0 - correlation) / (1.0 + correlation), 1.0 / n)

  moments = moments_of(List.filled_by(xs.size, i => [xs[i], ys[i]]))
  estimate = Fit.new(moments).estimate([at])
  expect estimate.output.is_near(mean_y + slope * (at - mean_x), 1e-7)
  expect estimate.scatter.is_near(variance.sqrt(), 1e-6)
  expect estimate.standard_error.is_near(
    (variance * (1.0 / n + (at - mean_x).powi(2) / squares_x) / independent_share).sqrt(),
    1e-6,
  )
}

test "a plane is recovered from conditions that are correlated" {
  var rng = random.new(1)
  moments = moments_of(List.filled_by(50, _ => {
    a = rng.float()
    b = a + rng.float()
    c = a - b + rng.float()
    [a, b, c, 7.0 + 2.0 * a - 3.0 * b + 5.0 * c]
  }))

  estimate = Fit.new(moments).estimate([0.25, 1.0, 0.0])
  expect estimate.output.is_near(4.5, 1e-9) and estimate.scatter < 1e-6
}

// The errors are ±1, at right angles to both conditions, and they mostly alternate.
test "a plane's uncertainty allows for both its slopes" {
  moments = moments_of([[-1.0, -2.0, 1.0], [1.0, -2.0, -1.0], [1.0, 2.0, 1.0], [-1.0, 2.0, -1.0]])
  estimate = Fit.new(moments).estimate([0.5, 2.0])
  expect estimate.scatter.is_near(2.0, 1e-12)
  expect estimate.standard_error.is_near(2.0 * (0.25 + 0.25 / 4.0 + 4.0 / 16.0).sqrt(), 1e-12)
}

test "readings that only drift count as one reading, and no less" {
  estimate = Fit.new(moments_of(List.filled_by(100, i => [5.0, F64(i)]))).estimate([5.0])
  expect estimate.standard_error.is_near(estimate.scatter, 1e-12)
}

test "a condition that copies another has no slope of its own, and may not stray from it" {
  var rng = random.new(u64(each(0..10)))
  moments = moments_of(List.filled_by(30, _ => {
    x = rng.float()
    [x, 0.3 * x, rng.normal()]
  }))

  fit = Fit.new(moments)
  expect fit.components.size == 1
  expect not fit.is_off_trend([0.5, 0.15]) and fit.is_off_trend([0.5, 0.151])
}

// The conditions have variances of 2 and 2, and a covariance of 1. So (x, -x) has a squared
// distance of 2x² jointly and x² separately, which is 4 standard deviations more when x is 4.
test "only the distance that's due to the trend counts as off it" {
  corners = [[2.0, 1.0], [1.0, 2.0], [-1.0, 1.0], [-2.0, -1.0], [-1.0, -2.0], [1.0, -1.0]]
  moments = moments_of(corners.map(corner => [corner[0], corner[1], 0.0]))
  fit = Fit.new(moments)
  expect not fit.is_off_trend([3.99, -3.99]) and fit.is_off_trend([4.01, -4.01])
}

test "a condition that never varies leaves the plain mean" {
  moments = moments_of([[0.1, 1.0], [0.1, 3.0], [0.1, 2.0]])
  estimate = Fit.new(moments).estimate([0.1])
  expect estimate.output == 2.0 and estimate.scatter == 1.0
  expect estimate.standard_error.is_near((1.0 / 3.0).sqrt(), 1e-12)
}

test "a condition that copies another adds nothing" {
  moments = moments_of(List.filled_by(9, i => [F64(i), F64(i) * 0.3, F64(i) * 2.0]))
  expect Fit.new(moments).estimate([5.0, 1.5]).output.is_near(10.0, 1e-9)
}

test "a small spread around a large value isn't lost" {
  moments = moments_of([1.0, 3.0, 2.0].map(y => [1e9, 1e12 + y]))
  expect Fit.new(moments).estimate([1e9]).scatter == 1.0
}
