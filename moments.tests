import random
import ./summaries { moments_of, period_of }

test "joined moments are those of all the points, even far from zero" (seed: u64) {
  var rng = random.new(seed)
  level = [0.0, 1e6][rng.below(2)]
  points = List.filled_by(2 + rng.below(40), _ => List.filled_by(3, _ => level + rng.normal()))
  cut = 1 + rng.below(points.size - 1)
  var joined = moments_of(points[..cut])
  joined.join(moments_of(points[cut..]), period_of(points[cut..]))

  whole = moments_of(points)
  expect joined.count == whole.count and joined.latest == whole.latest
  for i in 0..3 {
    expect joined.means[i].is_near(whole.means[i], 1e-8)
    for j in 0..3 {
      expect joined.deviations.at(i, j).is_near(whole.deviations.at(i, j), 1e-7)
    }
  }
}

// The later steps are 4 and 2, so the typical square is 10, and a mean of two lacks a quarter of
// it.
test "the step between two sets of points is to the opening mean, with its noise put back" {
  var joined = moments_of([[0.0], [1.0]])
  joined.join(moments_of([[3.0], [7.0], [9.0]]), period_of([[3.0], [7.0]]))
  expect joined.steps.at(0, 0) == 1.0 + (16.0 + 2.5) + 16.0 + 4.0
}

test "the steps are the real ones if the opening period is a single point" {
  points: List<List<F64>> = [[1.0, 5.0], [4.0, 3.0], [2.0, 8.0]]
  cut = each(1, 2)
  var joined = moments_of(points[..cut])
  joined.join(moments_of(points[cut..]), period_of([points[cut]]))
  expect joined.steps == moments_of(points).steps
}
