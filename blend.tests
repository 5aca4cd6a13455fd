import random

const triangle = [0.0, 0.0, 8.0, 0.0, 0.0, 8.0]

test "the check of a blend accepts only a true weighted average" {
  expect is_blend(triangle, [0.5, 0.25, 0.25], [2.0, 2.0])
  expect not is_blend(triangle, [0.5, 0.25, 0.25], each([2.0, 2.00001], [1.99999, 2.0]))
  expect not is_blend(triangle, [0.5, 0.25, 0.25], [2.0, F64.nan()])
  expect not is_blend(triangle, [-1.0, 1.0, 1.0], [8.0, 8.0])
  expect not is_blend(triangle, [each(0.0, 0.99999, 1.00001, F64.nan()), 0.0, 0.0], [0.0, 0.0])
  expect not is_blend(triangle, [1.0, 0.0], [0.0, 0.0])
}

test "the units of an axis don't matter to a blend" {
  unit = each(1e-310, 1e-9, 1.0, 1e99)
  points = [0.0, 0.0, 8.0, 0.0, 0.0, 8.0 * unit]
  expect find_blend(points, [4.0, 4.0 * unit]) is not none
  expect find_blend(points, [4.0, 4.0001 * unit]) is none
}

// In a plane, a target is outside if some line has it on one side and every point on the other.
fn is_separable(points: [(Int, Int)], target: (Int, Int)) -> Bool {
  for a in -8..=8 {
    for b in -8..=8 {
      if points.all(((x, y)) => a * (x - target.0) + b * (y - target.1) > 0) { return true }
    }
  }

  false
}

test "the search for a blend agrees with exact arithmetic on a small lattice, which is full of ties" (
  seed: u64,
) {
  var rng = random.new(seed)
  points = List.filled_by(1 + rng.below(7), _ => (rng.below(5), rng.below(5)))
  var flat = List<F64>()
  for (x, y) in points { flat.extend([F64(x) * 0.1, 7.0 + F64(y) * 0.3]) }
  for x in 0..5 {
    for y in 0..5 {
      blend = find_blend(flat, [F64(x) * 0.1, 7.0 + F64(y) * 0.3])
      expect (blend is none) == is_separable(points, (x, y))
    }
  }
}

test "an average of any points is found, even if they lie in a line or a plane" (seed: u64) {
  var rng = random.new(seed)
  size = 1 + rng.below(6)
  thickness = [0.0, 1e-12, 1e-7, 1e-3][rng.below(4)]
  directions = List.filled_by(1 + rng.below(size), _ => List.filled_by(size, _ => rng.normal()))

  // The first two differ, since among points a few bits apart, a rounded average is no average.
  points = List.filled_by(2 + rng.below(60), at => {
    var point = List.filled_by(size, _ => 50.0 + thickness * rng.normal())
    for direction in directions {
      step = F64(if at < 2 { at } else { rng.below(4) })
      for i, edit x in point { x += step * direction[i] }
    }

    point
  })

  flat = points.flat_map(point => point)
  var target = copy points[rng.below(points.size)]
  for _ in 0..6 {
    expect find_blend(flat, target) is not none
    nudged = List.filled_by(size, i => target[i] + 1e-8 * rng.normal() * reach(flat, target, i))
    expect find_blend(flat, nudged) is not none

    other = points[rng.below(points.size)]
    share = rng.float()
    for i, edit x in target { x += share * (other[i] - x) }
  }
}
