// Helpers that sum up points, for the tests of the modules that work with those sums.

import ./moments { Moments }
import ./periods { Period }

pub fn moments_of(points: [List<F64>]) -> Moments {
  var moments = Moments.new(points[0])
  for point in points[1..] { moments.add(point) }
  moments
}

pub fn period_of(points: [List<F64>]) -> Period {
  moments = moments_of(points)
  size = moments.means.size
  products = List.filled_by((size - 1) * size, at => moments.deviations.at(at / size, at % size))
  Period { first: 0, count: points.size, products, means: moments.means }
}
