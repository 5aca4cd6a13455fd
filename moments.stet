// Running statistics of points, each of which is a reading's conditions followed by its output.

import json { Json }
import ./periods { Period }

// Means and covariances are updated by Welford's method, which stays accurate when the values are
// large and their spread is small. `deviations` measures each point from the means, and `steps`
// measures it from the point before.
pub type Moments {
  pub readonly count: Int,
  pub readonly means: List<F64>,
  pub readonly deviations: Products,
  pub readonly steps: Products,
  latest: List<F64>,
} where count >= 1

pub Moments is Json

pub fn Moments.new(point: [F64]) -> Moments {
  zero = Products.zero(point.size)
  Moments { count: 1, means: copy point, deviations: zero, steps: zero, latest: copy point }
}

pub fn Moments.add(edit self, point: [F64]) {
  require point.size == @means.size

  @count += 1
  @deviations.add_difference(point, @means, weight: F64(@count - 1) / F64(@count))
  for i, edit mean in @means { mean += (point[i] - mean) / F64(@count) }
  @steps.add_difference(point, @latest, weight: 1.0)
  for i, edit value in @latest { value = point[i] }
}

// Takes in points that came after these, by Chan's method. `opening` is their first period.
pub fn Moments.join(edit self, later: Moments, opening: Period) {
  require later.means.size == @means.size

  claim @count == old @count + later.count

  share = F64(later.count) / F64(@count + later.count)
  @deviations.add(later.deviations, weight: 1.0)
  @deviations.add_difference(later.means, @means, weight: F64(@count) * share)
  for i, edit mean in @means { mean += (later.means[i] - mean) * share }
  @count += later.count

  // With no step between the two, many thin bins would seem to be one slow drift. The first later
  // point isn't kept, so this steps to its period's mean, and adds back the noise that a mean
  // lacks. A point's noise is half of a typical step.
  noise_share = (1.0 - 1.0 / F64(opening.count)) / 2.0 / F64(max(later.count - 1, 1))
  @steps.add_difference(opening.means, @latest, weight: 1.0)
  @steps.add(later.steps, weight: 1.0 + noise_share)
  @latest = later.latest
}

// The output's place among the variables, which is after all the conditions.
pub fn Moments.output(self) -> Int { @means.size - 1 }

// A weighted sum of a point's distances from the means. If the point is only conditions, its output
// is taken to be the mean.
pub fn Moments.value_of(self, weights: [F64], point: [F64]) -> F64 {
  require point.size <= weights.size, point.size <= @means.size

  var sum = 0.0
  for i, x in point { sum += weights[i] * (x - @means[i]) }
  sum
}

// The standard deviation of one variable among the points.
pub fn Moments.standard_deviation(self, variable: Int) -> F64 {
  (@deviations.at(variable, variable) / F64(@count)).sqrt()
}

// Returns the mean of the points if each is weighted by how far one of its variables is from `end`,
// which they all have to be on one side of. It's none if rounding could spoil that.
pub fn Moments.mean_away_from(self, variable: Int, end: F64) -> List<F64>? {
  distance = @means[variable] - end
  if distance.abs() <= 1e-6 * end.abs() { return none }
  total = distance * F64(@count)
  List.filled_by(@means.size, i => @means[i] + @deviations.at(variable, i) / total)
}

// Whether saved moments are complete for points of this size, and hold only finite numbers.
pub fn Moments.is_sound(self, size: Int) -> Bool {
  is_finite_row(@means, size)
    and is_finite_row(@latest, size)
    and @deviations.is_sound(size)
    and @steps.is_sound(size)
}

fn is_finite_row(row: [F64], size: Int) -> Bool { row.size == size and row.all(x => x.is_finite()) }

// The sums of the products of each pair of variables. They're symmetric, so each row stops at the
// diagonal.
pub type Products { rows: List<List<F64>> }

pub Products is Json

fn Products.is_sound(self, size: Int) -> Bool {
  for i, row in @rows {
    if not is_finite_row(row, i + 1) or row[i] < 0.0 { return false }
  }

  @rows.size == size
}

fn Products.zero(size: Size) -> Products {
  Products { rows: List.filled_by(size, i => List.filled(i + 1, 0.0)) }
}

fn Products.add(edit self, other: Products, weight: F64) {
  for i, edit row in @rows {
    for j, edit sum in row { sum += weight * other.rows[i][j] }
  }
}

fn Products.add_difference(edit self, a: [F64], b: [F64], weight: F64) {
  for i, edit row in @rows {
    weighted = (a[i] - b[i]) * weight
    for j, edit sum in row { sum += weighted * (a[j] - b[j]) }
  }
}

pub fn Products.at(self, i: Int, j: Int) -> F64 { @rows[max(i, j)][min(i, j)] }

// The sum of the products of two new variables, each of which is a weighted sum of the old ones.
pub fn Products.between(self, left: [F64], right: [F64]) -> F64 {
  var sum = 0.0
  for i, left_weight in left {
    for j, right_weight in right { sum += left_weight * (@at(i, j) * right_weight) }
  }

  sum
}
