// Tells whether a target lies among some points, which it does if it's a weighted average of them.
//
// The points are laid end to end in one list, and each has as many values as the target.

import math

// A blend may miss by this share of the way to the furthest point. Without it, rounding would put
// every target outside points that lie along a line.
const slack = 1e-6

// Smaller entries of the tableau could be rounding error.
const negligible = 1e-9

// Returns a weight for each point, or none if the target is beyond them. The search starts from the
// first point, so that should be a central one.
pub fn find_blend(points: [F64], target: [F64]) -> List<F64>? {
  require target.size >= 1, points.size >= target.size

  claim if result is some(weights) { is_blend(points, weights, target) }

  weights = propose_weights(points, target)
  if is_blend(points, weights, target) { weights } else { none }
}

// Whether the points average to the target under these weights. A negative weight would
// extrapolate.
pub fn is_blend(points: [F64], weights: [F64], target: [F64]) -> Bool {
  if weights.size * target.size != points.size { return false }
  if not weights.all(weight => weight >= 0.0) { return false }
  if not math.sum(weights).is_near(1.0, slack) { return false }
  for i, x in target {
    scale = reach(points, target, i)
    var miss = 0.0
    for at, weight in weights {
      if weight > 0.0 {
        miss += weight * ((points[at * target.size + i] - x) / scale)
      }
    }

    if not (miss.abs() <= slack) { return false }
  }

  true
}

// How far the furthest point is from the origin along one axis, or 1 if none is any distance from
// it. Dividing by this makes the axis's units irrelevant.
pub fn reach(points: [F64], origin: [F64], axis: Int) -> F64 {
  var furthest = 0.0
  for at in axis..points.size by origin.size {
    furthest = max(furthest, (points[at] - origin[axis]).abs())
  }

  if furthest == 0.0 { 1.0 } else { furthest }
}

// Finds the blend that comes closest, by the simplex method. All the weight starts on the first
// point, and each step moves some to whatever closes the gap to the target fastest.
fn propose_weights(points: [F64], target: [F64]) -> List<F64> {
  var tableau = Tableau.new(points, target)

  // Ties can make the method go round in circles. Stopping early only refuses the target.
  for _ in 0..tableau.cells.size {
    if tableau.gap() <= slack / 2.0 { break }
    column = tableau.best_column() else break
    row = tableau.limiting_row(column) else break
    tableau.pivot(row, column)
  }

  tableau.weights()
}

// There's a row for each axis, then one that makes the weights add up to 1, and last one for the
// total gap. There's a column for each point's weight, then two for each axis, which are how far
// the blend falls short and how far it overshoots, and last one for the right-hand side. `basis`
// has the column whose value each row gives.
type Tableau { cells: List<F64>, point_count: Int, last_column: Int, basis: List<Int> }

fn Tableau.new(points: [F64], target: [F64]) -> Tableau {
  size = target.size
  point_count = points.size / size
  last_column = point_count + 2 * size
  var tableau = Tableau {
    cells: List.filled((size + 2) * (last_column + 1), 0.0),
    point_count,
    last_column,
    basis: List.filled(size + 1, 0),
  }

  for i, x in target {
    // The sign makes the first point fall short on every axis.
    scale = reach(points, target, i).copysign(x - points[i])
    for at in 0..point_count {
      tableau.cell(i, at) = (points[at * size + i] - points[i]) / scale
    }

    tableau.cell(i, last_column) = (x - points[i]) / scale
    short = point_count + 2 * i
    tableau.cell(i, short) = 1.0
    tableau.cell(i, short + 1) = -1.0
    tableau.basis[i] = short

    for column in 0..=last_column { tableau.cell(size + 1, column) += tableau.cell(i, column) }
    for column in short..=short + 1 { tableau.cell(size + 1, column) -= 1.0 }
  }

  for at in 0..point_count { tableau.cell(size, at) = 1.0 }
  tableau.cell(size, last_column) = 1.0
  tableau
}

fn Tableau.cell(self, row: Int, column: Int) -> edit F64 {
  @cells[row * (@last_column + 1) + column]
}

fn Tableau.right_side(self, row: Int) -> F64 { max(@cell(row, @last_column), 0.0) }

fn Tableau.gap(self) -> F64 { @right_side(@basis.size) }

fn Tableau.best_column(self) -> Int? {
  var best: Int? = none, fastest = negligible
  for column in 0..@last_column {
    rate = @cell(@basis.size, column)
    if rate > fastest { (best, fastest) = (column, rate) }
  }

  best
}

// The row that reaches zero first as this column's weight grows.
fn Tableau.limiting_row(self, column: Int) -> Int? {
  var first: Int? = none, limit = F64.infinity()
  for row in 0..@basis.size {
    rate = @cell(row, column)
    if rate > negligible and @right_side(row) / rate < limit {
      (first, limit) = (row, @right_side(row) / rate)
    }
  }

  first
}

fn Tableau.pivot(edit self, row: Int, column: Int) {
  @cell(row, @last_column) = @right_side(row)
  inverse = 1.0 / @cell(row, column)
  for at in 0..=@last_column { @cell(row, at) *= inverse }
  for other in 0..=@basis.size {
    if other == row { continue }
    factor = @cell(other, column)
    for at in 0..=@last_column { @cell(other, at) -= factor * @cell(row, at) }
  }

  @basis[row] = column
}

fn Tableau.weights(self) -> List<F64> {
  var weights = List.filled(@point_count, 0.0)
  for row, column in @basis {
    if column < @point_count { weights[column] = @right_side(row) }
  }

  weights
}
