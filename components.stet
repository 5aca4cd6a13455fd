// Splits a bin's variables into parts that vary independently, by the Gram-Schmidt method.

import ./moments { Moments }

// If the other conditions explain all but this share of one's variance, the rest could be rounding
// error.
const variance_rounding = 1e-9

// So could a standard deviation of at most this share of a condition's size.
const last_digits = 1e-15

// A weighted sum of the variables, measured from their means, and the sum of its squares over the
// readings.
pub data Component { weights: List<F64>, squares: F64 }

// Returns a component for each chosen condition, which is the part that the earlier ones don't
// explain. The first list has those that varied. The second has those that didn't, each with the
// most squares that rounding could have given it.
pub fn split_conditions(
  moments: Moments,
  is_chosen: fn(Int) -> Bool,
) -> (List<Component>, List<Component>) {
  var varied = List<Component>(), unvaried = List<Component>()
  for condition in 0..moments.output() {
    if not is_chosen(condition) { continue }
    component = unexplained_part(moments, condition, varied)
    floor = rounding_floor(moments, condition)
    if component.squares > floor {
      varied.push(component)
    } else {
      unvaried.push(Component { ..component, squares: floor })
    }
  }

  (varied, unvaried)
}

// A part of this variable hasn't really varied unless its squares add up to more than this.
pub fn rounding_floor(moments: Moments, variable: Int) -> F64 {
  of_spread = moments.deviations.at(variable, variable) * variance_rounding
  of_size = F64(moments.count) * (moments.means[variable] * last_digits).powi(2)
  max(max(of_spread, of_size), F64.smallest_normal())
}

// Returns the variable, less what these components explain of it.
pub fn unexplained_part(moments: Moments, variable: Int, earlier: [Component]) -> Component {
  var weights = List.filled(moments.means.size, 0.0)
  weights[variable] = 1.0
  for component in earlier {
    slope = moments.deviations.between(weights, component.weights) / component.squares
    for i, edit weight in weights { weight -= slope * component.weights[i] }
  }

  // Rounding can take a perfect fit just below zero.
  squares = max(moments.deviations.between(weights, weights), 0.0)
  Component { weights, squares }
}
