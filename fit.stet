// Fits a line, or a plane for several conditions, through the readings of one bin.
//
// A bin's plain average wouldn't do. Output varies across a bin, so a machine that moved from one
// end of it to the other would seem to have changed.

import math
import ./components { Component, split_conditions, unexplained_part }
import ./moments { Moments }

// How many standard deviations a combination of conditions may lie from the trend of the readings.
const max_distance_from_trend = 4.0

// `standard_error` is the uncertainty of the typical output, and `scatter` is the standard
// deviation of single readings around it.
pub data Estimate { output: F64, standard_error: F64, scatter: F64, readings: Int }

// The fit is by least squares. The components are the conditions, each less what the earlier ones
// explain of it, and the residual is the output, less what they all explain. A component that
// never varied has no slope to fit, and is kept in `unvaried`.
pub type Fit {
  pub readonly moments: read Moments,
  pub readonly components: List<Component>,
  unvaried: List<Component>,
  pub readonly residual: Component,
}

pub fn Fit.new(moments: Moments) -> Fit {
  (components, unvaried) = split_conditions(moments, _ => true)
  residual = unexplained_part(moments, moments.output(), components)
  Fit { moments, components, unvaried, residual }
}

// It takes two more readings than there are conditions to be sure of having some scatter to
// measure.
pub fn Fit.estimate(self, conditions: [F64]) -> Estimate {
  require @moments.count >= conditions.size + 2

  readings = @moments.count
  scatter = @scatter()
  leverage = 1.0 / F64(readings) + @leverage(@components, conditions)

  // The fit passes through the means, and on it the residual is zero.
  output = @moments.means[conditions.size] - @moments.value_of(@residual.weights, conditions)
  standard_error = scatter * (leverage * @redundancy()).sqrt()
  Estimate { output, standard_error, scatter, readings }
}

// The standard deviation of single readings around the fit.
pub fn Fit.scatter(self) -> F64 {
  (@residual.squares / F64(@moments.count - 1 - @components.size)).sqrt()
}

// How many readings it takes to learn as much as from one independent reading. Those that are close
// in time tend to err alike, and without this, a faster logger would seem to give more certainty.
fn Fit.redundancy(self) -> F64 {
  if @residual.squares == 0.0 { return 1.0 }

  // The Durbin-Watson statistic is about 2 for independent errors, and near 0 for a slow drift.
  durbin_watson = @moments.steps.between(@residual.weights, @residual.weights) / @residual.squares
  correlation = (1.0 - durbin_watson / 2.0).clamp(0.0, 1.0)

  // At best each reading counts as one, and at worst they all do together.
  min((1.0 + correlation) / (1.0 - correlation), F64(@moments.count))
}

// If conditions moved together, as a pump's flow and head do, a combination can be far from every
// reading though each of its values was seen. It's then much further from the means, measured along
// the components, than it is along the separate conditions.
pub fn Fit.is_off_trend(self, conditions: [F64]) -> Bool {
  jointly = @leverage(@components, conditions) + @leverage(@unvaried, conditions)
  var separately = 0.0
  for i, x in conditions {
    squares = @moments.deviations.at(i, i)
    if squares > 0.0 { separately += (x - @moments.means[i]).powi(2) / squares }
  }

  (jointly - separately) * F64(@moments.count) > max_distance_from_trend.powi(2)
}

// The squared distance from the means, as a share of the total for all the readings.
fn Fit.leverage(self, components: [Component], conditions: [F64]) -> F64 {
  math.sum_of(
    components,
    component => @moments.value_of(component.weights, conditions).powi(2) / component.squares,
  )
}
