// Fits a line, or a plane for several conditions, through the readings of one bin.
//
// A bin's plain average wouldn't do. Output varies across a bin, so a machine that moved from one
// end of it to the other would seem to have changed.

import math
import ./components { Component, split_conditions, unexplained_part }
import ./moments { Moments }
import ./periods { Period, Periods, Pulls }

// How many standard deviations a combination of conditions may lie from the trend of the readings.
const max_distance_from_trend = 4.0

// `standard_error` is the uncertainty of the typical output, and `scatter` is the standard
// deviation of single readings around it.
pub data Estimate { output: F64, standard_error: F64, scatter: F64, readings: Int }

// The fit is by least squares. The components are the conditions, each less what the earlier ones
// explain of it, and the residual is the output, less what they all explain. A component that
// never varied has no slope to fit, and is kept in `unvaried`.
pub type Fit {
  moments: read Moments,
  components: List<Component>,
  unvaried: List<Component>,
  residual: Component,
}

pub fn Fit.new(moments: Moments) -> Fit {
  (components, unvaried) = split_conditions(moments, _ => true)
  residual = unexplained_part(moments, moments.output(), components)
  Fit { moments, components, unvaried, residual }
}

// It takes two more readings than there are conditions to be sure of having some scatter to
// measure.
pub fn Fit.estimate(self, conditions: [F64]) -> Estimate {
  require @moments.count >= conditions.size + 2

  readings = @moments.count
  scatter = @scatter()
  leverage = 1.0 / F64(readings) + @leverage(@components, conditions)

  // The fit passes through the means, and on it the residual is zero.
  output = @moments.means[conditions.size] - @moments.value_of(@residual.weights, conditions)
  standard_error = scatter * (leverage * @redundancy()).sqrt()
  Estimate { output, standard_error, scatter, readings }
}

fn Fit.scatter(self) -> F64 {
  (@residual.squares / F64(@moments.count - 1 - @components.size)).sqrt()
}

// How far the errors in each period of this length moved the estimate for these conditions.
pub fn Fit.pulls(self, periods: Periods, length: Int, conditions: [F64]) -> Pulls {
  tilt = @tilt(conditions)
  periods.pulls(length, @moments.count, period => @pull_of(period, tilt))
}

// The standard error that's due to lasting errors, for these conditions.
//
// The fit follows a period that's nearly alone in some part of the bin, so that period's error
// doesn't show. It's taken to be like the errors that do, and no larger than a single reading's.
pub fn Fit.lasting_error(self, periods: Periods, conditions: [F64]) -> F64 {
  length = periods.length()
  tilt = @tilt(conditions)
  unseen = math.sum_of(
    periods.list.chunks_by(period => period.first / length),
    run => @unseen_variance(run, tilt),
  )

  // In the bin's average, where all readings weigh the same, the fit hides the least.
  count = @moments.count
  of_total = periods.pulls(
    length,
    count,
    period => F64(period.count) * @moments.value_of(@residual.weights, period.means),
  )
  hidden = min(of_total.standard_error() * (max(unseen, 0.0) / F64(count)).sqrt(), @scatter())
  periods.pulls(length, count, period => @pull_of(period, tilt)).standard_error().hypot(hidden)
}

// How much of an estimate's variance the fit hides by following these periods, if each reading's is
// 1. That's less the amount that their share of the readings would hide, which `pulls` allows for.
fn Fit.unseen_variance(self, periods: [Period], tilt: Component) -> F64 {
  if periods.all(period => period.products is none) { return 0.0 }

  // These add up the readings' weights, and each variable's distance from its mean, times those.
  var total = 0.0, sums = List.filled(@moments.means.size, 0.0)
  for period in periods {
    weight = @weight_of(period, tilt)
    total += weight
    for i, edit sum in sums {
      sum += weight * (period.means[i] - @moments.means[i]) + period.product(i, tilt.weights)
    }
  }

  count = F64(@moments.count)
  followed = total.powi(2) / count
    + math.sum_of(@components, each => math.dot(each.weights, sums).powi(2) / each.squares)
  squared_weights = total / count + math.dot(tilt.weights, sums)
  followed - F64(periods.sum(period => period.count)) / count * squared_weights
}

// An estimate is a weighted average of the outputs. A reading's weight is an equal share, plus this
// component's value there, which favors the readings that lie toward these conditions.
fn Fit.tilt(self, conditions: [F64]) -> Component {
  var weights = List.filled(@moments.means.size, 0.0)
  for component in @components {
    slope = @moments.value_of(component.weights, conditions) / component.squares
    for i, edit weight in weights { weight += slope * component.weights[i] }
  }

  Component { weights, squares: @leverage(@components, conditions) }
}

// The total of the weights of a period's readings.
fn Fit.weight_of(self, period: Period, tilt: Component) -> F64 {
  F64(period.count) * (1.0 / F64(@moments.count) + @moments.value_of(tilt.weights, period.means))
}

// The sum of a period's errors, each times its reading's weight.
fn Fit.pull_of(self, period: Period, tilt: Component) -> F64 {
  var pull = @weight_of(period, tilt) * @moments.value_of(@residual.weights, period.means)
  for i, weight in @residual.weights { pull += weight * period.product(i, tilt.weights) }
  pull
}

// How many readings it takes to learn as much as from one independent reading. Those that are close
// in time tend to err alike, and without this, a faster logger would seem to give more certainty.
fn Fit.redundancy(self) -> F64 {
  if @residual.squares == 0.0 { return 1.0 }

  // The Durbin-Watson statistic is about 2 for independent errors, and near 0 for a slow drift.
  durbin_watson = @moments.steps.between(@residual.weights, @residual.weights) / @residual.squares
  correlation = (1.0 - durbin_watson / 2.0).clamp(0.0, 1.0)

  // At best each reading counts as one, and at worst they all do together.
  min((1.0 + correlation) / (1.0 - correlation), F64(@moments.count))
}

// If conditions moved together, as a pump's flow and head do, a combination can be far from every
// reading though each of its values was seen. It's then much further from the means, measured along
// the components, than it is along the separate conditions.
pub fn Fit.is_off_trend(self, conditions: [F64]) -> Bool {
  jointly = @leverage(@components, conditions) + @leverage(@unvaried, conditions)
  var separately = 0.0
  for i, x in conditions {
    squares = @moments.deviations.at(i, i)
    if squares > 0.0 { separately += (x - @moments.means[i]).powi(2) / squares }
  }

  (jointly - separately) * F64(@moments.count) > max_distance_from_trend.powi(2)
}

// The squared distance from the means, as a share of the total for all the readings.
fn Fit.leverage(self, components: [Component], conditions: [F64]) -> F64 {
  math.sum_of(
    components,
    component => @moments.value_of(component.weights, conditions).powi(2) / component.squares,
  )
}
