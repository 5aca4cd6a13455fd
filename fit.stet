// Fits a line, or a plane for several conditions, through the readings of one bin.
//
// A bin's plain average wouldn't do. Output varies across a bin, so a machine that moved from one
// end of it to the other would seem to have changed.

import math
import ./moments { Moments }
import ./periods { Period, Periods, Pulls }

// A condition is left out of the fit if the others explain all but this share of its variance,
// since the rest could be rounding error.
const negligible_share = 1e-9

// So is one whose standard deviation is at most this share of its size, which is its last digits.
const last_digits = 1e-15

// How many standard deviations a combination of conditions may lie from the trend of the readings.
const max_distance_from_trend = 4.0

// `standard_error` is the uncertainty of the typical output, and `scatter` is the standard
// deviation of single readings around it.
pub data Estimate { output: F64, standard_error: F64, scatter: F64, readings: Int }

// A weighted sum of the variables, measured from their means, and the sum of its squares over the
// readings.
data Component { weights: List<F64>, squares: F64 }

// The fit is by least squares. The components are the conditions, each less what the earlier ones
// explain of it, and the residual is the output, less what they all explain. A component that
// never varied has no slope to fit, and is kept in `unvaried`.
pub type Fit {
  moments: read Moments,
  components: List<Component>,
  unvaried: List<Component>,
  residual: Component,
}

pub fn Fit.new(moments: Moments) -> Fit {
  output = moments.means.size - 1
  var components = List<Component>(), unvaried = List<Component>()
  for condition in 0..output {
    component = unexplained_part(moments, condition, components)
    floor = rounding_floor(moments, condition)
    if component.squares > floor {
      components.push(component)
    } else {
      unvaried.push(Component { ..component, squares: floor })
    }
  }

  residual = unexplained_part(moments, output, components)
  Fit { moments, components, unvaried, residual }
}

fn rounding_floor(moments: Moments, variable: Int) -> F64 {
  of_spread = moments.deviations.at(variable, variable) * negligible_share
  of_size = F64(moments.count) * (moments.means[variable] * last_digits).powi(2)
  max(max(of_spread, of_size), F64.smallest_normal())
}

// One step of Gram-Schmidt.
fn unexplained_part(moments: Moments, variable: Int, earlier: [Component]) -> Component {
  var weights = List.filled(moments.means.size, 0.0)
  weights[variable] = 1.0
  for component in earlier {
    slope = moments.deviations.between(weights, component.weights) / component.squares
    for i, edit weight in weights { weight -= slope * component.weights[i] }
  }

  // Rounding can take a perfect fit just below zero.
  squares = max(moments.deviations.between(weights, weights), 0.0)
  Component { weights, squares }
}

// The part of one condition that some others don't explain. `spread` is its standard deviation
// among the readings, `slope` is how the output follows it, and `distance` is how far a query is
// from its mean.
pub data OwnPart { spread: F64, slope: F64, distance: F64 }

// It's none if that part never varied.
pub fn own_part(moments: Moments, condition: Int, others: [Int], query: [F64]) -> OwnPart? {
  var components = List<Component>()
  for other in others {
    component = unexplained_part(moments, other, components)
    if component.squares > rounding_floor(moments, other) { components.push(component) }
  }

  part = unexplained_part(moments, condition, components)
  if part.squares <= rounding_floor(moments, condition) { return none }
  residual = unexplained_part(moments, moments.means.size - 1, [part])
  OwnPart {
    spread: (part.squares / F64(moments.count)).sqrt(),
    slope: -residual.weights[condition],
    distance: part.value_at(query, moments.means),
  }
}

// It takes two more readings than there are conditions to be sure of having some scatter to
// measure.
pub fn Fit.estimate(self, conditions: [F64]) -> Estimate {
  require @moments.count >= conditions.size + 2

  readings = @moments.count
  scatter = @scatter()
  leverage = 1.0 / F64(readings) + @leverage(@components, conditions)

  // The fit passes through the means, and on it the residual is zero.
  output = @moments.means[conditions.size] - @value_of(@residual, conditions)
  standard_error = scatter * (leverage * @redundancy()).sqrt()
  Estimate { output, standard_error, scatter, readings }
}

fn Fit.scatter(self) -> F64 {
  (@residual.squares / F64(@moments.count - 1 - @components.size)).sqrt()
}

// How far the errors in each period of this length moved the estimate for these conditions.
pub fn Fit.pulls(self, periods: Periods, length: Int, conditions: [F64]) -> Pulls {
  tilt = @tilt(conditions)
  periods.pulls(length, @moments.count, period => @pull_of(period, tilt))
}

// The standard error that's due to lasting errors, for these conditions.
//
// The fit follows a period that's nearly alone in some part of the bin, so that period's error
// doesn't show. It's taken to be like the errors that do, and no larger than a single reading's.
pub fn Fit.lasting_error(self, periods: Periods, conditions: [F64]) -> F64 {
  length = periods.length()
  tilt = @tilt(conditions)
  unseen = math.sum_of(
    periods.list.chunks_by(period => period.first / length),
    run => @unseen_variance(run, tilt),
  )

  // In the bin's average, where all readings weigh the same, the fit hides the least.
  count = @moments.count
  of_total =
    periods.pulls(length, count, period => F64(period.count) * @value_of(@residual, period.means))
  hidden = min(of_total.standard_error() * (max(unseen, 0.0) / F64(count)).sqrt(), @scatter())
  periods.pulls(length, count, period => @pull_of(period, tilt)).standard_error().hypot(hidden)
}

// How much of an estimate's variance the fit hides by following these periods, if each reading's is
// 1. That's less the amount that their share of the readings would hide, which `pulls` allows for.
fn Fit.unseen_variance(self, periods: [Period], tilt: Component) -> F64 {
  if periods.all(period => period.products is none) { return 0.0 }

  // These add up the readings' weights, and each variable's distance from its mean, times those.
  var total = 0.0, sums = List.filled(@moments.means.size, 0.0)
  for period in periods {
    weight = @weight_of(period, tilt)
    total += weight
    for i, edit sum in sums {
      sum += weight * (period.means[i] - @moments.means[i]) + period.product(i, tilt.weights)
    }
  }

  count = F64(@moments.count)
  followed = total.powi(2) / count
    + math.sum_of(@components, each => math.dot(each.weights, sums).powi(2) / each.squares)
  squared_weights = total / count + math.dot(tilt.weights, sums)
  followed - F64(periods.sum(period => period.count)) / count * squared_weights
}

// An estimate is a weighted average of the outputs. A reading's weight is an equal share, plus this
// component's value there, which favors the readings that lie toward these conditions.
fn Fit.tilt(self, conditions: [F64]) -> Component {
  var weights = List.filled(@moments.means.size, 0.0)
  for component in @components {
    slope = @value_of(component, conditions) / component.squares
    for i, edit weight in weights { weight += slope * component.weights[i] }
  }

  Component { weights, squares: @leverage(@components, conditions) }
}

// The total of the weights of a period's readings.
fn Fit.weight_of(self, period: Period, tilt: Component) -> F64 {
  F64(period.count) * (1.0 / F64(@moments.count) + @value_of(tilt, period.means))
}

// The sum of a period's errors, each times its reading's weight.
fn Fit.pull_of(self, period: Period, tilt: Component) -> F64 {
  var pull = @weight_of(period, tilt) * @value_of(@residual, period.means)
  for i, weight in @residual.weights { pull += weight * period.product(i, tilt.weights) }
  pull
}

// How many readings it takes to learn as much as from one independent reading. Those that are close
// in time tend to err alike, and without this, a faster logger would seem to give more certainty.
fn Fit.redundancy(self) -> F64 {
  if @residual.squares == 0.0 { return 1.0 }

  // The Durbin-Watson statistic is about 2 for independent errors, and near 0 for a slow drift.
  durbin_watson = @moments.steps.between(@residual.weights, @residual.weights) / @residual.squares
  correlation = (1.0 - durbin_watson / 2.0).clamp(0.0, 1.0)

  // At best each reading counts as one, and at worst they all do together.
  min((1.0 + correlation) / (1.0 - correlation), F64(@moments.count))
}

// If conditions moved together, as a pump's flow and head do, a combination can be far from every
// reading though each of its values was seen. It's then much further from the means, measured along
// the components, than it is along the separate conditions.
pub fn Fit.is_off_trend(self, conditions: [F64]) -> Bool {
  jointly = @leverage(@components, conditions) + @leverage(@unvaried, conditions)
  var separately = 0.0
  for i, x in conditions {
    squares = @moments.deviations.at(i, i)
    if squares > 0.0 { separately += (x - @moments.means[i]).powi(2) / squares }
  }

  (jointly - separately) * F64(@moments.count) > max_distance_from_trend.powi(2)
}

// The squared distance from the means, as a share of the total for all the readings.
fn Fit.leverage(self, components: [Component], conditions: [F64]) -> F64 {
  math.sum_of(components, component => @value_of(component, conditions).powi(2) / component.squares)
}

// A component's value at a point. If that's only conditions, the output is taken to be the mean.
fn Fit.value_of(self, component: Component, point: [F64]) -> F64 {
  component.value_at(point, @moments.means)
}

fn Component.value_at(self, point: [F64], means: [F64]) -> F64 {
  var sum = 0.0
  for i, x in point { sum += @weights[i] * (x - means[i]) }
  sum
}
