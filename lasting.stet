// Measures how far an estimate may have been moved by errors that last for many readings.
//
// An estimate is a weighted average of a bin's outputs. So the errors of one period pull it by
// their sum, each times its reading's weight, and the sizes of those pulls give its standard error.

import math
import ./fit { Fit }
import ./periods { Period, Periods, Pulls }

// The weights that one estimate gives to the readings. Each has an equal share, plus its distances
// from the means times `tilt`, which favors those that lie toward the estimate's conditions.
pub type Weighting { fit: read Fit, tilt: List<F64> }

pub fn Weighting.new(fit: Fit, conditions: [F64]) -> Weighting {
  var tilt = List.filled(fit.moments.means.size, 0.0)
  for component in fit.components {
    slope = fit.moments.value_of(component.weights, conditions) / component.squares
    for i, edit weight in tilt { weight += slope * component.weights[i] }
  }

  Weighting { fit, tilt }
}

// The standard error that's due to lasting errors: those that show, and those that the fit
// absorbed.
pub fn Weighting.lasting_error(self, periods: Periods) -> F64 {
  length = periods.length()
  @pulls(periods, length).standard_error().hypot(@absorbed_error(periods, length))
}

// How far the errors in each period of this length moved the estimate.
pub fn Weighting.pulls(self, periods: Periods, length: Int) -> Pulls {
  periods.pulls(length, @fit.moments.count, period => @pull_of(period))
}

// The sum of a period's errors, each times its reading's weight.
fn Weighting.pull_of(self, period: Period) -> F64 {
  var pull = @weight_of(period) * mean_error(@fit, period)
  for i, weight in @fit.residual.weights { pull += weight * period.product(i, @tilt) }
  pull
}

// The total of the weights of a period's readings.
fn Weighting.weight_of(self, period: Period) -> F64 {
  moments = @fit.moments
  F64(period.count) * (1.0 / F64(moments.count) + moments.value_of(@tilt, period.means))
}

// How far a period's outputs lie above the fit, on average.
fn mean_error(fit: Fit, period: Period) -> F64 {
  fit.moments.value_of(fit.residual.weights, period.means)
}

// If a period is nearly alone in some part of the bin, the fit tilts to pass through it. That
// absorbs its error, which is then in the estimate but not in the pulls. It's taken to be like the
// errors that do show, and no larger than a single reading's.
fn Weighting.absorbed_error(self, periods: Periods, length: Int) -> F64 {
  count = @fit.moments.count
  absorbed = math.sum_of(
    periods.list.chunks_by(period => period.first / length),
    run => @absorbed_variance(run),
  )

  // The errors show best in the plain sum of the outputs. If each reading's variance were 1, that
  // sum's would be `count`, so its real standard error gives the scale for `absorbed`.
  error_of_sum = periods
    .pulls(length, count, period => F64(period.count) * mean_error(@fit, period))
    .standard_error()
  min(error_of_sum * (max(absorbed, 0.0) / F64(count)).sqrt(), @fit.scatter())
}

// How much variance is missing from the pull of these periods, which are measured as one, if each
// reading's error has a variance of 1.
fn Weighting.absorbed_variance(self, run: [Period]) -> F64 {
  // A period has no products in two cases, and neither adds anything. If it's a single reading, the
  // fit's own standard error covers it. If it's from an older save, it doesn't say where its
  // readings lay, and such a save keeps the standard errors that it always gave.
  if run.all(period => period.products is none) { return 0.0 }

  // These add up the readings' weights, and each variable's distance from its mean, times those.
  moments = @fit.moments
  var total_weight = 0.0, weighted_sums = List.filled(moments.means.size, 0.0)
  for period in run {
    weight = @weight_of(period)
    total_weight += weight
    for i, edit sum in weighted_sums {
      sum += weight * (period.means[i] - moments.means[i]) + period.product(i, @tilt)
    }
  }

  count = F64(moments.count)
  into_level = total_weight.powi(2) / count
  into_slopes = math.sum_of(
    @fit.components,
    each => math.dot(each.weights, weighted_sums).powi(2) / each.squares,
  )

  // With nothing absorbed, the pull's variance would be the sum of its squared weights.
  // `Periods.pulls` already puts back the run's share of that, by its number of readings.
  whole_variance = total_weight / count + math.dot(@tilt, weighted_sums)
  put_back = F64(run.sum(period => period.count)) / count * whole_variance
  into_level + into_slopes - put_back
}
