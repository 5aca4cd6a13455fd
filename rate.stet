// Fits a line through shortfalls over time, and says whether it really rises or falls.

import math { pi }

const seconds_per_day = 24.0 * 60.0 * 60.0
const confidence = 0.95

// A line that moves by no more than this share of the expected output could be rounding error.
const output_rounding = 1e-9

pub data Sample { time: Moment, amount: F64 }

// `per_day` is how much the shortfall grows in 24 hours. To count, it has to be more than
// `critical_t` standard errors from zero.
pub data Rate { per_day: F64, standard_error: F64, critical_t: F64 }

pub type Verdict = worsening | improving | unclear

// Fits by least squares, to samples whose times strictly rise. It takes three to show any scatter.
//
// An error that drifts with time doesn't show as scatter. The rate is the sum of the amounts, each
// times a weight, and `drift_of` takes those weights and says how far off such a sum may be.
pub fn rate_of(samples: [Sample], drift_of: fn([F64]) -> F64) -> Rate? {
  claim (result is none) == (samples.size < 3)

  if samples.size < 3 { return none }

  // Measuring from the first sample keeps the digits that differ, and a level line exactly level.
  days = centered(samples.map(sample => days_between(samples[0].time, sample.time)))
  amounts = centered(samples.map(sample => sample.amount - samples[0].amount))
  day_squares = math.dot(days, days)
  per_day = math.dot(days, amounts) / day_squares

  var misses = 0.0
  for i, amount in amounts { misses = misses.hypot(amount - per_day * days[i]) }
  freedom = samples.size - 2
  from_scatter = misses / (F64(freedom) * day_squares).sqrt()
  from_drift = drift_of(days.map(day => day / day_squares))
  Rate { per_day, standard_error: from_scatter.hypot(from_drift), critical_t: critical_t(freedom) }
}

pub fn days_between(from: Moment, to: Moment) -> F64 {
  (to - from).float_seconds() / seconds_per_day
}

fn centered(values: [F64]) -> List<F64> {
  mean = math.sum(values) / F64(values.size)
  values.map(value => value - mean)
}

// Judges a rate that was measured over this many days, for a machine with this expected output. The
// line has to move by more than `min_share` of that.
//
// By default only rounding is ruled out, since a caller who judges a rate alone knows best what
// else could have moved it. `follow` passes its own share, because its shortfalls come from fitted
// bins.
pub fn Rate.verdict(self, days: F64, expected: F64, min_share: F64 = 0.0) -> Verdict {
  move = (@per_day * days).abs()
  if not [min_share, output_rounding].all(share => move > share * expected.abs()) {
    return :unclear
  }

  margin = @critical_t * @standard_error
  if @per_day > margin { :worsening } else if @per_day < -margin { :improving } else { :unclear }
}

// Student's t, two-sided, for these degrees of freedom. It's found by halving a range of angles,
// until a float can tell no more.
fn critical_t(freedom: Int) -> F64 {
  var low = 0.0, high = pi / 2.0
  for _ in 0..64 {
    middle = (low + high) / 2.0
    if chance_within(middle, freedom) < confidence { low = middle } else { high = middle }
  }

  F64(freedom).sqrt() * high.tan()
}

// The chance that t is no further from zero than √freedom × tan(angle). These finite series are
// 26.7.3 and 26.7.4 in Abramowitz and Stegun.
fn chance_within(angle: F64, freedom: Int) -> F64 {
  is_odd = freedom % 2 == 1
  cosine = angle.cos()
  var sum = 0.0, term = if is_odd { cosine } else { 1.0 }
  for power in freedom % 2..freedom by 2 {
    sum += term
    term *= cosine * cosine * F64(power + 1) / F64(power + 2)
  }

  if is_odd { (angle + angle.sin() * sum) * 2.0 / pi } else { angle.sin() * sum }
}
