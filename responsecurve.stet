// Learns a machine's typical output for each operating condition from steady readings, and measures
// later performance against it on equal terms.

pub module

import ./comparison
import ./curve
import ./fit
import ./grid
import ./joining
import ./learner
import ./rate
import ./settings
import ./trend

// Choosing how to learn.
pub type Settings = settings.Settings
pub type Output = settings.Output
pub type Direction = settings.Direction
pub type InvalidSettings = settings.InvalidSettings
pub type Axis = grid.Axis
pub type AxisProblem = grid.AxisProblem
pub type InvalidAxis = grid.InvalidAxis

// Learning a curve.
pub type Learner = learner.Learner
pub type Curve = curve.Curve
pub type InvalidCurve = curve.InvalidCurve
pub type Outcome = curve.Outcome
pub type Tally = curve.Tally
pub type WrongConditionCount = curve.WrongConditionCount

// Reading a curve.
pub type Expectation = curve.Expectation
pub type Estimate = fit.Estimate
pub type Row = curve.Row
pub type Need = curve.Need
pub type Region = grid.Region
pub type Interval = grid.Interval

// Comparing two curves.
pub type Mix = comparison.Mix
pub type Comparison = comparison.Comparison
pub type Shortfall = comparison.Shortfall
pub type Coverage = comparison.Coverage
pub type ComparedBin = comparison.ComparedBin
pub type LeftOutBin = comparison.LeftOutBin
pub type Exclusion = comparison.Exclusion
pub type DifferentSettings = comparison.DifferentSettings

// Measures the later curve against the baseline, under the same mix of conditions.
pub fn compare(baseline: Curve, later: Curve, mix: Mix = :later) -> Comparison
    fails DifferentSettings {
  claim same as comparison.compare

  comparison.compare(baseline, later, mix)
}

// Joining curves.
pub type InvalidJoin = joining.InvalidJoin

// Pools the readings of several curves, oldest first, into a new one.
pub fn join(curves: [Curve]) -> Curve fails InvalidJoin {
  claim same as joining.join

  joining.join(curves)
}

// Following wear over time.
pub type TimedCurve = trend.TimedCurve
pub type Trend = trend.Trend
pub type TrendEntry = trend.TrendEntry
pub type Rate = rate.Rate
pub type Verdict = rate.Verdict
pub type InvalidTrend = trend.InvalidTrend

// Measures each later curve against the baseline over the same bins, and finds the rate of wear. A
// curve is skipped if it would leave out more than `max_share_left_out` of the baseline's binned
// readings. The verdict is unclear unless the line moves by more than `min_share_moved` of the
// expected output's size. That isn't 0 by default, since a bend in the response leaves a small
// error that follows demand, which no standard error covers.
pub fn follow(
  baseline: Curve,
  later: [TimedCurve],
  max_share_left_out: F64 = 0.5,
  min_share_moved: F64 = 0.001,
) -> Trend fails InvalidTrend {
  claim same as trend.follow

  trend.follow(baseline, later, max_share_left_out, min_share_moved)
}
