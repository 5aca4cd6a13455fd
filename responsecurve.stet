// Learns a machine's typical output for each operating condition from steady readings, and measures
// later performance against it on equal terms.

pub module

import ./comparison
import ./curve
import ./fit
import ./grid
import ./joining
import ./learner
import ./settings

// Choosing how to learn.
pub type Settings = settings.Settings
pub type Output = settings.Output
pub type Direction = settings.Direction
pub type InvalidSettings = settings.InvalidSettings
pub type Axis = grid.Axis
pub type AxisProblem = grid.AxisProblem
pub type InvalidAxis = grid.InvalidAxis

// Learning a curve.
pub type Learner = learner.Learner
pub type Curve = curve.Curve
pub type InvalidCurve = curve.InvalidCurve
pub type Outcome = curve.Outcome
pub type Tally = curve.Tally
pub type WrongConditionCount = curve.WrongConditionCount

// Reading a curve.
pub type Expectation = curve.Expectation
pub type Estimate = fit.Estimate
pub type Need = curve.Need
pub type Region = grid.Region
pub type Interval = grid.Interval

// Comparing two curves.
pub type Mix = comparison.Mix
pub type Comparison = comparison.Comparison
pub type Shortfall = comparison.Shortfall
pub type Coverage = comparison.Coverage
pub type ComparedBin = comparison.ComparedBin
pub type LeftOutBin = comparison.LeftOutBin
pub type Exclusion = comparison.Exclusion
pub type DifferentSettings = comparison.DifferentSettings

// Measures the later curve against the baseline, under the same mix of conditions.
pub fn compare(baseline: Curve, later: Curve, mix: Mix = :later) -> Comparison
    fails DifferentSettings {
  claim same as comparison.compare

  comparison.compare(baseline, later, mix)
}

// Joining curves.
pub type InvalidJoin = joining.InvalidJoin

// Pools the readings of several curves, oldest first, into a new one.
pub fn join(curves: [Curve]) -> Curve fails InvalidJoin {
  claim same as joining.join

  joining.join(curves)
}
