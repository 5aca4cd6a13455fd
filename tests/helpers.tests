import math
import random
import responsecurve {
  Axis, Comparison, Curve, Direction, Estimate, Learner, Output, Settings, Shortfall, TimedCurve,
}

// Each axis runs from 0 to 100 in bins of 10, and every reading is steady.
pub fn settings_for(names: [Str], min_readings: Int = 4, better: Direction = :higher) -> Settings {
  Settings {
    axes: names.map(name => Axis.even(name, 0.0, 100.0, bins: 10, tolerance: 1.0)),
    output: Output { better },
    settle_time: 0s,
    max_gap: 1s,
    min_readings,
  }
}

// A pump's draw is better if it's lower, and a bin needs the default of 30 readings.
pub fn pump_settings(axes: [Axis]) -> Settings {
  Settings { axes: copy axes, output: Output { better: :lower }, settle_time: 0s, max_gap: 1s }
}

// One pump's flow has three bins, from 40 to 70. `edge` is where the first two meet.
pub fn flow_settings(edge: F64 = 50.0, noise: F64 = 0.0) -> Settings {
  pump_settings([Axis.new("flow", [40.0, edge, 60.0, 70.0], tolerance: 1.0, noise: noise)])
}

// The flow has one bin, from 40 to 50.
pub fn one_bin(noise: F64 = 0.0) -> Settings {
  pump_settings([Axis.new("flow", [40.0, 50.0], tolerance: 1.0, noise: noise)])
}

// There are this many conditions, and each has one bin.
pub fn one_box(size: Size, low: F64 = 40.0, high: F64 = 50.0) -> Settings {
  pump_settings(List.filled(size, Axis.new("x", [low, high], tolerance: 1.0)))
}

// Each point is some conditions, followed by an output.
pub fn learn(settings: Settings, points: [List<F64>]) -> Curve {
  var learner = Learner.new(settings)
  for point in points {
    _ = learner.add(Moment.epoch(), point[..point.size - 1], point[point.size - 1])
  }

  learner.freeze()
}

// Returns evenly spaced points of one condition, including both ends.
pub fn sweep(low: F64, high: F64, count: Size, output: fn(F64) -> F64) -> List<List<F64>> {
  List.filled_by(count, i => {
    x = low + (high - low) * F64(i) / F64(count - 1)
    [x, output(x)]
  })
}

// Returns this many points, which go through the given ones by turns.
pub fn cycle(points: [List<F64>], count: Size) -> List<List<F64>> {
  List.filled_by(count, i => points[i % points.size])
}

// Learns from 100 readings of each pair of a flow and its output.
pub fn hundreds(pairs: [(F64, F64)], settings: Settings = flow_settings()) -> Curve {
  learn(settings, pairs.flat_map(((flow, output)) => cycle([[flow, output]], 100)))
}

pub fn estimate_at(curve: Curve, conditions: [F64]) -> Estimate {
  :known(estimate) = curve.expected(conditions) else panic("the output should be known")
  estimate
}

pub fn on_day(day: Int, take curve: Curve) -> TimedCurve {
  TimedCurve { time: Moment.epoch() + 24h * day, curve }
}

pub fn shortfall_of(comparison: Comparison) -> Shortfall {
  comparison.shortfall else panic("nothing was compared")
}

// Whether the amount is more than two standard errors from zero.
pub fn is_significant(shortfall: Shortfall) -> Bool {
  shortfall.amount.abs() > 2.0 * shortfall.standard_error
}

pub fn shows_change(comparison: Comparison) -> Bool {
  comparison.shortfall is some(shortfall) and is_significant(shortfall)
}

// Draws planes that have all of these conditions on one side, and asks just beyond each.
pub fn expect_nothing_beyond(curve: Curve, conditions: [List<F64>], edit rng: random.Rng) {
  size = curve.settings.axes.size
  for _ in 0..20 {
    normal = List.filled_by(size, _ => rng.normal())
    limit = conditions.map(point => math.dot(point, normal)).max() else panic("empty")
    near = conditions[rng.below(conditions.size)]
    step = (limit - math.dot(near, normal)) / math.dot(normal, normal) + 1e-3
    expect curve.expected(List.filled_by(size, i => near[i] + step * normal[i])) is not :known(_)
  }
}

// Two conditions that are very large, very small or very close together. Each is at its level, or
// one step from it.
pub type OddConditions { levels: List<F64>, steps: List<F64> }

pub fn OddConditions.random(edit rng: random.Rng) -> OddConditions {
  levels = List.filled_by(2, _ => [0.0, 0.1, -45.3, 1e13, 1e-320, -9e99][rng.below(6)])
  steps = levels.map(level => [0.0, 5e-324, 0.1, level * 2e-16, level * 0.05][rng.below(5)])
  OddConditions { levels, steps }
}

pub fn OddConditions.curve(self, max_readings: Size, edit rng: random.Rng) -> Curve {
  axes = List.filled(2, Axis.new("x", [-1e100, 1e100], tolerance: 0.0))
  share = rng.float().powi(3)
  learn(Settings { ..settings_for([]), axes }, List.filled_by(1 + rng.below(max_readings), _ => {
    List.filled_by(2, i => @levels[i] + if rng.chance(share) { @steps[i] } else { 0.0 }) + [1.0]
  }))
}
