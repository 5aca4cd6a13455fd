import responsecurve {
  Axis, Comparison, Curve, Direction, Estimate, Learner, Output, Settings, Shortfall, TimedCurve,
}

// Each axis runs from 0 to 100 in bins of 10, and every reading is steady.
pub fn settings_for(names: [Str], min_readings: Int = 4, better: Direction = :higher) -> Settings {
  Settings {
    axes: names.map(name => Axis.even(name, 0.0, 100.0, bins: 10, tolerance: 1.0)),
    output: Output { better },
    settle_time: 0s,
    max_gap: 1s,
    min_readings,
  }
}

// A pump's draw is better if it's lower, and a bin needs the default of 30 readings.
pub fn pump_settings(axes: [Axis]) -> Settings {
  Settings { axes: copy axes, output: Output { better: :lower }, settle_time: 0s, max_gap: 1s }
}

// One pump's flow has three bins, from 40 to 70. `edge` is where the first two meet.
pub fn flow_settings(edge: F64 = 50.0, noise: F64 = 0.0) -> Settings {
  pump_settings([Axis.new("flow", [40.0, edge, 60.0, 70.0], tolerance: 1.0, noise: noise)])
}

// Each point is some conditions, followed by an output.
pub fn learn(settings: Settings, points: [List<F64>]) -> Curve {
  var learner = Learner.new(settings)
  for point in points {
    _ = learner.add(Moment.epoch(), point[..point.size - 1], point[point.size - 1])
  }

  learner.freeze()
}

// Returns evenly spaced points of one condition, including both ends.
pub fn sweep(low: F64, high: F64, count: Size, output: fn(F64) -> F64) -> List<List<F64>> {
  List.filled_by(count, i => {
    x = low + (high - low) * F64(i) / F64(count - 1)
    [x, output(x)]
  })
}

// Returns this many points, which go through the given ones by turns.
pub fn cycle(points: [List<F64>], count: Size) -> List<List<F64>> {
  List.filled_by(count, i => points[i % points.size])
}

pub fn estimate_at(curve: Curve, conditions: [F64]) -> Estimate {
  :known(estimate) = curve.expected(conditions) else panic("the output should be known")
  estimate
}

pub fn on_day(day: Int, take curve: Curve) -> TimedCurve {
  TimedCurve { time: Moment.epoch() + 24h * day, curve }
}

// The flow has one bin, from 40 to 50.
pub fn one_bin(noise: F64 = 0.0) -> Settings {
  pump_settings([Axis.new("flow", [40.0, 50.0], tolerance: 1.0, noise: noise)])
}

pub fn shortfall_of(comparison: Comparison) -> Shortfall {
  comparison.shortfall else panic("nothing was compared")
}

pub fn shows_change(comparison: Comparison) -> Bool {
  comparison.shortfall is some(shortfall)
    and shortfall.amount.abs() > 2.0 * shortfall.standard_error
}
