import math
import random
import responsecurve { Axis, Comparison, Curve, compare }
import ./helpers { learn, pump_settings }

// Each condition has a sensor with this much noise, and adds this slope times itself to the draw.
data Pump { noises: List<F64>, slopes: List<F64>, wear: F64 = 0.0 }

const flow_only = Pump { noises: [0.25], slopes: [0.2] }

// The pump runs at each set point in turn, and its draw has a little noise of its own. Each axis
// runs from 0 to 100 in bins of 10.
fn Pump.watch(self, set_points: [List<F64>], readings: Size, edit rng: random.Rng) -> Curve {
  axes = @noises.map(noise => Axis.even("x", 0.0, 100.0, bins: 10, tolerance: 1.0, noise: noise))
  var points = List<List<F64>>()
  for step in 0..readings {
    conditions = set_points[step % set_points.size]
    draw = math.dot(@slopes, conditions) + @wear + 0.02 * rng.normal()
    points.push(List.filled_by(axes.size, i => conditions[i] + @noises[i] * rng.normal()) + [draw])
  }

  learn(pump_settings(axes), points)
}

fn shows_change(comparison: Comparison) -> Bool {
  comparison.shortfall is some(shortfall)
    and shortfall.amount.abs() > 2.0 * shortfall.standard_error
}

test "a noisy flow meter doesn't make a healthy pump look worn" {
  var rng = random.new(1)
  baseline = flow_only.watch([[45.0]], 2000, edit rng)
  expect not shows_change(compare(baseline, flow_only.watch([[45.5]], 2000, edit rng)))
}
