// What the user decides before learning starts.

import time
import ./grid { Axis, max_magnitude }

// A reading has one condition for each axis. It's steady once every condition has stayed within its
// axis's tolerance for settle_time, with no two readings more than max_gap apart. A bin is used
// once it has min_readings steady readings.
pub data Settings {
  axes: List<Axis>,
  output: Output,
  settle_time: time.Seconds,
  max_gap: time.Seconds,
  min_readings: Int = 30,
}

// An output outside low to high is a faulty reading, or one from a machine that's switched off. If
// there's a tolerance, the output has to settle too.
pub data Output {
  better: Direction,
  low: F64 = -max_magnitude,
  high: F64 = max_magnitude,
  tolerance: F64? = none,
}

// Higher is better for a turbine's power, and lower for a pump's draw.
pub type Direction = higher | lower

pub table InvalidSettings | message: Str {
  no_axes                 | "there has to be at least one axis"
  output_range            | "the output needs a low below its high, both from -1e100 to 1e100"
  output_tolerance        | "the output's tolerance has to be 0 or more"
  settle_time             | "settle_time can't be negative"
  max_gap                 | "max_gap has to be more than 0"
  min_readings            | "min_readings has to be at least 2 more than the number of axes"
}

InvalidSettings is Shown {
  fn text(self) -> Text { @message }
}

internal fn Settings.problem(self) -> InvalidSettings? {
  if @axes.is_empty() { return :no_axes }
  if not (-max_magnitude <= @output.low < @output.high <= max_magnitude) { return :output_range }
  if @output.tolerance is some(tolerance) and not (tolerance >= 0.0) { return :output_tolerance }
  if @settle_time < 0s { return :settle_time }
  if @max_gap <= 0s { return :max_gap }

  // A bin's readings have to fix a level and a slope for each axis, with one over to show scatter.
  if @min_readings < @axes.size + 2 { return :min_readings }
  none
}

// Whether two settings are the same, but for the rounding of edges.
internal spec fn Settings.agrees_with(self, other: Settings) -> Bool {
  @output == other.output
    and @settle_time == other.settle_time
    and @max_gap == other.max_gap
    and @min_readings == other.min_readings
    and @axes.size == other.axes.size
    and every i, axis in @axes { axis.agrees_with(other.axes[i]) }
}

// Whether curves that are learned with these two can be compared.
internal fn Settings.matches(self, other: Settings) -> Bool {
  claim if self == other { result }
  claim result == @agrees_with(other)

  if Settings { ..self, axes: other.axes } != other or @axes.size != other.axes.size {
    return false
  }

  for i, axis in @axes {
    if not axis.matches(other.axes[i]) { return false }
  }

  true
}

internal fn Output.accepts(self, value: F64) -> Bool { @low <= value <= @high }
