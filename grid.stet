// Divides the operating conditions into bins, with one axis for each condition.

import json { Json }

// The statistics add up the squares of readings, which would overflow with much larger numbers.
pub const max_magnitude = 1e100

// Edges that differ by less than this share of a bin's width differ only by rounding.
const edge_rounding = 1e-6

// One operating condition, such as flow or wind speed. A bin includes its lower edge, and the last
// one includes its upper edge too. The tolerance is how far the condition may wander, from lowest
// to highest, and still be steady. The noise is the standard deviation of its sensor's error on one
// reading.
pub type Axis {
  pub readonly name: Text,
  pub readonly edges: List<F64>,
  pub readonly tolerance: F64,
  pub readonly noise: F64 = 0.0,
}
  claim @edges.size >= 2 and axis_problem(@edges, @tolerance, @noise) is none

Axis is Equal
pub Axis is Json

pub table AxisProblem | message: Str {
  no_bins             | "needs at least one bin"
  edge_too_large      | "needs edges that are numbers from -1e100 to 1e100"
  edges_out_of_order  | "needs each edge to be above the one before"
  negative_tolerance  | "needs a tolerance of 0 or more"
  invalid_noise       | "needs a noise that's finite, and 0 or more"
}

pub data InvalidAxis { name: Text, problem: AxisProblem }

InvalidAxis is Shown {
  fn text(self) -> Text { "the axis {@name} {@problem.message}" }
}

// Makes an axis whose bins lie between these edges, so they can differ in width.
pub fn Axis.new(name: Str, edges: [F64], tolerance: F64, noise: F64 = 0.0) -> Axis
    fails InvalidAxis {
  if axis_problem(edges, tolerance, noise) is some(problem) { fail InvalidAxis { name, problem } }
  Axis { name, edges: copy edges, tolerance, noise }
}

// Makes an axis that divides low to high into bins of equal width.
pub fn Axis.even(
  name: Str,
  low: F64,
  high: F64,
  bins: Int,
  tolerance: F64,
  noise: F64 = 0.0,
) -> Axis fails InvalidAxis {
  if bins < 1 { fail InvalidAxis { name, problem: :no_bins } }

  // The ends aren't calculated, since rounding could leave one just outside the axis.
  magnitude = max(low.abs(), high.abs())
  width = (high - low) / F64(bins)
  var edges: List<F64> = [low]
  for i in 1..bins {
    // An edge of 0.7000000000000001 would put readings of 0.7 in the bin below.
    edges.push(as_written(low + (high - low) * F64(i) / F64(bins), magnitude, width))
  }

  edges.push(high)
  Axis.new(name, edges, tolerance, noise)
}

// Returns the decimal that a person would write, if only rounding parts the value from it. The
// value was worked out from numbers as large as `magnitude`, for a bin of this width.
fn as_written(value: F64, magnitude: F64, width: F64) -> F64 {
  error = min(1e-15 * magnitude, edge_rounding / 2.0 * width)
  decimal = round_to_14_digits(value, magnitude) else value
  if decimal.is_near(value, error) { decimal } else { value }
}

// Keeps as many decimal places as `magnitude` has in 14 digits. It's none if there's no such place,
// as for 0 or NaN.
fn round_to_14_digits(value: F64, magnitude: F64) -> F64? {
  exponent = (try magnitude.log10().floor().to_int()) - 13
  digits = try (value / F64.from_decimal(1, exponent)).round().to_int()
  F64.from_decimal(digits, exponent)
}

// Whether two axes are the same in everything but their edges, and each bin's edges are the same to
// a millionth of its width.
internal spec fn Axis.agrees_with(self, other: Axis) -> Bool {
  self == other
    or (@name == other.name
      and @tolerance == other.tolerance
      and @noise == other.noise
      and @edges.size == other.edges.size
      and every i in 1..@edges.size {
        @edges[i - 1].is_near(other.edges[i - 1], 1e-6 * (@edges[i] - @edges[i - 1]))
          and @edges[i].is_near(other.edges[i], 1e-6 * (@edges[i] - @edges[i - 1]))
      })
}

// Whether two axes are the same, but for the rounding of their edges. A saved curve keeps its
// edges, however they were calculated.
internal fn Axis.matches(self, other: Axis) -> Bool {
  claim result == @agrees_with(other)

  if self == other { return true }
  if @name != other.name or @tolerance != other.tolerance or @noise != other.noise { return false }
  if @edges.size != other.edges.size { return false }
  for i in 1..@edges.size {
    error = edge_rounding * (@edges[i] - @edges[i - 1])
    if not @edges[i - 1].is_near(other.edges[i - 1], error) { return false }
    if not @edges[i].is_near(other.edges[i], error) { return false }
  }

  true
}

fn axis_problem(edges: [F64], tolerance: F64, noise: F64) -> AxisProblem? {
  if edges.size < 2 { return :no_bins }
  if not edges.all(edge => edge.abs() <= max_magnitude) { return :edge_too_large }
  for i in 1..edges.size {
    if not (edges[i - 1] < edges[i]) { return :edges_out_of_order }
  }

  if not (tolerance >= 0.0) { return :negative_tolerance }
  if noise >= 0.0 and noise.is_finite() { none } else { :invalid_noise }
}

pub fn Axis.bin_count(self) -> Int { @edges.size - 1 }

// Whether the value is anywhere on the axis. NaN isn't.
pub fn Axis.covers(self, value: F64) -> Bool { @edges[0] <= value <= @edges[@bin_count()] }

// Whether the value belongs in the bin at this position.
pub spec fn Axis.bin_holds(self, position: Int, value: F64) -> Bool {
  0 <= position < @edges.size - 1
    and @edges[position] <= value
    and (value < @edges[position + 1]
      or (position == @edges.size - 2 and value == @edges[position + 1]))
}

fn Axis.position_of(self, value: F64) -> Int? {
  claim (result is not none) == @covers(value)
  claim if result is some(position) { @bin_holds(position, value) }

  if not @covers(value) { return none }
  var low = 0, high = @bin_count()
  while high - low > 1 {
    invariant 0 <= low < high <= @bin_count() and @edges[low] <= value <= @edges[high]
    invariant value < @edges[high] or high == @bin_count()
    decreases high - low

    middle = low + (high - low) / 2
    if @edges[middle] <= value { low = middle } else { high = middle }
  }

  low
}

// A bin's position on each axis.
pub type Address = List<Int>

// Returns the bin that these conditions fall in, or none if they're off the grid.
pub fn locate(axes: [Axis], conditions: [F64]) -> Address? {
  require conditions.size == axes.size

  claim (result is not none) == every i, axis in axes { axis.covers(conditions[i]) }
  claim if result is some(address) {
    address.size == axes.size
      and every i, axis in axes { axis.bin_holds(address[i], conditions[i]) }
  }

  var address = List<Int>()
  for i, axis in axes { address.push(try axis.position_of(conditions[i])) }
  address
}

// Whether this is the address of one of the grid's bins.
pub spec fn is_on_grid(axes: [Axis], address: [Int]) -> Bool {
  address.size == axes.size and every i, axis in axes { 0 <= address[i] < axis.edges.size - 1 }
}

// Lists every bin, with the last axis changing fastest.
pub fn all_addresses(axes: [Axis]) -> List<Address> {
  claim every address: Address { result.has(address) == is_on_grid(axes, address) }

  var addresses: List<Address> = [[]]
  for done, axis in axes {
    invariant every address: Address { addresses.has(address) == is_on_grid(axes[..done], address) }

    addresses = extended(addresses, axis.bin_count())
  }

  addresses
}

// Follows each prefix with each position.
fn extended(prefixes: [Address], position_count: Size) -> List<Address> {
  claim every address: Address {
    result.has(address)
      == (address.size >= 1
        and 0 <= address[address.size - 1] < position_count
        and any prefix in prefixes { prefix == address[..address.size - 1] })
  }

  var addresses = List<Address>()
  for prefix in prefixes {
    for position in 0..position_count { addresses.push(prefix + [position]) }
  }

  addresses
}

// The conditions that one bin stands for, with an interval for each axis.
pub data Region { address: Address, intervals: List<Interval> }
pub data Interval { name: Text, low: F64, high: F64 }

Region is Shown {
  fn text(self) -> Text {
    @intervals.map(each => "{each.name} {each.low} to {each.high}").join(", ")
  }
}

// Whether each interval is that of the bin at the region's address.
internal spec fn Region.has_edges_of(self, axes: [Axis]) -> Bool {
  @intervals.size == axes.size and axes.size <= @address.size and every i, axis in axes {
    0 <= @address[i] < axis.edges.size - 1
      and identical(@intervals[i].low, axis.edges[@address[i]])
      and identical(@intervals[i].high, axis.edges[@address[i] + 1])
  }
}

pub fn region_at(axes: [Axis], address: Address) -> Region {
  claim result.address == address
  claim result.has_edges_of(axes)

  var intervals = List<Interval>()
  for i, axis in axes {
    intervals.push(Interval {
      name: axis.name,
      low: axis.edges[address[i]],
      high: axis.edges[address[i] + 1],
    })
  }

  Region { address, intervals }
}

// The value that's halfway between the edges.
internal fn Interval.center(self) -> F64 {
  // Readings at 0.15 wouldn't have observed a center of 0.15000000000000002.
  center = as_written((@low + @high) / 2.0, max(@low.abs(), @high.abs()), @high - @low)

  // With no number between the edges, it may round to the upper one, which is in the next bin.
  if center < @high { center } else { @low }
}
