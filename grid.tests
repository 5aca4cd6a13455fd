test "a bin includes its lower edge, and the last one its upper edge too" {
  axes = [Axis.new("flow", [10.0, 20.0, 50.0], tolerance: 1.0)]
  expect locate(axes, [10.0]) == [0]
  expect locate(axes, [19.999]) == [0]
  expect locate(axes, [20.0]) == [1]
  expect locate(axes, [50.0]) == [1]
  expect locate(axes, [each(9.999, 50.001, F64.nan(), F64.infinity())]) is none
}

test "conditions are on the grid only if each is on its axis" {
  axes = [Axis.even("flow", 0.0, 100.0, 10, 1.0), Axis.even("head", -5.0, 5.0, 2, 1.0)]
  expect locate(axes, [35.0, -1.0]) == [3, 0]
  expect locate(axes, [35.0, 6.0]) is none
}

test "even edges are the numbers that a person would write" {
  expect Axis.even("load", 0.0, 1.0, 10, 0.0).edges[3] == 0.3
  expect Axis.even("load", 0.2, 0.9, 7, 0.0).edges.last() == 0.9
}

test "an axis that makes no sense is refused" {
  expect Axis.new("x", [1.0], 0.0) fails InvalidAxis { problem: :no_bins, .. }
  expect Axis.even("x", 0.0, 1.0, each(0, -1), 0.0) fails InvalidAxis { problem: :no_bins, .. }
  expect Axis.new("x", [1.0, each(1.0, 0.0)], 0.0) fails InvalidAxis {
    problem: :edges_out_of_order,
    ..,
  }

  expect Axis.new("x", [0.0, each(1e101, -1e101, F64.nan())], 0.0) fails InvalidAxis {
    problem: :edge_too_large,
    ..,
  }

  expect Axis.new("x", [0.0, 1.0], each(-1.0, F64.nan())) fails InvalidAxis {
    problem: :negative_tolerance,
    ..,
  }
}

test "an axis has the noise that it's given, or else 0" {
  expect Axis.new("x", [0.0, 1.0], 1.0).noise == 0.0
    and Axis.even("x", 0.0, 1.0, 2, 1.0).noise == 0.0
  expect Axis.new("x", [0.0, 1.0], 1.0, noise: 0.25).noise == 0.25
  expect Axis.even("x", 0.0, 1.0, 2, 1.0, noise: 0.25).noise == 0.25
}

test "a noise that's negative or isn't finite is refused" {
  noise = each(-0.1, F64.nan(), F64.infinity(), -F64.infinity())
  expect Axis.new("x", [0.0, 1.0], 1.0, noise) fails InvalidAxis { problem: :invalid_noise, .. }
  expect Axis.even("x", 0.0, 1.0, 2, 1.0, noise) fails InvalidAxis { problem: :invalid_noise, .. }
}

expect "{InvalidAxis { name: "flow", problem: :no_bins }}" == "the axis flow needs at least one bin"

test "every even edge is the exact decimal, at any level and in any unit" (
  low: i16,
  width: u8,
  bins: u8,
  places: u8,
) {
  exponent = 10 - Int(places % 40)
  edges =
    List.filled_by(Int(bins) + 2, i => F64.from_decimal(Int(low) + i * (Int(width) + 1), exponent))
  expect Axis.even("x", edges[0], edges[edges.size - 1], edges.size - 1, 0.0).edges == edges
}

fn center_of(low: F64, high: F64) -> F64 { Interval { name: "x", low, high }.center() }

test "a center is halfway between its edges" {
  expect center_of(40.0, 50.0) == 45.0 and center_of(-5.0, 1.0) == -2.0
  expect center_of(-1e100, 1e100) == 0.0
  expect center_of(0.0, 1.0 / 3.0) == 1.0 / 6.0
  expect center_of(1e15, 1e15 + 3.0) == 1e15 + 1.5
}

test "a center is the exact decimal, at any level and in any unit" (
  low: i16,
  width: u8,
  places: u8,
) {
  exponent = 10 - Int(places % 40)
  high = Int(low) + Int(width) + 1
  center = center_of(F64.from_decimal(low, exponent), F64.from_decimal(high, exponent))
  expect center == F64.from_decimal(5 * (Int(low) + high), exponent - 1)
}

test "a center stays in its bin, even with no number between the edges" {
  low = each(0.0, 5e-324, 1.0, 1.0 + F64.epsilon(), -0.3, 9e99)
  expect center_of(low, low.nextafter(F64.infinity())) == low
}
