// Errors that last a whole visit, in a bin that has a usual set point and a rarer one.

import math
import random
import responsecurve { Axis, Curve, Settings, compare, join }
import ./helpers { cycle, estimate_at, is_significant, learn, one_bin, one_box, shortfall_of }

// Every 16th visit is at 48, and those are 0.4 too high and too low by turns.
fn rare_visits() -> List<List<F64>> {
  List.filled_by(256 * 128, i => {
    visit = i / 128
    (flow, error) = if visit % 16 == 0 { (48.0, [0.4, -0.4][visit / 16 % 2]) } else { (42.0, 0.0) }
    [flow, 0.2 * flow + error + [0.1, -0.1][i % 2]]
  })
}

// All that's known about 48 is 16 visits, so the standard error is 0.4 / √15.
test "a rarer set point is only as certain as its own visits make it" {
  points = rare_visits()
  whole = learn(one_bin(), points)
  joined = join(points.chunks(points.size / 8).map(part => learn(one_bin(), part)))
  later = learn(one_bin(), cycle([[48.0, 9.8], [48.0, 9.6]], 1000))
  for baseline in [whole, Curve.from_json(whole.to_json()), joined] {
    estimate = estimate_at(baseline, [48.0])
    expect estimate.output.is_near(9.6, 1e-9) and estimate.standard_error.is_near(0.103, 0.0005)
    shortfall = shortfall_of(compare(baseline, later))
    expect shortfall.amount.is_near(0.1, 1e-9) and shortfall.standard_error.is_near(0.103, 0.0005)

    // The row is halfway to 42, which has no lasting errors.
    expect baseline.rows()[0].expected is :known(middle)
      and middle.standard_error.is_near(0.0516, 0.0005)
  }
}

// Each of 300 visits has its own error, and each of its readings has another. The true output is
// 0.2 times the sum of the conditions, which depend on the number of the visit and of the reading.
fn visits(
  readings_each: Size,
  edit rng: random.Rng,
  conditions_at: fn(Int, Int) -> List<F64>,
) -> List<List<F64>> {
  var points = List<List<F64>>()
  for visit in 0..300 {
    error = 0.1 * rng.normal()
    for reading in 0..readings_each {
      var point = conditions_at(visit, reading)
      point.push(0.2 * math.sum(point) + error + 0.1 * rng.normal())
      points.push(point)
    }
  }

  points
}

test "a healthy pump that moves to its rarer set point seldom looks worn" {
  set_time_limit(120s)
  var rng = random.new(1), covered = 0, alarms = 0
  for _ in 0..100 {
    baseline = learn(
      one_bin(),
      visits(100, edit rng, (visit, _) => [if visit % 10 == 0 { 48.0 } else { 42.0 }]),
    )
    estimate = estimate_at(baseline, [48.0])
    if estimate.output.is_near(9.6, 2.0 * estimate.standard_error) { covered += 1 }
    later = learn(one_bin(), visits(100, edit rng, (_, _) => [48.0]))
    if is_significant(shortfall_of(compare(baseline, later))) { alarms += 1 }
  }

  expect covered >= 85 and alarms <= 15
}

// When the machine runs at its rarer set point.
type Habit = every_tenth_visit | once | twice | at_the_end | briefly_in_each_visit

fn Habit.is_away(self, visit: Int, reading: Int) -> Bool {
  match self {
    :every_tenth_visit => visit % 10 == 0
    :once => visit == 100
    :twice => visit == 100 or visit == 200
    :at_the_end => visit >= 270
    :briefly_in_each_visit => reading % 10 == 0
  }
}

// The last condition is 48 at the rarer set point, and otherwise 42. Any others step from one visit
// to the next.
fn Habit.conditions(self, size: Size, visit: Int, reading: Int) -> List<F64> {
  List.filled_by(size, i => if i == size - 1 {
    if @is_away(visit, reading) { 48.0 } else { 42.0 }
  } else {
    44.0 + F64((visit + reading) / (i + 1) % 3)
  })
}

// If a standard error is right, the real errors are about as large, by their root mean square.
test "standard errors are the size of the real errors, wherever a bin answers" {
  set_time_limit(120s)
  (size, parts) = each((1, 1), (1, 7), (3, 1))
  habit = each(Habit.all)
  settings = one_box(size)
  var rng = random.new(1), squares = [0.0; 3]
  for _ in 0..60 {
    points = visits(20, edit rng, (visit, reading) => habit.conditions(size, visit, reading))
    curve = join(points.chunks(points.size.ceil_div(parts)).map(part => learn(settings, part)))
    for i, last in [42.0, 45.0, 48.0] {
      conditions = List.filled(size - 1, 45.0) + [last]
      estimate = estimate_at(curve, conditions)
      squares[i] += ((estimate.output - 0.2 * math.sum(conditions)) / estimate.standard_error).powi(
        2
      )
    }
  }

  // Neighboring readings that err alike all count as fewer, which is too wary if they then
  // alternate between set points. Here that makes the standard error √2 times the real one.
  lowest = if habit == :briefly_in_each_visit { 0.55 } else { 0.7 }
  for sum in squares { expect lowest <= (sum / 60.0).sqrt() <= 1.35 }
}

// The other visits are 0.4 too high and too low by turns, and so the one at 48 may be too.
test "a set point that had one visit is taken to err as the other visits do" {
  points: List<List<F64>> =
    List.filled_by(15 * 128, i => [42.0, 8.4 + [0.4, -0.4][i / 128 % 2] + [0.4, -0.4][i % 2]])
  curve = learn(one_bin(), points + cycle([[48.0, 10.0], [48.0, 9.2]], 128))
  expect estimate_at(curve, [48.0]).standard_error.is_near(0.4, 0.02)
}

test "a brief visit is no less certain than a single reading" {
  points: List<List<F64>> =
    List.filled_by(15 * 128, i => [42.0, 8.4 + [0.4, -0.4][i / 128 % 2] + [0.4, -0.4][i % 2]])
  estimate = estimate_at(learn(one_bin(), points + cycle([[48.0, 9.6]], 10)), [48.0])
  expect estimate.standard_error.is_near(estimate.scatter, 1e-9)
}
