// Standard errors when an error lasts for many readings: first within a bin that has a rarer set
// point, then across bins, and then across curves that are joined.

import math
import random
import responsecurve { Axis, Curve, Settings, compare, join }
import ./helpers {
  cycle, estimate_at, is_significant, learn, one_bin, one_box, pump_settings, settings_for,
  shortfall_of,
}

// Every 16th visit is at 48, and those are 0.4 too high and too low by turns.
fn rare_visits() -> List<List<F64>> {
  List.filled_by(256 * 128, i => {
    visit = i / 128
    (flow, error) = if visit % 16 == 0 { (48.0, [0.4, -0.4][visit / 16 % 2]) } else { (42.0, 0.0) }
    [flow, 0.2 * flow + error + [0.1, -0.1][i % 2]]
  })
}

// All that's known about 48 is 16 visits, so the standard error is 0.4 / √15.
test "a rarer set point is only as certain as its own visits make it" {
  points = rare_visits()
  whole = learn(one_bin(), points)
  joined = join(points.chunks(points.size / 8).map(part => learn(one_bin(), part)))
  later = learn(one_bin(), cycle([[48.0, 9.8], [48.0, 9.6]], 1000))
  for baseline in [whole, Curve.from_json(whole.to_json()), joined] {
    estimate = estimate_at(baseline, [48.0])
    expect estimate.output.is_near(9.6, 1e-9) and estimate.standard_error.is_near(0.103, 0.0005)
    shortfall = shortfall_of(compare(baseline, later))
    expect shortfall.amount.is_near(0.1, 1e-9) and shortfall.standard_error.is_near(0.103, 0.0005)

    // The row is halfway to 42, which has no lasting errors.
    expect baseline.rows()[0].expected is :known(middle)
      and middle.standard_error.is_near(0.0516, 0.0005)
  }
}

// Each of 300 visits has its own error, and each of its readings has another. The true output is
// 0.2 times the sum of the conditions, which depend on the number of the visit and of the reading.
fn visits(
  readings_each: Size,
  edit rng: random.Rng,
  conditions_at: fn(Int, Int) -> List<F64>,
) -> List<List<F64>> {
  var points = List<List<F64>>()
  for visit in 0..300 {
    error = 0.1 * rng.normal()
    for reading in 0..readings_each {
      var point = conditions_at(visit, reading)
      point.push(0.2 * math.sum(point) + error + 0.1 * rng.normal())
      points.push(point)
    }
  }

  points
}

test "a healthy pump that moves to its rarer set point seldom looks worn" {
  set_time_limit(120s)
  var rng = random.new(1), covered = 0, alarms = 0
  for _ in 0..100 {
    baseline = learn(
      one_bin(),
      visits(100, edit rng, (visit, _) => [if visit % 10 == 0 { 48.0 } else { 42.0 }]),
    )
    estimate = estimate_at(baseline, [48.0])
    if estimate.output.is_near(9.6, 2.0 * estimate.standard_error) { covered += 1 }
    later = learn(one_bin(), visits(100, edit rng, (_, _) => [48.0]))
    if is_significant(shortfall_of(compare(baseline, later))) { alarms += 1 }
  }

  expect covered >= 85 and alarms <= 15
}

// When the machine runs at its rarer set point.
type Habit = every_tenth_visit | once | twice | at_the_end | briefly_in_each_visit

fn Habit.is_away(self, visit: Int, reading: Int) -> Bool {
  match self {
    :every_tenth_visit => visit % 10 == 0
    :once => visit == 100
    :twice => visit == 100 or visit == 200
    :at_the_end => visit >= 270
    :briefly_in_each_visit => reading % 10 == 0
  }
}

// The last condition is 48 at the rarer set point, and otherwise 42. Any others step from one visit
// to the next.
fn Habit.conditions(self, size: Size, visit: Int, reading: Int) -> List<F64> {
  List.filled_by(size, i => if i == size - 1 {
    if @is_away(visit, reading) { 48.0 } else { 42.0 }
  } else {
    44.0 + F64((visit + reading) / (i + 1) % 3)
  })
}

// If a standard error is right, the real errors are about as large, by their root mean square.
test "standard errors are the size of the real errors, wherever a bin answers" {
  set_time_limit(120s)
  (size, parts) = each((1, 1), (1, 7), (3, 1))
  habit = each(Habit.all)
  settings = one_box(size)
  var rng = random.new(1), squares = [0.0; 3]
  for _ in 0..60 {
    points = visits(20, edit rng, (visit, reading) => habit.conditions(size, visit, reading))
    curve = join(points.chunks(points.size.ceil_div(parts)).map(part => learn(settings, part)))
    for i, last in [42.0, 45.0, 48.0] {
      conditions = List.filled(size - 1, 45.0) + [last]
      estimate = estimate_at(curve, conditions)
      squares[i] += ((estimate.output - 0.2 * math.sum(conditions)) / estimate.standard_error).powi(
        2
      )
    }
  }

  // Neighboring readings that err alike all count as fewer, which is too wary if they then
  // alternate between set points. Here that makes the standard error √2 times the real one.
  lowest = if habit == :briefly_in_each_visit { 0.55 } else { 0.7 }
  for sum in squares { expect lowest <= (sum / 60.0).sqrt() <= 1.35 }
}

// The other visits are 0.4 too high and too low by turns, and so the one at 48 may be too.
test "a set point that had one visit is taken to err as the other visits do" {
  points: List<List<F64>> =
    List.filled_by(15 * 128, i => [42.0, 8.4 + [0.4, -0.4][i / 128 % 2] + [0.4, -0.4][i % 2]])
  curve = learn(one_bin(), points + cycle([[48.0, 10.0], [48.0, 9.2]], 128))
  expect estimate_at(curve, [48.0]).standard_error.is_near(0.4, 0.02)
}

test "a brief visit is no less certain than a single reading" {
  points: List<List<F64>> =
    List.filled_by(15 * 128, i => [42.0, 8.4 + [0.4, -0.4][i / 128 % 2] + [0.4, -0.4][i % 2]])
  estimate = estimate_at(learn(one_bin(), points + cycle([[48.0, 9.6]], 10)), [48.0])
  expect estimate.standard_error.is_near(estimate.scatter, 1e-9)
}

// The output's error has a part that keeps `persistence` of itself from one reading to the next,
// and fresh noise whose size is `noise`. The wind changes once in `dwell` readings.
data Site { bins: Int, dwell: Int, persistence: F64, noise: F64 }

// The machine never wears, and its true output is 10 times the wind.
fn Site.readings(self, edit rng: random.Rng) -> List<List<F64>> {
  var points = List<List<F64>>(), error = rng.normal(), wind = 0.0
  for step in 0..2000 {
    if step % @dwell == 0 { wind = 4.0 + 10.0 * rng.float() }
    error = @persistence * error + (1.0 - @persistence.powi(2)).sqrt() * rng.normal()
    points.push([wind, 10.0 * wind + error + @noise * rng.normal()])
  }

  points
}

fn Site.settings(self) -> Settings {
  Settings { ..settings_for([]), axes: [Axis.even("wind", 4.0, 14.0, @bins, tolerance: 1.0)] }
}

fn watch(site: Site, edit rng: random.Rng) -> Curve {
  learn(site.settings(), site.readings(edit rng))
}

fn false_alarms_in_100(site: Site) -> Int {
  var rng = random.new(1), alarms = 0
  for _ in 0..100 {
    comparison = compare(watch(site, edit rng), watch(site, edit rng))
    if is_significant(shortfall_of(comparison)) { alarms += 1 }
  }

  alarms
}

test "an error that's shared by several bins doesn't look like wear" {
  expect false_alarms_in_100(Site { bins: 20, dwell: 1, persistence: 0.9, noise: 0.0 }) <= 12
}

test "a lasting error that's hidden under fresh noise doesn't look like wear" {
  expect false_alarms_in_100(Site { bins: 1, dwell: 1, persistence: 0.95, noise: 1.0 }) <= 12
}

// If a standard error is right, the real errors are about as large, by their root mean square.
test "standard errors are the size of the real errors, however the bins and the errors are laid out" {
  (persistence, noise) = each((0.0, 0.0), (0.5, 0.0), (0.9, 0.0), (0.9, 1.0))
  site = Site { bins: each(1, 5, 15), dwell: each(1, 5), persistence, noise }
  var rng = random.new(1), of_shortfall = 0.0, of_estimate = 0.0
  for _ in 0..100 {
    (baseline, later) = (watch(site, edit rng), watch(site, edit rng))
    shortfall = shortfall_of(compare(baseline, later))
    of_shortfall += (shortfall.amount / shortfall.standard_error).powi(2)
    for curve in [baseline, later] {
      estimate = estimate_at(curve, [9.0])
      of_estimate += ((estimate.output - 90.0) / estimate.standard_error).powi(2)
    }
  }

  expect 0.7 <= (of_shortfall / 100.0).sqrt() <= 1.3
  expect 0.7 <= (of_estimate / 200.0).sqrt() <= 1.3
}

// The two curves agree on average, and only `erring` has errors. It makes no difference which of
// them is the baseline, so long as the mix is the other one's.
fn expect_overall_error(erring: Curve, exact: Curve, standard_error: F64) {
  for comparison in [compare(erring, exact), compare(exact, erring, :baseline)] {
    shortfall = shortfall_of(comparison)
    expect shortfall.amount.is_near(0.0, 1e-9)
    expect shortfall.standard_error.is_near(standard_error, 0.0005)
  }
}

test "a lasting error that bins share counts by their weights" {
  settings = pump_settings([Axis.even("flow", 0.0, 200.0, bins: 20, tolerance: 1.0)])
  var points = List<List<F64>>()
  for stretch in 0..8 {
    output = if stretch % 2 == 0 { 11.0 } else { 9.0 }
    points += cycle([[5.0, output], [15.0, output], [25.0, output], [35.0, output]], 1024)
  }

  for flow in 45..=195 by 10 { points += cycle([[F64(flow), 10.0]], 30) }
  exact = learn(settings, points.map(point => [point[0], 10.0]))
  expect_overall_error(learn(settings, points), exact, 0.357)
}

test "a lasting error that bins share counts at the conditions that are compared" {
  settings = pump_settings([Axis.even("flow", 0.0, 40.0, bins: 4, tolerance: 1.0)])
  var points = List<List<F64>>()
  for stretch in 0..16 {
    (flow, output) = [(1.0, 10.0), (9.0, 11.0), (1.0, 10.0), (9.0, 9.0)][stretch % 4]
    points += List.filled_by(1024, i => [flow + 10.0 * F64(i % 4), output])
  }

  exact = learn(settings, cycle([[9.0, 10.0], [19.0, 10.0], [29.0, 10.0], [39.0, 10.0]], 400))
  expect_overall_error(learn(settings, points), exact, 0.365)
}

// The long curve's periods start 2 readings before the joined curve's do, so its first two bins
// enter each one on one side of that line, and the other two on the other.
test "a lasting error that bins share still counts in full after a short curve" {
  settings = pump_settings([Axis.even("flow", 0.0, 40.0, bins: 4, tolerance: 1.0)])
  at = [5.0, 15.0, 25.0, 35.0]
  short = learn(settings, List.filled_by(1022, i => [at[i % 4], 10.0]))
  points: List<List<F64>> =
    List.filled_by(14 * 1024, i => [at[i % 4], if i / 1024 % 2 == 0 { 11.0 } else { 9.0 }])
  exact = learn(settings, points.map(point => [point[0], 10.0]))

  // The first period is merged with the short curve's, and the other 13 stand alone.
  expect_overall_error(join([short, learn(settings, points)]), exact, 0.259)
}

type Grouping = at_once | running_total | in_sevens | newest_first

fn join_by(grouping: Grouping, curves: [Curve]) -> Curve {
  var joined = learn(curves[0].settings, [])
  match grouping {
    :at_once => joined = join(curves)
    :running_total => for curve in curves { joined = join([joined, curve]) }
    :in_sevens => joined = join(curves.chunks(7).map(week => join(week)))
    :newest_first => for curve in reverse curves { joined = join([curve, joined]) }
  }

  joined
}

// Each ratio is of a joined curve's standard error to one learner's, for the same readings. Their
// periods differ, so a ratio varies by chance, and the more so if one has fewer of them.
fn expect_errors_of_one_learner(site: Site, grouping: Grouping, readings_each: Size) {
  var rng = random.new(1), ratios = List<F64>()
  for _ in 0..100 {
    points = site.readings(edit rng)
    exact = learn(site.settings(), points.map(point => [point[0], 10.0 * point[0]]))
    parts = points.chunks(readings_each).map(part => learn(site.settings(), part))
    errors = [join_by(grouping, parts), learn(site.settings(), points)].map(
      curve => shortfall_of(compare(exact, curve)).standard_error
    )
    ratios.push(errors[0] / errors[1])
  }

  expect 0.9 <= math.sum(ratios) / 100.0 <= 1.1
  expect ratios.count(ratio => 0.6 <= ratio <= 1.6) >= 90
}

test "joined curves have about one learner's standard errors, however they're grouped" {
  site = each(
    Site { bins: 1, dwell: 1, persistence: 0.0, noise: 0.0 },
    Site { bins: 1, dwell: 1, persistence: 0.9, noise: 1.0 },
    Site { bins: 1, dwell: 1, persistence: 0.99, noise: 0.0 },
    Site { bins: 15, dwell: 1, persistence: 0.9, noise: 0.0 },
  )

  expect_errors_of_one_learner(site, each(Grouping.all), each(23, 710))
}
