import math
import random
import responsecurve { Axis, Curve, Settings, compare, join }
import ./helpers {
  cycle, estimate_at, is_significant, learn, pump_settings, settings_for, shortfall_of,
}

// The output's error has a part that keeps `persistence` of itself from one reading to the next,
// and fresh noise whose size is `noise`. The wind changes once in `dwell` readings.
data Site { bins: Int, dwell: Int, persistence: F64, noise: F64 }

// The machine never wears, and its true output is 10 times the wind.
fn Site.readings(self, edit rng: random.Rng) -> List<List<F64>> {
  var points = List<List<F64>>(), error = rng.normal(), wind = 0.0
  for step in 0..2000 {
    if step % @dwell == 0 { wind = 4.0 + 10.0 * rng.float() }
    error = @persistence * error + (1.0 - @persistence.powi(2)).sqrt() * rng.normal()
    points.push([wind, 10.0 * wind + error + @noise * rng.normal()])
  }

  points
}

fn Site.settings(self) -> Settings {
  Settings { ..settings_for([]), axes: [Axis.even("wind", 4.0, 14.0, @bins, tolerance: 1.0)] }
}

fn watch(site: Site, edit rng: random.Rng) -> Curve {
  learn(site.settings(), site.readings(edit rng))
}

fn false_alarms_in_100(site: Site) -> Int {
  var rng = random.new(1), alarms = 0
  for _ in 0..100 {
    comparison = compare(watch(site, edit rng), watch(site, edit rng))
    if is_significant(shortfall_of(comparison)) { alarms += 1 }
  }

  alarms
}

test "an error that's shared by several bins doesn't look like wear" {
  expect false_alarms_in_100(Site { bins: 20, dwell: 1, persistence: 0.9, noise: 0.0 }) <= 12
}

test "nor does a lasting error that's hidden under fresh noise" {
  expect false_alarms_in_100(Site { bins: 1, dwell: 1, persistence: 0.95, noise: 1.0 }) <= 12
}

// If a standard error is right, the real errors are about as large, by their root mean square.
test "standard errors are the size of the real errors, however the bins and the errors are laid out" {
  (persistence, noise) = each((0.0, 0.0), (0.5, 0.0), (0.9, 0.0), (0.9, 1.0))
  site = Site { bins: each(1, 5, 15), dwell: each(1, 5), persistence, noise }
  var rng = random.new(1), of_shortfall = 0.0, of_estimate = 0.0
  for _ in 0..100 {
    (baseline, later) = (watch(site, edit rng), watch(site, edit rng))
    shortfall = shortfall_of(compare(baseline, later))
    of_shortfall += (shortfall.amount / shortfall.standard_error).powi(2)
    for curve in [baseline, later] {
      estimate = estimate_at(curve, [9.0])
      of_estimate += ((estimate.output - 90.0) / estimate.standard_error).powi(2)
    }
  }

  expect 0.7 <= (of_shortfall / 100.0).sqrt() <= 1.3
  expect 0.7 <= (of_estimate / 200.0).sqrt() <= 1.3
}

// The two curves agree on average, and only `erring` has errors. It makes no difference which of
// them is the baseline, so long as the mix is the other one's.
fn expect_overall_error(erring: Curve, exact: Curve, standard_error: F64) {
  for comparison in [compare(erring, exact), compare(exact, erring, :baseline)] {
    shortfall = shortfall_of(comparison)
    expect shortfall.amount.is_near(0.0, 1e-9)
    expect shortfall.standard_error.is_near(standard_error, 0.0005)
  }
}

test "a lasting error that bins share counts by their weights" {
  settings = pump_settings([Axis.even("flow", 0.0, 200.0, bins: 20, tolerance: 1.0)])
  var points = List<List<F64>>()
  for stretch in 0..8 {
    output = if stretch % 2 == 0 { 11.0 } else { 9.0 }
    points += cycle([[5.0, output], [15.0, output], [25.0, output], [35.0, output]], 1024)
  }

  for flow in 45..=195 by 10 { points += cycle([[F64(flow), 10.0]], 30) }
  exact = learn(settings, points.map(point => [point[0], 10.0]))
  expect_overall_error(learn(settings, points), exact, 0.357)
}

test "a lasting error that bins share counts at the conditions that are compared" {
  settings = pump_settings([Axis.even("flow", 0.0, 40.0, bins: 4, tolerance: 1.0)])
  var points = List<List<F64>>()
  for stretch in 0..16 {
    (flow, output) = [(1.0, 10.0), (9.0, 11.0), (1.0, 10.0), (9.0, 9.0)][stretch % 4]
    points += List.filled_by(1024, i => [flow + 10.0 * F64(i % 4), output])
  }

  exact = learn(settings, cycle([[9.0, 10.0], [19.0, 10.0], [29.0, 10.0], [39.0, 10.0]], 400))
  expect_overall_error(learn(settings, points), exact, 0.365)
}

// The long curve's periods start 2 readings before the joined curve's do, so its first two bins
// enter each one on one side of that line, and the other two on the other.
test "a lasting error that bins share still counts in full after a short curve" {
  settings = pump_settings([Axis.even("flow", 0.0, 40.0, bins: 4, tolerance: 1.0)])
  at = [5.0, 15.0, 25.0, 35.0]
  short = learn(settings, List.filled_by(1022, i => [at[i % 4], 10.0]))
  points: List<List<F64>> =
    List.filled_by(14 * 1024, i => [at[i % 4], if i / 1024 % 2 == 0 { 11.0 } else { 9.0 }])
  exact = learn(settings, points.map(point => [point[0], 10.0]))

  // The first period is merged with the short curve's, and the other 13 stand alone.
  expect_overall_error(join([short, learn(settings, points)]), exact, 0.259)
}

type Grouping = at_once | running_total | in_sevens | newest_first

fn join_by(grouping: Grouping, curves: [Curve]) -> Curve {
  var joined = learn(curves[0].settings, [])
  match grouping {
    :at_once => joined = join(curves)
    :running_total => for curve in curves { joined = join([joined, curve]) }
    :in_sevens => joined = join(curves.chunks(7).map(week => join(week)))
    :newest_first => for curve in reverse curves { joined = join([curve, joined]) }
  }

  joined
}

// Each ratio is of a joined curve's standard error to one learner's, for the same readings. Their
// periods differ, so a ratio varies by chance, and the more so if one has fewer of them.
fn expect_errors_of_one_learner(site: Site, grouping: Grouping, readings_each: Size) {
  var rng = random.new(1), ratios = List<F64>()
  for _ in 0..100 {
    points = site.readings(edit rng)
    exact = learn(site.settings(), points.map(point => [point[0], 10.0 * point[0]]))
    parts = points.chunks(readings_each).map(part => learn(site.settings(), part))
    errors = [join_by(grouping, parts), learn(site.settings(), points)].map(
      curve => shortfall_of(compare(exact, curve)).standard_error
    )
    ratios.push(errors[0] / errors[1])
  }

  expect 0.9 <= math.sum(ratios) / 100.0 <= 1.1
  expect ratios.count(ratio => 0.6 <= ratio <= 1.6) >= 90
}

test "joined curves have about one learner's standard errors, however they're grouped" {
  site = each(
    Site { bins: 1, dwell: 1, persistence: 0.0, noise: 0.0 },
    Site { bins: 1, dwell: 1, persistence: 0.9, noise: 1.0 },
    Site { bins: 1, dwell: 1, persistence: 0.99, noise: 0.0 },
    Site { bins: 15, dwell: 1, persistence: 0.9, noise: 0.0 },
  )

  expect_errors_of_one_learner(site, each(Grouping.all), each(23, 710))
}
