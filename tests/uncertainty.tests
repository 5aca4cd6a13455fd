import random
import responsecurve { Axis, Curve, Learner, Settings, compare }
import ./helpers { estimate_at, settings_for }

// The output's error has a part that keeps `persistence` of itself from one reading to the next,
// and fresh noise whose size is `noise`. The wind changes once in `dwell` readings.
data Site { bins: Int, dwell: Int, persistence: F64, noise: F64 }

// The machine never wears, and its true output is 10 times the wind.
fn watch(site: Site, edit rng: random.Rng) -> Curve {
  axes = [Axis.even("wind", 4.0, 14.0, site.bins, tolerance: 1.0)]
  var learner = Learner.new(Settings { ..settings_for([]), axes }), error = rng.normal(), wind = 0.0
  for step in 0..2000 {
    if step % site.dwell == 0 { wind = 4.0 + 10.0 * rng.float() }
    error = site.persistence * error + (1.0 - site.persistence.powi(2)).sqrt() * rng.normal()
    _ = learner.add(Moment.epoch(), [wind], 10.0 * wind + error + site.noise * rng.normal())
  }

  learner.freeze()
}

fn false_alarms_in_100(site: Site) -> Int {
  var rng = random.new(1), alarms = 0
  for _ in 0..100 {
    comparison = compare(watch(site, edit rng), watch(site, edit rng))
    shortfall = comparison.shortfall else panic("nothing was compared")
    if shortfall.amount.abs() > 2.0 * shortfall.standard_error { alarms += 1 }
  }

  alarms
}

test "an error that's shared by several bins doesn't look like wear" {
  expect false_alarms_in_100(Site { bins: 20, dwell: 1, persistence: 0.9, noise: 0.0 }) <= 12
}

test "nor does a lasting error that's hidden under fresh noise" {
  expect false_alarms_in_100(Site { bins: 1, dwell: 1, persistence: 0.95, noise: 1.0 }) <= 12
}

// If a standard error is right, the real errors are about as large, by their root mean square.
test "standard errors are the size of the real errors, however the bins and the errors are laid out" {
  (persistence, noise) = each((0.0, 0.0), (0.5, 0.0), (0.9, 0.0), (0.9, 1.0))
  site = Site { bins: each(1, 5, 15), dwell: each(1, 5), persistence, noise }
  var rng = random.new(1), of_shortfall = 0.0, of_estimate = 0.0
  for _ in 0..100 {
    (baseline, later) = (watch(site, edit rng), watch(site, edit rng))
    shortfall = compare(baseline, later).shortfall else panic("nothing was compared")
    of_shortfall += (shortfall.amount / shortfall.standard_error).powi(2)
    for curve in [baseline, later] {
      estimate = estimate_at(curve, [9.0])
      of_estimate += ((estimate.output - 90.0) / estimate.standard_error).powi(2)
    }
  }

  expect 0.7 <= (of_shortfall / 100.0).sqrt() <= 1.3
  expect 0.7 <= (of_estimate / 200.0).sqrt() <= 1.3
}
