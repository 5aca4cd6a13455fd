import random
import responsecurve { Axis, Curve, Learner, Settings, compare }
import ./helpers { settings_for }

// The output's error has a part that keeps `persistence` of itself from one reading to the next,
// and fresh noise whose size is `noise`. The wind changes once in `dwell` readings.
data Site { bins: Int, dwell: Int, persistence: F64, noise: F64 }

// The machine never wears, and its true output is 10 times the wind.
fn watch(site: Site, edit rng: random.Rng) -> Curve {
  axes = [Axis.even("wind", 4.0, 14.0, site.bins, tolerance: 1.0)]
  var learner = Learner.new(Settings { ..settings_for([]), axes }), error = rng.normal(), wind = 0.0
  for step in 0..2000 {
    if step % site.dwell == 0 { wind = 4.0 + 10.0 * rng.float() }
    error = site.persistence * error + (1.0 - site.persistence.powi(2)).sqrt() * rng.normal()
    _ = learner.add(Moment.epoch(), [wind], 10.0 * wind + error + site.noise * rng.normal())
  }

  learner.freeze()
}

fn false_alarms_in_100(site: Site) -> Int {
  var rng = random.new(1), alarms = 0
  for _ in 0..100 {
    comparison = compare(watch(site, edit rng), watch(site, edit rng))
    shortfall = comparison.shortfall else panic("nothing was compared")
    if shortfall.amount.abs() > 2.0 * shortfall.standard_error { alarms += 1 }
  }

  alarms
}

test "an error that's shared by several bins doesn't look like wear" {
  expect false_alarms_in_100(Site { bins: 20, dwell: 1, persistence: 0.9, noise: 0.0 }) <= 12
}

test "nor does a lasting error that's hidden under fresh noise" {
  expect false_alarms_in_100(Site { bins: 1, dwell: 1, persistence: 0.95, noise: 1.0 }) <= 12
}
