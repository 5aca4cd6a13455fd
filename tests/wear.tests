import random
import responsecurve { Axis, Settings, TimedCurve, compare, follow, join }
import ./helpers { learn, on_day, pump_settings }

fn fine_settings(noise: F64 = 0.0) -> Settings {
  pump_settings([Axis.even("flow", 40.0, 80.0, bins: 8, tolerance: 1.0, noise: noise)])
}

// The pump runs evenly from one flow to another, and wear adds this share to its draw.
fn readings(low: F64, high: F64, count: Size, wear: F64, edit rng: random.Rng) -> List<List<F64>> {
  List.filled_by(count, _ => {
    flow = low + (high - low) * rng.float()
    [flow, 0.2 * flow * (1.0 + wear) + 0.02 * rng.normal()]
  })
}

// Demand rises every week, and each day is too short to be compared by itself.
fn twelve_weeks(wear_in: fn(Int) -> F64, edit rng: random.Rng) -> List<TimedCurve> {
  List.filled_by(12, week => {
    low = 40.0 + 0.75 * F64(week)
    days = List.filled_by(7, _ => {
      learn(fine_settings(), readings(low, low + 30.0, 60, wear_in(week), edit rng))
    })

    on_day(7 * week, join(days))
  })
}

test "rising demand doesn't look like growing wear, and growing wear still does" {
  var rng = random.new(1), false_verdicts = 0
  for _ in 0..40 {
    baseline = learn(fine_settings(), readings(40.0, 80.0, 800, 0.0, edit rng))
    steady = twelve_weeks(_ => 0.05, edit rng)
    one_by_one = steady.filter_map(week => compare(baseline, week.curve, :baseline).shortfall)
    expect one_by_one[11].amount - one_by_one[0].amount > 0.06
    if follow(baseline, steady).verdict != :unclear { false_verdicts += 1 }

    // The shared bins' flows average about 60, so this is 0.012 kW a week.
    growing = follow(baseline, twelve_weeks(week => 0.05 + 0.001 * F64(week), edit rng))
    expect growing.verdict == :worsening
    expect growing.rate is some(rate) and (7.0 * rate.per_day).is_near(0.012, 0.001)
  }

  expect false_verdicts <= 5
}

// A baseline with no errors of its own is the same in each bin, whatever other bins it has. So one
// that has learned only the trend's bins gives a plain comparison over just those.
test "each shortfall is a comparison's, over just the bins that the curves share" (seed: u64) {
  var rng = random.new(seed)
  settings = Settings { ..fine_settings(noise: [0.0, 0.25][rng.below(2)]), min_readings: 8 }
  exact: List<List<F64>> = readings(40.0, 75.0, 150, 0.0, edit rng).map(at => [at[0], 10.0])
  baseline = learn(settings, exact)
  later = List.filled_by(1 + rng.below(4), day => {
    points = readings(40.0 + 15.0 * rng.float(), 60.0 + 20.0 * rng.float(), 120, 0.1, edit rng)
    on_day(day, learn(settings, points.map(point => [point[0], point[1] + 0.1 * rng.normal()])))
  })

  limit = rng.float()
  trend = follow(baseline, later, limit)
  own = later.map(timed => compare(baseline, timed.curve, :baseline))
  used = own.filter(each => each.shortfall is not none and each.baseline.share_left_out() <= limit)
  shared = compare(baseline, baseline).compared.map(bin => bin.region).filter(region => {
    not used.is_empty() and used.all(each => each.compared.any(bin => bin.region == region))
  })

  expect trend.bins == shared
  narrowed = learn(settings, exact.filter(point => shared.any(region => {
    region.intervals[0].low <= point[0] < region.intervals[0].high
  })))

  for i, entry in trend.entries {
    expect entry.is_skipped == not used.has(own[i]) and entry.left_out == own[i].left_out
    if entry.is_skipped { continue }
    wanted = compare(narrowed, later[i].curve, :baseline)
    expect entry.shortfall == wanted.shortfall
    expect entry.share_left_out == wanted.later.share_left_out()
  }
}
