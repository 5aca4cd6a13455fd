// Which curves and bins a trend uses, its shortfalls over those, and when it fails. Its rate and
// verdict are in verdict.tests.

import random
import responsecurve { Axis, InvalidTrend, Settings, TimedCurve, Trend, compare, follow, join }
import ./helpers { cycle, flow_settings, hundreds, learn, on_day, one_bin, pump_settings }

const new_pump = [(45.0, 10.0), (55.0, 20.0), (65.0, 30.0)]
const worn_pump = [(45.0, 10.5), (55.0, 21.0), (65.0, 31.5)]

// Each week has this many of the worn pump's flows.
fn weeks(sizes: [Int]) -> List<TimedCurve> {
  List.filled_by(sizes.size, i => on_day(7 * i, hundreds(worn_pump[..sizes[i]])))
}

fn amounts(trend: Trend) -> List<F64?> { trend.entries.map(entry => entry.shortfall?.amount) }

fn shares(trend: Trend) -> List<F64> { trend.entries.map(entry => entry.share_left_out) }

fn skips(trend: Trend) -> List<Bool> { trend.entries.map(entry => entry.is_skipped) }

fn reasons(trend: Trend, index: Int) -> List<Text> {
  trend.entries[index].left_out.map(bin => "{bin.region}: {bin.reason.name}")
}

test "a week that misses a bin doesn't look like a change in wear" {
  (baseline, later) = (hundreds(new_pump), weeks([3, 2, 3]))
  for i, amount in [1.0, 0.75, 1.0] {
    expect compare(baseline, later[i].curve, :baseline).shortfall is some(shortfall)
      and shortfall.amount.is_near(amount, 1e-12)
  }

  trend = follow(baseline, later)
  expect trend.bins.map(region => "{region}") == ["flow 40 to 50", "flow 50 to 60"]
  expect trend.entries.map(entry => entry.time) == later.map(timed => timed.time)
  expect amounts(trend) == [0.75, 0.75, 0.75] and skips(trend) == [false, false, false]
  expect trend.baseline_share_left_out == 1.0 / 3.0
  expect shares(trend) == [1.0 / 3.0, 0.0, 1.0 / 3.0]
  expect reasons(trend, 1) == ["flow 60 to 70: thin_later"]
  expect reasons(trend, 0).is_empty() and reasons(trend, 2).is_empty()
  expect trend.rate?.per_day == 0.0 and trend.verdict == :unclear
}

test "a curve that leaves out too much is skipped, and changes nothing else" {
  trend = follow(hundreds(new_pump), weeks([3, 2, 3, 1]))
  expect Trend { ..trend, entries: copy trend.entries[..3] }
    == follow(hundreds(new_pump), weeks([3, 2, 3]))
  last = trend.entries[3]
  expect last.is_skipped and last.shortfall is none and last.share_left_out == 1.0
  expect reasons(trend, 3) == ["flow 50 to 60: thin_later", "flow 60 to 70: thin_later"]
}

test "a looser limit uses a curve that misses most bins, and so keeps fewer bins" {
  trend = follow(hundreds(new_pump), weeks([3, 2, 3, 1]), each(0.7, 2.0 / 3.0))
  expect amounts(trend) == [0.5, 0.5, 0.5, 0.5] and trend.baseline_share_left_out == 2.0 / 3.0
}

test "a limit of 0 skips every curve that misses a bin" {
  trend = follow(hundreds(new_pump), weeks([3, 2, 3, 1]), max_share_left_out: 0.0)
  expect skips(trend) == [false, true, false, true] and amounts(trend) == [1.0, none, 1.0, none]
  expect trend.rate is none and trend.verdict == :unclear
}

test "by default a curve may leave out half of the baseline's readings, and no more" {
  extra = each(0, 1)
  baseline = learn(flow_settings(), cycle([[45.0, 10.0]], 100) + cycle([[55.0, 20.0]], 100 + extra))
  expect skips(follow(baseline, weeks([1]))) == [extra == 1]
}

test "curves that share no bin have no shortfalls, though they aren't skipped" {
  later = [on_day(0, hundreds([(45.0, 10.5)])), on_day(7, hundreds([(55.0, 21.0)]))]
  trend = follow(hundreds(new_pump), later, 1.0)
  expect skips(trend) == [false, false] and trend.bins.is_empty() and amounts(trend) == [none, none]
  expect shares(trend) == [1.0, 1.0] and trend.baseline_share_left_out == 1.0
}

test "a curve with nothing to compare is skipped whatever the limit" {
  expect amounts(follow(hundreds(new_pump), weeks([0, 2]), 1.0)) == [none, 0.75]
  trend = follow(hundreds(new_pump[..each(0, 3)]), weeks([0, 0, 0]), 1.0)
  expect skips(trend) == [true, true, true] and trend.bins.is_empty()
  expect trend.baseline_share_left_out == 1.0 and trend.rate is none and trend.verdict == :unclear
}

test "a trend needs curves, rising times and a limit from 0 to 1" {
  curve = hundreds(new_pump)
  expect follow(curve, []) fails :no_curves
  expect follow(curve, [0, 7, 7].map(day => on_day(day, curve))) fails :time_not_rising(2)
  expect follow(curve, [7, 0].map(day => on_day(day, curve))) fails :time_not_rising(1)
  expect follow(curve, weeks([3]), each(-0.1, 1.1, F64.nan())) fails :invalid_limit
}

test "a trend reports the first failure that applies" {
  curve = learn(one_bin(), cycle([[45.0, 9.0]], 30))
  stricter = learn(Settings { ..one_bin(), min_readings: 31 }, cycle([[45.0, 9.0]], 30))
  expect follow(curve, [], 1.5) fails :no_curves
  expect follow(curve, [on_day(7, curve), on_day(7, stricter)], 1.5) fails :time_not_rising(1)

  later = [on_day(0, curve), on_day(7, stricter)]
  expect follow(curve, later, 1.5) fails :invalid_limit
  expect follow(curve, later) fails :different_settings(1)
  expect "{InvalidTrend.different_settings(1)}"
    == "the curve at index 1 doesn't have the baseline's settings"
}

test "every curve needs settings that a comparison accepts, even one with no readings" {
  baseline = hundreds(new_pump)
  stricter = hundreds(worn_pump[..each(0, 3)], Settings { ..flow_settings(), min_readings: 31 })
  expect follow(baseline, weeks([3]) + [on_day(7, stricter)]) fails :different_settings(1)
  nudged = hundreds(worn_pump[..2], flow_settings(edge: 50.000001))
  expect amounts(follow(baseline, weeks([3]) + [on_day(7, nudged)])) == [0.75, 0.75]
}

fn fine_settings(noise: F64 = 0.0) -> Settings {
  pump_settings([Axis.even("flow", 40.0, 80.0, bins: 8, tolerance: 1.0, noise: noise)])
}

// The pump runs evenly from one flow to another, and wear adds this share to its draw.
fn readings(low: F64, high: F64, count: Size, wear: F64, edit rng: random.Rng) -> List<List<F64>> {
  List.filled_by(count, _ => {
    flow = low + (high - low) * rng.float()
    [flow, 0.2 * flow * (1.0 + wear) + 0.02 * rng.normal()]
  })
}

// Demand rises every week, and each day is too short to be compared by itself.
fn twelve_weeks(wear_in: fn(Int) -> F64, edit rng: random.Rng) -> List<TimedCurve> {
  List.filled_by(12, week => {
    low = 40.0 + 0.75 * F64(week)
    days = List.filled_by(7, _ => {
      learn(fine_settings(), readings(low, low + 30.0, 60, wear_in(week), edit rng))
    })

    on_day(7 * week, join(days))
  })
}

test "demand that rises into other bins doesn't look like growing wear, and real wear still does" {
  var rng = random.new(1), false_verdicts = 0
  for _ in 0..40 {
    baseline = learn(fine_settings(), readings(40.0, 80.0, 800, 0.0, edit rng))
    steady = twelve_weeks(_ => 0.05, edit rng)
    one_by_one = steady.filter_map(week => compare(baseline, week.curve, :baseline).shortfall)
    expect one_by_one[11].amount - one_by_one[0].amount > 0.06
    if follow(baseline, steady).verdict != :unclear { false_verdicts += 1 }

    // The shared bins' flows average about 60, so this is 0.012 kW a week.
    growing = follow(baseline, twelve_weeks(week => 0.05 + 0.001 * F64(week), edit rng))
    expect growing.verdict == :worsening
    expect growing.rate is some(rate) and (7.0 * rate.per_day).is_near(0.012, 0.001)
  }

  expect false_verdicts <= 5
}

// A baseline with no errors of its own is the same in each bin, whatever other bins it has. So one
// that has learned only the trend's bins gives a plain comparison over just those.
test "each shortfall is a comparison's, over just the bins that the curves share" (seed: u64) {
  var rng = random.new(seed)
  settings = Settings { ..fine_settings(noise: [0.0, 0.25][rng.below(2)]), min_readings: 8 }
  exact: List<List<F64>> = readings(40.0, 75.0, 150, 0.0, edit rng).map(at => [at[0], 10.0])
  baseline = learn(settings, exact)
  later = List.filled_by(1 + rng.below(4), day => {
    points = readings(40.0 + 15.0 * rng.float(), 60.0 + 20.0 * rng.float(), 120, 0.1, edit rng)
    on_day(day, learn(settings, points.map(point => [point[0], point[1] + 0.1 * rng.normal()])))
  })

  limit = rng.float()
  trend = follow(baseline, later, limit)
  own = later.map(timed => compare(baseline, timed.curve, :baseline))
  used = own.filter(each => each.shortfall is not none and each.baseline.share_left_out() <= limit)
  shared = compare(baseline, baseline).compared.map(bin => bin.region).filter(region => {
    not used.is_empty() and used.all(each => each.compared.any(bin => bin.region == region))
  })

  expect trend.bins == shared
  narrowed = learn(settings, exact.filter(point => shared.any(region => {
    region.intervals[0].low <= point[0] < region.intervals[0].high
  })))

  for i, entry in trend.entries {
    expect entry.is_skipped == not used.has(own[i]) and entry.left_out == own[i].left_out
    if entry.is_skipped { continue }
    wanted = compare(narrowed, later[i].curve, :baseline)
    expect entry.shortfall == wanted.shortfall
    expect entry.share_left_out == wanted.later.share_left_out()
  }
}
