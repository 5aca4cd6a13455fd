import random
import responsecurve { Curve, Direction, Output, Settings, TimedCurve, Trend, compare, follow }
import ./helpers { cycle, flow_settings, learn, on_day }

// Learns from 100 readings of each pair of a flow and its output.
fn hundreds(pairs: [(F64, F64)], settings: Settings = flow_settings()) -> Curve {
  learn(settings, pairs.flat_map(((flow, output)) => cycle([[flow, output]], 100)))
}

const new_pump = [(45.0, 10.0), (55.0, 20.0), (65.0, 30.0)]
const worn_pump = [(45.0, 10.5), (55.0, 21.0), (65.0, 31.5)]

// Each week has this many of the worn pump's flows.
fn weeks(sizes: [Int]) -> List<TimedCurve> {
  List.filled_by(sizes.size, i => on_day(7 * i, hundreds(worn_pump[..sizes[i]])))
}

fn amounts(trend: Trend) -> List<F64?> { trend.entries.map(entry => entry.shortfall?.amount) }

fn shares(trend: Trend) -> List<F64> { trend.entries.map(entry => entry.share_left_out) }

fn skips(trend: Trend) -> List<Bool> { trend.entries.map(entry => entry.is_skipped) }

fn reasons(trend: Trend, index: Int) -> List<Text> {
  trend.entries[index].left_out.map(bin => "{bin.region}: {bin.reason.name}")
}

test "a week that misses a bin doesn't look like a change in wear" {
  (baseline, later) = (hundreds(new_pump), weeks([3, 2, 3]))
  for i, amount in [1.0, 0.75, 1.0] {
    expect compare(baseline, later[i].curve, :baseline).shortfall is some(shortfall)
      and shortfall.amount.is_near(amount, 1e-12)
  }

  trend = follow(baseline, later)
  expect trend.bins.map(region => "{region}") == ["flow 40 to 50", "flow 50 to 60"]
  expect trend.entries.map(entry => entry.time) == later.map(timed => timed.time)
  expect amounts(trend) == [0.75, 0.75, 0.75] and skips(trend) == [false, false, false]
  expect trend.baseline_share_left_out == 1.0 / 3.0
  expect shares(trend) == [1.0 / 3.0, 0.0, 1.0 / 3.0]
  expect reasons(trend, 1) == ["flow 60 to 70: thin_later"]
  expect reasons(trend, 0).is_empty() and reasons(trend, 2).is_empty()
  expect trend.rate?.per_day == 0.0 and trend.verdict == :unclear
}

test "a curve that leaves out too much is skipped, and changes nothing else" {
  trend = follow(hundreds(new_pump), weeks([3, 2, 3, 1]))
  expect Trend { ..trend, entries: copy trend.entries[..3] }
    == follow(hundreds(new_pump), weeks([3, 2, 3]))
  last = trend.entries[3]
  expect last.is_skipped and last.shortfall is none and last.share_left_out == 1.0
  expect reasons(trend, 3) == ["flow 50 to 60: thin_later", "flow 60 to 70: thin_later"]
}

test "a looser limit uses that curve, and fewer bins" {
  trend = follow(hundreds(new_pump), weeks([3, 2, 3, 1]), each(0.7, 2.0 / 3.0))
  expect amounts(trend) == [0.5, 0.5, 0.5, 0.5] and trend.baseline_share_left_out == 2.0 / 3.0
}

test "a limit of 0 skips every curve that misses a bin" {
  trend = follow(hundreds(new_pump), weeks([3, 2, 3, 1]), max_share_left_out: 0.0)
  expect skips(trend) == [false, true, false, true] and amounts(trend) == [1.0, none, 1.0, none]
  expect trend.rate is none and trend.verdict == :unclear
}

test "by default a curve may leave out half of the baseline's readings, and no more" {
  extra = each(0, 1)
  baseline = learn(flow_settings(), cycle([[45.0, 10.0]], 100) + cycle([[55.0, 20.0]], 100 + extra))
  expect skips(follow(baseline, weeks([1]))) == [extra == 1]
}

test "curves that share no bin have no shortfalls, though they aren't skipped" {
  later = [on_day(0, hundreds([(45.0, 10.5)])), on_day(7, hundreds([(55.0, 21.0)]))]
  trend = follow(hundreds(new_pump), later, 1.0)
  expect skips(trend) == [false, false] and trend.bins.is_empty() and amounts(trend) == [none, none]
  expect shares(trend) == [1.0, 1.0] and trend.baseline_share_left_out == 1.0
}

test "a curve with nothing to compare is skipped whatever the limit" {
  expect amounts(follow(hundreds(new_pump), weeks([0, 2]), 1.0)) == [none, 0.75]
  trend = follow(hundreds(new_pump[..each(0, 3)]), weeks([0, 0, 0]), 1.0)
  expect skips(trend) == [true, true, true] and trend.bins.is_empty()
  expect trend.baseline_share_left_out == 1.0 and trend.rate is none and trend.verdict == :unclear
}

// The baseline's output is 10, and a curve comes every ten days.
fn follow_outputs(
  outputs: [F64],
  better: Direction = :lower,
  min_share_moved: F64 = 0.001,
) -> Trend {
  settings = Settings { ..flow_settings(), output: Output { better } }
  follow(
    hundreds([(45.0, 10.0)], settings),
    List.filled_by(outputs.size, i => on_day(10 * i, hundreds([(45.0, outputs[i])], settings))),
    min_share_moved: min_share_moved,
  )
}

fn expect_rate(trend: Trend, per_day: F64, standard_error: F64, critical_t: F64) {
  rate = trend.rate else panic("there should be a rate")
  expect rate.per_day.is_near(per_day, 1e-12) and rate.standard_error.is_near(standard_error, 5e-7)
  expect rate.critical_t.is_near(critical_t, 5e-4)
}

test "an output that keeps rising is worsening, or improving if higher is better" {
  rising = follow_outputs([10.0, 10.1, 10.3, 10.4])
  expect_rate(rising, 0.014, 0.001414, 4.303)
  expect rising.verdict == :worsening

  gaining = follow_outputs([10.0, 10.1, 10.3, 10.4], better: :higher)
  expect_rate(gaining, -0.014, 0.001414, 4.303)
  expect gaining.verdict == :improving
}

test "three of those curves aren't enough to tell" {
  trend = follow_outputs([10.0, 10.1, 10.3])
  expect_rate(trend, 0.015, 0.002887, 12.706)
  expect trend.verdict == :unclear
}

// Outputs of NaN aren't binned, so the first and last curves are skipped.
test "the line has to move by over 1e-9 of the output, from the first shortfall to the last" {
  (step, verdict) = each((4.9e-9, "unclear"), (5.1e-9, "worsening"))
  outputs = [F64.nan(), 10.0, 10.0 + step, 10.0 + 2.0 * step, F64.nan()]
  expect follow_outputs(outputs, min_share_moved: each(0.0, 1e-12)).verdict.name == verdict
}

test "a straight line gets a verdict just if it moves by over a thousandth of the output" (
  seed: u64,
) {
  var rng = random.new(seed)
  expected = [10.0, -10.0, 3e-7, 4e9][rng.below(4)]
  share = 0.001 * [0.01, 0.99, 1.01, 100.0][rng.below(4)]
  move = [-1.0, 1.0][rng.below(2)] * share * expected.abs()
  days = Set.of([0, 1, 2] + List.filled_by(rng.below(6), _ => rng.below(400))).keys().sorted()
  span = F64(days[days.size - 1])
  later = days.map(day => on_day(day, hundreds([(45.0, expected + move * F64(day) / span)])))
  expect follow(hundreds([(45.0, expected)]), later).verdict
    == if share < 0.001 { :unclear } else if move > 0.0 { :worsening } else { :improving }
}

test "a trend needs curves, rising times and a limit from 0 to 1" {
  curve = hundreds(new_pump)
  expect follow(curve, []) fails :no_curves
  expect follow(curve, [0, 7, 7].map(day => on_day(day, curve))) fails :time_not_rising(2)
  expect follow(curve, [7, 0].map(day => on_day(day, curve))) fails :time_not_rising(1)
  expect follow(curve, weeks([3]), each(-0.1, 1.1, F64.nan())) fails :invalid_limit
}

test "the share that the line has to move by is from 0 to 1" {
  expect follow_outputs([10.0], min_share_moved: each(-0.1, 1.5, F64.nan())) fails :invalid_limit
  expect follow_outputs([10.0, 15.0, 20.0], min_share_moved: 1.0).verdict == :unclear
  expect follow_outputs([10.0, 16.0, 22.0], min_share_moved: 1.0).verdict == :worsening
}

test "every curve needs settings that a comparison accepts, even one with no readings" {
  baseline = hundreds(new_pump)
  stricter = hundreds(worn_pump[..each(0, 3)], Settings { ..flow_settings(), min_readings: 31 })
  expect follow(baseline, weeks([3]) + [on_day(7, stricter)]) fails :different_settings(1)
  nudged = hundreds(worn_pump[..2], flow_settings(edge: 50.000001))
  expect amounts(follow(baseline, weeks([3]) + [on_day(7, nudged)])) == [0.75, 0.75]
}
