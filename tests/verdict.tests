// A trend's rate and verdict: first for outputs that are given, and then for a pump whose demand
// drifts from week to week. The curves and bins that a trend uses are in trend.tests.

import math
import random
import responsecurve {
  Axis, Curve, Direction, Learner, Output, Rate, Settings, TimedCurve, Trend, Verdict, follow,
}
import ./helpers { cycle, flow_settings, hundreds, learn, on_day, one_bin, pump_settings }

// The baseline's output is 10, and a curve comes every ten days.
fn follow_outputs(
  outputs: [F64],
  better: Direction = :lower,
  min_share_moved: F64 = 0.001,
) -> Trend {
  settings = Settings { ..flow_settings(), output: Output { better } }
  follow(
    hundreds([(45.0, 10.0)], settings),
    List.filled_by(outputs.size, i => on_day(10 * i, hundreds([(45.0, outputs[i])], settings))),
    min_share_moved: min_share_moved,
  )
}

fn expect_rate(trend: Trend, per_day: F64, standard_error: F64, critical_t: F64) {
  rate = trend.rate else panic("there should be a rate")
  expect rate.per_day.is_near(per_day, 1e-12) and rate.standard_error.is_near(standard_error, 5e-7)
  expect rate.critical_t.is_near(critical_t, 5e-4)
}

test "an output that keeps rising is worsening, or improving if higher is better" {
  rising = follow_outputs([10.0, 10.1, 10.3, 10.4])
  expect_rate(rising, 0.014, 0.001414, 4.303)
  expect rising.verdict == :worsening

  gaining = follow_outputs([10.0, 10.1, 10.3, 10.4], better: :higher)
  expect_rate(gaining, -0.014, 0.001414, 4.303)
  expect gaining.verdict == :improving
}

test "three rising outputs with some scatter aren't enough for a verdict" {
  trend = follow_outputs([10.0, 10.1, 10.3])
  expect_rate(trend, 0.015, 0.002887, 12.706)
  expect trend.verdict == :unclear
}

// Outputs of NaN aren't binned, so the first and last curves are skipped.
test "the line has to move by over 1e-9 of the output, from the first shortfall to the last" {
  (step, verdict) = each((4.9e-9, "unclear"), (5.1e-9, "worsening"))
  outputs = [F64.nan(), 10.0, 10.0 + step, 10.0 + 2.0 * step, F64.nan()]
  expect follow_outputs(outputs, min_share_moved: each(0.0, 1e-12)).verdict.name == verdict
}

test "a straight line gets a verdict just if it moves by over a thousandth of the output" (
  seed: u64,
) {
  var rng = random.new(seed)
  expected = [10.0, -10.0, 3e-7, 4e9][rng.below(4)]
  share = 0.001 * [0.01, 0.99, 1.01, 100.0][rng.below(4)]
  move = [-1.0, 1.0][rng.below(2)] * share * expected.abs()
  days = Set.of([0, 1, 2] + List.filled_by(rng.below(6), _ => rng.below(400))).keys().sorted()
  span = F64(days[days.size - 1])
  later = days.map(day => on_day(day, hundreds([(45.0, expected + move * F64(day) / span)])))
  expect follow(hundreds([(45.0, expected)]), later).verdict
    == if share < 0.001 { :unclear } else if move > 0.0 { :worsening } else { :improving }
}

test "the share that the line has to move by is from 0 to 1" {
  expect follow_outputs([10.0], min_share_moved: each(-0.1, 1.5, F64.nan())) fails :invalid_limit
  expect follow_outputs([10.0, 15.0, 20.0], min_share_moved: 1.0).verdict == :unclear
  expect follow_outputs([10.0, 16.0, 22.0], min_share_moved: 1.0).verdict == :worsening
}

test "a rate that's judged by itself needs no least move, unless it's given one" {
  rate = Rate { per_day: 1e-6, standard_error: 0.0, critical_t: 4.0 }
  expect rate.verdict(days: 1.0, expected: 10.0) == :worsening
  expect rate.verdict(days: 1.0, expected: 10.0, min_share: 0.001) == :unclear
}

// The true flow cycles around this level, and the meter reads high and low by turns, by its noise.
fn at_level(level: F64, noise: F64, draw: fn(F64) -> F64) -> Curve {
  learn(
    one_bin(noise),
    List.filled_by(600, i => {
      flow = level + F64(i % 3 - 1)
      [flow + [noise, -noise][i % 2], draw(flow)]
    }),
  )
}

// Each week the level moves on from 45 by `drift`, and the draw rises by `wear`.
fn eight_weeks(drift: F64, wear: F64, noise: F64, draw: fn(F64) -> F64) -> List<TimedCurve> {
  List.filled_by(8, i => {
    week = F64(i + 1)
    on_day(7 * i, at_level(45.0 + drift * week, noise, flow => draw(flow) + wear * week))
  })
}

fn cubic(flow: F64) -> F64 { flow.powi(3) / 10_000.0 }

test "a slight bend doesn't get a healthy pump a verdict" {
  baseline = at_level(45.0, 0.0, cubic)
  trend = follow(baseline, eight_weeks(0.1, 0.0, 0.0, cubic))
  expect trend.rate is some(rate) and rate.per_day.is_near(-0.000174, 5e-7)
  expect trend.verdict == :unclear
  expect follow(baseline, eight_weeks(0.1, 0.0, 0.0, cubic), min_share_moved: 0.0005).verdict
    == :improving
  expect follow(baseline, eight_weeks(0.1, 0.05, 0.0, cubic)).verdict == :worsening
}

fn straight(flow: F64) -> F64 { 0.2 * flow }

fn follow_noisy(drift: F64, wear: F64, min_share_moved: F64) -> Trend {
  later = eight_weeks(drift, wear, 0.25, straight)
  follow(at_level(45.0, 0.25, straight), later, min_share_moved: min_share_moved)
}

test "a noisy meter doesn't get a healthy pump a verdict when demand drifts" {
  (drift, per_day) = each((0.1, 0.000245), (-0.1, -0.000245))
  share = each(0.001, 0.0)
  trend = follow_noisy(drift, 0.0, share)
  expect trend.rate is some(rate) and rate.per_day.is_near(per_day, 5e-7)
  expect trend.verdict == :unclear and follow_noisy(drift, 0.001, share).verdict != :improving
}

test "curves with no readings change neither a rate, its standard error nor the verdict" {
  baseline = at_level(45.0, 0.25, straight)
  weeks = List.filled_by(8, i => on_day(7 * (i + 1), at_level(45.1 + 0.1 * F64(i), 0.25, straight)))
  trend = follow(baseline, weeks, min_share_moved: 0.0)
  expect trend.rate is some(rate)
    and rate.per_day.is_near(0.000245, 5e-7)
    and rate.standard_error.is_near(0.000245, 5e-7)
  expect trend.verdict == :unclear

  empty = [0, 24, 400].map(day => on_day(day, learn(baseline.settings, [])))
  padded = follow(baseline, (weeks + empty).sorted_by(timed => timed.time), min_share_moved: 0.0)
  expect padded.rate == trend.rate and padded.verdict == :unclear
}

test "clear wear gets its verdict, though the meter is noisy and demand drifts" {
  (drift, wear) = each((0.1, 0.05), (-0.1, 0.05), (0.0, 0.005))
  expect follow_noisy(drift, wear, each(0.001, 0.0)).verdict == :worsening
}

// Each condition has a sensor with this much noise, and adds this slope times itself to the draw.
// It runs at 1 either side of its level, in one bin or in two, and may move with the first one.
data Plant { noises: List<F64>, slopes: List<F64>, bins: Int, is_coupled: Bool }

fn Plant.random(edit rng: random.Rng) -> Plant {
  size = 1 + rng.below(2)
  Plant {
    noises: List.filled_by(size, i => [0.1, 0.25, 0.4, 0.0][rng.below(3 + i)]),
    slopes: List.filled_by(size, _ => [0.2, -0.2, 3.0][rng.below(3)]),
    bins: 1 + rng.below(2),
    is_coupled: rng.chance(0.3),
  }
}

// Every combination of true conditions and sensor errors comes once, so nothing is left to chance.
fn Plant.week(self, levels: [F64], wear: F64) -> Curve {
  axes = @noises.map(noise => Axis.new("x", [40.0, 50.0, 60.0], 1.0, noise))
  learn(
    pump_settings(axes),
    List.filled_by(36 * @bins, step => {
      first = F64(step % 3 - 1) + 10.0 * F64(step / 36)
      second = F64(step / 3 % 3 - 1) + if @is_coupled { F64(step % 3 - 1) } else { 0.0 }
      truth = List.filled_by(axes.size, i => levels[i] + [first, second][i])
      errors = [[1.0, -1.0][step / 9 % 2], [1.0, -1.0][step / 18 % 2]]
      draw = math.dot(@slopes, truth) + wear
      List.filled_by(axes.size, i => truth[i] + @noises[i] * errors[i]) + [draw]
    }),
  )
}

test "no course of demand gets a healthy machine a verdict, or hides clear wear" (seed: u64) {
  var rng = random.new(seed), day = 0
  plant = Plant.random(edit rng)
  baseline = plant.week(plant.noises.map(_ => 45.0), 0.0)
  starts = plant.noises.map(_ => 44.7 + 0.6 * rng.float())
  drifts = plant.noises.map(_ => 0.6 * rng.float() - 0.3)
  (weeks, power) = (4 + rng.below(6), [0.5, 1.0, 1.0, 2.0][rng.below(4)])
  var healthy = List<TimedCurve>(), worn = List<TimedCurve>()
  for _ in 0..weeks {
    day += 5 + rng.below(5)
    time = F64(day) / F64(9 * weeks)
    levels = List.filled_by(starts.size, i => starts[i] + drifts[i] * time.pow(power))
    healthy.push(on_day(day, plant.week(levels, 0.0)))
    worn.push(
      on_day(day, plant.week(levels, time * math.sum_of(plant.slopes, slope => slope.abs())))
    )
  }

  trend = follow(baseline, healthy, min_share_moved: 0.0)
  expect trend.bins.size == plant.bins and trend.rate is not none and trend.verdict == :unclear
  expect follow(baseline, worn, min_share_moved: 0.0).verdict == :worsening
}

// Every shortfall is off by 0.017 kW, but by the same each week, so that can't have caused a rate.
test "demand that stays away from the baseline's doesn't hide slight wear" {
  later = List.filled_by(
    8,
    i => on_day(7 * i, at_level(46.0, 0.25, flow => straight(flow) + 0.002 * F64(i))),
  )
  expect follow(at_level(45.0, 0.25, straight), later).verdict == :worsening
}

// A week of 1,000 visits, each of 20 readings at a flow that's drawn from around this average.
fn busy_week(average: F64, wear: F64, edit rng: random.Rng) -> Curve {
  var learner = Learner.new(pump_settings([Axis.even("flow", 30.0, 80.0, 10, 1.0, noise: 0.25)]))
  for _ in 0..1000 {
    flow = average + 3.0 * rng.normal()
    for _ in 0..20 {
      draw = straight(flow) + wear + 0.05 * rng.normal()
      _ = learner.add(Moment.epoch(), [flow + 0.25 * rng.normal()], draw)
    }
  }

  learner.freeze()
}

test "with random noise and many bins, rising demand gets no verdict, and slight wear does" {
  set_time_limit(120s)
  (wear, share, verdict) = each((0.0, 0.0, Verdict.unclear), (0.005, 0.001, :worsening))
  var rng = random.new(1), right = 0
  for _ in 0..10 {
    baseline = busy_week(52.0, 0.0, edit rng)
    later = List.filled_by(12, i => {
      week = F64(i + 1)
      on_day(7 * i, busy_week(52.0 + 0.25 * week, wear * week, edit rng))
    })

    if follow(baseline, later, min_share_moved: share).verdict == verdict { right += 1 }
  }

  expect right >= 9
}

// Only the first bin's demand drifts, and it has a quarter of the weight.
test "a rate's standard error widens by just the rate that the flattening makes" {
  trend =
    follow(two_bins(45.0), List.filled_by(8, i => on_day(7 * i, two_bins(45.0 + 0.1 * F64(i)))))
  expect trend.rate is some(rate)
    and rate.per_day.is_near(0.000245 / 4.0, 2e-7)
    and rate.standard_error.is_near(rate.per_day, 1e-12)
}

fn two_bins(level: F64) -> Curve {
  learn(
    flow_settings(noise: 0.25),
    List.filled_by(240, i => {
      flow = (if i < 60 { level } else { 55.0 }) + F64(i % 3 - 1)
      [flow + [0.25, -0.25][i % 2], straight(flow)]
    }),
  )
}

test "the baseline's slope covers later weeks that each stayed at one set point" {
  later = List.filled_by(8, i => {
    flow = 45.0 + 0.008 * F64(i)
    on_day(
      7 * i,
      learn(
        one_bin(0.25),
        cycle([[flow - 0.25, straight(flow)], [flow + 0.25, straight(flow)]], 30),
      ),
    )
  })

  trend = follow(at_level(45.0, 0.25, straight), later)
  expect trend.rate is some(rate) and rate.per_day > 0.0002 and trend.verdict == :unclear
}
