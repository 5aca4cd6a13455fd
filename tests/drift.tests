// Trends of a pump whose demand drifts from week to week.

import responsecurve { Curve, TimedCurve, Trend, follow }
import ./helpers { learn, on_day, one_bin }

// The true flow cycles around this level, and the meter reads high and low by turns, by its noise.
fn at_level(level: F64, noise: F64, draw: fn(F64) -> F64) -> Curve {
  learn(
    one_bin(noise),
    List.filled_by(600, i => {
      flow = level + F64(i % 3 - 1)
      [flow + [noise, -noise][i % 2], draw(flow)]
    }),
  )
}

// Each week the level moves on from 45 by `drift`, and the draw rises by `wear`.
fn eight_weeks(drift: F64, wear: F64, noise: F64, draw: fn(F64) -> F64) -> List<TimedCurve> {
  List.filled_by(8, i => {
    week = F64(i + 1)
    on_day(7 * i, at_level(45.0 + drift * week, noise, flow => draw(flow) + wear * week))
  })
}

fn cubic(flow: F64) -> F64 { flow.powi(3) / 10_000.0 }

test "a slight bend doesn't get a healthy pump a verdict" {
  baseline = at_level(45.0, 0.0, cubic)
  trend = follow(baseline, eight_weeks(0.1, 0.0, 0.0, cubic))
  expect trend.rate is some(rate) and rate.per_day.is_near(-0.000174, 5e-7)
  expect trend.verdict == :unclear
  expect follow(baseline, eight_weeks(0.1, 0.0, 0.0, cubic), min_share_moved: 0.0005).verdict
    == :improving
  expect follow(baseline, eight_weeks(0.1, 0.05, 0.0, cubic)).verdict == :worsening
}

fn straight(flow: F64) -> F64 { 0.2 * flow }

fn follow_noisy(drift: F64, wear: F64, min_share_moved: F64) -> Trend {
  later = eight_weeks(drift, wear, 0.25, straight)
  follow(at_level(45.0, 0.25, straight), later, min_share_moved: min_share_moved)
}

test "a noisy meter doesn't get a healthy pump a verdict when demand drifts" {
  (drift, per_day) = each((0.1, 0.000245), (-0.1, -0.000245))
  share = each(0.001, 0.0)
  trend = follow_noisy(drift, 0.0, share)
  expect trend.rate is some(rate) and rate.per_day.is_near(per_day, 5e-7)
  expect trend.verdict == :unclear and follow_noisy(drift, 0.001, share).verdict != :improving
}

test "clear wear still gets its verdict" {
  (drift, wear) = each((0.1, 0.05), (-0.1, 0.05), (0.0, 0.005))
  expect follow_noisy(drift, wear, each(0.001, 0.0)).verdict == :worsening
}
