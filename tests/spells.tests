// A machine that has a noisy sensor and one usual set point, but had a short spell at another.

import math
import random
import responsecurve { Axis, Curve, compare, follow, join }
import ./helpers { estimate_at, learn, on_day, one_bin, pump_settings, shortfall_of, shows_change }

// The pump runs at each flow for that many readings, and draws this share more than when it was
// new. The meter reads 0.25 high and low by turns.
fn run(stays: [(F64, Int)], wear: F64 = 0.0) -> Curve {
  learn(
    one_bin(noise: 0.25),
    stays.flat_map(((flow, count)) => {
      List.filled_by(count, i => [flow + [0.25, -0.25][i % 2], 0.2 * flow * (1.0 + wear)])
    }),
  )
}

fn with_spell(count: Int, wear: F64 = 0.0) -> Curve {
  run([(47.0, count), (45.0, 10_000 - count)], wear)
}

test "a short spell nearby doesn't hide wear at the usual set point" {
  set_time_limit(120s)
  worn = run([(45.0, 1000)], wear: 0.1)
  for count in 0..=1000 by 2 {
    baseline = with_spell(count)
    expect baseline.expected([45.0]) is :known(estimate) and estimate.output.is_near(9.0, 0.01)
    expect shortfall_of(compare(baseline, worn)).amount.is_near(0.9, 0.01)
  }
}

test "a spell in the chosen mix leaves the bin out, and the other mix still shows the wear" {
  (baseline, later) = (run([(45.0, 1000)]), with_spell(400, wear: 0.1))
  expect compare(baseline, later).left_out.map(bin => bin.reason) == [:different_conditions]
  expect shortfall_of(compare(baseline, later, :baseline)).amount.is_near(0.9, 0.01)
}

test "a trend can use a later curve that had a spell, but not such a baseline" {
  (steady, spell) = (run([(45.0, 1000)]), with_spell(400))
  expect not follow(steady, [on_day(0, spell)]).entries[0].is_skipped
  expect follow(spell, [on_day(0, steady)]).entries[0].is_skipped
}

test "a bin that stayed at one set point refuses the next, and a spell doesn't make it look worn" {
  expect with_spell(0).expected([45.2]) is :not_observed
  comparison = compare(with_spell(each(0, 6, 100, 400, 1000)), run([(each(45.2, 46.0), 1000)]))
  expect not shows_change(comparison)
}

// The flow averages 45.08, and 29% of its variance is noise, so the fit misses that share of a
// move.
test "after a spell, a bin answers as far as the fit misses only a quarter of the noise" {
  baseline = with_spell(400)
  expect baseline.expected([each(44.86, 45.3, 47.0)]) is :not_observed
  flow = each(44.87, 45.29)
  estimate = estimate_at(baseline, [flow])
  error = (estimate.output - 0.2 * flow).abs()
  expect error <= 0.0125 and error <= estimate.standard_error
}

test "a spell that's joined to the usual set point, in either order, answers just near that one" {
  (spell, usual) = (run([(47.0, 400)]), run([(45.0, 9600)]))
  joined = join(each([spell, usual], [usual, spell]))
  estimate = estimate_at(joined, [45.0])
  expect estimate.output.is_near(9.0046, 5e-5)
  expect joined.rows().map(row => row.expected) == [:known(estimate)]
  expect joined.expected([45.29]) is :known(_)
  expect joined.expected([each(45.3, 47.0)]) is :not_observed
}

// Each stay is some true conditions, whose sum is the draw, less any wear. It has four readings, in
// which each of up to two meters reads high and low by its noise.
fn learn_stays(noises: [F64], stays: [List<F64>], wear: F64) -> Curve {
  axes = noises.map(noise => Axis.new("x", [30.0, 60.0], 1.0, noise))
  learn(
    pump_settings(axes),
    stays.flat_map(stay => List.filled_by(4, step => {
      List.filled_by(stay.size, i => stay[i] + noises[i] * [1.0, -1.0][(step >> i) % 2])
        + [math.sum(stay) + wear]
    })),
  )
}

test "no spells of up to 15% in all hide wear at the usual set point, or show false wear" (
  seed: u64,
) {
  var rng = random.new(seed)
  noises = List.filled_by(1 + rng.below(2), _ => [0.1, 0.25, 1.0][rng.below(3)])
  usual = noises.map(_ => 45.0)
  var stays = List.filled(170, usual)
  spells = 1 + rng.below(3)
  for _ in 0..spells {
    elsewhere = noises.map(noise => 45.0 + noise * (24.0 * rng.float() - 12.0))
    stays += List.filled(rng.between(1, 30 / spells), elsewhere)
  }

  if rng.chance(0.5) { rng.shuffle(edit stays) }
  with_spells = learn_stays(noises, stays, 0.0)
  expect with_spells.expected(usual) is :known(estimate)
    and estimate.output.is_near(math.sum(usual), 0.25 * math.sum(noises))

  worn = learn_stays(noises, List.filled(10, usual), wear: 9.0)
  for comparison in [compare(with_spells, worn), compare(worn, with_spells, :baseline)] {
    expect shows_change(comparison)
  }

  // README.md gives this limit: if two conditions' effects cancel, a move can look like wear.
  if stays.any(stay => stay.any(x => x < 45.0) and stay.any(x => x > 45.0)) { return }
  next = noises.map(noise => 45.0 + noise * [-1.0, 1.0][rng.below(2)] * (0.6 + 2.0 * rng.float()))
  expect not shows_change(compare(with_spells, learn_stays(noises, List.filled(10, next), 0.0)))
}

// The meter and the draw both have random errors.
fn watch(stays: [(F64, Int)], wear: F64, edit rng: random.Rng) -> Curve {
  learn(
    one_bin(noise: 0.25),
    stays.flat_map(((flow, count)) => {
      List.filled_by(count, _ => [
        flow + 0.25 * rng.normal(),
        0.2 * flow + wear + 0.02 * rng.normal(),
      ])
    }),
  )
}

test "with a meter whose errors are random, a spell neither hides wear nor shows false wear" {
  (flow, count) = each((47.0, 0), (47.0, 80), (47.0, 110), (46.0, 200), (44.3, 200), (41.0, 20))
  var rng = random.new(1), found = 0, false_alarms = 0
  for _ in 0..50 {
    baseline = watch([(flow, count), (45.0, 2000 - count)], 0.0, edit rng)
    if shows_change(compare(baseline, watch([(45.0, 1000)], 0.1, edit rng))) { found += 1 }
    if shows_change(compare(baseline, watch([(45.2, 1000)], 0.0, edit rng))) { false_alarms += 1 }
  }

  expect found >= 49 and false_alarms <= 2
}

// By chance, so few readings can seem to spread further than their noise.
test "a bin that stayed at one set point refuses the next, however few its readings" {
  var rng = random.new(1)
  count = each(30, 100, 1000)
  for _ in 0..300 {
    expect watch([(45.0, count)], 0.0, edit rng).expected([45.3]) is :not_observed
  }
}
