import random
import responsecurve {
  Axis, Comparison, DifferentSettings, Direction, Learner, Mix, Settings, Shortfall, compare,
}
import ./helpers { learn, settings_for, shortfall_of, sweep }

fn compare_points(
  before: [List<F64>],
  after: [List<F64>],
  mix: Mix = :later,
  better: Direction = :higher,
) -> Comparison {
  settings = settings_for(["wind"], better: better)
  compare(learn(settings, before), learn(settings, after), mix)
}

fn level(wind: F64, output: F64, count: Size) -> List<List<F64>> {
  List.filled(count, [wind, output])
}

test "a windier month doesn't hide wear" {
  before = level(15.0, 100.0, 30) + level(55.0, 500.0, 10)
  after = level(15.0, 90.0, 10) + level(55.0, 400.0, 30)
  shortfall = shortfall_of(compare_points(before, after))
  expect shortfall
    == Shortfall { expected: 400.0, actual: 322.5, amount: 77.5, standard_error: 0.0 }
  expect shortfall.fraction() == 0.19375
  expect shortfall_of(compare_points(before, after, :baseline)).amount == 32.5
}

// The loss grows with the wind, so it matters where in the bin the curves are read.
test "both curves are read at the chosen mix's average conditions" {
  before = sweep(40.0, 48.0, 5, wind => 10.0 * wind)
  after = sweep(43.0, 49.0, 7, wind => 9.0 * wind)
  (mix, wind, weight) = each((Mix.baseline, 44.0, 5), (Mix.later, 46.0, 7))
  comparison = compare_points(before, after, mix)
  expect comparison.compared.map(bin => (bin.conditions[0], bin.weight)) == [(wind, weight)]
  expect shortfall_of(comparison).expected.is_near(10.0 * wind, 1e-9)
  expect shortfall_of(comparison).actual.is_near(9.0 * wind, 1e-9)
  expect shortfall_of(comparison).amount.is_near(wind, 1e-9)
}

test "a bin is left out only if the other curve hasn't observed the chosen mix's average" {
  wide = sweep(40.0, 49.0, 10, _ => 1.0)
  narrow = sweep(41.0, 42.0, 10, _ => 1.0)
  expect compare_points(wide, narrow, :later).left_out.is_empty()
  expect compare_points(narrow, wide, :baseline).left_out.is_empty()
  for comparison in [
    compare_points(wide, narrow, :baseline),
    compare_points(narrow, wide, :later),
  ] {
    expect comparison.left_out.map(bin => bin.reason) == [:different_conditions]
  }
}

test "a pump that draws more has a positive shortfall" {
  comparison = compare_points(level(15.0, 10.0, 4), level(15.0, 11.0, 4), better: :lower)
  expect shortfall_of(comparison).amount == 1.0 and shortfall_of(comparison).fraction() == 0.1
}

test "a worse output is a positive fraction even of a negative one" {
  expect shortfall_of(compare_points(level(1.0, -8.0, 4), level(1.0, -10.0, 4))).fraction() == 0.25
}

// Four readings that alternate around their mean by d have a standard error of d / √3.
fn alternating(wind: F64, size: F64) -> List<List<F64>> {
  List.filled_by(4, i => [wind, if i % 2 == 0 { size } else { -size }])
}

test "the standard error combines both curves' and each bin's" {
  before = alternating(5.0, 3.0) + alternating(15.0, 5.0)
  after = alternating(5.0, 4.0) + alternating(15.0, 12.0)
  comparison = compare_points(before, after)
  expect comparison.compared[0].shortfall.standard_error.is_near(5.0 / 3.0.sqrt(), 1e-12)
  expect comparison.compared[1].shortfall.standard_error.is_near(13.0 / 3.0.sqrt(), 1e-12)
  expect shortfall_of(comparison).standard_error.is_near(2.5.hypot(6.5) / 3.0.sqrt(), 1e-12)
}

test "bins are listed in the grid's order, whichever was visited first" {
  points = level(55.0, 1.0, 4) + level(75.0, 1.0, 1) + level(15.0, 1.0, 4)
  comparison = compare_points(points, level(35.0, 1.0, 1) + points)
  expect comparison.compared.map(bin => bin.region.address[0]) == [1, 5]
  expect comparison.left_out.map(bin => bin.region.address[0]) == [3, 7]
}

test "the share that's unused includes the unsteady readings" {
  var learner = Learner.new(Settings { ..settings_for(["wind"]), settle_time: 2s })
  for second in 0..8 { _ = learner.add(Moment.from_seconds(second), [5.0], 1.0) }
  coverage = compare(learner.curve, learner.curve).later
  expect coverage.share_left_out() == 0.0 and coverage.share_unused() == 0.25
}

test "there's no fraction of nothing" {
  expect shortfall_of(compare_points(level(1.0, 0.0, 4), level(1.0, -1.0, 4))).fraction() is none
}

test "moving within a bin doesn't look like wear" {
  before = sweep(40.0, 49.9, 100, wind => 7.0 * wind)
  after = sweep(41.0, 42.0, 100, wind => 7.0 * wind)
  expect shortfall_of(compare_points(before, after)).amount.abs() < 1e-9
}

// The bin's plain average falls by 22%. A line through the cubic from 40 to 50 passes 0.7% below it
// at 41.5, and that's all that is left.
test "where the response bends within a bin, only the bend is left" {
  before = sweep(40.0, 49.9, 100, wind => wind.powi(3))
  after = sweep(41.0, 42.0, 100, wind => wind.powi(3))
  shortfall = shortfall_of(compare_points(before, after))
  expect (shortfall.amount / shortfall.expected).is_near(-0.007, 0.0002)
}

test "each bin that's left out is reported, with the reason and the share" {
  before = level(5.0, 1.0, 4)
    + level(15.0, 1.0, 3)
    + level(25.0, 1.0, 4)
    + level(35.0, 1.0, 1)
    + level(41.0, 1.0, 4)
  after = level(5.0, 1.0, 5)
    + level(15.0, 9.0, 8)
    + level(25.0, 9.0, 3)
    + level(49.0, 9.0, 4)
    + level(200.0, 9.0, 5)
  comparison = compare_points(before, after)
  expect comparison.left_out.map(bin => "{bin.region}: {bin.reason.name}") == [
    "wind 10 to 20: thin_baseline",
    "wind 20 to 30: thin_later",
    "wind 30 to 40: thin_both",
    "wind 40 to 50: different_conditions",
  ]

  expect shortfall_of(comparison).amount == 0.0
  expect comparison.baseline.left_out == 12 and comparison.baseline.share_left_out() == 0.75
  expect comparison.later.share_left_out() == 0.75 and comparison.later.share_unused() == 0.8
}

test "with nothing in common there's no shortfall, and everything is left out" {
  comparison = compare_points(level(5.0, 1.0, 9), level(15.0, 1.0, each(0, 9)))
  expect comparison.shortfall is none
  expect comparison.baseline.share_left_out() == 1.0 and comparison.later.share_left_out() == 1.0
}

test "curves with different settings aren't compared" {
  settings = settings_for(["wind"])
  for other in [settings_for(["flow"]), Settings { ..settings, settle_time: 1s }] {
    expect compare(learn(settings, []), learn(other, [])) fails DifferentSettings {}
  }
}

test "curves whose axes differ by more than rounding aren't compared" {
  axis = Axis.new("x", [0.0, 1.0, 1e9], 1.0)
  settings = Settings { ..settings_for([]), axes: [axis] }
  for axes in [
    [Axis.new("x", each([1e-5, 1.0, 1e9], [0.0, 1.00001, 1e9], [0.0, 1.0, 1.00001e9]), 1.0)][..],
    [Axis.new("x", [0.0, 1.0], 1.0)][..],
    [Axis.new("x", axis.edges, 2.0)][..],
    [Axis.new("x", axis.edges, 1.0, noise: 0.25)][..],
    [axis, axis][..],
  ] {
    (one, other) = (learn(settings, []), learn(Settings { ..settings, axes }, []))
    expect compare(one, other) fails DifferentSettings {}
    expect compare(other, one) fails DifferentSettings {}
  }
}

test "every axis has to agree, wherever it is in the list" {
  head = Axis.new("head", [0.0, 10.0, 20.0], 1.0)
  odd = each(
    Axis.new("temperature", head.edges, 1.0),
    Axis.new("head", [0.0, 11.0, 20.0], 1.0),
    Axis.new("head", head.edges, 2.0),
    Axis.new("head", head.edges, 1.0, noise: 0.25),
  )

  size = each(2, 3)
  at = each(0..size)
  flow = Axis.new("flow", [40.0, 50.0], 1.0)
  curves = [head, odd].map(axis => {
    axes = List.filled_by(size, i => if i == at { axis } else { flow })
    learn(Settings { ..settings_for([], min_readings: 30), axes }, [])
  })

  expect compare(curves[0], curves[1]) fails DifferentSettings {}
  expect compare(curves[1], curves[0]) fails DifferentSettings {}
}

test "a baseline that was saved with unrounded even edges is still compared" (
  start: i16,
  width: u8,
  size: u8,
) {
  (low, high, bins) = (F64(start) / 10.0, F64(Int(start) + Int(width) + 1) / 10.0, Int(size) + 1)
  edges = List.filled_by(bins, i => low + (high - low) * F64(i) / F64(bins)) + [high]
  earlier = Settings { ..settings_for([]), axes: [Axis.new("x", edges, 1.0)] }
  settings = Settings { ..earlier, axes: [Axis.even("x", low, high, bins, 1.0)] }
  comparison = compare(learn(earlier, level(low, 5.0, 4)), learn(settings, level(low, 3.0, 4)))
  expect shortfall_of(comparison).amount == 2.0
}

test "two standard errors hold the true shortfall about 19 times in 20" {
  var rng = random.new(11), hits = 0
  for _ in 0..600 {
    before = sweep(20.0, 49.9, 300, wind => 3.0 * wind + 2.0 * rng.normal())
    after = sweep(27.0, 43.0, 200, wind => 3.0 * wind - 1.5 + rng.normal())
    shortfall = shortfall_of(compare_points(before, after))
    if (shortfall.amount - 1.5).abs() <= 2.0 * shortfall.standard_error { hits += 1 }
  }

  expect 558 <= hits <= 585
}

test "a curve has no shortfall against itself, whatever its readings" (
  readings: List<(u8, u8, F64)>,
) {
  points: List<List<F64>> =
    readings.map(((a, b, output)) => [F64(a % 12) * 0.9, F64(b % 3) * 0.1, output])
  curve = learn(settings_for(["flow", "head"]), points)
  comparison = compare(curve, curve)
  expect curve.tally.total() == readings.size
  expect comparison.left_out.all(bin => bin.reason == :thin_both)
  if comparison.shortfall is some(shortfall) {
    expect shortfall.amount == 0.0 and shortfall.standard_error.is_finite()
  }
}
