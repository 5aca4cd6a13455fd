// A bin with several conditions, in which the machine has run for long at a few set points.

import random
import responsecurve { Curve, Learner, compare, join }
import ./helpers { estimate_at, learn, one_box, shortfall_of }

const five: List<List<F64>> = [
  [49.0, 41.0, 45.0],
  [41.0, 41.0, 45.0],
  [45.0, 46.0, 44.0],
  [44.0, 42.0, 44.0],
  [48.0, 47.0, 49.0],
]

// The first condition is the flow, and the pump draws 0.2 kW for each unit of it when it's new.
fn learn_draws(conditions: [List<F64>], wear: F64 = 0.0) -> Curve {
  learn(
    one_box(conditions[0].size),
    conditions.map(point => point + [0.2 * point[0] * (1.0 + wear)]),
  )
}

fn in_turn(set_points: [List<F64>], readings_each: Size) -> List<List<F64>> {
  set_points.flat_map(set_point => List.filled(readings_each, set_point))
}

test "a bin doesn't forget a set point, so wear there shows" {
  baseline = learn_draws(in_turn(five, 200))
  expect baseline.expected(five[3]) is :known(estimate) and estimate.output.is_near(8.8, 1e-9)
  worn = learn_draws(in_turn(five[3..4], 200), wear: 0.1)
  expect shortfall_of(compare(baseline, worn)).amount.is_near(0.88, 1e-9)
}

test "a bin answers at five set points in any order, learned whole or joined, and not beyond them" {
  var rest = five, order = List<List<F64>>()
  while not rest.is_empty() { order.push(rest.remove(each(0..rest.size))) }
  joined = join(order.map(set_point => learn_draws(List.filled(200, set_point))))
  for curve in [learn_draws(in_turn(order, 200)), joined] {
    for set_point in five {
      expect estimate_at(curve, set_point).output.is_near(0.2 * set_point[0], 1e-9)
    }

    expect curve.expected([41.0, 47.0, 49.0]) is :not_observed
  }
}

// Each condition of each reading is off by up to 0.05.
fn wobbled(conditions: [List<F64>], edit rng: random.Rng) -> List<List<F64>> {
  conditions.map(point => point.map(x => x + 0.1 * rng.float() - 0.05))
}

fn answers_at_all(curve: Curve, set_points: [List<F64>]) -> Bool {
  set_points.all(set_point => curve.expected(set_point) is :known(_))
}

test "a bin answers at five set points that wobble" {
  var rng = random.new(1), answered = 0
  for _ in 0..50 {
    if answers_at_all(learn_draws(wobbled(in_turn(five, 200), edit rng)), five) { answered += 1 }
  }

  expect answered >= 45
}

// Returns a curve of these stays, which may be learned in parts that are saved, resumed and joined.
fn learn_in_parts(stays: [List<List<F64>>], edit rng: random.Rng) -> Curve {
  var learner = Learner.new(one_box(stays[0][0].size))
  share_joined = [0.0, 0.5, 1.0][rng.below(3)]
  for stay in stays {
    if rng.chance(share_joined) {
      learner = Learner.resume(join([learner.curve, learn_draws(stay)]))
    } else {
      for point in stay { _ = learner.add(Moment.epoch(), point, 0.2 * point[0]) }
    }
  }

  Curve.from_json(learner.curve.to_json())
}

// Each has at least a sixteenth of the readings, so none is four standard deviations off the trend.
test "a bin answers at each of up to 16 combinations, however it was learned" (seed: u64) {
  var rng = random.new(seed)
  size = 2 + rng.below(5)
  is_stepped = rng.chance(0.3)
  var set_points = List.filled_by(1 + rng.below(16), _ => {
    List.filled_by(
      size,
      _ => 41.0 + if is_stepped { 4.0 * F64(rng.below(3)) } else { 8.0 * rng.float() },
    )
  })

  // Calculated settings that are meant to be equal can differ in their last digits.
  if rng.chance(0.3) {
    for edit set_point in set_points { set_point[0] = 45.1 + 1e-14 * F64(rng.below(3)) }
  }

  readings_each = [30, 50, 100][rng.below(3)] * size / 2
  var stays = List<List<List<F64>>>()
  for _ in 0..1 + rng.below(6) {
    stays += set_points.map(set_point => List.filled(readings_each, set_point))
  }

  rng.shuffle(edit stays)
  expect answers_at_all(learn_in_parts(stays, edit rng), set_points)
}

test "a few set points that wobble are answered, with any number of conditions" {
  set_time_limit(120s)
  (size, count) = each((2, 8), (3, 3), (3, 8), (4, 5), (6, 6))

  // A condition that has the same setting at every set point only wobbles.
  shared = each(0, 1)
  var rng = random.new(1), answered = 0
  for _ in 0..20 {
    set_points = List.filled_by(count, _ => {
      List.filled_by(size, i => if i < shared { 45.0 } else { 41.0 + 8.0 * rng.float() })
    })

    stays = set_points.map(set_point => wobbled(List.filled(200, set_point), edit rng))
    if answers_at_all(learn_in_parts(stays, edit rng), set_points) { answered += 1 }
  }

  expect answered >= 18
}

test "a condition that differs only in its last digit doesn't put a set point off the trend" {
  first: List<F64> = [45.1, 41.0, 43.0]
  second: List<F64> = [45.10000000000001, 48.0, 47.0]
  size = each(2, 3)
  set_points = each([first, second], [second, first]).map(point => copy point[..size])
  expect answers_at_all(learn_draws(in_turn(set_points, each(20, 200, 2000))), set_points)
}

// Each is (45, 45, 45) plus 1, 2 and 3, in some order and with some signs. They're in rising order.
fn forty_eight() -> List<List<F64>> {
  var combinations = List<List<F64>>()
  for a in -3..=3 {
    for b in -3..=3 {
      for c in -3..=3 {
        if [a.abs(), b.abs(), c.abs()].sorted() == [1, 2, 3] {
          combinations.push([a, b, c].map(step => 45.0 + F64(step)))
        }
      }
    }
  }

  combinations
}

// Every one is a corner, and there are just as many as a thinned outline is sure to keep.
fn expect_just_the_forty_eight(curve: Curve) {
  expect forty_eight().size == 48
  for combination in forty_eight() {
    expect estimate_at(curve, combination).output.is_near(0.2 * combination[0], 1e-9)
  }

  expect curve.expected([48.0, 47.0, 47.0]) is :not_observed
}

test "a bin with three conditions answers at each of 48 combinations, and not beyond them" {
  expect_just_the_forty_eight(learn_draws(in_turn(forty_eight(), 20)))
}

test "48 curves that each had one combination answer at them all, joined at once or one by one" {
  curves = forty_eight().map(combination => learn_draws(List.filled(20, combination)))
  expect_just_the_forty_eight(join(curves))

  var total = curves[0]
  for curve in curves[1..] { total = join([total, curve]) }
  expect_just_the_forty_eight(total)
}
