import random
import responsecurve { Axis, Curve, Learner, Mix, Settings, Tally, compare, join }
import ./helpers {
  OddConditions, cycle, estimate_at, expect_nothing_beyond, flow_settings, learn, one_box,
  settings_for,
}

test "two thin curves answer together, in either order and after saving" {
  one = learn(flow_settings(), cycle([[41.0, 8.2]], 20) + cycle([[75.0, 15.0]], 1))
  other = learn(flow_settings(), cycle([[47.0, 9.4]], 20) + cycle([[75.0, 15.0]], 2))
  saves = [one.to_json(), other.to_json()]
  expect [one, other].all(curve => curve.expected([44.0]) is :too_few_readings)

  joined = join(each([one, other], [other, one]))
  for curve in [joined, Curve.from_json(joined.to_json())] {
    expect curve.tally == Tally { binned: 40, unsteady: 0, out_of_range: 3 }
    expect estimate_at(curve, [44.0]).output.is_near(8.8, 1e-9)
    expect curve.expected([48.0]) is :not_observed
    expect curve.needs().map(need => ("{need.region}", need.missing))
      == [("flow 50 to 60", 30), ("flow 60 to 70", 30)]
  }

  expect [one.to_json(), other.to_json()] == saves
}

test "joining doesn't answer for a corner that no curve reached" {
  settings = one_box(2, 0.0, 10.0)
  joined = join([
    learn(settings, List.filled_by(50, i => [F64(i) / 5.0, 0.0, 1.0])),
    learn(settings, List.filled_by(50, i => [0.0, F64(i) / 5.0, 1.0])),
  ])

  expect estimate_at(joined, [4.0, 4.0]).output == 1.0
  expect joined.expected(each([5.0, 5.0], [9.0, 9.0])) is :not_observed
}

test "the differences between curves count as lasting errors" {
  curves = List.filled_by(
    16,
    i => learn(
      flow_settings(),
      cycle(
        if i % 2 == 0 { [[45.0, 10.6], [45.0, 9.6]] } else { [[45.0, 10.4], [45.0, 9.4]] },
        1024,
      ),
    ),
  )

  estimate = estimate_at(join(curves), [45.0])
  expect estimate.output.is_near(10.0, 1e-9) and estimate.scatter.is_near(0.510, 0.0005)
  expect estimate.standard_error.is_near(0.0258, 0.0001)
}

test "there has to be a curve to join" { expect join([]) fails :no_curves }

test "settings have to be exactly equal, even if they could be compared" {
  plain = learn(flow_settings(), [])
  nudged = learn(flow_settings(edge: 50.000001), [])
  expect compare(plain, nudged).shortfall is none
  other = each(
    nudged,
    learn(flow_settings(noise: 0.25), []),
    learn(Settings { ..flow_settings(), min_readings: 31 }, []),
  )

  expect join([other, plain]) fails :different_settings(1)
  expect join([plain, plain, other]) fails :different_settings(2)
}

test "a curve that's given twice counts twice, whatever became of its readings" {
  var learner = Learner.new(Settings { ..flow_settings(), settle_time: 2s })
  for second in 0..5 { _ = learner.add(Moment.from_seconds(second), [45.0], 9.0) }
  _ = learner.add(Moment.from_seconds(5), [75.0], 9.0)
  expect join([learner.curve, learner.curve]).tally
    == Tally { binned: 6, unsteady: 4, out_of_range: 2 }
}

test "a curve can double until a count is full, and its save stays small" {
  var learner = Learner.new(Settings { ..flow_settings(), settle_time: each(0s, 1s) })
  _ = learner.add(Moment.epoch(), [each(45.0, 75.0)], 9.0)
  var curve = learner.freeze()
  for _ in 0..56 { curve = Curve.from_json(join([curve, curve]).to_json()) }
  expect curve.tally.total() == 1 << 56 and curve.to_json().size < 2000
  expect compare(curve, curve).compared.size == if curve.tally.binned > 0 { 1 } else { 0 }
  expect join([curve, learner.curve]) fails :too_many_readings
}

// Some parts are empty, some stay at a set point, and some are partly off the grid.
fn random_part(size: Size, edit rng: random.Rng) -> List<List<F64>> {
  center = List.filled_by(size, _ => 15.0 * rng.float())
  spread = [0.0, 0.2, 4.0][rng.below(3)]
  List.filled_by(rng.below(3) * rng.below(12), _ => {
    conditions = center.map(x => x + spread * rng.normal())
    conditions + [conditions[0].powi(2) + rng.normal()]
  })
}

fn random_settings(edit rng: random.Rng) -> Settings {
  noise = [0.0, 0.25][rng.below(2)]
  axis = Axis.new("x", [0.0, 10.0, 20.0], 1.0, noise)
  Settings { ..settings_for([], min_readings: 6), axes: List.filled(1 + rng.below(3), axis) }
}

fn expect_same_answer(one: Curve, other: Curve, conditions: [F64]) {
  :known(wanted) = other.expected(conditions) else {
    expect one.expected(conditions) == other.expected(conditions)
    return
  }

  estimate = estimate_at(one, conditions)
  expect estimate.readings == wanted.readings and estimate.output.is_near(wanted.output, 1e-6)
  expect estimate.scatter.is_near(wanted.scatter, 1e-6)
}

// No bin is busy enough to lose its rim.
test "a joined curve answers as one learner would, after it's saved, resumed and joined again" (
  seed: u64,
) {
  var rng = random.new(seed)
  settings = random_settings(edit rng)
  size = settings.axes.size
  parts = List.filled_by(4, _ => random_part(size, edit rng))
  saved = join([learn(settings, parts[0]), learn(settings, parts[1])]).to_json()
  var learner = Learner.resume(Curve.from_json(saved))
  for point in parts[2] { _ = learner.add(Moment.epoch(), point[..size], point[size]) }
  joined = Curve.from_json(join([learner.curve, learn(settings, parts[3])]).to_json())

  points = parts.flat_map(part => part)
  whole = learn(settings, points)
  expect joined.tally == whole.tally and joined.needs() == whole.needs()
  for point in points + random_part(size, edit rng) {
    expect_same_answer(joined, whole, point[..size])
  }

  other = learn(settings, points.map(point => point[..size] + [rng.normal()]))
  for mix in Mix.all {
    (got, wanted) = (compare(joined, other, mix), compare(whole, other, mix))
    expect got.left_out == wanted.left_out
    expect (got.shortfall?.amount else 0.0).is_near(wanted.shortfall?.amount else 0.0, 1e-6)
  }
}

test "joining one curve changes none of its answers" (seed: u64) {
  var rng = random.new(seed)
  settings = random_settings(edit rng)
  size = settings.axes.size
  points = List.filled_by(20, _ => random_part(size, edit rng)).flat_map(part => part)
  curve = learn(settings, points)
  joined = join([curve])
  expect joined.tally == curve.tally and compare(joined, curve) == compare(curve, curve)
  expect points.all(point => joined.expected(point[..size]) == curve.expected(point[..size]))
}

test "nothing is known beyond a plane that has every curve's readings on one side" (seed: u64) {
  var rng = random.new(seed)
  size = 1 + rng.below(3)
  parts = List.filled_by(2 + rng.below(3), _ => {
    corner = List.filled_by(size, _ => 2.0 + 4.0 * rng.float())
    List.filled_by(15 + rng.below(160), _ => corner.map(x => x + 2.0 * rng.float()) + [1.0])
  })

  joined = join(parts.map(part => learn(one_box(size, 0.0, 10.0), part)))
  expect compare(joined, Curve.from_json(joined.to_json())).compared.size == 1
  conditions = parts.flat_map(part => part).map(point => copy point[..size])
  expect_nothing_beyond(joined, conditions, edit rng)
}

test "a joined save opens, and its averages count as observed, however odd its conditions" (
  seed: u64,
) {
  var rng = random.new(seed)
  odd = OddConditions.random(edit rng)
  joined = join(List.filled_by(4 + rng.below(4), _ => odd.curve(120, edit rng)))
  expect Curve.from_json(joined.to_json()).to_json() == joined.to_json()
  expect compare(joined, joined).left_out.is_empty()
}

test "a bin's save stays bounded, however many curves are joined" {
  var rng = random.new(1)
  settings = one_box(2, 0.0, 1.0)
  var joined = learn(settings, [])
  for _ in 0..500 {
    points = List.filled_by(5, _ => List.filled_by(3, _ => rng.float()))
    joined = join([joined, learn(settings, points)])
    expect joined.to_json().size < 9400
  }
}
