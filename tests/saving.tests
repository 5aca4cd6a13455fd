import random
import responsecurve { Axis, Curve, InvalidCurve, Learner, Settings, Tally, compare, join }
import ./helpers { OddConditions, learn, one_bin, settings_for }

fn random_points(seed: u64) -> List<List<F64>> {
  var rng = random.new(seed)
  List.filled_by(80, _ => [rng.float() * 25.0 - 1.0, rng.float() * 20.0, rng.normal()])
}

test "a saved curve gives the same answers" (seed: u64) {
  settings = Settings { ..settings_for(["flow", "head"]), max_gap: 1_234_567us }
  points = random_points(seed)
  curve = learn(settings, points)
  loaded = Curve.from_json(curve.to_json())
  expect loaded.settings == settings and loaded.tally == curve.tally
  expect points.all(point => loaded.expected(point[..2]) == curve.expected(point[..2]))
  expect compare(loaded, curve) == compare(curve, curve)
}

test "an infinite tolerance is saved" {
  settings = Settings { ..settings_for([]), axes: [Axis.new("x", [0.0, 1.0], F64.infinity())] }
  expect Curve.from_json(learn(settings, []).to_json()).settings == settings
}

test "an axis's noise is saved" {
  settings = one_bin(noise: 0.25)
  expect Curve.from_json(learn(settings, []).to_json()).settings.axes[0].noise == 0.25
}

test "saving and resuming halfway loses nothing" (seed: u64) {
  settings = settings_for(["flow", "head"])
  points = random_points(seed)
  var learner = Learner.resume(Curve.from_json(learn(settings, points[..40]).to_json()))
  for point in points[40..] { _ = learner.add(Moment.epoch(), point[..2], point[2]) }
  expect learner.freeze().to_json() == learn(settings, points).to_json()
}

test "a resumed learner waits for the machine to settle again" {
  var first = Learner.new(Settings { ..settings_for(["flow"]), settle_time: 1s })
  for second in 0..3 { _ = first.add(Moment.from_seconds(second), [5.0], 1.0) }
  var resumed = Learner.resume(first.freeze())
  for second in 3..6 { _ = resumed.add(Moment.from_seconds(second), [5.0], 1.0) }
  expect resumed.curve.tally == Tally { binned: 4, unsteady: 2 }
}

fn saved_curve() -> Text {
  learn(settings_for(["flow"]), [[41.0, 1.0], [43.0, 2.0]]).to_json()
}

test "a damaged curve is refused" {
  (good, bad) = each(
    (`"binned":2`, `"binned":3`),
    (`"min_readings":4`, `"min_readings":1`),
    (`[0,10,20`, `[0,20,10`),
    (`"noise":0`, `"noise":-0.1`),
    (`"noise":0`, `"noise":"NaN"`),
    (`[[[4],`, `[[[5],`),
    (`[[[4],`, `[[[4,0],`),
    (`"high":43`, `"high":53`),
    (`"high":43`, `"high":40`),
    (`"low":41`, `"low":39`),
    (`"means":[42,1.5]`, `"means":[42]`),
    (`"means":[42,1.5]`, `"means":[42,"NaN"]`),
    (`[[2],[1,0.5]]`, `[[2],[1]]`),
    (`[[2],[1,0.5]]`, `[[-2],[1,0.5]]`),
    (`"tally"`, `"talon"`),
    (`"first":1`, `"first":2`),
    (`"first":0,"count":1`, `"first":0,"count":2`),
    (`"first":0,"count":1`, `"first":0,"count":0`),
    (`"means":[43,2]`, `"means":[43]`),
    (`"means":[43,2]`, `"means":[43,"NaN"]`),
  )

  expect saved_curve().contains(good)
  expect Curve.from_json(saved_curve().replace(good, bad)) fails InvalidCurve { .. }
}

test "a bin whose average flow is outside the flows that it has seen is refused" {
  settings = Settings { ..one_bin(), min_readings: 4 }
  saved = learn(settings, [[41.0, 8.2], [43.0, 8.6], [45.0, 9.0], [47.0, 9.4]]).to_json()
  (good, bad) = each(
    (`"means":[44,`, `"means":[94,`),
    (`"means":[44,`, `"means":[48,`),
    (`"means":[41,`, `"means":[40.5,`),
  )

  expect saved.contains(good) and Curve.from_json(saved).to_json() == saved
  expect Curve.from_json(saved.replace(good, bad)) fails InvalidCurve { .. }
}

// Each list of means belongs to a bin or to one of its periods. The first condition has only been
// from 41 to 47 or from 51 to 57, and the second from 22 to 28.
test "no average can be moved out of its range, on any axis, in any bin or period" (seed: u64) {
  var rng = random.new(seed)
  points: List<List<F64>> = List.filled_by(1 + rng.below(60), _ => {
    [41.0 + 10.0 * F64(rng.below(2)) + 6.0 * rng.float(), 22.0 + 6.0 * rng.float(), rng.normal()]
  })

  saved = learn(settings_for(["flow", "head"]), points).to_json()
  var parts: List<Text> = saved.split_text(`"means":[`).map(part => copy part)
  at = 1 + rng.below(parts.size - 1)
  var values: List<Text> = parts[at].split(',').map(value => copy value)
  axis = rng.below(2)
  outside = [[40.999999, 47.000001, 57.000001], [21.999999, 28.000001, -1e300]]
  values[axis] = "{outside[axis][rng.below(3)]}"
  parts[at] = values.join(",")
  expect Curve.from_json(parts.join(`"means":[`)) fails InvalidCurve { .. }
}

test "an average that's out of its range only by rounding is accepted" {
  saved = learn(settings_for(["flow"]), [[41.1, 1.0], [each(41.1, 43.0), 2.0]]).to_json()
  rounded = saved.replace(`"means":[41.1,`, `"means":[41.099999999999994,`)
  expect rounded != saved and Curve.from_json(rounded).tally.binned == 2
}

test "every save opens, however large, small or close together its conditions are" (seed: u64) {
  var rng = random.new(seed)
  odd = OddConditions.random(edit rng)
  saved = odd.curve(400, edit rng).to_json()
  expect Curve.from_json(saved).to_json() == saved
}

test "periods that are out of order are refused" {
  swapped = saved_curve().replace(`"first":0`, `"first":X`).replace(`"first":1`, `"first":0`)
  expect Curve.from_json(swapped.replace("X", "1")) fails InvalidCurve { .. }
}

test "a period's damaged products are refused" {
  saved = learn(settings_for(["flow"]), List.filled(17, [41.0, 1.0])).to_json()
  expect saved.contains(`"products":[0,0]`) and Curve.from_json(saved).to_json() == saved
  bad = each(`"products":[]`, `"products":[0]`, `"products":[0,0,0]`, `"products":[0,"NaN"]`)
  expect Curve.from_json(saved.replace(`"products":[0,0]`, bad)) fails InvalidCurve { .. }
}

test "a damaged outline is refused" {
  saved = learn(settings_for(["flow", "head"]), [[41.0, 1.0, 9.0], [43.0, 2.0, 9.0]]).to_json()
  expect saved.contains("[41,1,43,2]") and Curve.from_json(saved).to_json() == saved
  bad = each("[41,1,43]", "[41,1,44,2]", "[41,0.5,43,2]", `[41,1,43,"NaN"]`)
  expect Curve.from_json(saved.replace("[41,1,43,2]", bad)) fails InvalidCurve { .. }
}

test "saving and resuming loses nothing of an outline that has been thinned" {
  var rng = random.new(1)
  settings = settings_for(List.filled(each(2, 3), "x"[..]), min_readings: 5)
  size = settings.axes.size
  points = List.filled_by(600, _ => List.filled_by(size + 1, _ => rng.float()))
  var learner = Learner.resume(Curve.from_json(learn(settings, points[..300]).to_json()))
  for point in points[300..] { _ = learner.add(Moment.epoch(), point[..size], point[size]) }
  expect learner.freeze().to_json() == learn(settings, points).to_json()
}

test "a curve that's cut short is refused" {
  saved = saved_curve()
  for size in 0..saved.size {
    expect Curve.from_json(saved.bytes[..size]) fails InvalidCurve { .. }
  }
}

test "a curve that's accepted despite a changed byte is safe to use" {
  saved = saved_curve()
  replacement: u8 = each('0', '9', '-', ',', ' ', 'e')
  for at in 0..saved.size {
    var changed = copy saved.bytes
    changed[at] = replacement
    var learner = Learner.resume(Curve.from_json(changed) catch InvalidCurve(_) { continue })
    total = learner.curve.tally.total()
    for second in 0..9 { _ = learner.add(Moment.from_seconds(second), [42.0], 1.0) }
    curve = learner.freeze()
    _ = curve.expected([42.0])
    _ = curve.needs()
    expect curve.rows().sum(row => row.readings) == curve.tally.binned
    expect compare(curve, curve).later.tally.total() == total + 9
    expect compare(curve, join([curve, curve])).later.tally.total() == 2 * (total + 9)
  }
}
