import math { tau }

fn outline_of(points: [List<F64>]) -> Outline {
  var outline = Outline {}
  for point in points { outline.add(point) }
  outline
}

// A kept point stands in for the mean, so that only the kept points count.
fn Outline.covers(self, point: [F64]) -> Bool { @surrounds(@points[..point.size], point) }

test "an outline keeps a bounded number of points, all of them real" (seed: u64) {
  var rng = random.new(seed), outline = Outline {}
  size = 2 + rng.below(3)
  points = List.filled_by(250, _ => List.filled_by(size, _ => rng.normal()))
  for point in points {
    outline.add(point)
    expect outline.points.size <= 48 * size * size
  }

  expect outline.points.chunks(size).all(kept => points.any(point => point == kept))
}

test "with two conditions, thinning loses nothing" (seed: u64) {
  var rng = random.new(seed)
  (slope, noise) = ([0.0, 0.5, -300.0][rng.below(3)], [0.0, 1e-4, 1.0][rng.below(3)])
  is_stepped = rng.chance(0.5)
  points: List<List<F64>> = List.filled_by(220, _ => {
    x = if is_stepped { F64(rng.below(4)) } else { rng.float() }
    [40.0 + x, slope * x + noise * rng.normal()]
  })

  outline = outline_of(points)
  expect points.all(point => outline.covers(point))
}

test "a circle has too many corners to keep, and loses only a thin rim" {
  var rng = random.new(1)
  on_circle: List<List<F64>> = List.filled_by(2000, _ => {
    angle = tau * rng.float()
    [angle.cos(), 1000.0 * angle.sin()]
  })

  outline = outline_of(on_circle)
  expect outline.points.size <= 2 * 96
  expect on_circle.all(point => outline.covers(point.map(x => 0.99 * x)))
}

test "a box keeps all its corners, with up to six conditions" {
  size = each(2..=6)
  corners = List.filled_by(1 << size, n => List.filled_by(size, axis => F64((n >> axis) & 1)))
  outline = outline_of(corners + List.filled(300, List.filled(size, 0.5)))
  expect corners.all(corner => outline.covers(corner))
}

test "three conditions that step between settings keep every combination" {
  var rng = random.new(u64(each(0..20)))
  points = List.filled_by(1000, _ => List.filled_by(3, _ => F64(min(rng.below(4), 2))))
  outline = outline_of(points)
  expect points.all(point => outline.covers(point))
}

test "with three conditions, most readings stay inside, whatever their units" {
  var rng = random.new(1)
  follows = each(0.0, 10.0, 1000.0)
  points: List<List<F64>> = List.filled_by(2000, _ => {
    x = rng.float()
    [x, 1e6 * (follows * x + rng.float()), 1e-6 * rng.float()]
  })

  outline = outline_of(points)
  expect points.count(point => outline.covers(point)) > 1700
}

test "any number of set points that wobble are thinned to real points, within the room" (
  seed: u64,
) {
  var rng = random.new(seed), outline = Outline {}
  size = 3 + rng.below(2)
  set_points = List.filled_by(1 + rng.below(20), _ => List.filled_by(size, _ => F64(rng.below(5))))
  scale = [1.0, 1e-320, 1e99][rng.below(3)]
  points = List.filled_by(400, _ => {
    set_points[rng.below(set_points.size)].map(x => scale * (x + 0.01 * rng.normal()))
  })

  for point in points {
    before = outline.points.size
    outline.add(point)
    expect outline.points.size <= (if outline.points.size > before { 48 } else { 32 }) * size * size
  }

  expect outline.points.chunks(size).all(kept => points.any(point => point == kept))
}
