import random

// The bin is small enough to keep every reading, so its own outline is the true one.
test "the outline that's supplied from moments lies within the true one" (seed: u64) {
  var rng = random.new(seed)
  offsets = List.filled_by(2 + rng.below(3), _ => [0.0, -40.0, 1e6][rng.below(3)])
  points = List.filled_by(1 + rng.below(40), _ => {
    offsets.map(offset => offset + F64(rng.below(3) * rng.below(3)) * 1.1) + [0.0]
  })

  var bin = Bin.new(points[0])
  for point in points[1..] { bin.add(point) }
  var earlier = Bin { ..bin, outline: Outline.empty() }
  earlier.supply_outline()
  expect earlier.outline.points.chunks(offsets.size).all(point => bin.surrounds(point))
}
