import random

// The bin is small enough to keep every reading, so its own outline is the true one.
test "the outline that's supplied from moments lies within the true one" (seed: u64) {
  var rng = random.new(seed)
  offsets = List.filled_by(2 + rng.below(3), _ => [0.0, -40.0, 1e6, 1e13][rng.below(4)])
  points = List.filled_by(1 + rng.below(40), _ => {
    offsets.map(offset => offset + F64(rng.below(3) * rng.below(3)) * 1.1) + [0.0]
  })

  var bin = Bin.new(0, points[0])
  for point in points[1..] { bin.add(bin.count(), point) }
  var earlier = Bin { ..bin, outline: Outline.empty() }
  earlier.supply_outline()
  expect earlier.outline.points.chunks(offsets.size)
    .all(point => bin.is_within_spans(point) and bin.surrounds(point))
}

test "no outline is supplied if a condition varied only in its last digits" {
  var bin = Bin.new(0, [1e13, 0.0, 0.0])
  for point in [[1e13 + 1.1, 1.1, 0.0], [1e13 + 4.4, 4.4, 0.0]] { bin.add(bin.count(), point) }
  var earlier = Bin { ..bin, outline: Outline.empty() }
  earlier.supply_outline()
  expect earlier.outline.points.is_empty()
}
