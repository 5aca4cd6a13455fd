import random

// The points take turns among these set points, and each value is off by up to 0.01.
fn columns_near(set_points: [List<F64>], edit rng: random.Rng) -> List<List<F64>> {
  List.filled_by(set_points[0].size, axis => {
    List.filled_by(150, at => (set_points[at % set_points.size][axis] - 0.01 * rng.float()).abs())
  })
}

test "each set point has a cluster, even if another axis only wobbles" {
  var rng = random.new(u64(each(0..10)))
  columns = columns_near([[0.0, 0.0], [1.0, 0.0], [0.5, 1.0]], edit rng)
  wobble: List<F64> = List.filled_by(150, _ => rng.float())
  expect find_clusters(columns + [wobble]).sorted()
    == List.filled_by(3, first => List.filled_by(50, i => first + 3 * i))
}

test "a cloud is one cluster, and so are many set points" {
  var rng = random.new(1)
  cloud = List.filled_by(3, _ => List.filled_by(150, _ => rng.float()))
  lattice: List<List<F64>> =
    List.filled_by(27, n => [n % 3, n / 3 % 3, n / 9].map(i => F64(i) / 2.0))
  for columns in [cloud, columns_near(lattice, edit rng)] {
    expect find_clusters(columns) == [List.filled_by(150, at => at)]
  }
}
