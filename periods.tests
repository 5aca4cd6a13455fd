import math
import random

expect [0, 16, 17, 32, 33].map(readings => period_length(readings)) == [1, 1, 2, 2, 4]

fn total_of(period: Period) -> F64 { F64(period.count) * period.means[0] }

test "each period pulls by the total of its own points, however they were merged" (seed: u64) {
  var rng = random.new(seed), periods = Periods.empty(), points = List<(Int, F64)>()
  readings = 1 + rng.below(600)
  share = rng.float()
  for position in 0..readings {
    if not rng.chance(share) { continue }
    value = rng.normal()
    points.push((position, value))
    periods.add(position, [value])
    expect periods.is_sound(1, points.size, position + 1)
  }

  length = period_length(readings)
  for i, amount in periods.pulls(length, points.size, total_of).amounts {
    own = points.filter(each => each.0 / length == i).map(each => each.1)
    others_share = 1.0 - F64(own.size) / F64(points.size)
    expected = if own.size == points.size { 0.0 } else { math.sum(own) / others_share.sqrt() }
    expect amount.is_near(expected, 1e-9)
  }
}

test "a curve has a break wherever no period is split" {
  // Two bins take turns for 8 readings, with a new period halfway, and then a third has 2.
  periods = [(0, 2), (4, 2), (1, 2), (5, 2), (8, 2)].map(((first, count)) => Period {
    first,
    count,
    means: [],
  })

  breaks = Breaks.new(periods, 10)
  expect [0, 1, 4, 5, 8].map(first => breaks.last_up_to(first)) == [0, 0, 4, 4, 8]
}

test "pushed periods stay bounded and sound, and each pulls by its own readings" (seed: u64) {
  var rng = random.new(seed), periods = Periods.empty(), pushed = List<Period>(), position = 0
  for _ in 0..1 + rng.below(100) {
    position += rng.below(2) * rng.below(50)
    period = Period {
      first: position,
      count: 1 + rng.below(1 << rng.below(8)),
      means: [rng.normal()],
    }

    position += period.count
    periods.push(period)
    pushed.push(period)
    expect periods.is_sound(1, pushed.sum(each => each.count), position)
  }

  length = period_length(position)
  expect periods.pulls(length, 1 << 50, total_of)
    .standard_error()
    .is_near(Periods { list: pushed }.pulls(length, 1 << 50, total_of).standard_error(), 1e-9)
}

test "a period's products are those of its own points, however they were merged" (seed: u64) {
  var rng = random.new(seed), added = Periods.empty(), pushed = Periods.empty()
  points: List<List<F64>> =
    List.filled_by(1 + rng.below(300), _ => [1e6 + rng.normal(), rng.normal(), rng.normal()])
  for position, point in points {
    added.add(position, point)
    pushed.push(Period { first: position, count: 1, means: point })
  }

  weights = [rng.normal(), rng.normal()]
  for period in added.list + pushed.list {
    own = points[period.first..period.first + period.count].map(
      point => List.filled_by(3, i => point[i] - period.means[i])
    )
    for i in 0..3 {
      wanted = math.sum_of(own, point => point[i] * math.dot(point[..2], weights))
      expect period.product(i, weights).is_near(wanted, 1e-6)
    }
  }
}
