import random

fn samples_of(points: [(Int, F64)]) -> List<Sample> {
  points.map(((day, amount)) => Sample { time: Moment.epoch() + 24h * day, amount })
}

test "Student's t is the one in the tables" {
  (freedom, t) = each(
    (1, 12.706205),
    (2, 4.302653),
    (3, 3.182446),
    (4, 2.776445),
    (5, 2.570582),
    (10, 2.228139),
    (29, 2.045230),
    (120, 1.979930),
    (1001, 1.962337),
    (100_000, 1.959988),
  )

  expect critical_t(freedom).is_near(t, 1e-6)
}

// The days average 2 and the amounts 3. The line misses by -4/7, 5/7 and -1/7.
test "uneven times give the textbook slope and standard error, however large or small the units" {
  unit = each(1.0, 1e-200, 1e99)
  start = each(0, -6_000_000, 6_000_000)
  points = [(start, unit), (start + 1, 3.0 * unit), (start + 5, 5.0 * unit)]
  rate = rate_of(samples_of(points), _ => 0.0) else panic("there are three")
  expect (rate.per_day / unit).is_near(5.0 / 7.0, 1e-12)
  expect (rate.standard_error / unit).is_near((6.0 / 7.0 / 14.0).sqrt(), 1e-12)
}

// The amounts may be off by 0.5 a day, along a straight line.
test "an error that drifts adds its own rate to the standard error" {
  samples = samples_of([(0, 1.0), (1, 3.0), (5, 5.0)])
  rate =
    rate_of(samples, weights => math.dot(weights, [7.0, 7.5, 9.5])) else panic("there are three")
  expect rate.per_day.is_near(5.0 / 7.0, 1e-12)
  expect rate.standard_error.is_near((6.0 / 7.0 / 14.0).sqrt().hypot(0.5), 1e-12)
}

test "a rate has to be further from zero than t standard errors" {
  (per_day, verdict) =
    each((1.01, Verdict.worsening), (1.0, :unclear), (-1.0, :unclear), (-1.01, :improving))
  expect Rate { per_day, standard_error: 0.25, critical_t: 4.0 }.verdict(1.0, 10.0) == verdict
}

test "a line that moves by no more than rounding is unclear, however straight it is" {
  rate = Rate { per_day: each(0.25e-9, -0.25e-9), standard_error: 0.0, critical_t: 4.0 }
  expected = each(2.0, -2.0)
  expect rate.verdict(8.0, expected) == :unclear and rate.verdict(8.1, expected) != :unclear
}

test "shortfalls that only scatter get a verdict about one time in twenty" {
  var rng = random.new(1), verdicts = 0
  size = each(3, 4, 12)
  for _ in 0..2000 {
    samples = samples_of(List.filled_by(size, i => (i * i, rng.normal())))
    rate = rate_of(samples, _ => 0.0) else panic("none")
    if rate.verdict(1.0, 10.0) != :unclear { verdicts += 1 }
  }

  expect 70 <= verdicts <= 130
}
