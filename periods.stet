// Sums up a bin's points in each of a few long periods, which all of a curve's bins share.
//
// An error that lasts for many readings doesn't average out as noise does, and it's shared by every
// bin that the machine visits meanwhile. It shows as a difference between one period and another.

import json { Json }
import math

// More periods would measure that difference more precisely, but miss the errors that outlast one.
pub const max_periods = 16

// Periods are measured in the curve's binned readings, and double in length as those grow.
pub fn period_length(readings: Int) -> Int {
  var length = 1
  while length * max_periods < readings { length *= 2 }
  length
}

// `first` is the position, among the curve's binned readings, of the first of these `count`.
//
// `products` says at which conditions the period's errors fell. It has a row for each condition,
// with the sum of its products with each variable, all measured from the means. The rows are laid
// end to end, since a bin has many periods. It's none for a single point, and in older saves.
pub data Period { first: Size, count: Size, products: List<F64>? = none, means: List<F64> }

// Takes in this many points, which are all at `means`.
fn Period.add(edit self, means: [F64], count: Size) {
  size = means.size
  share = F64(count) / F64(@count + count)
  var products = @products.take() else List.filled((size - 1) * size, 0.0)
  for i in 0..size - 1 {
    weighted = (means[i] - @means[i]) * F64(@count) * share
    for j, mean in means { products[i * size + j] += weighted * (mean - @means[j]) }
  }

  @products = products
  @count += count
  for i, edit mean in @means { mean += (means[i] - mean) * share }
}

fn Period.absorb(edit self, other: Period) {
  @add(other.means, other.count)
  if edit @products is some(products) and other.products is some(more) {
    for at, edit sum in products { sum += more[at] }
  }
}

// The sum of the products of one variable and a weighted sum of the conditions.
pub fn Period.product(self, variable: Int, weights: [F64]) -> F64 {
  products = @products else return 0.0
  var sum = 0.0
  for i in 0..@means.size - 1 { sum += weights[i] * products[i * @means.size + variable] }
  sum
}

fn Period.is_sound(self, size: Int) -> Bool {
  if @means.size != size or not @means.all(x => x.is_finite()) { return false }
  products = @products else return true
  products.size == (size - 1) * size and products.all(x => x.is_finite())
}

// The periods are in order, and only those with a reading are kept.
pub type Periods { pub readonly list: List<Period> = [] }

pub Periods is Json

pub fn Periods.empty() -> Periods { Periods {} }

// Adds the point that's at this position among the curve's binned readings.
pub fn Periods.add(edit self, position: Size, point: [F64]) {
  length = period_length(position + 1)
  if edit @list.last() is some(last) and last.first / length == position / length {
    return last.add(point, 1)
  }

  @list.push(Period { first: position, count: 1, means: copy point })
  if @list.size > max_periods { @merge(length) }
}

// Adds a period that comes after these. If there's no room, it merges just one pair. Were it to
// merge all that it could, a short curve that's joined in front of a long one would always land in
// its first period, and in time that would hold nearly everything.
pub fn Periods.push(edit self, take period: Period) {
  if edit @list.last() is some(last) and last.first == period.first { return last.absorb(period) }

  @list.push(period)
  if @list.size > max_periods {
    at = @shortest_pair() else panic("there are more periods than lengths, so two share one")
    next = @list.remove(at + 1)
    @list[at].absorb(next)
  }
}

// Finds the neighbors that start within the same length, and cover the fewest of the curve's
// readings. The pairs at the ends come last, since the first period stands in for the first reading
// in a join, and it isn't known where the last one ends.
fn Periods.shortest_pair(self) -> Int? {
  length = @length()
  var shortest: Int? = none, least = Int.max_value()
  for i in 0..@list.size - 1 {
    first = @list[i].first
    extent = if 0 < i < @list.size - 2 { @list[i + 2].first - first } else { Int.max_value() }
    if @list[i + 1].first / length == first / length and extent <= least {
      (shortest, least) = (i, extent)
    }
  }

  shortest
}

fn Periods.merge(edit self, length: Int) {
  for period in replace(edit @list, []) {
    if edit @list.last() is some(last) and last.first / length == period.first / length {
      last.absorb(period)
    } else {
      @list.push(period)
    }
  }
}

// The shortest length that these periods can be measured in.
pub fn Periods.length(self) -> Int { period_length((@list.last()?.first else 0) + 1) }

// Whether saved periods suit points of this size, in a bin that has `count` of a curve's `binned`
// readings.
pub fn Periods.is_sound(self, size: Int, count: Int, binned: Int) -> Bool {
  @list.size <= max_periods
    and @list.map(period => period.first).is_sorted()
    and @list.sum(period => period.count) <= count
    and @list.all(period => period.count >= 1 and period.first + period.count <= binned)
    and @list.all(period => period.is_sound(size))
}

// The positions, in order, at which a curve's binned readings divide without splitting a period.
pub type Breaks { positions: List<Int> }

// Takes the periods of all of a curve's bins. There's a break wherever the periods that start from
// there on hold all the rest of the readings.
pub fn Breaks.new(take periods: List<Period>, binned: Int) -> Breaks {
  periods.sort_by_int(period => period.first)
  var positions = List<Int>(), rest = 0
  for period in reverse periods {
    rest += period.count
    if period.first + rest == binned { positions.push(period.first) }
  }

  positions.push(0)
  Breaks { positions: positions.reversed() }
}

pub fn Breaks.last_up_to(self, position: Size) -> Size {
  @positions[@positions.partition_point(each => each <= position) - 1]
}

// How far each period's errors moved an estimate. Those of several bins in one curve can be added.
pub data Pulls { amounts: [F64; max_periods] = [0.0; max_periods] }

pub fn Pulls.add(edit self, other: Pulls, share: F64) {
  for i, edit amount in @amounts { amount += share * other.amounts[i] }
}

// The periods are taken to err independently. Scaling keeps tiny squares from vanishing, as a chain
// of `hypot` would, in a fraction of the time.
pub fn Pulls.standard_error(self) -> F64 {
  var scale = F64.smallest_normal()
  for amount in @amounts { scale = max(scale, amount.abs()) }
  scale * math.sum_of(@amounts, amount => (amount / scale).powi(2)).sqrt()
}

// Adds up the pulls over periods of this length, for a bin with `count` readings.
pub fn Periods.pulls(self, length: Int, count: Int, pull_of: fn(Period) -> F64) -> Pulls {
  var pulls = Pulls {}, counts = [0; max_periods]
  for period in @list {
    pulls.amounts[period.first / length] += pull_of(period)
    counts[period.first / length] += period.count
  }

  // The fit leans toward each period by its share of the readings, which hides some of its error.
  // If one period has them all, there's nothing to measure it against.
  for i, edit amount in pulls.amounts {
    others = count - counts[i]
    amount = if others == 0 { 0.0 } else { amount * (F64(count) / F64(others)).sqrt() }
  }

  pulls
}
