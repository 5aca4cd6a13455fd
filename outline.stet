// Keeps a bounded number of a bin's conditions, which mark out the combinations that it has seen.
//
// Only real readings are kept, so the outline may fall short of the true one, but never passes it.

import json { Json }
import math
import random
import ./blend { find_blend, is_blend }
import ./clusters { find_clusters }

// An outline is thinned to its corners when it outgrows its room. All the limits are for each axis.
// The room is a few times the corners, so that the work of thinning is spread over many readings.
// Several set points each have their own corners, and so are allowed more between them.
const corners_per_axis = 16
const shared_corners_per_axis = 32
const room_per_axis = 48

// A smaller share of an axis's range could be rounding error.
const range_rounding = 1e-9

// The points are laid end to end, so that adding one seldom allocates.
pub type Outline { pub readonly points: List<F64> = [] }

pub Outline is Json

pub fn Outline.empty() -> Outline { Outline {} }

// Whether each of the outline's points is this reading, or one that the earlier outline had.
pub spec fn Outline.is_drawn_from(self, earlier: Outline, reading: [F64]) -> Bool {
  takes_points_from(@points, earlier.points + reading, reading.size)
}

pub spec fn takes_points_from(kept: [F64], all: [F64], size: Int) -> Bool {
  size >= 1 and kept.size % size == 0 and all.size % size == 0 and every at in 0..kept.size / size {
    any from in 0..all.size / size {
      identical(point_at(kept, size, at), point_at(all, size, from))
    }
  }
}

spec fn point_at(points: [F64], size: Int, at: Int) -> [F64] {
  start = at * size
  if 0 <= start <= start + size <= points.size { points[start..start + size] } else { [] }
}

pub fn Outline.add(edit self, conditions: [F64]) {
  require conditions.size >= 2, @points.size % conditions.size == 0

  claim @is_drawn_from(old self, conditions)

  size = conditions.size
  @points.extend(conditions)
  if @points.size > room_per_axis * size * size {
    @points = pick(@points, size, find_corners(@points, size))
  }
}

// Adds several points, which are laid end to end.
pub fn Outline.add_all(edit self, points: [F64], size: Int) {
  require size >= 2, @points.size % size == 0, points.size % size == 0

  claim takes_points_from(@points, old @points + points, size)

  spec all = old @points + points

  for at in 0..points.size / size {
    point = points[at * size..(at + 1) * size]
    spec before = @points
    @add(point)
    proof adds_known_point(@points, before, point, all, (old @points).size / size + at)
  }
}

proof fn adds_known_point(kept: [F64], before: [F64], point: [F64], all: [F64], from: Int) {
  require takes_points_from(before, all, point.size)
  require takes_points_from(kept, before + point, point.size)
  require 0 <= from < all.size / point.size, identical(point, point_at(all, point.size, from))

  claim takes_points_from(kept, all, point.size)
}

// Whether the conditions are a weighted average of the kept readings, and of the mean of them all.
pub fn Outline.surrounds(self, mean: [F64], conditions: [F64]) -> Bool {
  claim if result {
    any weights: List<F64> { is_blend(mean + @points, weights, conditions) }
  }

  find_blend(mean + @points, conditions) is not none
}

// Whether the conditions are a weighted average of the kept readings alone.
pub fn Outline.encloses(self, conditions: [F64]) -> Bool {
  not @points.is_empty() and find_blend(@points, conditions) is not none
}

fn pick(points: [F64], size: Int, positions: [Int]) -> List<F64> {
  require size >= 1, points.size % size == 0

  claim takes_points_from(result, points, size)

  var picked = List<F64>()
  for done, at in positions {
    invariant picked.size == done * size
    invariant every k in 0..done {
      0 <= positions[k] < points.size / size
        and identical(point_at(picked, size, k), point_at(points, size, positions[k]))
    }

    picked.extend(points[at * size..(at + 1) * size])
  }

  picked
}

// Returns the positions of the points to keep.
fn find_corners(points: [F64], size: Size) -> List<Int> {
  if size > 2 and find_distinct(points, size) is some(distinct) { return distinct }
  columns = List.filled_by(size, axis => scaled_column(points, size, axis))
  if size == 2 { trace_polygon(columns[0], columns[1]) } else { sample_clusters(columns) }
}

// Returns one position for each different point, or none if those are too many to keep.
fn find_distinct(points: [F64], size: Size) -> List<Int>? {
  var distinct = List<Int>()
  for at in 0..points.size / size {
    point = points[at * size..(at + 1) * size]
    if distinct.any(other => points[other * size..(other + 1) * size] == point) { continue }
    if distinct.size == corners_per_axis * size { return none }
    distinct.push(at)
  }

  distinct
}

// Returns each point's value on one axis, scaled to run from 0 to 1, so that units don't matter.
fn scaled_column(points: [F64], size: Int, axis: Int) -> List<F64> {
  var column = List.filled_by(points.size / size, at => points[at * size + axis])
  (lowest, highest) = find_ends(column)
  low = column[lowest]
  range = column[highest] - low
  for edit x in column {
    x = if range > 0.0 { (x - low) / range } else { 0.0 }
  }

  column
}

// Returns the positions of the lowest value and the highest.
fn find_ends(values: [F64]) -> (Int, Int) {
  var lowest = 0, highest = 0, low = values[0], high = values[0]
  for at, value in values {
    if value < low { (lowest, low) = (at, value) }
    if value > high { (highest, high) = (at, value) }
  }

  (lowest, highest)
}

// Finds every corner of a plane outline, if there aren't too many, by pushing each side out to the
// point that's furthest beyond it. The sides take turns, so any detail that's lost is spread
// around.
fn trace_polygon(xs: [F64], ys: [F64]) -> List<Int> {
  (left, right) = find_ends(xs)
  (bottom, top) = find_ends(ys)
  var corners = Set.of([left, bottom, right, top]).keys()
  var sides = Deque.of([(left, bottom), (bottom, right), (right, top), (top, left)])
  while corners.size < 2 * corners_per_axis and sides.pop_front() is some((from, to)) {
    (across, up) = (xs[to] - xs[from], ys[to] - ys[from])
    var furthest = from, distance = range_rounding * (across.abs() + up.abs())
    for at, x in xs {
      beyond = (x - xs[from]) * up - (ys[at] - ys[from]) * across
      if beyond > distance { (furthest, distance) = (at, beyond) }
    }

    if not corners.has(furthest) {
      corners.push(furthest)
      sides.push_back((from, furthest))
      sides.push_back((furthest, to))
    }
  }

  corners
}

// Keeps points on every side of each set point. One at a blunt corner of the outline is at the end
// of few directions, so sampling them all together would miss it.
fn sample_clusters(columns: [List<F64>]) -> List<Int> {
  clusters = find_clusters(columns)
  var quota = corners_per_axis * columns.size
  if clusters.size == 1 { return sample_extremes(columns, quota) }
  while clusters.sum(cluster => min(cluster.size, quota)) > shared_corners_per_axis * columns.size {
    quota -= 1
  }

  clusters.flat_map(cluster => {
    if cluster.size <= quota { return cluster }
    own = columns.map(column => cluster.map(at => column[at]))
    sample_extremes(own, quota).map(at => cluster[at])
  })
}

// With more axes, a true outline has too many corners. So this takes the points at both ends of
// each axis, and of as many oblique directions as the quota allows. Their signs count in binary, to
// face every corner of a box.
fn sample_extremes(columns: [List<F64>], quota: Int) -> List<Int> {
  var ends = columns.map(column => find_ends(column)), rng = random.new(1)
  components = decorrelate(columns)
  for direction in 0..quota / 2 - columns.size {
    var heights = List.filled(columns[0].size, 0.0), signs = direction
    for component in components {
      slope = if signs % 2 == 0 { rng.float() } else { -rng.float() }
      signs /= 2
      for at, edit height in heights { height += slope * component[at] }
    }

    ends.push(find_ends(heights))
  }

  var corners = List<Int>()
  for (lowest, highest) in ends {
    corners.push_unique(lowest)
    corners.push_unique(highest)
  }

  corners
}

// Takes from each column what the earlier ones explain, and scales up the rest. Otherwise, for
// conditions that move together, nearly every direction would find the same two ends of their band.
fn decorrelate(columns: [List<F64>]) -> List<List<F64>> {
  var components = List<List<F64>>()
  for column in columns {
    mean = math.sum(column) / F64(column.size)
    var rest = column.map(x => x - mean)
    for component in components {
      overlap = math.dot(rest, component)
      for at, edit x in rest { x -= overlap * component[at] }
    }

    length = math.dot(rest, rest).sqrt()
    if length > range_rounding { components.push(rest.map(x => x / length)) }
  }

  components
}
