// Sorts points by the set point that they were near. They come as a column for each axis, scaled to
// run from 0 to 1.

const max_clusters = 16

// Points that are this close on every axis are at the same set point.
const radius = 0.125

// To see how much of an axis's range the points fill, it's cut into this many equal slices.
const slices = 32

// Returns the positions of each cluster's points. If they aren't near a few set points, they're all
// in one.
pub fn find_clusters(columns: [List<F64>]) -> List<List<Int>> {
  count = columns[0].size
  stepped = columns.filter(column => is_stepped(column))
  var clusters = List<List<Int>>(), nearest = List.filled(count, 0)
  var distances = List.filled(count, F64.infinity()), center = 0

  // Each cluster starts from the point that's furthest from the earlier ones' centers.
  while clusters.size < max_clusters and distances[center] > radius {
    for at, edit least in distances {
      var distance = 0.0
      for column in stepped {
        distance = max(distance, (column[at] - column[center]).abs())
      }

      if distance < least { (least, nearest[at]) = (distance, clusters.size) }
    }

    clusters.push([])
    center = distances.find_max_by(distance => distance) else panic("there are points")
  }

  // If the clusters ran out, a point may still join one that it's fairly near.
  if distances[center] > 2.0 * radius { return [List.filled_by(count, at => at)] }
  for at, cluster in nearest { clusters[cluster].push(at) }
  clusters
}

// Whether the values leave most of their range empty. An axis that only wobbles fills it, and would
// otherwise split every set point.
fn is_stepped(column: [F64]) -> Bool {
  var is_filled = [false; slices + 1]  // The extra one is for the highest value, which is just 1.
  for x in column {
    is_filled[(F64(slices) * x).to_int(0, slices) else panic("the column is scaled")] = true
  }

  2 * is_filled.count(each => each) < is_filled.size
}
