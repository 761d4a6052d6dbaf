// Guesses which shards belong together from their thickness and curve, before any edge is tried.
import vectors { vec2 }
import ../geometry { Point, mean_point }

// For each shard, how far it is from the middle of each of three heaps, which are found by k-means.
// A shard's `traits` are its thickness and its curve.
pub fn heap_distances(traits: [Point]) -> List<List<F64>> {
  require traits.size >= 3

  points = standardized(traits)
  by_thickness = points.sorted_by(point => point.x)
  var centers =
    List.filled_by(3, i => mean_point(by_thickness[i * points.size / 3..(i + 1) * points.size / 3]))
  for _ in 0..20 {
    heaps = points.group_by(point => nearest(distances(point, centers)))
    for heap, members in heaps { centers[heap] = mean_point(members) }
  }

  points.map(point => distances(point, centers))
}

fn distances(point: Point, centers: [Point]) -> List<F64> {
  centers.map(center => (center - point).length())
}

pub fn nearest(distances: [F64]) -> Int {
  distances.find_min_by(distance => distance) else panic("there are always three heaps")
}

// Scales each trait by its own spread, so that neither outweighs the other.
fn standardized(points: [Point]) -> List<Point> {
  mean = mean_point(points)
  variance = mean_point(points.map(point => (point - mean) * (point - mean)))
  spread = variance.map(F64.sqrt).max(vec2(1e-9, 1e-9))
  points.map(point => (point - mean) / spread)
}

// Pairs heaps with jugs so that as many shards as possible are in the right one. Given each
// shard's heap and jug, it returns each jug's heap.
pub fn heaps_of_jugs(heaps: [Int], jugs: [Int]) -> List<Int> {
  pairings: List<List<Int>> = [[0, 1, 2], [0, 2, 1], [1, 0, 2], [1, 2, 0], [2, 0, 1], [2, 1, 0]]
  pairings.max_by(pairing => agreement(pairing, heaps, jugs)) else panic("there are six pairings")
}

fn agreement(pairing: [Int], heaps: [Int], jugs: [Int]) -> Int {
  var count = 0
  for shard, jug in jugs {
    if pairing[jug] == heaps[shard] { count += 1 }
  }

  count
}
