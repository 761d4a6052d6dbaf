// What calipers and scales say about one shard.
import ../geometry { Point3 }
import ../past/jug { Spot }
import ../past/shard { Shard }
import ./refit { Edge }

const grams_per_cubic_millimeter = 0.0018

// A break that's shorter than this, in tenths of a millimeter, is too short to read.
const shortest_edge = 120

pub fn weight(shard: Shard) -> Int {
  middle = shard.middle.position()
  spokes = shard.outline.map(spot => spot.position() - middle)
  var area = 0.0
  for i, spoke in spokes {
    area += spoke.cross(spokes[(i + 1) % spokes.size]).length() / 2.0
  }

  (area * shard.thickness * grams_per_cubic_millimeter).round().to_int_clamped()
}

// The radius, in millimeters, of the ball that the shard might have come from.
pub fn curve(shard: Shard) -> Int {
  positions = shard.outline.map(spot => spot.position())
  normals = shard.outline.map(spot => spot.normal())
  (spread(positions) / spread(normals)).round().to_int_clamped()
}

fn spread(points: [Point3]) -> F64 {
  var mean = Point3.zero()
  for point in points { mean += point / F64(points.size) }
  points.sum(point => (point - mean).length_squared()).sqrt()
}

// Measures one of a shard's breaks, unless it's too short.
pub fn edge(shard: Size, line: [Spot]) -> Edge? {
  (start, end) = (line[0].position(), line[line.size - 1].position())
  length = tenths((end - start).length())
  if length < shortest_edge { return none }

  leftward = line[line.size / 2].normal().cross(end - start).normalize_or_zero()
  kinks = line[1..line.size - 1].map(spot => tenths((spot.position() - start).dot(leftward)))
  Edge { shard, length, kinks }
}

fn tenths(millimeters: F64) -> Int { (millimeters * 10.0).round().to_int_clamped() }
