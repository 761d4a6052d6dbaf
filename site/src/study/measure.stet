// What calipers and scales say about one shard.
import math { pi }
import vectors { vec2 }
import ../geometry { Point3, signed_area }
import ../past/jug { Spot, handle_width }
import ../past/shard { Shard }
import ./refit { Edge }

const grams_per_cubic_millimeter = 0.0018

// A break that's shorter than this, in tenths of a millimeter, is too short to read.
const shortest_edge = 120

pub fn weight(shard: Shard) -> Int {
  volume = area(shard.outline) * shard.thickness + handle_volume(shard.handle)
  (volume * grams_per_cubic_millimeter).round().to_int_clamped()
}

// Redraws the outline on an equal-area map, where y is the area of wall below it for each radian.
// A spout is only that wall stretched, so it adds no clay.
fn area(outline: [Spot]) -> F64 {
  var mapped = outline.map(spot => vec2(spot.angle, 0.0))
  upward = List.filled_by(outline.size, i => i).sorted_by(i => outline[i].ring.level)
  for i in 1..upward.size {
    (below, above) = (outline[upward[i - 1]].ring, outline[upward[i]].ring)
    slant = (above.radius - below.radius).hypot(above.height - below.height)
    mapped[upward[i]].y = mapped[upward[i - 1]].y + slant * (below.radius + above.radius) / 2.0
  }

  signed_area(mapped)
}

fn handle_volume(line: [Point3]) -> F64 {
  var length = 0.0
  for i in 1..line.size { length += (line[i] - line[i - 1]).length() }
  length * pi * (handle_width / 2.0).powi(2)
}

// The radius, in millimeters, of the ball that the shard might have come from.
pub fn curve(shard: Shard) -> Int {
  positions = shard.outline.map(spot => spot.position())
  normals = shard.outline.map(spot => spot.normal())
  (spread(positions) / spread(normals)).round().to_int_clamped()
}

fn spread(points: [Point3]) -> F64 {
  var mean = Point3.zero()
  for point in points { mean += point / F64(points.size) }
  points.sum(point => (point - mean).length_squared()).sqrt()
}

// Measures one of a shard's breaks, unless it's too short.
pub fn edge(shard: Size, line: [Spot]) -> Edge? {
  (start, end) = (line[0].position(), line[line.size - 1].position())
  length = tenths((end - start).length())
  if length < shortest_edge { return none }

  leftward = line[line.size / 2].normal().cross(end - start).normalize_or_zero()
  kinks = line[1..line.size - 1].map(spot => tenths((spot.position() - start).dot(leftward)))
  Edge { shard, length, kinks }
}

fn tenths(millimeters: F64) -> Int { (millimeters * 10.0).round().to_int_clamped() }
