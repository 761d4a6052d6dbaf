// Draws a shard from any side. A sketch is in millimeters from the middle of the shard's jug, so
// shards that are seen from the same side line up as the jug.
import math { pi }
import vectors { vec2 }
import ../geometry { Point, Point3, direction, full_turn, wrapped }
import ../past/jug { Ring, Spot, handle_width }
import ../past/shard { Shard }

// The jug is turned on its axis by `spin`, and seen from `tilt` above.
pub data Facing { spin: F64, tilt: F64 }
pub Facing is vector

// Looks squarely at the outside of a shard.
pub fn Facing.toward(shard: Shard) -> Facing {
  normal = shard.middle.ring.normal
  Facing { spin: -shard.middle.angle, tilt: normal.y.atan2(normal.x) }
}

pub fn Facing.project(self, points: [Point3]) -> List<Point> {
  (spin, tilt) = (direction(@spin), direction(@tilt))
  points.map(point => {
    nearness = point.z * spin.x - point.x * spin.y
    vec2(point.x * spin.x + point.z * spin.y, nearness * tilt.y - point.y * tilt.x)
  })
}

pub fn Facing.place(self, spot: Spot) -> Point { @project([spot.position()])[0] }

pub type Surface = inside | outside

// The parts of a shape on the jug in which this surface is turned to the viewer. Corners that are
// over the horizon are drawn back onto it, which gives the jug its smooth outline.
pub fn Facing.visible(self, shape: [Spot], surface: Surface) -> List<List<Point>> {
  ahead = if surface == :outside { -@spin } else { pi - @spin }
  nearest = shape[0].angle + wrapped(ahead - shape[0].angle)
  slope = @tilt.tan()
  reaches = shape.map(spot => reach(spot.ring, slope, surface))

  var parts = List<List<Point>>()
  for center in [nearest - full_turn, nearest, nearest + full_turn] {
    if not shape.size.any_below(i => (shape[i].angle - center).abs() < reaches[i]) { continue }
    parts.push(@project(List.filled_by(shape.size, i => {
      angle = shape[i].angle.clamp(center - reaches[i], center + reaches[i])
      Spot { ..shape[i], angle }.position()
    })))
  }

  parts
}

// How far a surface can be seen around a ring, each way from straight ahead.
fn reach(ring: Ring, slope: F64, surface: Surface) -> F64 {
  horizon = (-ring.normal.y * slope / max(ring.normal.x, 1e-9)).clamp(-1.0, 1.0).acos()
  if surface == :outside { horizon } else { pi - horizon }
}

// A shard's middle is `at` a point of the stage, and its sketch is scaled and rolled about that.
pub data Pose { at: Point, scale: F64, roll: F64 = 0.0, facing: Facing }
pub Pose is vector

pub fn Pose.flat(shard: Shard, at: Point, scale: F64) -> Pose {
  Pose { at, scale, facing: Facing.toward(shard) }
}

// A field that's the same in both poses stays exactly as it is, so its sketch isn't redrawn.
pub fn Pose.mix(self, other: Pose, share: F64) -> Pose {
  if share == 1.0 { other } else { self + (other - self) * share }
}

// The same pose with whole turns taken out, so that it reaches `spin` by the shorter way.
pub fn Pose.turned_toward(self, spin: F64) -> Pose {
  Pose { ..self, facing: Facing { ..@facing, spin: spin + wrapped(@facing.spin - spin) } }
}

// Where a spot on the shard is on the stage.
pub fn Pose.place(self, shard: Shard, spot: Spot) -> Point {
  @at + (@facing.place(spot) - @facing.place(shard.middle)).rotate(direction(@roll)) * @scale
}

// The same, as an SVG transform for a whole sketch.
pub fn Pose.transform(self, shard: Shard) -> Text {
  across = direction(@roll) * @scale
  origin = (@at - @facing.place(shard.middle).rotate(across)).map(value => value.round_to(2))
  (cosine, sine) = (across.x.round_to(4), across.y.round_to(4))
  "matrix({cosine} {sine} {0.0 - sine} {cosine} {origin.x} {origin.y})"
}

// Points of the stage that reach as far each way as the shard's drawing does, handle and all.
pub fn Pose.extremes(self, shard: Shard) -> List<Point> {
  (middle, turn) = (@facing.place(shard.middle), direction(@roll) * @scale)
  clay = Surface.all.flat_map(surface => @facing.visible(shard.outline, surface).flatten())
  handle = @facing.project(shard.handle).map(point => @at + (point - middle).rotate(turn))
  radius = @scale * handle_width / 2.0
  clay.map(point => @at + (point - middle).rotate(turn))
    + handle.map(point => point - radius)
    + handle.map(point => point + radius)
}
