// A jug before it was dropped. Lengths are in millimeters, from the middle of its belly.
//
// Cracks and paint are laid out on the jug's chart, which is a Mercator map of its surface. There,
// x is the angle from the handle and y is the level above the base. A small shape on the chart has
// the same shape on the jug.
import random { Rng }
import vectors { vec2, vec3 }
import ../geometry { Point, Point3, mix }
import ./chance { between, wobble }

// One circle of the wall. `normal` points out of the clay, with x outward and y upward, and `lip`
// is how far the circle is pulled out at the spout.
pub data Ring { level: F64, radius: F64, height: F64, normal: Point, lip: F64 }

// A place on the surface.
pub data Spot { angle: F64, ring: Ring }

// The handle is toward z, and y is up.
pub fn Spot.position(self) -> Point3 {
  (sine, cosine) = (@angle.sin(), @angle.cos())
  spout = @ring.lip * max(-cosine, 0.0).powi(5)
  radius = @ring.radius + spout
  vec3(radius * sine, @ring.height + spout * 0.7, radius * cosine)
}

pub fn Spot.normal(self) -> Point3 {
  vec3(@ring.normal.x * @angle.sin(), @ring.normal.y, @ring.normal.x * @angle.cos())
}

// Radii are in millimeters, and the rest are in belly radii.
pub table Form | belly: F64 | body: F64 | neck: F64 | neck_radius: F64 {
  slender      | 84.0       | 1.2       | 1.1       | 35.0
  round        | 116.0      | 1.02      | 0.8       | 44.0
  squat        | 150.0      | 0.96      | 0.52      | 54.0
}

pub data Jug { rings: List<Ring>, belly: F64, thickness: F64 }

pub fn throw_jug(edit rng: Rng, form: Form, thickness: F64) -> Jug {
  belly = form.belly + wobble(edit rng, 4.0)
  body = belly * (form.body + wobble(edit rng, 0.04))
  neck = form.neck_radius + wobble(edit rng, 3.0)
  rim = body + belly * (form.neck + wobble(edit rng, 0.05))
  taper = between(edit rng, -0.03, 0.07)

  var profile: List<Point> = [
    vec2(0.0, -body),
    vec2(belly * 0.45, -body),
    vec2(belly * (1.0 - taper), -body * 0.4),
    vec2(belly * (1.0 + taper), body * 0.42),
    vec2(belly * 0.58, body * 0.86),
    vec2(neck, body),
    vec2(neck * 0.94, mix(body, rim, 0.65)),
    vec2(neck * 1.25, rim),
  ]
  for _ in 0..3 { profile = rounded(profile) }

  Jug { rings: rings_along(profile, rim), belly, thickness }
}

// Cuts each corner off a line, and keeps its ends.
fn rounded(line: [Point]) -> List<Point> {
  var points: List<Point> = [line[0]]
  for i in 1..line.size {
    points.extend([line[i - 1].mix(line[i], 0.25), line[i - 1].mix(line[i], 0.75)])
  }

  points + [line[line.size - 1]]
}

const spout_depth = 45.0
const spout_reach = 20.0

fn rings_along(profile: [Point], rim: F64) -> List<Ring> {
  var rings = List<Ring>(), level = 0.0
  for i, point in profile {
    (below, above) = (profile[max(i - 1, 0)], profile[min(i + 1, profile.size - 1)])
    if i > 0 {
      level += (point - below).length() / mix(below.x, point.x, 0.5)
    }

    normal = (below - above).perpendicular().normalize_or_zero()
    lip = spout_reach * max(1.0 - (rim - point.y) / spout_depth, 0.0).powi(2)
    rings.push(Ring { level, radius: point.x, height: point.y, normal, lip })
  }

  rings
}

pub fn Jug.base(self) -> Ring { @rings[0] }
pub fn Jug.rim(self) -> Ring { @rings[@rings.size - 1] }

// The place on the jug that a point of its chart stands for.
pub fn Jug.spot(self, point: Point) -> Spot {
  next = @rings.partition_point(ring => ring.level < point.y).clamp(1, @rings.size - 1)
  (below, above) = (@rings[next - 1], @rings[next])
  share = (point.y - below.level) / (above.level - below.level)
  Spot {
    angle: point.x,
    ring: Ring {
      level: point.y,
      radius: mix(below.radius, above.radius, share),
      height: mix(below.height, above.height, share),
      normal: below.normal.mix(above.normal, share),
      lip: mix(below.lip, above.lip, share),
    },
  }
}

// The level on the chart that's a share of the way up the jug.
pub fn Jug.level_at(self, share: F64) -> F64 {
  require 0.0 < share <= 1.0

  height = mix(@base().height, @rim().height, share)
  next = @rings.partition_point(ring => ring.height < height).clamp(1, @rings.size - 1)
  (below, above) = (@rings[next - 1], @rings[next])
  mix(below.level, above.level, (height - below.height) / (above.height - below.height))
}

// A thrown pot is thickest at the bottom.
pub fn Jug.thickness_at(self, ring: Ring) -> F64 { @thickness - 0.5 * ring.height / @belly }

// Where the handle meets the shoulder and the neck, on the chart.
pub fn Jug.handle_roots(self) -> (Point, Point) {
  (vec2(0.0, @level_at(0.66)), vec2(0.0, @level_at(0.89)))
}

pub const handle_width = 17.0

// The line along the middle of the handle.
pub fn Jug.handle(self) -> List<Point3> {
  (lower, upper) = @handle_roots()
  (foot, top) = (@spot(lower).ring, @spot(upper).ring)
  var line: List<Point> = [
    vec2(foot.radius, foot.height),
    vec2(foot.radius + 38.0, foot.height + 34.0),
    vec2(foot.radius + 30.0, top.height + 16.0),
    vec2(top.radius + 3.0, top.height),
  ]
  for _ in 0..3 { line = rounded(line) }
  line.map(point => vec3(0.0, point.y, point.x))
}
