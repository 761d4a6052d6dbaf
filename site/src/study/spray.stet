// Reads a carrier's path and speed from where one jug's shards lay.
import vectors { vec2 }
import ../geometry { Point, Span, angle_of, direction, mean_point }

// The friction between clay and a beaten floor is the one thing that's assumed.
pub const friction = 0.25
const gravity = 9.81

// People break into a run at about this many meters a second.
pub const fastest_walk = 2.1

// No jug is read from fewer pins than this.
pub const fewest_pins = 5

// Where a shard lay, in meters, and what it weighed, in grams.
pub data Pin { at: Point, weight: Int }

// `start` is where the jug struck the floor, and `heading` is a unit vector.
pub data Spray { start: Point, heading: Point, length: F64, width: F64 }

pub fn Spray.of(pins: [Pin]) -> Spray {
  center = mean_point(pins.map(pin => pin.at))
  offsets = pins.map(pin => pin.at - center)
  axis = long_axis(offsets)

  // Heavy shards stop first, so the weight is behind the center.
  moment = pins.sum(pin => F64(pin.weight) * (pin.at - center).dot(axis))
  heading = if moment > 0.0 { -axis } else { axis }

  along = Span.around(offsets.map(offset => offset.dot(heading)))
  across = Span.around(offsets.map(offset => offset.cross(heading)))
  Spray {
    start: center + heading * along.from,
    heading,
    length: along.length(),
    width: across.length(),
  }
}

// The direction in which the offsets vary most, which is their first principal component.
fn long_axis(offsets: [Point]) -> Point {
  covariance = offsets.sum(offset => offset.x * offset.y)
  difference = offsets.sum(offset => offset.x * offset.x - offset.y * offset.y)
  direction((2.0 * covariance).atan2(difference) / 2.0)
}

// The point that's this far along the path. It's behind the start if `distance` is negative.
pub fn Spray.point(self, distance: F64) -> Point { @start + @heading * distance }

pub fn Spray.distance_along(self, point: Point) -> F64 { (point - @start).dot(@heading) }
pub fn Spray.distance_aside(self, point: Point) -> F64 { (point - @start).cross(@heading).abs() }

// The speed, in meters a second, that would slide a shard to the far end of the spray.
pub fn Spray.speed(self) -> F64 { (2.0 * friction * gravity * @length).sqrt() }

pub fn Spray.is_long(self) -> Bool { @length >= 2.0 * @width }

// Of two shards that differ in weight, the heavier lies nearer more than three times in four.
pub spec fn heavier_lie_nearer(pins: [Pin], point: Point) -> Bool {
  pairs = pins.sum(heavy => pins.count(light => heavy.weight > light.weight))
  in_order = pins.sum(heavy => pins.count(light => {
    heavy.weight > light.weight and (heavy.at - point).length() < (light.at - point).length()
  }))

  4 * in_order > 3 * pairs
}

// Spray.of takes this for granted when it picks a heading, so here it's measured without one.
pub fn heavy_stopped_first(pins: [Pin], from: Point) -> Bool {
  claim result == heavier_lie_nearer(pins, from)

  var pairs = 0, in_order = 0
  for heavy in pins {
    distance = (heavy.at - from).length()
    pairs += pins.count(light => heavy.weight > light.weight)
    in_order += pins.count(
      light => heavy.weight > light.weight and distance < (light.at - from).length()
    )
  }

  4 * in_order > 3 * pairs
}

// Whole degrees, clockwise from north.
pub fn Spray.bearing(self, north: Point) -> Int {
  (angle_of(@heading) - angle_of(north)).to_degrees().round().to_int_clamped().floor_mod(360)
}

// The point that's nearest to all the paths, by least squares. It's none if they're parallel.
pub fn meeting_point(sprays: [Spray]) -> Point? {
  var x_column = Point.zero(), y_column = Point.zero(), total = Point.zero()
  for spray in sprays {
    normal = spray.heading.perpendicular()
    x_column += normal * normal.x
    y_column += normal * normal.y
    total += normal * normal.dot(spray.start)
  }

  determinant = x_column.cross(y_column)
  if determinant < 1e-6 { return none }
  vec2(total.cross(y_column), x_column.cross(total)) / determinant
}
