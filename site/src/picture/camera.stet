// Projects the house onto the stage, without perspective, as an architect would draw it.
import vectors { vec2 }
import ../geometry { Bounds, Point, Point3, Span, direction }
import ./path

pub const stage_width = 1000.0
pub const stage_height = 900.0

// The plan's point `focus` is drawn `at` a point of the stage, and a meter is `zoom` long there.
// The angles are in degrees, and a pitch of 90 looks straight down.
pub data Camera { focus: Point, at: Point, zoom: F64, yaw: F64, pitch: F64 }
pub Camera is vector

// The camera that makes an area of the plan as large as will fit in a part of the stage.
pub fn Camera.framing(area: Bounds, x: Span, y: Span, yaw: F64, pitch: F64) -> Camera {
  unit = Camera { focus: area.center(), at: vec2(x.at(0.5), y.at(0.5)), zoom: 1.0, yaw, pitch }
  drawn = Bounds.around(area.corners().map(corner => unit.lens().on_floor(corner)))
  Camera { ..unit, zoom: min(x.length() / drawn.x.length(), y.length() / drawn.y.length()) }
}

// Draws back, if it has to, until each point of the plan is `margin` meters inside the stage.
pub fn Camera.showing(self, points: [Point], margin: F64) -> Camera {
  unit = Camera { ..self, at: Point.zero(), zoom: 1.0 }.lens()
  var zoom = @zoom
  for point in points {
    offset = unit.on_floor(point)
    room_x = if offset.x < 0.0 { @at.x } else { stage_width - @at.x }
    room_y = if offset.y < 0.0 { @at.y } else { stage_height - @at.y }
    zoom = min(zoom, min(room_x / (offset.x.abs() + margin), room_y / (offset.y.abs() + margin)))
  }

  Camera { ..self, zoom }
}

// Where the plan's origin is drawn, and how a meter along each axis moves from there.
pub data Lens { origin: Point, x: Point, y: Point, up: Point, zoom: F64 }

pub fn Camera.lens(self) -> Lens {
  (turn, tilt) = (direction(@yaw.to_radians()), direction(@pitch.to_radians()))
  x = vec2(turn.x, turn.y * tilt.y) * @zoom
  y = vec2(-turn.y, turn.x * tilt.y) * @zoom
  Lens {
    origin: @at - x * @focus.x - y * @focus.y,
    x,
    y,
    up: vec2(0.0, -tilt.x * @zoom),
    zoom: @zoom,
  }
}

pub fn Lens.on_floor(self, point: Point) -> Point { @origin + @x * point.x + @y * point.y }

pub fn Lens.project(self, point: Point3) -> Point { @on_floor(point.xy()) + @up * point.z }

// Scale figures always face the viewer, and are about as tall as they'd be from halfway up.
pub fn Lens.figure_size(self) -> Point { vec2(0.7, 0.7) * @zoom }

// These write SVG paths for shapes that lie on the floor.
pub fn Lens.floor_line(self, points: [Point]) -> Text {
  path.line(points.map(point => @on_floor(point)))
}

pub fn Lens.floor_polygons(self, loops: [List<Point>]) -> Text {
  path.polygons(loops.map(corners => corners.map(corner => @on_floor(corner))))
}
