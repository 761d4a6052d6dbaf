// Writes SVG paths, to a tenth of a unit.
import vectors { vec2 }
import ../geometry { Point }

pub fn line(points: [Point]) -> Text {
  var path = ""
  for i, point in points {
    path.add("{if i == 0 { "M" } else { "L" }}{tenths(point.x)} {tenths(point.y)}")
  }

  path
}

pub fn polygons(loops: [List<Point>]) -> Text { loops.map(points => line(points) + "Z").join("") }

// Adding zero turns a negative zero into a plain one.
pub fn tenths(value: F64) -> F64 { (value * 10.0).round() / 10.0 + 0.0 }

expect line([vec2(1.26, 2.5), vec2(-3.5, 4.44)]) == "M1.3 2.5L-3.5 4.4"
