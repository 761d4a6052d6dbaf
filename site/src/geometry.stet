// Points and polygons, which the invented past, its study and its pictures all use.
import math { pi }
import vectors { Vec2, Vec3, vec2 }

pub type Point = Vec2<F64>
pub type Point3 = Vec3<F64>

pub const full_turn = 2.0 * pi

pub fn mix(from: F64, to: F64, share: F64) -> F64 { from * (1.0 - share) + to * share }

pub fn direction(angle: F64) -> Point { vec2(angle.cos(), angle.sin()) }

pub fn angle_of(vector: Point) -> F64 { vector.y.atan2(vector.x) }

// The same angle, from -pi up to pi.
pub fn wrapped(angle: F64) -> F64 { (angle + pi).floor_mod(full_turn) - pi }

pub fn mean_point(points: [Point]) -> Point {
  vec2(points.sum(point => point.x), points.sum(point => point.y)) / F64(points.size)
}

pub data Span { from: F64, to: F64 }

// The least span that holds all the values.
pub fn Span.around(values: [F64]) -> Span {
  Span { from: values.min() else 0.0, to: values.max() else 0.0 }
}

pub fn Span.length(self) -> F64 { @to - @from }
pub fn Span.at(self, share: F64) -> F64 { mix(@from, @to, share) }
pub fn Span.share_of(self, value: F64) -> F64 { (value - @from) / @length() }
pub fn Span.has(self, value: F64) -> Bool { @from <= value <= @to }
pub fn Span.inset(self, margin: F64) -> Span { Span { from: @from + margin, to: @to - margin } }

pub fn span(from: F64, to: F64) -> Span { Span { from, to } }

// The space between two spans, which is negative if they overlap.
pub fn Span.gap_to(self, other: Span) -> F64 { max(other.from - @to, @from - other.to) }

// An upright box, on the plan or on the stage.
pub data Bounds { x: Span, y: Span }

pub fn Bounds.around(points: [Point]) -> Bounds {
  Bounds {
    x: Span.around(points.map(point => point.x)),
    y: Span.around(points.map(point => point.y)),
  }
}

pub fn Bounds.center(self) -> Point { vec2(@x.at(0.5), @y.at(0.5)) }
pub fn Bounds.corners(self) -> List<Point> { rectangle(@x, @y) }

pub fn Bounds.inset(self, margin: F64) -> Bounds {
  Bounds { x: @x.inset(margin), y: @y.inset(margin) }
}

pub fn Bounds.gap_to(self, other: Bounds) -> F64 { max(@x.gap_to(other.x), @y.gap_to(other.y)) }

pub fn rectangle(x: Span, y: Span) -> List<Point> {
  [vec2(x.from, y.from), vec2(x.to, y.from), vec2(x.to, y.to), vec2(x.from, y.to)]
}

// This is positive if the corners run the way that a rectangle's do.
pub fn signed_area(polygon: [Point]) -> F64 {
  var doubled = 0.0
  for i, corner in polygon { doubled += corner.cross(polygon[(i + 1) % polygon.size]) }
  doubled / 2.0
}

// Cuts a polygon along a line, and keeps the side that `inward` points to.
pub fn clipped(polygon: [Point], through: Point, inward: Point) -> List<Point> {
  var kept = List<Point>()
  for i, corner in polygon {
    next = polygon[(i + 1) % polygon.size]
    (here, there) = ((corner - through).dot(inward), (next - through).dot(inward))
    if here >= 0.0 { kept.push(corner) }
    if (here >= 0.0) != (there >= 0.0) { kept.push(corner.mix(next, here / (here - there))) }
  }

  kept
}

// The part of a polygon that's inside a convex window, whose area has to be positive.
pub fn overlap(polygon: [Point], window: [Point]) -> List<Point> {
  var kept = polygon.list()
  for i, corner in window {
    kept = clipped(kept, corner, (window[(i + 1) % window.size] - corner).perpendicular())
  }

  kept
}

// The same polygon, with corners added until no side is longer than `step`.
pub fn subdivided(polygon: [Point], step: F64) -> List<Point> {
  var points = List<Point>()
  for i, corner in polygon {
    next = polygon[(i + 1) % polygon.size]
    parts = ((next - corner).length() / step).ceil()
    for part in 0..parts.to_int_clamped() { points.push(corner.mix(next, F64(part) / parts)) }
  }

  points
}
