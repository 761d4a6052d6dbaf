import random { Rng }
import ../geometry { Point, Point3, Span, overlap, subdivided }
import ./chance { wobble }
import ./fracture { Cell, fracture }
import ./jug { Jug, Spot }
import ./paint { Frieze }

// A piece of a jug. It keeps the shape that it had there, and has no label to say which jug it was.
pub data Shard {
  outline: List<Spot>,
  breaks: List<List<Spot>>,
  paint: List<List<Spot>>,
  handle: List<Point3>,
  middle: Spot,
  thickness: F64,
}

// A side that's no longer than this on the chart looks smooth when it's bent around the jug.
const smooth_step = 0.2

pub fn shatter(edit rng: Rng, jug: Jug, pattern: [Frieze], count: Int) -> List<Shard> {
  var shards = List<Shard>()
  for i, cell in fracture(edit rng, jug, count) {
    middle = jug.spot(middle_of(cell, jug))
    shards.push(Shard {
      outline: laid_on(jug, cell.outline),
      breaks: cell.cracks.map(crack => crack.map(point => jug.spot(point))),
      paint: paint_within(cell, jug, pattern).map(shape => laid_on(jug, shape)),
      handle: if i == 0 { jug.handle() } else { [] },
      middle,
      thickness: jug.thickness_at(middle.ring) + wobble(edit rng, 0.3),
    })
  }

  shards
}

fn laid_on(jug: Jug, polygon: [Point]) -> List<Spot> {
  subdivided(polygon, smooth_step).map(point => jug.spot(point))
}

// The chart enlarges the narrow parts of the jug, so they count for less.
fn middle_of(cell: Cell, jug: Jug) -> Point {
  var total = Point.zero(), weight = 0.0
  for point in subdivided(cell.outline, smooth_step / 4.0) {
    radius = jug.spot(point).ring.radius
    total += point * radius
    weight += radius
  }

  total / weight
}

fn paint_within(cell: Cell, jug: Jug, pattern: [Frieze]) -> List<List<Point>> {
  angles = Span.around(cell.outline.map(point => point.x))
  pattern
    .flat_map(frieze => frieze.shapes(jug, angles))
    .map(shape => overlap(cell.outline, shape))
    .filter(part => not part.is_empty())
}
