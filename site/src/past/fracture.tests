import ../geometry { signed_area }
import ./jug { Form, throw_jug }

// A ray from a point inside a polygon crosses its sides an odd number of times.
fn is_inside(point: Point, polygon: [Point]) -> Bool {
  var crossings = 0
  for i, from in polygon {
    to = polygon[(i + 1) % polygon.size]
    if (from.y > point.y) == (to.y > point.y) { continue }
    if from.mix(to, (point.y - from.y) / (to.y - from.y)).x > point.x { crossings += 1 }
  }

  crossings % 2 == 1
}

fn Cell.covers(self, point: Point) -> Bool {
  [-full_turn, 0.0, full_turn].any(turn => is_inside(point + vec2(turn, 0.0), @outline))
}

test "the cells cover the whole jug, and no part of it twice" (seed: u32, form: Form) {
  var rng = random.new(seed)
  jug = throw_jug(edit rng, form, 6.0)
  cells = fracture(edit rng, jug, 30)
  expect cells.size == 30
  expect cells.sum(cell => signed_area(cell.outline)).is_near(full_turn * jug.rim().level, 1e-6)
  for _ in 0..100 {
    point = vec2(rng.float() * full_turn, rng.float() * jug.rim().level)
    expect cells.count(cell => cell.covers(point)) == 1
  }
}

test "the first cell has both ends of the handle" (seed: u32, form: Form) {
  var rng = random.new(seed)
  jug = throw_jug(edit rng, form, 6.0)
  (lower, upper) = jug.handle_roots()
  cells = fracture(edit rng, jug, 30)
  expect cells[0].covers(lower) and cells[0].covers(upper)
}
