fn pin(x: F64, y: F64, weight: Int) -> Pin { Pin { at: vec2(x, y), weight } }

fn path(start: Point, toward: Point) -> Spray {
  Spray { start, heading: toward.normalize_or_zero(), length: 1.0, width: 0.0 }
}

fn is_at(point: Point?, x: F64, y: F64) -> Bool {
  point is some(found) and (found - vec2(x, y)).length() < 1e-9
}

test "a spray runs from its heavy end to its light end" {
  spray = Spray.of([pin(1.0, 1.0, 90), pin(4.0, 5.0, 10), pin(2.9, 2.7, 40), pin(2.1, 3.3, 40)])
  expect is_at(spray.start, 1.0, 1.0) and is_at(spray.heading, 0.6, 0.8)
  expect spray.length.is_near(5.0, 1e-9) and spray.width.is_near(1.0, 1e-9)
  expect spray.speed().is_near(4.952, 0.001)

  reversed = Spray.of([pin(1.0, 1.0, 10), pin(4.0, 5.0, 90)])
  expect is_at(reversed.start, 4.0, 5.0) and is_at(reversed.heading, -0.6, -0.8)
}

test "with north at the top of the plan, east is to the right" {
  north = vec2(0.0, -1.0)
  expect path(Point.zero(), vec2(1.0, 0.0)).bearing(north) == 90
  expect path(Point.zero(), vec2(-1.0, -1.0)).bearing(north) == 315
}

test "paths meet where they cross, or else as near to all of them as can be" {
  (across, down) = (path(vec2(5.0, 0.0), vec2(1.0, 0.0)), path(vec2(0.0, 3.0), vec2(0.0, 1.0)))
  expect is_at(meeting_point([across, down]), 0.0, 0.0)
  expect is_at(meeting_point([across, down, path(vec2(4.0, 0.0), vec2(-1.0, 1.0))]), 1.0, 1.0)
  expect meeting_point([across, path(vec2(0.0, 3.0), vec2(-1.0, 0.0))]) is none
  expect meeting_point([]) is none
}

test "heavy pieces stopped first if over three pairs in four are in order" {
  from = Point.zero()
  in_order = [pin(1.0, 0.0, 40), pin(2.0, 0.0, 30), pin(3.0, 0.0, 10), pin(4.0, 0.0, 20)]
  expect heavy_stopped_first(in_order, from)
  expect not heavy_stopped_first(in_order, vec2(5.0, 0.0))

  // One great weight at the near end sets the heading, though the rest lie the wrong way around.
  lopsided = [pin(1.0, 0.0, 900), pin(2.0, 0.0, 10), pin(3.0, 0.0, 20), pin(4.0, 0.0, 30)]
  expect is_at(Spray.of(lopsided).heading, 1.0, 0.0) and not heavy_stopped_first(lopsided, from)
  expect not heavy_stopped_first([pin(1.0, 0.0, 20), pin(2.0, 0.0, 20)], from)
  expect not heavy_stopped_first([], from)
}
