const square = rectangle(span(0.0, 2.0), span(0.0, 2.0))

expect signed_area(square) == 4.0
expect signed_area(square.reversed()) == -4.0
expect mean_point(square) == vec2(1.0, 1.0)
expect wrapped(1.5 * pi).is_near(-0.5 * pi, 1e-9)
expect Span.around([3.0, -1.0, 2.0]) == span(-1.0, 3.0)

test "the gap between two boxes is the wider of the gaps across and down" {
  box = Bounds.around(square)
  for (x, y, gap) in [(5.0, 1.0, 3.0), (-4.0, 3.0, 3.0), (1.0, -3.0, 2.0), (1.5, 1.0, -0.5)] {
    other = Bounds { x: span(x, x + 1.0), y: span(y, y + 1.0) }
    expect box.gap_to(other) == gap and other.gap_to(box) == gap
  }
}

test "clipping keeps the side that's asked for" {
  expect signed_area(clipped(square, vec2(0.5, 0.0), vec2(1.0, 0.0))) == 3.0
  expect clipped(square, vec2(5.0, 0.0), vec2(1.0, 0.0)).is_empty()
  expect signed_area(overlap(square, rectangle(span(1.0, 9.0), span(-1.0, 0.5)))) == 0.5
}

test "subdividing adds corners, and leaves the shape alone" {
  finer = subdivided(square, 0.5)
  expect finer.size == 16 and signed_area(finer) == 4.0
}
