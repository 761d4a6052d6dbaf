import vectors { vec2 }

expect [883, 432, 390, 0].map(legible_size) == [13, 24, 26, 27]

fn label(x: F64, y: F64 = 0.0, is_preferred: Bool = false) -> Label {
  Label { at: vec2(x, y), width: 10.0, is_preferred }
}

// The claims about thinning rest on this.
test "two labels are crowded just when they overlap in one row" {
  for (x, y, overlaps) in [
    (9.0, 0.0, true), (10.0, 0.0, false), (0.0, 0.0, true), (0.0, 40.0, false),
  ] {
    expect are_crowded(label(0.0), label(x, y: y)) == overlaps
    expect are_crowded(label(x, y: y), label(0.0)) == overlaps
  }
}

test "a preferred label is kept, even at the cost of both its neighbors" {
  expect thinned([label(0.0), label(8.0), label(16.0)]) == [true, false, true]
  expect thinned([label(0.0), label(8.0, is_preferred: true), label(16.0)]) == [false, true, false]
}
