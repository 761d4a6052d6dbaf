import random
import vectors { vec2 }
import ../past/chance { wobble }
import ../study/report { excavate }
import ./shots { camera_at }

test "the nearest pin within reach is meant, and a tie goes to the lower number" {
  heads = [vec2(10.0, 0.0), vec2(0.0, 0.0), vec2(20.0, 0.0)]
  expect nearest_pin(heads, vec2(4.0, 0.0), 22.0) == 1
  expect nearest_pin(heads, vec2(5.0, 0.0), 22.0) == 0
  expect nearest_pin(heads, vec2(15.0, 3.0), 22.0) == 0
  expect nearest_pin(heads, vec2(42.0, 0.0), 22.0) == 2
  expect nearest_pin(heads, vec2(42.01, 0.0), 22.0) is none
}

fn encloses(outline: [Point], at: Point) -> Bool {
  outline.size.all_below(
    i => (outline[(i + 1) % outline.size] - outline[i]).cross(at - outline[i]) >= 0.0
  )
}

test "a place is in the catchment of the pin that a click there means, and no other" (seed: u32) {
  set_time_limit(120s)
  var rng = random.new(seed)
  report = excavate(seed)
  heads = pin_heads(report, camera_at(report, 13_000).lens())
  reach = reach_on_stage(F64(rng.between(240, 1500)))
  outlines = List.filled_by(heads.size, id => catchment(heads, id, reach))
  for head in heads {
    at = head + vec2(wobble(edit rng, reach), wobble(edit rng, reach))

    // A catchment's rim is made of straight lines, which cut this much off the circle.
    meant = nearest_pin(heads, at, reach)
    if meant != nearest_pin(heads, at, reach * 0.995) { continue }
    expect outlines.find_where(outline => encloses(outline, at)) == meant
    expect outlines.count(outline => encloses(outline, at)) <= 1
  }
}
