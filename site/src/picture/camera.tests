import vectors { vec3 }
import ../geometry { span }

const room = Bounds { x: span(0.0, 10.0), y: span(0.0, 4.0) }

test "from overhead, the plan fills its frame and height doesn't show" {
  lens = Camera.framing(room, span(100.0, 600.0), span(0.0, 800.0), 0.0, 90.0).lens()
  expect (lens.project(vec3(10.0, 4.0, 2.0)) - vec2(600.0, 500.0)).length() < 1e-9
}

test "from lower down, height is drawn upward" {
  lens = Camera.framing(room, span(100.0, 600.0), span(0.0, 800.0), 0.0, 60.0).lens()
  expect (lens.project(vec3(5.0, 2.0, 2.0)) - vec2(350.0, 350.0)).length() < 1e-9
}
