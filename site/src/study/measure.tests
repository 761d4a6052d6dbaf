import vectors { vec2 }
import ../past/jug { Ring }

// A place on a ball whose radius is 100 mm.
fn on_ball(angle: F64, height: F64) -> Spot {
  radius = (100.0 * 100.0 - height * height).sqrt()
  Spot {
    angle,
    ring: Ring { level: 0.0, radius, height, normal: vec2(radius, height) / 100.0, lip: 0.0 },
  }
}

test "a patch of a ball has the ball's radius, and the weight of its clay" {
  // It's about 40 by 40 by 5 mm, which is 8 ml.
  outline = [on_ball(-0.2, -20.0), on_ball(0.2, -20.0), on_ball(0.2, 20.0), on_ball(-0.2, 20.0)]
  shard = Shard {
    outline,
    breaks: [],
    paint: [],
    handle: [],
    middle: on_ball(0.0, 0.0),
    thickness: 5.0,
  }

  expect curve(shard) == 100
  expect weight(shard) == 14
}

test "a break reads as its own mirror image from the other side" {
  line = [
    on_ball(-0.2, 0.0), on_ball(-0.1, 3.0), on_ball(0.0, 0.0), on_ball(0.1, -1.0),
    on_ball(0.2, 0.0),
  ]
  expect edge(0, line) == Edge { shard: 0, length: 397, kinks: [30, 0, -10] }
  expect edge(1, line.reversed()) == Edge { shard: 1, length: 397, kinks: [10, 0, -30] }
  expect edge(0, [on_ball(0.0, 0.0), on_ball(0.05, 1.0), on_ball(0.1, 0.0)]) is none
}
