import vectors { vec2, vec3 }
import ../past/jug { Ring }

// A place on a ball whose radius is 100 mm.
fn on_ball(angle: F64, height: F64) -> Spot {
  radius = (100.0 * 100.0 - height * height).sqrt()
  Spot {
    angle,
    ring: Ring { level: 0.0, radius, height, normal: vec2(radius, height) / 100.0, lip: 0.0 },
  }
}

test "a patch of a ball has the ball's radius, and the weight of its clay" {
  // It's about 40 by 40 by 5 mm, which is 8 ml.
  outline = [on_ball(-0.2, -20.0), on_ball(0.2, -20.0), on_ball(0.2, 20.0), on_ball(-0.2, 20.0)]
  shard = Shard {
    outline,
    breaks: [],
    paint: [],
    handle: [],
    middle: on_ball(0.0, 0.0),
    thickness: 5.0,
  }

  expect curve(shard) == 100
  expect weight(shard) == 14
}

fn on_neck(angle: F64, height: F64) -> Spot {
  Spot {
    angle,
    ring: Ring { level: height / 40.0, radius: 40.0, height, normal: vec2(1.0, 0.0), lip: 0.0 },
  }
}

// It goes halfway around a neck. Unrolled, it would be 120 by 30 by 5 mm, which is 18 ml.
fn collar() -> Shard {
  angles = List.filled_by(16, i => F64(i) * 0.2)
  outline =
    angles.map(angle => on_neck(angle, 0.0)) + angles.reversed().map(angle => on_neck(angle, 30.0))
  Shard { outline, breaks: [], paint: [], handle: [], middle: on_neck(1.5, 15.0), thickness: 5.0 }
}

test "a tightly curved shard weighs what it would if it were flat" { expect weight(collar()) == 32 }

test "a shard is weighed with its handle" {
  // It's 100 mm long and 17 mm across, which is 22.7 ml.
  handle = [vec3(0.0, 0.0, 40.0), vec3(0.0, 30.0, 80.0), vec3(0.0, 60.0, 40.0)]
  expect weight(Shard { ..collar(), handle }) - weight(collar()) == 41
}

test "a break reads as its own mirror image from the other side" {
  line = [
    on_ball(-0.2, 0.0), on_ball(-0.1, 3.0), on_ball(0.0, 0.0), on_ball(0.1, -1.0),
    on_ball(0.2, 0.0),
  ]
  expect edge(0, line) == Edge { shard: 0, length: 397, kinks: [30, 0, -10] }
  expect edge(1, line.reversed()) == Edge { shard: 1, length: 397, kinks: [10, 0, -30] }
  expect edge(0, [on_ball(0.0, 0.0), on_ball(0.05, 1.0), on_ball(0.1, 0.0)]) is none
}
