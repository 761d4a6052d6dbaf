import random
import vectors { vec2, vec3 }
import ../past/jug { Form, Jug, Ring, throw_jug }
import ../past/shard { shatter }

// A place on a ball whose radius is 100 mm.
fn on_ball(angle: F64, height: F64) -> Spot {
  radius = (100.0 * 100.0 - height * height).sqrt()
  level = ((100.0 + height) / radius).ln()
  Spot {
    angle,
    ring: Ring { level, radius, height, normal: vec2(radius, height) / 100.0, lip: 0.0 },
  }
}

test "a patch of a ball has the ball's radius, and the weight of its clay" {
  // It's about 40 by 40 by 5 mm, which is 8 ml.
  outline = [on_ball(-0.2, -20.0), on_ball(0.2, -20.0), on_ball(0.2, 20.0), on_ball(-0.2, 20.0)]
  shard = Shard {
    outline,
    breaks: [],
    paint: [],
    handle: [],
    middle: on_ball(0.0, 0.0),
    thickness: 5.0,
  }

  expect curve(shard) == 100
  expect weight(shard) == 14
}

fn on_neck(angle: F64, height: F64) -> Spot {
  Spot {
    angle,
    ring: Ring { level: height / 40.0, radius: 40.0, height, normal: vec2(1.0, 0.0), lip: 0.0 },
  }
}

// It goes halfway around a neck. Unrolled, it would be 120 by 30 by 5 mm, which is 18 ml.
fn collar() -> Shard {
  angles = List.filled_by(16, i => F64(i) * 0.2)
  outline =
    angles.map(angle => on_neck(angle, 0.0)) + angles.reversed().map(angle => on_neck(angle, 30.0))
  Shard { outline, breaks: [], paint: [], handle: [], middle: on_neck(1.5, 15.0), thickness: 5.0 }
}

test "a tightly curved shard weighs what it would if it were flat" { expect weight(collar()) == 32 }

test "a shard is weighed with its handle" {
  // It's 100 mm long and 17 mm across, which is 22.7 ml.
  handle = [vec3(0.0, 0.0, 40.0), vec3(0.0, 30.0, 80.0), vec3(0.0, 60.0, 40.0)]
  expect weight(Shard { ..collar(), handle }) - weight(collar()) == 41
}

// The angle that a shard takes up at one level of its jug.
fn angle_covered(shard: Shard, level: F64) -> F64 {
  var covered = 0.0
  for i, from in shard.outline {
    to = shard.outline[(i + 1) % shard.outline.size]
    if (from.ring.level > level) == (to.ring.level > level) { continue }
    share = (level - from.ring.level) / (to.ring.level - from.ring.level)
    angle = from.angle + (to.angle - from.angle) * share
    covered += if to.ring.level > level { angle } else { -angle }
  }

  covered
}

// Slices the whole jug into thin hoops, and adds up the shard's part of each.
fn cubic_millimeters(shard: Shard, jug: Jug) -> F64 {
  step = jug.rim().level / 2000.0
  wall = List.filled_by(2000, i => (F64(i) + 0.5) * step).sum(level => {
    angle_covered(shard, level) * step * jug.spot(vec2(0.0, level)).ring.radius.powi(2)
  })

  var handle = 0.0
  for i in 1..shard.handle.size { handle += (shard.handle[i] - shard.handle[i - 1]).length() }
  wall * shard.thickness + handle * 227.0
}

test "every shard weighs what its part of the jug did" (seed: u32, form: Form) {
  var rng = random.new(seed)
  jug = throw_jug(edit rng, form, 6.0)
  for shard in shatter(edit rng, jug, [], 30) {
    grams = cubic_millimeters(shard, jug) * 0.0018
    expect F64(weight(shard)).is_near(grams, 0.5 + grams * 0.02)
  }
}

test "a break reads as its own mirror image from the other side" {
  line = [
    on_ball(-0.2, 0.0), on_ball(-0.1, 3.0), on_ball(0.0, 0.0), on_ball(0.1, -1.0),
    on_ball(0.2, 0.0),
  ]
  expect edge(0, line) == Edge { shard: 0, length: 397, kinks: [30, 0, -10] }
  expect edge(1, line.reversed()) == Edge { shard: 1, length: 397, kinks: [10, 0, -30] }
  expect edge(0, [on_ball(0.0, 0.0), on_ball(0.05, 1.0), on_ball(0.1, 0.0)]) is none
}
