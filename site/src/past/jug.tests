import random

test "a jug is closed at the base, and its chart runs from there to the rim" (
  seed: u32,
  form: Form,
) {
  var rng = random.new(seed)
  jug = throw_jug(edit rng, form, 6.0)
  expect jug.base().radius == 0.0 and jug.rim().radius > 40.0
  for i in 1..jug.rings.size { expect jug.rings[i - 1].level < jug.rings[i].level }

  halfway = jug.spot(vec2(0.0, jug.level_at(0.5)))
  expect halfway.position().y.is_near((jug.base().height + jug.rim().height) / 2.0, 1e-6)
  expect halfway.normal().z > 0.7
}
