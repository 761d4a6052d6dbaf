import random
import ../geometry { signed_area }
import ../past/jug { throw_jug }
import ../past/shard { shatter }

test "seen from one side, the shards fill the outline of their jug" {
  var rng = random.new(3)
  jug = throw_jug(edit rng, :round, 6.0)
  shards = shatter(edit rng, jug, [], 30)

  var silhouette = 0.0
  for i in 1..jug.rings.size {
    (below, above) = (jug.rings[i - 1], jug.rings[i])
    silhouette += (below.radius + above.radius) * (above.height - below.height)
  }

  facing = Facing { spin: each(0.0, 2.0, -7.0), tilt: 0.0 }
  surface = each(Surface.inside, Surface.outside)
  parts = shards.flat_map(shard => facing.visible(shard.outline, surface))
  expect parts.sum(part => signed_area(part).abs()).is_near(silhouette, silhouette * 0.02)
}
