import random
import ./jug { Form, throw_jug }
import ./paint { choose_pattern }

fn is_same_line(one: [Point3], other: [Point3]) -> Bool {
  one.size == other.size and one.size.all_below(i => (one[i] - other[i]).length() < 1e-6)
}

test "each break lies along just one other, which runs the opposite way" {
  var rng = random.new(each(0..4))
  jug = throw_jug(edit rng, each(Form.slender, Form.round, Form.squat), 6.0)
  pattern = choose_pattern(edit rng)
  shards = shatter(edit rng, jug, pattern, 30)
  lines = shards.flat_map(shard => shard.breaks.map(line => line.map(spot => spot.position())))
  for line in lines {
    backward = line.reversed()
    expect lines.count(other => is_same_line(backward, other)) == 1
  }

  expect shards.count(shard => not shard.handle.is_empty()) == 1
  expect shards.count(shard => not shard.paint.is_empty()) > 20
}
