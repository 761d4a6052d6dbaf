import random

test "every find is on the floor of the hall" {
  var rng = random.new(each(0..10))
  dig = invent_dig(edit rng)
  expect 87 <= dig.finds.size <= 99
  expect dig.finds.all(find => dig.house.hall.x.has(find.at.x) and dig.house.hall.y.has(find.at.y))
  expect dig.finds.count(find => not find.shard.handle.is_empty()) == 3
}

// A pin's head is drawn about 10 cm wide.
test "every find has room for a pin of its own" (seed: u32) {
  set_time_limit(120s)
  var rng = random.new(seed)
  pins = invent_dig(edit rng).finds.map(find => find.at)
  for i, pin in pins {
    for other in pins[..i] { expect (pin - other).length() >= 0.1 }
  }
}
