import random

test "every find is on the floor of the hall" {
  var rng = random.new(each(0..10))
  dig = invent_dig(edit rng)
  expect 87 <= dig.finds.size <= 99
  expect dig.finds.all(find => dig.house.hall.x.has(find.at.x) and dig.house.hall.y.has(find.at.y))
  expect dig.finds.count(find => not find.shard.handle.is_empty()) == 3
}
