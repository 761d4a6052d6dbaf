// The order in which the jugs are put back together.
import ./refit { Join }

// Builds one jug up from the first shard in `waiting`. The next is always the first that joins one
// that's already placed. Gives none if some can't be reached in that way.
pub fn building_order(take waiting: List<Int>, joins: [Join]) -> List<Int>? {
  var order = List<Int>(), reachable = Set.of(waiting.first_items(1))
  while not waiting.is_empty() {
    next = try waiting.find_where(shard => reachable.has(shard))
    placed = waiting.remove(next)
    order.push(placed)
    for join in joins {
      if join.first == placed { _ = reachable.add(join.second) }
      if join.second == placed { _ = reachable.add(join.first) }
    }
  }

  order
}

// Merges the jugs' orders, so that they grow side by side and are finished together.
pub fn interleaved(orders: [List<Int>]) -> List<Int> {
  var timed = List<(F64, Int)>()
  for order in orders {
    for i, shard in order { timed.push((F64(i) / F64(order.size), shard)) }
  }

  timed.sorted_by(entry => entry.0).map(entry => entry.1)
}

expect building_order([4, 5, 6], [Join { first: 4, second: 6 }, Join { first: 5, second: 6 }])
  == [4, 6, 5]

expect building_order([4, 5, 6], [Join { first: 4, second: 6 }]) is none
expect interleaved([[1, 2, 3, 4], [8, 9]]) == [1, 8, 2, 3, 9, 4]
