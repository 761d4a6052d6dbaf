fn edge(shard: Size, length: Int, kinks: [Int]) -> Edge { Edge { shard, length, kinks } }

// Three shards in a row, whose two breaks are equally long.
const row = [edge(0, 50, [1, 2]), edge(1, 50, [-2, -1]), edge(1, 50, [3, 0]), edge(2, 50, [0, -3])]

expect fits(edge(0, 50, [1, 2]), edge(1, 50, [-2, -1]))
expect not fits(edge(0, 50, [1, 2]), edge(1, 50, [-1, -2]))
expect not fits(edge(0, 50, [1, 2]), edge(1, 51, [-2, -1]))
expect not fits(edge(0, 50, [1, 2]), edge(0, 50, [-2, -1]))

test "edges of one length are told apart by their kinks" {
  refit = Refit.of(row) else panic("the row fits together")
  expect refit.joins() == [Join { first: 0, second: 1 }, Join { first: 1, second: 2 }]
  expect refit.fills_gap(1, 1) and not refit.fills_gap(0, 2)
  expect group_labels(4, refit.joins()) == [0, 0, 0, 3]
}

test "an edge with no mate, or with two, is refused" {
  expect Refit.of(row[..3]) is none
  expect Refit.of(row.list() + [edge(3, 50, [1, 2])]) is none
}

test "two shards that meet along two breaks make one join, whichever is listed first" {
  edges = [edge(0, 50, [1, 2]), edge(1, 50, [-2, -1]), edge(1, 70, [3, 0]), edge(0, 70, [0, -3])]
  expect Refit.of(edges)?.joins() == [Join { first: 0, second: 1 }]
}

test "a join between two groups merges them whole, and leaves the others apart" {
  joins = [(0, 1), (2, 3), (4, 5), (1, 3)].map(((first, second)) => Join { first, second })
  expect group_labels(7, joins) == [0, 0, 0, 0, 4, 4, 6]
}

test "a break that only ties for a shard's longest doesn't count as shared" {
  expect Refit.of(row)?.has_shared_longest_break() == false
  expect Refit.of(row[..2])?.has_shared_longest_break() == true
}
