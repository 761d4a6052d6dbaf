test "shards of one thickness are parted by their curve" {
  traits = [
    vec2(5.0, 90.0), vec2(5.2, 92.0), vec2(5.1, 91.0), vec2(5.15, 150.0), vec2(5.3, 152.0),
    vec2(8.0, 120.0), vec2(8.1, 121.0),
  ]
  expect heap_distances(traits).map(row => nearest(row)) == [0, 0, 0, 1, 1, 2, 2]
}

test "shards that are all alike make one heap" {
  expect heap_distances([vec2(5.0, 90.0); 4]).map(row => nearest(row)) == [0, 0, 0, 0]
}

expect heaps_of_jugs([2, 2, 0, 0, 0, 1], [0, 0, 0, 1, 1, 2]) == [2, 0, 1]
