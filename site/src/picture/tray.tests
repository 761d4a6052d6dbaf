import ../study/report { excavate }

test "the tray has each shard once, longest break first, and its pairs are true joins" {
  report = excavate(each(1..=6))
  tray = Tray.of(report.entries)
  expect tray.exhibits.flat_map(exhibit => exhibit.ids).sorted()
    == report.entries.map(entry => entry.id)
  expect tray.exhibits.is_sorted_by(exhibit => -exhibit.length)
  expect tray.poses.all(pose => across.has(pose.at.x) and down.has(pose.at.y))

  pairs = tray.exhibits.filter(exhibit => exhibit.ids.size == 2)
  expect pairs.size >= 10
  for pair in pairs {
    expect report.joins.any(join => pair.ids.has(join.first) and pair.ids.has(join.second))
    expect tray.poses[pair.ids[0]].at.x < tray.poses[pair.ids[1]].at.x
  }
}

test "two shards with the same longest break are side by side, even if a third's is as long" {
  report = excavate(each(4, 679, 6951))
  longest =
    report.entries.filter_map(entry => report.refit.edges_of(entry.id).max_by(edge => edge.length))
  exhibits = Tray.of(report.entries).exhibits
  for one in longest {
    other = longest.first_where(edge => fits(one, edge)) else continue
    expect exhibits.any(exhibit => exhibit.ids.has(one.shard) and exhibit.ids.has(other.shard))
  }
}
