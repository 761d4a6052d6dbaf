import ../study/report { excavate }
import ./lettering { smallest_font }

test "the tray has each shard once, longest break first, and its pairs are true joins" {
  report = excavate(each(1..=6))
  tray = Tray.of(report.entries)
  expect tray.exhibits.flat_map(exhibit => exhibit.ids).sorted()
    == report.entries.map(entry => entry.id)
  expect tray.exhibits.is_sorted_by(exhibit => -exhibit.length)
  expect tray.poses.all(pose => across.has(pose.at.x) and down.has(pose.at.y))

  pairs = tray.exhibits.filter(exhibit => exhibit.ids.size == 2)
  expect pairs.size >= 10
  for pair in pairs {
    expect report.joins.any(join => pair.ids.has(join.first) and pair.ids.has(join.second))
    expect tray.poses[pair.ids[0]].at.x < tray.poses[pair.ids[1]].at.x
  }
}

test "two shards with the same longest break are side by side, even if a third's is as long" {
  report = excavate(each(4, 679, 6951))
  longest =
    report.entries.filter_map(entry => report.refit.edges_of(entry.id).max_by(edge => edge.length))
  exhibits = Tray.of(report.entries).exhibits
  for one in longest {
    other = longest.first_where(edge => fits(one, edge)) else continue
    expect exhibits.any(exhibit => exhibit.ids.has(one.shard) and exhibit.ids.has(other.shard))
  }
}

test "at any size, each row has a length, and no length touches a shard or another" (seed: u32) {
  set_time_limit(5m)
  entries = excavate(seed).entries
  tray = Tray.of(entries)
  shards = entries.map(entry => {
    pose = tray.poses[entry.id]
    outline = entry.shard.outline.map(spot => pose.place(entry.shard, spot))
    Bounds.around(outline + pose.extremes(entry.shard))
  })

  expect not tray.labeled(smallest_font).has(false)
  for font in [smallest_font, 24, 26, largest_font] {
    var shown = List<Bounds>()
    for i, is_labeled in tray.labeled(font) {
      if not is_labeled { continue }
      (at, half) = (tray.exhibits[i].label_at, tray.exhibits[i].label_width(font) / 2.0)
      label = Bounds { x: span(at.x - half, at.x + half), y: span(at.y, at.y + 1.2 * F64(font)) }
      expect (shards + shown).all(other => other.gap_to(label) > 0.0)
      expect 0.0 < label.x.from and label.x.to < 1000.0 and down.has(label.y.to)
      shown.push(label)
    }

    expect tray.exhibits.all(exhibit => shown.any(label => label.y.from == exhibit.label_at.y))
  }
}
