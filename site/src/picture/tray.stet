// Lays the shards out in rows, in order of their longest break. Where two have the same one, they
// come side by side, and are turned to face each other.
import math { pi }
import vectors { vec2 }
import ../geometry { Point, Span, angle_of, mix, span, wrapped }
import ../past/jug { Spot }
import ../study/measure
import ../study/refit { Edge, fits }
import ../study/report { Entry }
import ./sketch { Pose }

const scale = 0.47
const spacing = 15.0
const across = span(40.0, 960.0)
const down = span(56.0, 650.0)

// One shard or a matching pair. `lines` are their longest breaks as they're drawn.
pub data Exhibit { ids: List<Int>, length: Int, label_at: Point, lines: List<List<Point>> }

pub data Tray { poses: List<Pose>, exhibits: List<Exhibit> }

data Longest { edge: Edge, line: List<Spot> }

pub fn Tray.of(entries: [Entry]) -> Tray {
  longest = entries.map(longest_break)
  groups = paired(longest.map(found => found.edge).sorted_by(edge => (-edge.length, profile(edge))))
  var poses = entries.map(entry => presenting(entry, longest[entry.id].line, 1.0))
  for group in groups {
    if group is [_, right] {
      poses[right] = presenting(entries[right], longest[right].line, -1.0)
    }
  }

  extents = groups.map(group => Span.around(group.flat_map(id => drawn_xs(entries[id], poses[id]))))
  var exhibits = List<Exhibit>()
  for i, center in in_rows(extents.map(extent => extent.length() + spacing)) {
    ids = groups[i]
    for id in ids { poses[id].at += center - vec2(extents[i].at(0.5), 0.0) }
    lines = ids.map(id => longest[id].line.map(spot => poses[id].place(entries[id].shard, spot)))
    exhibits.push(Exhibit {
      ids,
      length: longest[ids[0]].edge.length,
      label_at: center + vec2(0.0, mix(62.0, 40.0, down.share_of(center.y))),
      lines,
    })
  }

  Tray { poses, exhibits }
}

fn longest_break(entry: Entry) -> Longest {
  measured = entry.shard.breaks.filter_map(
    line => measure.edge(entry.id, line).map(edge => Longest { edge, line })
  )
  measured.max_by(found => found.edge.length) else panic("every shard in a report has a join")
}

// This is the same for both sides of a break, so another that's as long can't come between them.
fn profile(edge: Edge) -> List<Int> {
  other_side = edge.kinks.reversed().map(kink => -kink)
  if other_side < edge.kinks { other_side } else { edge.kinks }
}

fn paired(edges: [Edge]) -> List<List<Int>> {
  var groups = List<List<Int>>()
  for i, edge in edges {
    if i > 0 and fits(edges[i - 1], edge) {
      groups[groups.size - 1].push(edge.shard)
    } else {
      groups.push([edge.shard])
    }
  }

  groups
}

// Stands a break upright beside the origin. It's on the shard's right if `side` is 1, and on its
// left if that's -1.
fn presenting(entry: Entry, line: [Spot], side: F64) -> Pose {
  var pose = Pose.flat(entry.shard, Point.zero(), scale)
  (start, end) = (line[0], line[line.size - 1])
  pose.roll =
    wrapped(-side * pi / 2.0 - angle_of(pose.facing.place(end) - pose.facing.place(start)))
  middle = pose.place(entry.shard, start).mix(pose.place(entry.shard, end), 0.5)
  Pose { ..pose, at: vec2(-3.0 * side, 0.0) - middle }
}

fn drawn_xs(entry: Entry, pose: Pose) -> List<F64> {
  entry.shard.outline.map(spot => pose.place(entry.shard, spot).x)
}

// The centers of things of these widths, when they're set in even rows like lines of type.
fn in_rows(widths: [F64]) -> List<Point> {
  total = widths.sum()
  count = (total / (across.length() - 50.0)).ceil()
  var rows = Map<Int, List<F64>>(), passed = 0.0
  for width in widths {
    rows.get_or_insert(((passed + width / 2.0) / total * count).to_int_clamped(), []).push(width)
    passed += width
  }

  var centers = List<Point>()
  for number, row in rows {
    for i, width in row {
      share = (row[..i].sum() + width / 2.0) / row.sum()
      centers.push(vec2(across.at(share), down.at((F64(number) + 0.45) / count)))
    }
  }

  centers
}
