// Lays the shards out in rows, in order of their longest break. Where two have the same one, they
// come side by side, and are turned to face each other.
import math { pi }
import vectors { vec2 }
import ../geometry { Bounds, Point, Span, angle_of, span, wrapped }
import ../past/jug { Spot }
import ../study/measure
import ../study/refit { Edge, fits }
import ../study/report { Entry }
import ./lettering { FontSize, Label, largest_font, thinned }
import ./sketch { Pose }

const scale = 0.47
const spacing = 15.0
const across = span(40.0, 960.0)
const down = span(48.0, 642.0)

// The shards stay put when the window is resized, so each row has room for the largest labels.
const label_margin = 3.0
const label_room = label_margin + 1.25 * F64(largest_font)

// One shard or a matching pair. `lines` are their longest breaks as they're drawn.
pub data Exhibit { ids: List<Int>, length: Int, label_at: Point, lines: List<List<Point>> }

pub data Tray { poses: List<Pose>, exhibits: List<Exhibit> }

data Longest { edge: Edge, line: List<Spot> }

pub fn Tray.of(entries: [Entry]) -> Tray {
  longest = entries.map(longest_break)
  groups = paired(longest.map(found => found.edge).sorted_by(edge => (-edge.length, profile(edge))))
  var poses = entries.map(entry => presenting(entry, longest[entry.id].line, 1.0))
  for group in groups {
    if group is [_, right] {
      poses[right] = presenting(entries[right], longest[right].line, -1.0)
    }
  }

  extents =
    groups.map(group => Bounds.around(group.flat_map(id => poses[id].extremes(entries[id].shard))))
  (feet, shrink) = in_rows(extents)
  var exhibits = List<Exhibit>()
  for i, ids in groups {
    foot = vec2(extents[i].x.at(0.5), extents[i].y.to)
    for id in ids {
      poses[id].at = feet[i] + (poses[id].at - foot) * shrink
      poses[id].scale *= shrink
    }

    lines = ids.map(id => longest[id].line.map(spot => poses[id].place(entries[id].shard, spot)))
    exhibits.push(Exhibit {
      ids,
      length: longest[ids[0]].edge.length,
      label_at: feet[i] + vec2(0.0, label_margin),
      lines,
    })
  }

  Tray { poses, exhibits }
}

pub fn Exhibit.is_pair(self) -> Bool { @ids.size == 2 }

pub fn Exhibit.label(self) -> Text { (F64(@length) / 10.0).to_fixed(1) }

// A label is set to this width, whatever the reader's font. Its point is half as wide as a digit.
pub fn Exhibit.label_width(self, font: FontSize) -> F64 {
  (F64(@label().size) - 0.5) * 0.56 * F64(font)
}

// Which exhibits have room for their length, with a space on each side.
pub fn Tray.labeled(self, font: FontSize) -> List<Bool> {
  thinned(@exhibits.map(exhibit => Label {
    at: exhibit.label_at,
    width: exhibit.label_width(font) + 0.4 * F64(font),
    is_preferred: exhibit.is_pair(),
  }))
}

fn longest_break(entry: Entry) -> Longest {
  measured = entry.shard.breaks.filter_map(
    line => measure.edge(entry.id, line).map(edge => Longest { edge, line })
  )
  measured.max_by(found => found.edge.length) else panic("every shard in a report has a join")
}

// This is the same for both sides of a break, so another that's as long can't come between them.
fn profile(edge: Edge) -> List<Int> {
  other_side = edge.kinks.reversed().map(kink => -kink)
  if other_side < edge.kinks { other_side } else { edge.kinks }
}

fn paired(edges: [Edge]) -> List<List<Int>> {
  var groups = List<List<Int>>()
  for i, edge in edges {
    if i > 0 and fits(edges[i - 1], edge) {
      groups[groups.size - 1].push(edge.shard)
    } else {
      groups.push([edge.shard])
    }
  }

  groups
}

// Stands a break upright beside the origin. It's on the shard's right if `side` is 1, and on its
// left if that's -1.
fn presenting(entry: Entry, line: [Spot], side: F64) -> Pose {
  var pose = Pose.flat(entry.shard, Point.zero(), scale)
  (start, end) = (line[0], line[line.size - 1])
  pose.roll =
    wrapped(-side * pi / 2.0 - angle_of(pose.facing.place(end) - pose.facing.place(start)))
  middle = pose.place(entry.shard, start).mix(pose.place(entry.shard, end), 0.5)
  Pose { ..pose, at: vec2(-3.0 * side, 0.0) - middle }
}

// Sets things in even rows like lines of type, with room under each row for its labels. Gives the
// middle of each one's foot, and the scale at which they all fit.
fn in_rows(extents: [Bounds]) -> (List<Point>, F64) {
  total = extents.sum(width_of)
  count = (total / (across.length() - 50.0)).ceil()
  var rows = Map<Int, List<Bounds>>(), passed = 0.0
  for extent in extents {
    number = ((passed + width_of(extent) / 2.0) / total * count).to_int_clamped()
    rows.get_or_insert(number, []).push(extent)
    passed += width_of(extent)
  }

  (room, wanted) = (down.length() - count * label_room, rows.values().sum(row => height_of(row)))
  shrink = min(room / wanted, 1.0)
  var feet = List<Point>(), y = down.from
  for _, row in rows {
    y += height_of(row) * room / wanted
    for i, extent in row {
      share = (row[..i].sum(width_of) + width_of(extent) / 2.0) / row.sum(width_of)
      feet.push(vec2(across.at(share), y))
    }

    y += label_room
  }

  (feet, shrink)
}

fn width_of(extent: Bounds) -> F64 { extent.x.length() + spacing }

fn height_of(row: [Bounds]) -> F64 { Span.around(row.map(extent => extent.y.length())).to }
