// Where each shard is, at any position in the story.
import ../geometry { wrapped }
import ../story/timeline { Chapter, Position, eased, passage_at }
import ../study/report { Entry, Report }
import ./camera { Lens }
import ./charts { Charts }
import ./sketch { Pose }
import ./tray { Tray }

// The arrangements that are worked out once for each house.
pub data Layout { charts: Charts, histogram: List<Pose>, scatter: List<Pose>, tray: Tray }

pub fn Layout.of(report: Report) -> Layout {
  charts = Charts.of(report.entries)
  Layout {
    charts,
    histogram: charts.histogram(report.entries),
    scatter: charts.scatter(report.entries),
    tray: Tray.of(report.entries),
  }
}

pub fn poses_at(report: Report, layout: Layout, lens: Lens, position: Position) -> List<Pose> {
  report.entries.map(entry => layout.loose(entry, lens, position))
}

// A shard that isn't yet on its way to a jug. They set off one after another.
fn Layout.loose(self, entry: Entry, lens: Lens, position: Position) -> Pose {
  passage = passage_at(position)
  delay = 0.35 * F64(entry.turn) / F64(@scatter.size)
  share = eased(passage.share, start: delay, end: delay + 0.6)
  @resting(entry, lens, passage.from).mix(@resting(entry, lens, passage.to), share)
}

fn Layout.resting(self, entry: Entry, lens: Lens, chapter: Chapter) -> Pose {
  match chapter {
    :site | :finds => on_floor(entry, lens)
    :thickness => @histogram[entry.id]
    :curve => @scatter[entry.id]
    else => @tray.poses[entry.id]
  }
}

// On the floor, shards are drawn at over twice their size, or they'd be specks.
fn on_floor(entry: Entry, lens: Lens) -> Pose {
  flat = Pose.flat(entry.shard, lens.on_floor(entry.at), lens.zoom * 0.0023)
  Pose { ..flat, roll: wrapped(entry.lie) }
}
