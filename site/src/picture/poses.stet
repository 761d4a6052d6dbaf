// Where each shard is, at any position in the story.
import vectors { vec2 }
import ../geometry { Point3, direction, full_turn, wrapped }
import ../story/reader { Reader }
import ../story/timeline { Chapter, Position, eased, flight, passage_at }
import ../study/report { Entry, Letter, Report }
import ./bystanders { bystanders }
import ./camera { Lens }
import ./charts { Charts }
import ./sketch { Pose }
import ./stands { mending_place, mending_scale, stand_at }
import ./tray { Tray }
import ./trial { handled, shelf_place }

// The arrangements that are worked out once for each house.
pub data Layout {
  charts: Charts,
  histogram: List<Pose>,
  scatter: List<Pose>,
  tray: Tray,
  waiting: List<Pose>,
  figures: List<Point3>,
}

pub fn Layout.of(report: Report) -> Layout {
  charts = Charts.of(report.entries)
  Layout {
    charts,
    histogram: charts.histogram(report.entries),
    scatter: charts.scatter(report.entries),
    tray: Tray.of(report.entries),
    waiting: report.entries.map(entry => waiting(report, entry)),
    figures: bystanders(report),
  }
}

pub fn poses_at(report: Report, layout: Layout, lens: Lens, reader: Reader) -> List<Pose> {
  position = reader.position
  stands = Letter.all.map(letter => stand_at(report, letter, position))
  report.entries.map(entry => {
    lands = reader.landing(report, entry.id)
    loose = handled(report, reader, entry, layout.loose(entry, lens, position))
    share = flight(position, lands)
    if share == 0.0 { return loose }

    seated = stands[Int(entry.jug)].seat(entry.shard)
    if share == 1.0 { return seated }
    loose.turned_toward(stand_at(report, entry.jug, lands).facing.spin).mix(seated, share)
  })
}

// A shard that isn't yet on its way to a jug. They set off one after another.
fn Layout.loose(self, entry: Entry, lens: Lens, position: Position) -> Pose {
  passage = passage_at(position)
  delay = 0.35 * F64(entry.turn) / F64(@scatter.size)
  share = eased(passage.share, start: delay, end: delay + 0.6)
  @resting(entry, lens, passage.from).mix(@resting(entry, lens, passage.to), share)
}

fn Layout.resting(self, entry: Entry, lens: Lens, chapter: Chapter) -> Pose {
  match chapter {
    :site | :finds => on_floor(entry, lens)
    :thickness => @histogram[entry.id]
    :curve => @scatter[entry.id]
    :edge => @tray.poses[entry.id]
    else => @waiting[entry.id]
  }
}

// On the floor, shards are drawn at over twice their size, or they'd be specks.
fn on_floor(entry: Entry, lens: Lens) -> Pose {
  flat = Pose.flat(entry.shard, lens.on_floor(entry.at), lens.zoom * 0.0023)
  Pose { ..flat, roll: wrapped(entry.lie) }
}

// Each heap waits in a ring around the jug that it's expected to make.
fn waiting(report: Report, entry: Entry) -> Pose {
  doubtful = report.doubtful()
  if doubtful.find(entry.id) is some(slot) {
    return Pose {
      ..Pose.flat(entry.shard, shelf_place(slot), mending_scale),
      roll: wrapped(entry.lie),
    }
  }

  turns = report.entries.filter_map(
    other => if other.heap == entry.heap and not doubtful.has(other.id) { other.turn } else { none }
  )
  share = F64(turns.count(turn => turn < entry.turn)) / F64(turns.size)
  offset = direction((0.33 + 0.87 * share) * full_turn) * vec2(133.0, 165.0) - vec2(0.0, 18.0)
  Pose.flat(entry.shard, mending_place(entry.heap) + offset, 0.27)
}
