import ../story/threads { Thread, tied }
import ../story/timeline { story_length }
import ../study/report { excavate }
import ./camera { stage_height, stage_width }
import ./shots { camera_at }

test "every shard stays on the stage from start to finish" {
  set_time_limit(120s)
  report = excavate(999_999 - 331 * each(0..30))
  layout = Layout.of(report)
  for position in 0..story_length by 125 {
    lens = camera_at(report, position).lens()
    for pose in poses_at(report, layout, lens, Reader(position)) {
      expect 0.0 < pose.at.x < stage_width and 0.0 < pose.at.y < stage_height
    }
  }
}

test "every plate shows all the pins, and the whole of each shard" (seed: u32) {
  set_time_limit(5m)
  report = excavate(seed)
  layout = Layout.of(report)
  for chapter in Chapter.all {
    lens = camera_at(report, chapter.arrival()).lens()
    for id, pose in poses_at(report, layout, lens, Reader(chapter.arrival())) {
      entry = report.entries[id]
      outline = entry.shard.outline.map(spot => pose.place(entry.shard, spot))
      for point in outline + [lens.on_floor(entry.at)] {
        expect 0.0 < point.x < stage_width and 0.0 < point.y < stage_height
      }
    }
  }
}

test "no shard jumps from one step of the scroll to the next" {
  set_time_limit(120s)
  report = excavate(1)
  layout = Layout.of(report)
  var before = List<Pose>()
  for position in 0..story_length by 2 {
    after = poses_at(report, layout, camera_at(report, position).lens(), Reader(position))
    expect before.size.all_below(id => (after[id].at - before[id].at).length() < 25.0)
    before = after
  }
}

// All that the stage draws from the reader, apart from the shelf.
data Scene { poses: List<Pose>, placed: List<Bool>, threads: List<Thread> }

fn scene(report: Report, layout: Layout, reader: Reader, without: [Int]) -> Scene {
  poses = poses_at(report, layout, camera_at(report, reader.position).lens(), reader)
  ids = report.entries.map(entry => entry.id).filter(id => not without.has(id))
  joins = Letter.all
    .flat_map(jug => tied(report, reader, jug))
    .filter(join => not without.has(join.first) and not without.has(join.second))
  Scene {
    poses: ids.map(id => poses[id]),
    placed: ids.map(id => reader.sees_placed(report, id)),
    threads: joins.map(join => Thread.of(report, reader, join)),
  }
}

// A doubtful shard is named by the jug that it's from.
type Move = choose(Letter) | carry | let_go | try_in(Letter) | scroll(Stop)
type Stop = Int where 5950 <= it <= 6700

fn after_moves(report: Report, moves: [Move]) -> Reader {
  var reader = Reader(6100)
  for move in moves {
    match move {
      :choose(jug) => reader.choose(report.vessel(jug).doubtful)
      :carry => reader.carry(vec2(500.0, 300.0))
      :let_go => reader.let_go()
      :try_in(jug) => if reader.piece_in_hand(report) is some(piece) {
        reader.try_piece(report, piece, jug)
      }
      :scroll(stop) => reader.scroll_to(stop)
    }
  }

  reader
}

fn check_scrolling_on(report: Report, take reader: Reader) {
  layout = Layout.of(report)
  tried = report.doubtful().filter(id => reader.fitted.has(id) or reader.attempt?.piece == id)
  var before = List<Pose>()

  // A shard that's in mid-drag glides back to the shelf, which state/gliding.tests checks.
  reader.let_go()
  for position in 6374..=6676 by 2 {
    reader.scroll_to(position)

    // The story has tied its last thread by 6625.
    excused: List<Int> = if position < 6625 { tried } else { [] }
    expect scene(report, layout, reader, excused)
      == scene(report, layout, Reader(position), excused)

    after = poses_at(report, layout, camera_at(report, position).lens(), reader)
    expect before.size.all_below(id => (after[id].at - before[id].at).length() < 25.0)
    for id in reader.fitted {
      entry = report.entries[id]
      expect after[id] == stand_at(report, entry.jug, position).seat(entry.shard)
    }

    before = after
  }
}

test "past the trial, a try shows only in its own shards, and the story catches up smoothly" (
  moves: List<Move>,
) {
  set_time_limit(120s)
  report = excavate(42)
  check_scrolling_on(report, after_moves(report, moves))
}

test "the story catches up with each doubtful shard, whichever jug it was tried in" {
  report = excavate(1)
  (own, tried) = (each(Letter.a, Letter.b, Letter.c), each(Letter.a, Letter.b, Letter.c))
  reader = after_moves(report, [:choose(own), :try_in(tried)])
  expect reader.attempt is not none
  check_scrolling_on(report, reader)
}
