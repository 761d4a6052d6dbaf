import ../geometry { Bounds, span }
import ../helpers { numbers_in }
import ../story/timeline { story_length }
import ../study/report { excavate }
import ./bystanders { bystanders }
import ./card { board }

// How far to the right an arrow goes, as it's drawn at plate 10.
fn rightward(report: Report, spray: Spray) -> F64 {
  ends = [spray.start, spray.point(spray.length + 0.4)]
  drawn = numbers_in(camera_at(report, 10_000).lens().floor_line(ends))
  drawn[2] - drawn[0]
}

fn check_runners(report: Report) {
  for vessel in report.vessels {
    points_left = rightward(report, vessel.spray) < 0.0
    for position in 10_000..=story_length by 100 {
      lens = camera_at(report, position).lens()
      expect (carrier_size(report, vessel.spray, lens).x < 0.0) == points_left
      jug = stand_at(report, vessel.letter, position)
      expect (jug.at.x < lens.on_floor(vessel.spray.start).x) == points_left
    }
  }
}

test "to the end, a runner and their jug are turned to the side of plate 10's arrow" (seed: u32) {
  set_time_limit(120s)
  check_runners(excavate(seed))
}

test "a runner whose arrow is drawn exactly down faces right" {
  report = excavate(14_400)
  expect report.vessels.any(vessel => rightward(report, vessel.spray) == 0.0)
  check_runners(report)
}

fn jug_bounds(report: Report, letter: Letter, position: Position) -> Bounds {
  stand = stand_at(report, letter, position)
  shards = report.vessel(letter).shards.map(id => report.entries[id].shard)
  clay = shards.flat_map(shard => shard.outline.map(spot => stand.facing.place(spot)))
  handle = shards.flat_map(shard => stand.facing.project(shard.handle))
  sketch = clay + handle.map(point => point - 8.5) + handle.map(point => point + 8.5)
  Bounds.around(sketch.map(point => stand.at + point * stand.scale))
}

fn check_jugs_by_sprays(report: Report, position: Position) {
  lens = camera_at(report, position).lens()
  jugs = Letter.all.map(letter => jug_bounds(report, letter, position))
  figures = bystanders(report).map(
    feet => Bounds.around(
      [vec2(-0.27, -1.7), vec2(0.27, 0.01)].map(
        corner => lens.project(feet) + corner * lens.figure_size()
      )
    )
  )

  expect figures[..2].all(figure => 0.0 <= figure.x.from and figure.x.to <= 1000.0)

  ends = report.vessels.map(vessel => lens.on_floor(vessel.spray.point(vessel.spray.length)))
  for i, jug in jugs {
    expect (figures + jugs[..i]).all(other => jug.gap_to(other) > 0.0)
    expect 0.0 < jug.x.from and jug.x.to < 1000.0 and 0.0 < jug.y.from and jug.y.to < 900.0

    // It's close to the end of its own spray, and plainly farther from any other's.
    distances = ends.map(end => (stand_at(report, Letter.all[i], position).at - end).length())
    expect distances[i] < 1.3 * lens.zoom
    expect distances.count(distance => distance < 1.4 * distances[i]) == 1
  }
}

test "at plates 8 and 9, each jug is on the stage, by its own spray, and clear of figures and jugs" (
  seed: u32,
) {
  set_time_limit(5m)
  report = excavate(seed)
  for position in [8000, 8375, 9000, 9375] { check_jugs_by_sprays(report, position) }
}

test "that holds where a jug comes nearest to another spray, another jug and the stage's edge" {
  check_jugs_by_sprays(excavate(each(264_322, 610_244, 774_620)), 9000)
}

test "a figure doesn't step off the stage to make way for a jug" {
  check_jugs_by_sprays(excavate(each(407_117, 746_701)), 9000)
}

test "two figures stay beside the entrance, out of its way and on the board" (seed: u32) {
  set_time_limit(120s)
  report = excavate(seed)
  for feet in bystanders(report)[..2] {
    expect 0.5 < report.house.entrance.gap_to(span(feet.x, feet.x)) < 4.0
    expect board(report.house).x.inset(0.3).has(feet.x)
  }
}
