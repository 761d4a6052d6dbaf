import ../helpers { numbers_in }
import ../story/timeline { story_length }
import ../study/report { excavate }

// How far to the right an arrow goes, as it's drawn at plate 10.
fn rightward(report: Report, spray: Spray) -> F64 {
  ends = [spray.start, spray.point(spray.length + 0.4)]
  drawn = numbers_in(camera_at(report, 10_000).lens().floor_line(ends))
  drawn[2] - drawn[0]
}

fn check_runners(report: Report) {
  for vessel in report.vessels {
    points_left = rightward(report, vessel.spray) < 0.0
    for position in 10_000..=story_length by 100 {
      lens = camera_at(report, position).lens()
      expect (carrier_size(report, vessel.spray, lens).x < 0.0) == points_left
      jug = stand_at(report, vessel.letter, position)
      expect (jug.at.x < lens.on_floor(vessel.spray.start).x) == points_left
    }
  }
}

test "to the end, a runner and their jug are turned to the side of plate 10's arrow" (seed: u32) {
  set_time_limit(120s)
  check_runners(excavate(seed))
}

test "a runner whose arrow is drawn exactly down faces right" {
  report = excavate(14_400)
  expect report.vessels.any(vessel => rightward(report, vessel.spray) == 0.0)
  check_runners(report)
}
