import random
import ../helpers { all_but }
import ../study/opinion { Opinion }
import ../study/report { excavate }
import ./camera { stage_height, stage_width }
import ./stands { arrow_tip }

fn check_appendix(seed: u32) {
  var rng = random.new(seed)
  report = excavate(seed)
  lens = camera_at(report, 13_000).lens()
  expect lens.zoom > camera_at(report, 12_000).zoom

  kept = report.vessels.flat_map(vessel => rng.sample(vessel.shards, rng.between(5, 26)))
  sprays = Opinion.of(report, []).sprays
    + Opinion.of(report, all_but(report, kept.map(id => id + 1))).sprays
  for point in report.house.sealed.corners()
      + sprays.flat_map(spray => [spray.start, arrow_tip(spray)]) {
    drawn = lens.on_floor(point)
    expect 0.0 < drawn.x < stage_width and 0.0 < drawn.y < stage_height
  }
}

test "the appendix is closer than plate 12, and shows the whole room and every arrow" (seed: u32) {
  set_time_limit(120s)
  check_appendix(seed)
}

test "an arrow that ends well past its pins is still on the stage" { check_appendix(1_904_129) }
