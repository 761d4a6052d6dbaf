import ../story/timeline { story_length }
import ../study/report { excavate }
import ./camera { stage_height, stage_width }
import ./shots { camera_at }

test "every shard stays on the stage from start to finish" {
  set_time_limit(120s)
  report = excavate(999_999 - 331 * each(0..30))
  layout = Layout.of(report)
  for position in 0..story_length by 125 {
    lens = camera_at(report.house, position).lens()
    for pose in poses_at(report, layout, lens, Reader(position)) {
      expect 0.0 < pose.at.x < stage_width and 0.0 < pose.at.y < stage_height
    }
  }
}

test "no shard jumps from one step of the scroll to the next" {
  set_time_limit(120s)
  report = excavate(1)
  layout = Layout.of(report)
  var before = List<Pose>()
  for position in 0..story_length by 2 {
    after = poses_at(report, layout, camera_at(report.house, position).lens(), Reader(position))
    expect before.size.all_below(id => (after[id].at - before[id].at).length() < 25.0)
    before = after
  }
}
