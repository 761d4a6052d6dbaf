import test_tabs { css, open_tab, role, wait }
import ../helpers { scroll_to }
import ../picture/poses { Layout, poses_at }
import ../picture/shots { camera_at }
import ../story/reader { Reader }
import ../story/timeline { Chapter }
import ../study/report { excavate }

test "at every plate, pointing at a shard gives measurements" with test_tabs {
  set_time_limit(5m)
  (tab, report) = (open_tab("/"), excavate(1))
  (layout, scale) = (Layout.of(report), tab.bounding_box(css(".frame")).width / 1000.0)
  for chapter in Chapter.all.filter(chapter => chapter != :appendix) {
    position = chapter.arrival() + 100
    scroll_to(tab, position)
    poses = poses_at(report, layout, camera_at(report, position).lens(), Reader(position))

    // Another shard may be in front, so the tooltip can be any shard's.
    for id in report.doubtful() + [0] {
      tab.hover(css("main > header"))
      wait(500ms)
      expect tab.texts(role(:tooltip)).is_empty()
      tab.point_at(css(".frame"), poses[id].at.x * scale, poses[id].at.y * scale)
      wait(500ms)
      expect tab.texts(role(:tooltip)) is [tip] and tip.contains("mm thick")
    }
  }
}
