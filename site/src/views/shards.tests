import test_tabs { BrowserTab, css, open_tab, role, wait }
import ../helpers { open_page, scroll_to, shard }
import ../picture/poses { Layout, poses_at }
import ../picture/shots { camera_at }
import ../story/reader { Reader }
import ../story/timeline { Chapter }
import ../study/report { excavate }
import ../trial_helpers { outcome }

test "at every plate, pointing at a shard gives measurements that aren't in the way"
    with test_tabs {
  set_time_limit(5m)
  (tab, report) = (open_tab("/"), excavate(1))
  (layout, scale) = (Layout.of(report), tab.bounding_box(css(".frame")).width / 1000.0)
  for chapter in Chapter.all.filter(chapter => chapter != :appendix) {
    position = chapter.arrival() + 100
    scroll_to(tab, position)
    poses = poses_at(report, layout, camera_at(report, position).lens(), Reader(position))

    // Another shard may be in front, so the tooltip can be any shard's.
    for id in report.doubtful() + [0] {
      tab.hover(css("main > header"))
      wait(500ms)
      expect tab.texts(role(:tooltip)).is_empty()
      tab.point_at(css(".frame"), poses[id].at.x * scale, poses[id].at.y * scale)
      wait(500ms)
      expect tab.texts(role(:tooltip)) is [tip] and tip.contains("mm thick")

      // This step fails if the pointer lands on anything but the picture.
      (stage, box) = (tab.bounding_box(css(".stage")), tab.bounding_box(role(:tooltip)))
      (x, y) = (box.x + box.width / 2.0, box.y + box.height / 2.0)
      tab.point_at(css(".stage"), x - stage.x, y - stage.y)
    }
  }
}

// Moves the mouse in one step to a place in the window, whatever is there, and rests it.
fn rest_at(tab: BrowserTab, x: F64, y: F64) {
  whole = tab.bounding_box(css("html"))
  tab.point_at(css("html"), x - whole.x, y - whole.y)
  wait(500ms)
}

test "a click reaches a jug's gap through a shard's tooltip" with test_tabs {
  tab = open_tab("/?house=42")
  tab.click("Three doubtful pieces")
  wait(100ms)
  rest_at(tab, 1091.0, 144.0)
  expect tab.count(role(:tooltip)) == 1
  rest_at(tab, 1113.0, 213.0)
  tab.pointer_down()
  tab.pointer_up()
  expect outcome(tab) == "No. 68 closes Jug C: 6 of its 6 edges meet."
}

test "moving down a column gives the lower shard's measurements" with test_tabs {
  tab = open_page("/?house=42", at: 2100)
  for number in [34, 18] {
    box = tab.bounding_box(shard(number))
    rest_at(tab, box.x + box.width / 2.0, box.y + box.height / 2.0)
    expect tab.texts(role(:tooltip)) is [tip] and tip.starts_with("No. {number}: ")
  }

  expect tab.texts(role(:tooltip)) == ["No. 18: 83 g, 8.0 mm thick, radius 175 mm"]
}
