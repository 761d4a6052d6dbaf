import test_tabs { css, open_tab, role, wait }
import ../helpers { scroll_to }
import ../story/timeline { Chapter }

test "at every plate, pointing at a shard gives measurements" with test_tabs {
  set_time_limit(5m)
  tab = open_tab("/")
  frame = tab.bounding_box(css(".frame"))
  for chapter in Chapter.all {
    scroll_to(tab, chapter.arrival() + 100)

    // The last to be drawn are on top. One that's seen edge-on may miss the middle of its own box.
    boxes =
      tab.bounding_boxes(css(".outside .clay")).filter(box => 0.6 < box.width / box.height < 1.6)
    for box in boxes[boxes.size - 4..] {
      tab.hover(css("main > header"))
      wait(500ms)
      expect tab.texts(role(:tooltip)).is_empty()
      tab.point_at(
        css(".frame"),
        box.x + box.width / 2.0 - frame.x,
        box.y + box.height / 2.0 - frame.y,
      )
      wait(500ms)
      expect tab.texts(role(:tooltip)) is [tip] and tip.contains("mm thick")
    }
  }
}
