import test_tabs { BrowserTab, css, wait }

// Turns the wheel until the story is at `position`. Each chapter is 1,000 long.
pub fn scroll_to(tab: BrowserTab, position: Int) {
  story = tab.bounding_box(css("#story"))
  tab.scroll_by(css("main > header"), 0.0, story.y + story.height * F64(position) / 13_000.0)
  wait(100ms)
}
