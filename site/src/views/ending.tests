import test_tabs { css, open_tab, wait }
import ../helpers { lit_mark, numbers_in, open_page, scroll_to }

test "the room is hidden until the model lifts, and is right behind the meeting point"
    with test_tabs {
  tab = open_page("/?house={each(1, 3)}", at: 11_100)
  expect tab.count(css("#sealed-room")) == 0 and tab.count(css(".model")) == 1
  scroll_to(tab, 12_100)
  expect tab.count(css(".model")) == 0
  (room, ring) = (tab.bounding_box(css("#sealed-room")), tab.bounding_box(css("#meeting")))
  expect room.x < ring.x and ring.x + ring.width < room.x + room.width
  expect ring.y.is_near(room.y + room.height, 20.0)
}

test "in the appendix, the runners and their jugs give way to arrows" with test_tabs {
  tab = open_tab("/?house=42")
  (runners, arrows) = (css("[class*='jug-'] > .figure"), css(".arrow"))
  scroll_to(tab, 12_375)
  expect tab.count(runners) == 3 and tab.count(css(".shard")) > 0
  expect tab.count(arrows) == 0 and tab.count(css("#story-meeting")) == 0

  tab.click(css(`nav [aria-label="A second opinion"]`))
  wait(100ms)
  expect lit_mark(tab) == "A second opinion"
  expect tab.count(runners) == 0 and tab.count(css(".shard, .handle")) == 0
  expect tab.count(arrows) == 3 and tab.count(css(".track")) == 3
  expect tab.bounding_box(css("#story-meeting")) == tab.bounding_box(css("#meeting"))
}

test "none of the appendix shows while plate 12 stands still" with test_tabs {
  set_time_limit(120s)
  (width, height) = each((1280, 800), (390, 800), (800, 390))
  tab = open_tab("/?house=42")
  tab.resize(width, height)
  caption = css("#chapter-appendix .caption")
  scroll_to(tab, 12_374)
  expect tab.bounding_box(caption).y >= F64(height)

  // With reduced motion, that plate stands for longer.
  tab.set_reduced_motion(true)
  scroll_to(tab, 12_680)
  expect numbers_in(tab.attribute(caption, "style")?.replace(";", "") else "") == [0.0]
  expect tab.count(css(".arrow")) == 0
  scroll_to(tab, 12_695)
  expect numbers_in(tab.attribute(caption, "style")?.replace(";", "") else "") == [1.0]
  expect tab.count(css(".arrow")) == 3
}
