import test_tabs { css, open_tab }
import ../helpers { scroll_to }

test "the room is hidden until the model lifts, and is right behind the meeting point"
    with test_tabs {
  tab = open_tab("/?house={each(1, 3)}")
  scroll_to(tab, 11_100)
  expect tab.count(css("#sealed-room")) == 0 and tab.count(css(".model")) == 1
  scroll_to(tab, 12_100)
  expect tab.count(css(".model")) == 0
  (room, ring) = (tab.bounding_box(css("#sealed-room")), tab.bounding_box(css("#meeting")))
  expect room.x < ring.x and ring.x + ring.width < room.x + room.width
  expect ring.y.is_near(room.y + room.height, 20.0)
}
