import test_tabs { BoundingBox, BrowserTab, css, open_tab, wait }
import ./helpers {
  every_button, lit_mark, open_page, open_register, put_back, scroll_to, shard, telling,
}
import ./story/timeline { Chapter }

with test_tabs

test "the model has its scale figures" { expect open_tab("/").count(css(".model .figure")) == 4 }

test "the chapter marks follow the scroll, and lead to their captions" {
  tab = open_page("/", at: 3100)
  expect lit_mark(tab) == "By curve"
  tab.click(css(`nav [aria-label="Speed"]`))
  wait(100ms)
  expect lit_mark(tab) == "Speed"
  expect tab.bounding_box(css("#chapter-speed .caption")).y == 0.0
}

test "there's a pin and a shard for each find that the caption counts" {
  set_time_limit(120s)
  tab = open_tab("/?house={each(1, 2)}")
  pins = tab.count(css(".pin"))
  expect tab.count(css(".outside .shard")) == pins
  expect tab.has_text(css("#chapter-finds"), "There were {pins} shards")
}

// These include the smallest phone, both ways up, and the tightest window of each other layout.
test "every caption fits a small window, clear of the picture" {
  set_time_limit(5m)
  (width, height) = each((360, 640), (844, 390), (320, 550), (568, 320), (550, 550), (568, 481))
  tab = open_tab("/")
  tab.resize(width, height)
  for chapter in Chapter.all {
    scroll_to(tab, chapter.arrival() + 100)
    stage = tab.bounding_box(css(".stage"))
    for part in tab.bounding_boxes(css("#chapter-{chapter.name} .caption > *")) {
      expect 40.0 < part.y and part.y + part.height <= F64(height) and not part.overlaps(stage)
    }
  }

  expect not tab.overflows_horizontally(css("html"))
}

test "a small phone on its side shows the cue to scroll" {
  tab = open_tab("/")
  tab.resize(667, 331)
  cue = tab.bounding_box(css(".cue"))
  expect cue.y + cue.height <= 331.0
}

test "with reduced motion, the picture cuts between chapters" {
  tab = open_tab("/")
  tab.set_reduced_motion(true)
  scroll_to(tab, 2100)
  still = tab.attribute(shard(1), "transform")
  scroll_to(tab, 2650)
  expect tab.attribute(shard(1), "transform") == still
  scroll_to(tab, 2750)
  expect tab.attribute(shard(1), "transform") != still
}

test "closing a jug from the keyboard keeps the focus in the trial" {
  tab = open_page("/?house=42", at: 6100)
  tab.press_in("Try it in Jug C", "enter")
  wait(400ms)
  expect tab.has_text(css("#verdict"), "closes Jug C")
  expect tab.count(css("#chapter-trial :focus")) == 1
  tab.press("tab")
  expect tab.is_focused(css("button", text: "No. 83")) and tab.has_text(css("#verdict"), "closes")
}

test "in a tall window, tabbing back to the appendix or the trial leaves no button under the picture" {
  tab = open_tab("/")
  tab.resize(390, 664)
  scroll_to(tab, 14_000)
  tab.focus(open_register)
  for button in [put_back, telling, "Try it in Jug C"] {
    tab.press("shift+tab")
    wait(100ms)
    expect tab.is_focused(button) and has_focus_in_sight(tab)
    expect not tab.bounding_box(css(":focus")).overlaps(tab.bounding_box(css(".stage")))
  }
}

test "after digging a house from the keyboard, the space bar doesn't skip to its ending" {
  tab = open_page("/", at: 14_000)
  tab.type("House number", "7")
  tab.press("enter")
  wait(100ms)
  tab.press("space")
  wait(500ms)
  expect tab.address() == "/?house=7"
  expect tab.bounding_box(css("#chapter-thickness")).y > 0.0
}

test "whichever button is pressed from the keyboard, the focus stays in sight" {
  set_time_limit(5m)
  tab = open_tab("/?house=42")
  for button in every_button(tab) {
    if button == "Dig" { tab.type("House number", "7") }
    tab.press_in(button, "enter")
    wait(400ms)
    expect has_focus_in_sight(tab)

    // This closes anything that it opened.
    tab.press("escape")
    wait(400ms)
    expect has_focus_in_sight(tab)
  }
}

fn has_focus_in_sight(tab: BrowserTab) -> Bool {
  window = BoundingBox { x: 0.0, y: 0.0, width: 1280.0, height: 800.0 }
  tab.count(css(":focus")) == 1 and tab.bounding_box(css(":focus")).overlaps(window)
}

test "the note on method says where a second opinion is kept" {
  expect open_tab("/").has_text(css("footer"), "floor. The address keeps your second opinion.")
}
