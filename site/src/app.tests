// The page as a whole, and where the keyboard's focus goes in it.
import test_tabs { BoundingBox, BrowserTab, css, open_tab, wait }
import ./helpers { every_button, open_page, open_register, put_back, scroll_to, telling }

with test_tabs

test "the model has its scale figures" { expect open_tab("/").count(css(".model .figure")) == 4 }

test "in a tall window, tabbing back to the appendix or the trial leaves no button under the picture" {
  tab = open_tab("/")
  tab.resize(390, 664)
  scroll_to(tab, 14_000)
  tab.focus(open_register)
  for button in [put_back, telling, "Try it in Jug C"] {
    tab.press("shift+tab")
    wait(100ms)
    expect tab.is_focused(button) and has_focus_in_sight(tab)
    expect not tab.bounding_box(css(":focus")).overlaps(tab.bounding_box(css(".stage")))
  }
}

test "after digging a house from the keyboard, the space bar doesn't skip to its ending" {
  tab = open_page("/", at: 14_000)
  tab.type("House number", "7")
  tab.press("enter")
  wait(100ms)
  tab.press("space")
  wait(500ms)
  expect tab.address() == "/?house=7"
  expect tab.bounding_box(css("#chapter-thickness")).y > 0.0
}

test "whichever button is pressed from the keyboard, the focus stays in sight" {
  set_time_limit(5m)
  tab = open_tab("/?house=42")
  for button in every_button(tab) {
    if button == "Dig" { tab.type("House number", "7") }
    tab.press_in(button, "enter")
    wait(400ms)
    expect has_focus_in_sight(tab)

    // This closes anything that it opened.
    tab.press("escape")
    wait(400ms)
    expect has_focus_in_sight(tab)
  }
}

fn has_focus_in_sight(tab: BrowserTab) -> Bool {
  window = BoundingBox { x: 0.0, y: 0.0, width: 1280.0, height: 800.0 }
  tab.count(css(":focus")) == 1 and tab.bounding_box(css(":focus")).overlaps(window)
}

test "the note on method says where a second opinion is kept" {
  expect open_tab("/").has_text(css("footer"), "floor. The address keeps your second opinion.")
}

test "the page survives a reader who does things at random" {
  set_time_limit(120s)
  open_tab("/").run_random_steps(40)
}
