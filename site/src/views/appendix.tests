import test_tabs { BoundingBox, BrowserTab, css, open_blank_tab, role, wait }
import ../helpers { number_at, numbers_in, scroll_to }

with test_tabs

fn open_appendix(width: Int = 1280, height: Int = 800) -> BrowserTab {
  tab = open_blank_tab()
  tab.resize(width, height)
  tab.visit("/?house=42")
  scroll_to(tab, 13_100)
  tab
}

// The three jugs' lines, the point's if there is one, and the verdict.
fn findings(tab: BrowserTab) -> List<Text> {
  tab.texts(css("#chapter-appendix [role='status'] :is(li, .point, .verdict)"))
    .map(line => line.replace("\u{a0}", " "))
}

const as_told: List<Text> = [
  "Jug A 29 of 29 pins, 236°, 4.7 m/s",
  "Jug B 35 of 35 pins, 210°, 4.5 m/s",
  "Jug C 31 of 31 pins, 188°, 5.0 m/s",
  "The paths pass within 1 cm of a point 8.0 m along the wall and 4 cm in front of its face. It has moved 0 cm.",
  "It is still that wall.",
]

const without_53: List<Text> = [
  "Jug A 28 of 29 pins, 239°, 4.6 m/s",
  as_told[1],
  as_told[2],
  "The paths pass within 8 cm of a point 8.0 m along the wall and 39 cm in front of its face. It has moved 35 cm.",
  "It is still that wall.",
]

const without_six: List<Text> = [
  "Jug A 23 of 29 pins, 245°, 4.5 m/s",
  as_told[1],
  as_told[2],
  "The paths pass within 23 cm of a point 7.9 m along the wall and 105 cm in front of its face. It has moved 101 cm.",
  "It is somewhere else.",
]

const telling = "Leave out the most telling pin"
const put_back = "Put them all back"

fn pin(number: Int) -> Text { css(".pin[data-shard='{number}']") }

fn hollow_pins(tab: BrowserTab) -> List<Int> {
  if tab.count(css(".pin.left-out")) == 0 { return [] }
  (all, hollow) = (tab.bounding_boxes(css(".pin")), tab.bounding_boxes(css(".pin.left-out")))
  hollow.map(box => (all.find(box) else panic("a hollow pin is a pin")) + 1)
}

test "the appendix opens with every pin counted" {
  tab = open_appendix()
  expect findings(tab) == as_told and hollow_pins(tab) == []
  expect tab.is_disabled(put_back) and tab.is_enabled(telling)
}

test "six presses for the most telling pin take the point somewhere else" {
  set_time_limit(120s)
  tab = open_appendix()
  (story_ring, ring) = (css("#story-meeting"), css("#meeting"))
  told_ring = tab.bounding_box(ring)
  tab.click(telling)
  expect hollow_pins(tab) == [53] and tab.is_enabled(put_back)
  expect findings(tab) == without_53
  expect tab.bounding_box(story_ring) == told_ring and tab.bounding_box(ring).y > told_ring.y + 15.0

  var gone: List<Int> = [53]
  for number in [63, 58, 78, 13] {
    tab.click(telling)
    gone.push(number)
    expect hollow_pins(tab) == gone.sorted()
  }

  expect findings(tab)[3].contains(" 97 cm in front")
    and findings(tab)[4] == "It is still that wall."
  tab.click(telling)
  expect hollow_pins(tab) == [1, 13, 53, 58, 63, 78] and findings(tab) == without_six
  expect tab.has_text(
    css("#chapter-appendix [role='status']"),
    "Left out: No. 1, No. 13, No. 53, No. 58, No. 63, No. 78.",
  )

  tab.click(put_back)
  expect findings(tab) == as_told and hollow_pins(tab) == [] and tab.is_disabled(put_back)
  expect tab.bounding_box(ring) == told_ring
}

// Each thread is the four numbers of its two ends.
fn threads(tab: BrowserTab, class: Str) -> List<List<F64>> {
  numbers_in(tab.attribute(css(".{class}.jug-a"), "d") else "").chunks(4).map(ends => ends.list())
}

test "the threads of a pin that's left out are faint, and are still tied" {
  tab = open_appendix()
  tied = threads(tab, "threads")
  head = ["cx", "cy"].map(axis => number_at(tab, pin(53), axis))
  own = tied.filter(ends => ends[..2] == head or ends[2..] == head)
  tab.click(telling)
  expect own.size > 2 and threads(tab, "faint-threads") == own
  expect threads(tab, "threads") == tied.filter(ends => not own.has(ends))
  expect tab.count(css(".faint-threads")) == 1
}

fn is_within(box: BoundingBox, width: Int, height: Int) -> Bool {
  (right, bottom) = (box.x + box.width, box.y + box.height)
  0.0 <= box.x and right <= F64(width) + 0.1 and 0.0 <= box.y and bottom <= F64(height) + 0.1
}

fn check_all_in_sight(tab: BrowserTab, width: Int, height: Int) {
  parts = tab.bounding_boxes(
    css("main > header, .stage, #chapter-appendix :is(h2, .text, button, li, .point, .verdict)")
  )
  expect parts.size == 11
  for i, part in parts {
    expect is_within(part, width, height)
    expect not parts[..i].any(other => other.overlaps(part))
  }
}

test "the picture, the figures, the verdict and both buttons are in sight together" {
  set_time_limit(5m)
  (width, height) = each((1280, 800), (390, 800), (800, 390), (320, 550), (568, 320))
  tab = open_appendix(width, height)
  button = tab.bounding_box(telling)
  for _ in 0..7 {
    check_all_in_sight(tab, width, height)
    expect tab.bounding_box(telling) == button
    tab.click(telling)
  }
}

// A place that's some pixels from an element's middle, measured from the corner of the frame.
fn beside(tab: BrowserTab, target: Str, x: F64, y: F64) -> (F64, F64) {
  (frame, box) = (tab.bounding_box(css(".frame")), tab.bounding_box(target))
  (box.x + box.width / 2.0 + x - frame.x, box.y + box.height / 2.0 + y - frame.y)
}

fn tap_at(tab: BrowserTab, at: (F64, F64)) {
  tab.finger_down(css(".frame"), at.0, at.1)
  tab.finger_up()
}

fn click_at(tab: BrowserTab, at: (F64, F64)) {
  tab.point_at(css(".frame"), at.0, at.1)
  tab.pointer_down()
  tab.pointer_up()
}

test "on a phone, a tap near a pin leaves it out and puts it back, and a swipe only scrolls" {
  set_time_limit(120s)
  tab = open_appendix(390, 800)
  near = beside(tab, pin(17), 0.0, 8.0)
  tap_at(tab, near)
  expect hollow_pins(tab) == [17]
  expect findings(tab)
    == as_told[..2] + [
      "Jug C 30 of 31 pins, 191°, 4.8 m/s",
      "The paths pass within 8 cm of a point 8.1 m along the wall and 17 cm behind its face. It has moved 26 cm.",
      "It is still that wall.",
    ]

  tap_at(tab, near)
  expect findings(tab) == as_told and hollow_pins(tab) == [] and tab.is_disabled(put_back)
  tap_at(tab, beside(tab, css("#sealed-room"), 0.0, 0.0))
  expect findings(tab) == as_told

  (top, (x, y)) = (tab.bounding_box(css("#story")).y, beside(tab, pin(17), 0.0, 0.0))
  tab.finger_down(css(".frame"), x, y)
  tab.finger_move(css(".frame"), x, y - 100.0)
  tab.finger_up()
  wait(100ms)
  expect findings(tab) == as_told and tab.bounding_box(css("#story")).y < top - 50.0
}

test "a click reaches 22 pixels in any window, and a drag does nothing" {
  set_time_limit(120s)
  (width, height) = each((1280, 800), (800, 390))
  tab = open_appendix(width, height)
  click_at(tab, beside(tab, pin(17), 22.7, 0.0))
  expect hollow_pins(tab) == []
  click_at(tab, beside(tab, pin(17), 21.3, 0.0))
  expect hollow_pins(tab) == [17]

  (from, to) = (beside(tab, pin(53), 0.0, 0.0), beside(tab, pin(17), 0.0, 0.0))
  tab.point_at(css(".frame"), from.0, from.1)
  tab.pointer_down()
  tab.point_at(css(".frame"), to.0, to.1)
  tab.pointer_up()
  expect hollow_pins(tab) == [17]
}

test "pointing at a pin gives the measurements of the one that a click leaves out" {
  set_time_limit(120s)
  tab = open_appendix()
  for (number, tip) in [
    (40, "No. 40: 269 g, "),
    (70, "No. 70: 21 g, "),
    (1, "No. 1: 47 g, 5.5 mm thick, radius 87 mm"),
  ] {
    at = beside(tab, pin(number), 1.0, 1.0)
    tab.point_at(css(".frame"), at.0, at.1)
    wait(500ms)
    expect tab.texts(role(:tooltip)) is [shown] and shown.starts_with(tip)
    click_at(tab, at)
    expect hollow_pins(tab).has(number)
  }
}

test "a pin can be clicked through its neighbor's tooltip" {
  set_time_limit(120s)
  tab = open_appendix()
  at = beside(tab, pin(40), 0.0, 0.0)
  tab.point_at(css(".frame"), at.0, at.1)
  wait(500ms)
  tip = tab.bounding_box(role(:tooltip))
  covered = tab.bounding_boxes(css(".pin")).find_where(box => {
    BoundingBox {
      x: box.x + box.width / 2.0,
      y: box.y + box.height / 2.0,
      width: 0.1,
      height: 0.1,
    }.overlaps(tip)
  }) else panic("the tooltip covers no pin")

  click_at(tab, beside(tab, pin(covered + 1), 0.0, 0.0))
  expect hollow_pins(tab) == [covered + 1]
}
