import test_tabs { BoundingBox, BrowserTab, css, open_tab, role, wait }
import ../helpers {
  all_but, beside, click_pin, hollow_pins, lit_mark, number_at, numbers_in, open_page,
  open_register, pin, put_back, scroll_to, steps_scrolled, telling, threads, title,
}
import ../study/report { excavate }

with test_tabs

// The three jugs' lines, the point's if there is one, and the verdict.
fn findings(tab: BrowserTab) -> List<Text> {
  tab.texts(css("#chapter-appendix [role='status'] :is(li, .point, .verdict)"))
    .map(line => line.replace("\u{a0}", " "))
}

const as_told: List<Text> = [
  "Jug A 29 of 29 pins, 236°, 4.7 m/s",
  "Jug B 35 of 35 pins, 210°, 4.5 m/s",
  "Jug C 31 of 31 pins, 188°, 5.0 m/s",
  "The paths pass within 1 cm of a point 8.0 m along the wall and 4 cm in front of its face. It has moved 0 cm.",
  "It is still that wall.",
]

const without_53: List<Text> = [
  "Jug A 28 of 29 pins, 239°, 4.6 m/s",
  as_told[1],
  as_told[2],
  "The paths pass within 8 cm of a point 8.0 m along the wall and 39 cm in front of its face. It has moved 35 cm.",
  "It is still that wall.",
]

const without_six: List<Text> = [
  "Jug A 23 of 29 pins, 245°, 4.5 m/s",
  as_told[1],
  as_told[2],
  "The paths pass within 23 cm of a point 7.9 m along the wall and 105 cm in front of its face. It has moved 101 cm.",
  "It is somewhere else.",
]

test "the appendix opens with every pin counted" {
  tab = open_page("/?house=42", at: 13_100)
  expect findings(tab) == as_told and hollow_pins(tab) == []
  expect tab.is_disabled(put_back) and tab.is_enabled(telling)
}

test "six presses for the most telling pin take the point somewhere else" {
  set_time_limit(120s)
  tab = open_page("/?house=42", at: 13_100)
  (story_ring, ring) = (css("#story-meeting"), css("#meeting"))
  told_ring = tab.bounding_box(ring)
  tab.click(telling)
  expect hollow_pins(tab) == [53] and tab.is_enabled(put_back)
  expect findings(tab) == without_53
  expect tab.bounding_box(story_ring) == told_ring and tab.bounding_box(ring).y > told_ring.y + 15.0

  var gone: List<Int> = [53]
  for number in [63, 58, 78, 13] {
    tab.click(telling)
    gone.push(number)
    expect hollow_pins(tab) == gone.sorted()
  }

  expect findings(tab)[3].contains(" 97 cm in front")
    and findings(tab)[4] == "It is still that wall."
  tab.click(telling)
  expect hollow_pins(tab) == [1, 13, 53, 58, 63, 78] and findings(tab) == without_six
  expect tab.has_text(
    css("#chapter-appendix [role='status']"),
    "Left out: No. 1, No. 13, No. 53, No. 58, No. 63, No. 78.",
  )

  tab.click(put_back)
  expect findings(tab) == as_told and hollow_pins(tab) == [] and tab.is_disabled(put_back)
  expect tab.bounding_box(ring) == told_ring
}

test "the threads of a pin that's left out are faint, and are still tied" {
  tab = open_page("/?house=42", at: 13_100)
  tied = threads(tab, :a)
  head = ["cx", "cy"].map(axis => number_at(tab, pin(53), axis))
  own = tied.filter(ends => ends[..2] == head or ends[2..] == head)
  tab.click(telling)
  expect own.size > 2 and threads(tab, :a, class: "faint-threads") == own
  expect threads(tab, :a) == tied.filter(ends => not own.has(ends))
  expect tab.count(css(".faint-threads")) == 1
}

fn is_within(box: BoundingBox, width: Int, height: Int) -> Bool {
  (right, bottom) = (box.x + box.width, box.y + box.height)
  0.0 <= box.x and right <= F64(width) + 0.1 and 0.0 <= box.y and bottom <= F64(height) + 0.1
}

fn check_all_in_sight(tab: BrowserTab, width: Int, height: Int) {
  parts = tab.bounding_boxes(
    css("main > header, .stage, #chapter-appendix :is(h2, .text, button, li, .point, .verdict)")
  )
  expect parts.size == 11
  for i, part in parts {
    expect is_within(part, width, height)
    expect not parts[..i].any(other => other.overlaps(part))
  }
}

test "the picture, the figures, the verdict and both buttons are in sight together" {
  set_time_limit(5m)
  (width, height) = each((1280, 800), (390, 800), (800, 390), (320, 550), (568, 320))
  tab = open_page("/?house=42", at: 13_100, window: (width, height))
  button = tab.bounding_box(telling)
  for _ in 0..7 {
    check_all_in_sight(tab, width, height)
    expect tab.bounding_box(telling) == button
    tab.click(telling)
  }
}

fn tap_at(tab: BrowserTab, at: (F64, F64)) {
  tab.finger_down(css(".frame"), at.0, at.1)
  tab.finger_up()
}

// Waits until the story's top is above `y`. Chromium scrolls in real time, which becomes_true would
// skip, so this keeps looking.
fn scrolls_above(tab: BrowserTab, y: F64) -> Bool {
  for _ in 0..300 {
    wait(100ms)
    if tab.bounding_box(css("#story")).y < y { return true }
  }

  false
}

test "on a phone, a tap near a pin leaves it out and puts it back, and a swipe only scrolls" {
  set_time_limit(120s)
  tab = open_page("/?house=42", at: 13_100, window: (390, 800))
  near = beside(tab, pin(17), y: 8.0)
  tap_at(tab, near)
  expect hollow_pins(tab) == [17]
  expect findings(tab)
    == as_told[..2] + [
      "Jug C 30 of 31 pins, 191°, 4.8 m/s",
      "The paths pass within 8 cm of a point 8.1 m along the wall and 17 cm behind its face. It has moved 26 cm.",
      "It is still that wall.",
    ]

  tap_at(tab, near)
  expect findings(tab) == as_told and hollow_pins(tab) == [] and tab.is_disabled(put_back)
  tap_at(tab, beside(tab, css("#sealed-room")))
  expect findings(tab) == as_told

  (top, (x, y)) = (tab.bounding_box(css("#story")).y, beside(tab, pin(17)))
  tab.finger_down(css(".frame"), x, y)

  // On a busy machine, Chromium may lose the first 50 pixels or so of a swipe.
  for length in [100.0, 200.0] { tab.finger_move(css(".frame"), x, y - length) }
  tab.finger_up()
  expect scrolls_above(tab, top - 50.0)
  expect findings(tab) == as_told
}

test "a click reaches 22 pixels in any window, and a drag does nothing" {
  set_time_limit(120s)
  (width, height) = each((1280, 800), (800, 390))
  tab = open_page("/?house=42", at: 13_100, window: (width, height))
  click_pin(tab, 17, x: 22.7)
  expect hollow_pins(tab) == []
  click_pin(tab, 17, x: 21.3)
  expect hollow_pins(tab) == [17]

  (from, to) = (beside(tab, pin(53)), beside(tab, pin(17)))
  tab.point_at(css(".frame"), from.0, from.1)
  tab.pointer_down()
  tab.point_at(css(".frame"), to.0, to.1)
  tab.pointer_up()
  expect hollow_pins(tab) == [17]
}

test "pointing at a pin gives the measurements of the one that a click leaves out" {
  set_time_limit(120s)
  tab = open_page("/?house=42", at: 13_100)
  for (number, tip) in [
    (40, "No. 40: 269 g, "),
    (70, "No. 70: 21 g, "),
    (1, "No. 1: 47 g, 5.5 mm thick, radius 87 mm"),
  ] {
    at = beside(tab, pin(number), x: 1.0, y: 1.0)
    tab.point_at(css(".frame"), at.0, at.1)
    wait(500ms)
    expect tab.texts(role(:tooltip)) is [shown] and shown.starts_with(tip)
    tab.pointer_down()
    tab.pointer_up()
    expect hollow_pins(tab).has(number)
  }
}

test "a pin can be clicked through its neighbor's tooltip" {
  set_time_limit(120s)
  tab = open_page("/?house=42", at: 13_100)
  at = beside(tab, pin(40))
  tab.point_at(css(".frame"), at.0, at.1)
  wait(500ms)
  tip = tab.bounding_box(role(:tooltip))
  covered = tab.bounding_boxes(css(".pin")).find_where(box => {
    BoundingBox {
      x: box.x + box.width / 2.0,
      y: box.y + box.height / 2.0,
      width: 0.1,
      height: 0.1,
    }.overlaps(tip)
  }) else panic("the tooltip covers no pin")

  click_pin(tab, covered + 1)
  expect hollow_pins(tab) == [covered + 1]
}

// Turns the register's pages until a find's checkbox is shown.
fn checkbox(tab: BrowserTab, number: Int) -> Text {
  label = "Counted: No. {number}"
  while not tab.is_visible(label) {
    first = numbers_in(tab.texts(css("tbody tr:first-child"))[0])[0]
    tab.click(if F64(number) < first { "Previous page" } else { "Next page" })
  }

  label
}

// Leaves the register open.
fn count_only(tab: BrowserTab, numbers: [Int]) {
  tab.click(open_register)
  for id in all_but(excavate(42), numbers).sorted() { tab.click(checkbox(tab, id + 1)) }
}

fn close_register(tab: BrowserTab) {
  tab.press("escape")
  scroll_to(tab, 13_100)
}

test "the register's checkboxes follow the pins, and give the same opinion in any order" {
  set_time_limit(120s)
  tab = open_page("/?house=42", at: 13_100)
  for _ in 0..6 { tab.click(telling) }
  by_button = (tab.screen(), tab.bounding_boxes(css("#stage path")))
  tab.click(open_register)
  expect not tab.is_checked(checkbox(tab, 53)) and tab.is_checked(checkbox(tab, 54))
  for number in [53, 63, 58, 78, 13, 1] { tab.click(checkbox(tab, number)) }
  expect hollow_pins(tab) == []

  for number in [1, 78, 2, 13, 58, 53, 2, 63] { tab.click(checkbox(tab, number)) }
  expect tab.has_text(css("dialog .findings[role='status']"), "It is somewhere else.")
  close_register(tab)
  expect findings(tab) == without_six
  expect (tab.screen(), tab.bounding_boxes(css("#stage path"))) == by_button
}

test "a jug's fifth pin can't be left out, and the reader is told wherever they are" {
  set_time_limit(5m)
  (width, height) = each((1280, 800), (390, 800), (800, 390))
  tab = open_page("/?house=42", at: 13_100, window: (width, height))
  count_only(tab, [37, 67, 72, 79, 82])
  (in_register, on_stage) =
    (css("dialog [role='status'] .refusal"), css(".stage [role='status'] .refusal"))
  heard = tab.texts(css("dialog .findings"))
  expect tab.count(in_register) == 0
  for _ in 0..2 {
    tab.click(checkbox(tab, 37))
    expect tab.is_checked(checkbox(tab, 37)) and tab.texts(css("dialog .findings")) == heard
    expect tab.texts(in_register) == ["Jug A needs five pins."]
    expect is_within(tab.bounding_box(in_register), width, height)
  }

  close_register(tab)
  five = findings(tab)
  expect five[0] == "Jug A 5 of 29 pins, 230°, 1.7 m/s" and five[3].contains(" 67 cm behind")
  expect five[4] == "Not all three were running."
  expect tab.texts(on_stage) == ["Jug A needs five pins."]

  // The most telling pin is another jug's, and taking it is a move.
  tab.click(telling)
  expect findings(tab)[0] == five[0] and hollow_pins(tab).size == 25 and tab.count(on_stage) == 0

  scroll_to(tab, 15_000)
  click_pin(tab, 37)
  expect hollow_pins(tab).size == 25 and tab.texts(on_stage) == ["Jug A needs five pins."]
  expect is_within(tab.bounding_box(on_stage), width, height)
}

test "five pins can turn an arrow around" {
  set_time_limit(120s)
  tab = open_page("/?house=42", at: 13_100)
  count_only(tab, [31, 37, 48, 79, 82])
  close_register(tab)
  expect findings(tab)[0] == "Jug A 5 of 29 pins, 47°, 1.9 m/s"
  expect findings(tab)[4] == "Not all three were leaving that point."
  shaft = numbers_in(tab.attribute(css(".arrow.jug-a"), "d") else "")
  expect shaft[2] > shaft[0] and shaft[3] < shaft[1]
}

test "a point that's outside the picture is still quoted" {
  set_time_limit(120s)
  tab = open_page("/?house=42", at: 13_100)
  count_only(tab, [45, 63, 70, 77, 88])
  close_register(tab)
  expect findings(tab) == [
    "Jug A 5 of 29 pins, 345°, 2.6 m/s",
    as_told[1],
    as_told[2],
    "The paths pass within 221 cm of a point 6.8 m along the wall and 902 cm in front of its face. It has moved 905 cm.",
    "The paths do not agree.",
  ]
  expect tab.bounding_box(css("#meeting")).y > 800.0
  for (width, height) in [(1280, 800), (390, 800), (800, 390)] {
    tab.resize(width, height)
    wait(100ms)
    check_all_in_sight(tab, width, height)
  }
}

test "parallel paths have no point and no ring, and another house counts every pin" {
  set_time_limit(5m)
  tab = open_page("/?house=42", at: 13_100)
  count_only(tab, [37, 48, 53, 67, 95, 22, 27, 54, 57, 65, 68, 74, 86, 91, 94])
  close_register(tab)
  expect findings(tab) == [
    "Jug A 5 of 29 pins, 211°, 3.8 m/s",
    "Jug B 5 of 35 pins, 211°, 4.1 m/s",
    "Jug C 5 of 31 pins, 211°, 3.6 m/s",
    "The paths do not meet.",
  ]
  expect tab.count(css("#meeting, .track")) == 0 and tab.count(css("#story-meeting")) == 1
  expect tab.count(css(".arrow")) == 3 and tab.is_disabled(telling)

  // Not even for a frame is the next house read without this one's pins.
  always(
    () => tab.has_text(css("main > header"), "House 42") or hollow_pins(tab) == [],
    () => {
      tab.click("Another house")
      wait(100ms)
    },
  )
  scroll_to(tab, 13_100)
  expect tab.address() != "/?house=42" and hollow_pins(tab) == []
  expect findings(tab)[4] == "It is still that wall."
}

test "the address follows each change, without a scroll, a move of the focus or a step for Back" {
  set_time_limit(120s)
  tab = open_tab("/?house=7")
  tab.type("House number", "42")
  tab.click("Dig")
  scroll_to(tab, 13_100)
  place = steps_scrolled(tab)
  for list in ["53", "53,63", "53,58,63"] {
    tab.click(telling)
    expect tab.address() == "/?house=42&out={list}"
    wait(100ms)
    expect steps_scrolled(tab) == place and tab.is_focused(telling)
  }

  tab.click(open_register)
  tab.click(checkbox(tab, 53))
  expect tab.address() == "/?house=42&out=58,63" and tab.is_focused("Counted: No. 53")
  close_register(tab)
  click_pin(tab, 17)
  expect tab.address() == "/?house=42&out=17,58,63"
  tab.click(put_back)
  expect tab.address() == "/?house=42" and tab.is_focused(put_back)
  tab.back()
  expect tab.address() == "/?house=7"
}

test "an address only names the house once a pin is out, and scrolling back drops the list" {
  set_time_limit(120s)
  tab = open_page("/", at: 13_100)
  tab.click(put_back)
  expect tab.address() == "/"
  tab.click(telling)
  scroll_to(tab, 15_000)
  expect tab.address() == "/?house=1&out=76"
  scroll_to(tab, 12_680)
  place = steps_scrolled(tab)
  wait(500ms)
  expect tab.address() == "/?house=1" and hollow_pins(tab) == [] and steps_scrolled(tab) == place
}

test "a link opens at the appendix in any window, and the reader carries on from there" {
  set_time_limit(5m)
  (width, height, is_reduced) =
    each((1280, 800, false), (390, 800, false), (800, 390, false), (390, 800, true))
  six_out = "/?house=42&out=1,13,53,58,63,78"
  tab = open_page(six_out, window: (width, height), is_reduced: is_reduced)
  check_all_in_sight(tab, width, height)
  expect hollow_pins(tab) == [1, 13, 53, 58, 63, 78] and findings(tab) == without_six

  without_five = [
    "Jug A 24 of 29 pins, 244°, 4.5 m/s",
    as_told[1],
    as_told[2],
    "The paths pass within 21 cm of a point 8.0 m along the wall and 97 cm in front of its face. It has moved 93 cm.",
    "It is still that wall.",
  ].list()
  click_pin(tab, 1)
  expect tab.address() == "/?house=42&out=13,53,58,63,78" and findings(tab) == without_five

  scroll_to(tab, 15_000)
  tab.reload()
  wait(100ms)
  check_all_in_sight(tab, width, height)
  expect hollow_pins(tab) == [13, 53, 58, 63, 78] and findings(tab) == without_five
  expect tab.address() == "/?house=42&out=13,53,58,63,78"

  scroll_to(tab, 12_100)
  expect hollow_pins(tab) == [] and tab.address() == "/?house=42"
}

test "a link is put in its usual form" {
  set_time_limit(120s)
  tab = open_page(each("/?house=42&out=53,17,53", "/?out=53%2C17&house=42#chapter-speed"))
  check_all_in_sight(tab, 1280, 800)
  expect tab.address() == "/?house=42&out=17,53" and hollow_pins(tab) == [17, 53]
  expect findings(tab)[..4] == [
    "Jug A 28 of 29 pins, 239°, 4.6 m/s",
    as_told[1],
    "Jug C 30 of 31 pins, 191°, 4.8 m/s",
    "The paths pass within 16 cm of a point 8.1 m along the wall and 23 cm in front of its face. It has moved 21 cm.",
  ]
}

test "a link can leave out the last find, and needn't name the first house" {
  set_time_limit(120s)
  lines = findings(open_page("/?house=42&out=95"))
  expect lines[0] == "Jug A 28 of 29 pins, 235°, 4.7 m/s"
  expect lines[3].ends_with(" 1 cm behind its face. It has moved 5 cm.")
  tab = open_page("/?out=76")
  expect tab.address() == "/?house=1&out=76" and hollow_pins(tab) == [76]
}

test "Back and Forward to a link open its appendix, wherever it was left and in whatever window" {
  set_time_limit(120s)
  tab = open_page("/", at: 13_100)
  tab.click(telling)
  sent = findings(tab)
  expect tab.address() == "/?house=1&out=76" and sent[0] == "Jug A 27 of 28 pins, 321°, 4.6 m/s"
  expect sent[3]
    == "The paths pass within 14 cm of a point 8.9 m along the wall and 40 cm behind its face. It has moved 34 cm."

  tab.click("Another house")
  wait(100ms)
  expect lit_mark(tab) == title and not tab.address().contains("out")
  scroll_to(tab, 13_100)
  tab.click(telling)
  (other, other_pins) = (tab.address(), hollow_pins(tab))
  scroll_to(tab, 15_000)

  // The scroll that the browser remembers is then one of the plates.
  for height in [800, 1200] {
    tab.resize(1280, height)
    tab.back()
    wait(100ms)
    check_all_in_sight(tab, 1280, height)
    expect tab.address() == "/?house=1&out=76" and hollow_pins(tab) == [76]
    expect findings(tab) == sent
    tab.forward()
    wait(100ms)
    check_all_in_sight(tab, 1280, height)
    expect tab.address() == other and hollow_pins(tab) == other_pins
  }
}

test "Back and Forward within one house follow its link too" {
  set_time_limit(120s)
  tab = open_page("/?house=42&out=53")
  tab.type("House number", "42")
  tab.click("Dig")
  wait(100ms)
  expect tab.address() == "/?house=42" and lit_mark(tab) == title
  scroll_to(tab, 13_100)
  tab.back()
  wait(100ms)
  expect tab.address() == "/?house=42&out=53" and findings(tab) == without_53
  tab.forward()
  wait(100ms)
  expect tab.address() == "/?house=42" and hollow_pins(tab) == []

  // Both steps now have the same address.
  tab.click(telling)
  for is_back in [true, false, true] {
    scroll_to(tab, 15_000)
    if is_back { tab.back() } else { tab.forward() }
    wait(100ms)
    check_all_in_sight(tab, 1280, 800)
    expect hollow_pins(tab) == [53]
  }
}

test "a link without a list opens at the title, or where it was left" {
  set_time_limit(120s)
  tab = open_page(each("/?house=42", "/?house=42&out="))
  expect lit_mark(tab) == title
    and tab.count(css(".refusal")) == 0
    and tab.address() == "/?house=42"
  scroll_to(tab, 9100)
  place = steps_scrolled(tab)
  tab.reload()
  wait(100ms)
  expect steps_scrolled(tab) == place and lit_mark(tab) == "Direction"
  tab.click("Another house")
  tab.back()
  wait(100ms)
  expect steps_scrolled(tab) == place and lit_mark(tab) == "Direction"
}

const link_refused = "This link's pins could not be left out."

test "a link that can't be used counts every pin, and says so until the next move" {
  set_time_limit(5m)
  too_many = all_but(excavate(42), [37, 67, 72, 79]).map(id => "{id + 1}").join(",")
  (list, width, height) =
    each(("53,96", 1280, 800), ("0", 390, 800), ("53,jug", 800, 390), (too_many[..], 320, 550))
  tab = open_page("/?house=42&out={list}", window: (width, height))
  message = css(".stage .refusal")
  check_all_in_sight(tab, width, height)
  expect tab.address() == "/?house=42" and hollow_pins(tab) == [] and findings(tab) == as_told
  expect tab.texts(message) == [link_refused]
    and is_within(tab.bounding_box(message), width, height)

  // None of these is a move.
  tab.press_in(put_back, "enter")
  tap_at(tab, beside(tab, css("#sealed-room")))
  scroll_to(tab, 15_000)
  tab.click(open_register)
  expect tab.texts(css("dialog .refusal")) == [link_refused]
  close_register(tab)
  expect tab.texts(message) == [link_refused]

  tab.click(telling)
  expect tab.count(message) == 0 and tab.address() == "/?house=42&out=53"
}

test "from a link, Tab goes on to the appendix's buttons" {
  tab = open_page("/?house=42&out=53", window: (390, 800))
  tab.press("tab")
  expect tab.is_focused(telling)
  tab.press("enter")
  expect tab.address() == "/?house=42&out=53,63"
}

test "going Back to a link closes the register, which would cover its appendix" {
  set_time_limit(120s)
  tab = open_page("/?house=42&out=53", window: (390, 800))
  tab.click("Another house")
  tab.click(open_register)
  tab.back()
  wait(500ms)
  check_all_in_sight(tab, 390, 800)
  expect tab.count(css("dialog")) == 0 and findings(tab) == without_53
  tab.click(open_register)
  expect not tab.is_checked(checkbox(tab, 53))
}

test "the longest link opens, even backward and with its list given twenty times" {
  set_time_limit(120s)
  kept = [37, 48, 53, 67, 95, 22, 27, 54, 57, 65, 68, 74, 86, 91, 94]
  numbers = all_but(excavate(42), kept).sorted().map(id => id + 1)
  items = numbers.map(number => "{number}")
  tab = open_page("/?house=42&out={List.filled(20, items.reversed().join(",")).join(",")}")
  expect tab.address() == "/?house=42&out={items.join(",")}" and hollow_pins(tab) == numbers
  expect findings(tab)[3] == "The paths do not meet."

  click_pin(tab, 37)
  expect tab.texts(css(".stage .refusal")) == ["Jug A needs five pins."]
  expect tab.address() == "/?house=42&out={items.join(",")}"
}

const three_out = "/?house=42&out=53,58,63"

test "a nudge upward keeps a second opinion, and a button then brings the appendix" {
  set_time_limit(5m)
  (width, height) = each((1280, 800), (390, 800), (800, 390))
  is_reduced = each(false, true)
  tab = open_page(three_out, window: (width, height), is_reduced: is_reduced)
  scroll_to(tab, 12_700)

  // With reduced motion, the appendix is still open here.
  if not is_reduced { click_pin(tab, 53) }
  expect hollow_pins(tab) == [53, 58, 63] and tab.address() == three_out
  scroll_to(tab, 13_100)
  expect findings(tab)[0] == "Jug A 26 of 29 pins, 243°, 4.5 m/s"
  expect findings(tab)[3]
    == "The paths pass within 17 cm of a point 8.0 m along the wall and 78 cm in front of its face. It has moved 74 cm."

  scroll_to(tab, 12_900)
  tab.click(telling)
  wait(100ms)
  if not is_reduced { check_all_in_sight(tab, width, height) }
  expect tab.address() == "/?house=42&out=53,58,63,78"
  expect findings(tab)[0] == "Jug A 25 of 29 pins, 244°, 4.5 m/s"
}

test "once plate 12's mark is lit, a second opinion is forgotten for good" {
  set_time_limit(5m)
  (width, height) = each((1280, 800), (390, 800), (800, 390))
  tab = open_page(three_out, window: (width, height), is_reduced: each(false, true))
  scroll_to(tab, 12_680)
  expect lit_mark(tab) == "Behind the wall"
  expect hollow_pins(tab) == [] and tab.address() == "/?house=42"
  scroll_to(tab, 13_100)
  expect findings(tab) == as_told and tab.address() == "/?house=42"
}

test "a refusal's message lasts just as long as the appendix's mark is lit" {
  (tab, message) = (open_page("/?house=42&out=96"), css(".stage .refusal"))
  scroll_to(tab, 12_695)
  expect tab.texts(message) == [link_refused]
  for stop in [12_680, 13_100] {
    scroll_to(tab, stop)
    expect tab.count(message) == 0
  }
}

// A screen reader or a voice command can press a button without scrolling to it.
test "a trial's button that's pressed from the appendix drops the list with the pins" {
  tab = open_page(three_out)
  tab.fire_event("Try it in Jug C", "click")
  wait(100ms)
  expect lit_mark(tab) == "Three doubtful pieces" and hollow_pins(tab) == []
  expect tab.address() == "/?house=42"
}

test "Back to a link opens its appendix, after a house that was left beyond the window's new reach" {
  set_time_limit(120s)
  tab = open_page("/?house=42&out=53", is_reduced: each(false, true))
  tab.click("Another house")
  scroll_to(tab, 13_100)
  tab.click("Another house")
  tab.resize(1280, 700)
  for _ in 0..2 {
    tab.back()
    wait(500ms)
  }

  check_all_in_sight(tab, 1280, 700)
  expect hollow_pins(tab) == [53] and findings(tab) == without_53
}

const house_not_found = "This link's house could not be found. This is house 1."

test "a link whose house can't be found opens house 1 at its title, and says so" {
  set_time_limit(5m)
  (width, height) = each((1280, 800), (390, 800), (800, 390), (320, 550), (568, 320))
  tab = open_page("/", window: (width, height))
  for query in [
    "house=42x&out=53",
    "house=1000042&out=53",
    "house=0",
    "house=12,345",
    "house=",
    "house=42&house=7",
    "house=42x#chapter-room",
  ] {
    tab.visit("/?{query}")
    wait(100ms)
    expect tab.address() == "/?house=1" and tab.has_text(css("main > header"), "House 1")
    expect lit_mark(tab) == title and hollow_pins(tab) == [] and tab.count(css(".refusal")) == 0
    expect tab.texts(css("#chapter-site [role='alert']")) == [house_not_found]
    parts = tab.bounding_boxes(css("main > header, .stage, #chapter-site :is(h1, [role='alert'])"))
    for i, part in parts {
      expect is_within(part, width, height) and not parts[..i].any(other => other.overlaps(part))
    }
  }
}

test "that message stays with the title, until a reload or another address" {
  set_time_limit(120s)
  tab = open_page("/?house=42x&out=53")
  for stop in [3100, 0, 13_100] { scroll_to(tab, stop) }
  tab.click(telling)
  scroll_to(tab, 0)
  expect tab.is_visible(house_not_found)

  match each("Another house", "Dig", "reload") {
    "Another house" => {
      tab.click("Another house")
      expect not tab.is_visible(house_not_found)
      tab.back()
    }
    "Dig" => {
      tab.type("House number", "1")
      tab.click("Dig")
    }
    else => tab.reload()
  }

  wait(100ms)
  expect tab.address() == "/?house=1" and not tab.is_visible(house_not_found)
}

test "a good house, or none, has no message" {
  set_time_limit(120s)
  (address, house) = each(("/", 1), ("/?house=999999", 999_999), ("/?house=042", 42))
  tab = open_page(address)
  expect tab.texts(css("main > header .label")) == ["House {house}"] and tab.address() == address
  expect not tab.is_visible(house_not_found)
}

test "a link that gives its list twice is refused" {
  set_time_limit(120s)
  tab = open_page("/?house=42&{each("out=53&out=58", "out=53&out=53", "out=&out=")}")
  check_all_in_sight(tab, 1280, 800)
  expect tab.address() == "/?house=42" and hollow_pins(tab) == [] and findings(tab) == as_told
  expect tab.texts(css(".stage .refusal")) == [link_refused]
}
