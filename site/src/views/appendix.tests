import test_tabs { BoundingBox, BrowserTab, css, open_tab, role, wait }
import ../appendix_helpers {
  as_told, check_all_in_sight, checkbox, close_register, findings, link_refused, three_out,
  without_53, without_six,
}
import ../helpers {
  all_but, beside, click_pin, hollow_pins, is_within, lit_mark, number_at, numbers_in, open_page,
  open_register, pin, put_back, scroll_to, settled_at, snapshot, steps_scrolled, tap_at, telling,
  threads,
}
import ../study/report { excavate }

with test_tabs

test "the appendix opens with every pin counted" {
  tab = open_page("/?house=42", at: 13_100)
  expect findings(tab) == as_told and hollow_pins(tab) == []
  expect tab.is_disabled(put_back) and tab.is_enabled(telling)
}

test "six presses for the most telling pin take the point somewhere else" {
  set_time_limit(120s)
  tab = open_page("/?house=42", at: 13_100)
  (story_ring, ring) = (css("#story-meeting"), css("#meeting"))
  told_ring = tab.bounding_box(ring)
  tab.click(telling)
  expect hollow_pins(tab) == [53] and tab.is_enabled(put_back)
  expect findings(tab) == without_53
  expect tab.bounding_box(story_ring) == told_ring and tab.bounding_box(ring).y > told_ring.y + 15.0

  var gone: List<Int> = [53]
  for number in [63, 58, 78, 13] {
    tab.click(telling)
    gone.push(number)
    expect hollow_pins(tab) == gone.sorted()
  }

  expect findings(tab)[3].contains(" 97 cm in front")
    and findings(tab)[4] == "It is still that wall."
  tab.click(telling)
  expect hollow_pins(tab) == [1, 13, 53, 58, 63, 78] and findings(tab) == without_six
  expect tab.has_text(
    css("#chapter-appendix [role='status']"),
    "Left out: No. 1, No. 13, No. 53, No. 58, No. 63, No. 78.",
  )

  tab.click(put_back)
  expect findings(tab) == as_told and hollow_pins(tab) == [] and tab.is_disabled(put_back)
  expect tab.bounding_box(ring) == told_ring
}

test "the threads of a pin that's left out are faint, and are still tied" {
  tab = open_page("/?house=42", at: 13_100)
  tied = threads(tab, :a)
  head = ["cx", "cy"].map(axis => number_at(tab, pin(53), axis))
  own = tied.filter(ends => ends[..2] == head or ends[2..] == head)
  tab.click(telling)
  expect own.size > 2 and threads(tab, :a, class: "faint-threads") == own
  expect threads(tab, :a) == tied.filter(ends => not own.has(ends))
  expect tab.count(css(".faint-threads")) == 1
}

test "the picture, the figures, the verdict and both buttons are in sight together" {
  set_time_limit(5m)
  (width, height) = each((1280, 800), (390, 800), (800, 390), (320, 550), (568, 320))
  tab = open_page("/?house=42", at: 13_100, window: (width, height))
  button = tab.bounding_box(telling)
  for _ in 0..7 {
    check_all_in_sight(tab, width, height)
    expect tab.bounding_box(telling) == button
    tab.click(telling)
  }
}

// Waits until the story's top is above `y`. Chromium scrolls in real time, which becomes_true would
// skip, so this keeps looking.
fn scrolls_above(tab: BrowserTab, y: F64) -> Bool {
  for _ in 0..300 {
    wait(100ms)
    if tab.bounding_box(css("#story")).y < y { return true }
  }

  false
}

test "on a phone, a tap near a pin leaves it out and puts it back, and a swipe only scrolls" {
  set_time_limit(120s)
  tab = open_page("/?house=42", at: 13_100, window: (390, 800))
  near = beside(tab, pin(17), y: 8.0)
  tap_at(tab, near)
  expect hollow_pins(tab) == [17]
  expect findings(tab)
    == as_told[..2] + [
      "Jug C 30 of 31 pins, 191°, 4.8 m/s",
      "The paths pass within 8 cm of a point 8.1 m along the wall and 17 cm behind its face. It has moved 26 cm.",
      "It is still that wall.",
    ]

  tap_at(tab, near)
  expect findings(tab) == as_told and hollow_pins(tab) == [] and tab.is_disabled(put_back)
  tap_at(tab, beside(tab, css("#sealed-room")))
  expect findings(tab) == as_told

  (top, (x, y)) = (tab.bounding_box(css("#story")).y, beside(tab, pin(17)))
  tab.finger_down(css(".frame"), x, y)

  // On a busy machine, Chromium may lose the first 50 pixels or so of a swipe.
  for length in [100.0, 200.0] { tab.finger_move(css(".frame"), x, y - length) }
  tab.finger_up()
  expect scrolls_above(tab, top - 50.0)
  expect findings(tab) == as_told
}

test "a click reaches 22 pixels in any window, and a drag does nothing" {
  set_time_limit(120s)
  (width, height) = each((1280, 800), (800, 390))
  tab = open_page("/?house=42", at: 13_100, window: (width, height))
  click_pin(tab, 17, x: 22.7)
  expect hollow_pins(tab) == []
  click_pin(tab, 17, x: 21.3)
  expect hollow_pins(tab) == [17]

  (from, to) = (beside(tab, pin(53)), beside(tab, pin(17)))
  tab.point_at(css(".frame"), from.0, from.1)
  tab.pointer_down()
  tab.point_at(css(".frame"), to.0, to.1)
  tab.pointer_up()
  expect hollow_pins(tab) == [17]
}

test "pointing at a pin gives the measurements of the one that a click leaves out" {
  set_time_limit(120s)
  tab = open_page("/?house=42", at: 13_100)
  for (number, tip) in [
    (40, "No. 40: 269 g, "),
    (70, "No. 70: 21 g, "),
    (1, "No. 1: 47 g, 5.5 mm thick, radius 87 mm"),
  ] {
    at = beside(tab, pin(number), x: 1.0, y: 1.0)
    tab.point_at(css(".frame"), at.0, at.1)
    wait(500ms)
    expect tab.texts(role(:tooltip)) is [shown] and shown.starts_with(tip)
    tab.pointer_down()
    tab.pointer_up()
    expect hollow_pins(tab).has(number)
  }
}

test "a pin can be clicked through its neighbor's tooltip" {
  set_time_limit(120s)
  tab = open_page("/?house=42", at: 13_100)
  at = beside(tab, pin(40))
  tab.point_at(css(".frame"), at.0, at.1)
  wait(500ms)
  tip = tab.bounding_box(role(:tooltip))
  covered = tab.bounding_boxes(css(".pin")).find_where(box => {
    BoundingBox {
      x: box.x + box.width / 2.0,
      y: box.y + box.height / 2.0,
      width: 0.1,
      height: 0.1,
    }.overlaps(tip)
  }) else panic("the tooltip covers no pin")

  click_pin(tab, covered + 1)
  expect hollow_pins(tab) == [covered + 1]
}

// Leaves the register open.
fn count_only(tab: BrowserTab, numbers: [Int]) {
  tab.click(open_register)
  for id in all_but(excavate(42), numbers).sorted() { tab.click(checkbox(tab, id + 1)) }
}

test "a jug's fifth pin can't be left out, and the reader is told wherever they are" {
  set_time_limit(5m)
  (width, height) = each((1280, 800), (390, 800), (800, 390))
  tab = open_page("/?house=42", at: 13_100, window: (width, height))
  count_only(tab, [37, 67, 72, 79, 82])
  (in_register, on_stage) =
    (css("dialog [role='status'] .refusal"), css(".stage [role='status'] .refusal"))
  heard = tab.texts(css("dialog .findings"))
  expect tab.count(in_register) == 0
  for _ in 0..2 {
    tab.click(checkbox(tab, 37))
    expect tab.is_checked(checkbox(tab, 37)) and tab.texts(css("dialog .findings")) == heard
    expect tab.texts(in_register) == ["Jug A needs five pins."]
    expect is_within(tab.bounding_box(in_register), width, height)
  }

  close_register(tab)
  five = findings(tab)
  expect five[0] == "Jug A 5 of 29 pins, 230°, 1.7 m/s" and five[3].contains(" 67 cm behind")
  expect five[4] == "Not all three were running."
  expect tab.texts(on_stage) == ["Jug A needs five pins."]

  // The most telling pin is another jug's, and taking it is a move.
  tab.click(telling)
  expect findings(tab)[0] == five[0] and hollow_pins(tab).size == 25 and tab.count(on_stage) == 0

  scroll_to(tab, 15_000)
  click_pin(tab, 37)
  expect hollow_pins(tab).size == 25 and tab.texts(on_stage) == ["Jug A needs five pins."]
  expect is_within(tab.bounding_box(on_stage), width, height)
}

test "five pins can turn an arrow around" {
  set_time_limit(120s)
  tab = open_page("/?house=42", at: 13_100)
  count_only(tab, [31, 37, 48, 79, 82])
  close_register(tab)
  expect findings(tab)[0] == "Jug A 5 of 29 pins, 47°, 1.9 m/s"
  expect findings(tab)[4] == "Not all three were leaving that point."
  shaft = numbers_in(tab.attribute(css(".arrow.jug-a"), "d") else "")
  expect shaft[2] > shaft[0] and shaft[3] < shaft[1]
}

test "a point that's outside the picture is still quoted" {
  set_time_limit(120s)
  tab = open_page("/?house=42", at: 13_100)
  count_only(tab, [45, 63, 70, 77, 88])
  close_register(tab)
  expect findings(tab) == [
    "Jug A 5 of 29 pins, 345°, 2.6 m/s",
    as_told[1],
    as_told[2],
    "The paths pass within 221 cm of a point 6.8 m along the wall and 902 cm in front of its face. It has moved 905 cm.",
    "The paths do not agree.",
  ]
  expect tab.bounding_box(css("#meeting")).y > 800.0
  for (width, height) in [(1280, 800), (390, 800), (800, 390)] {
    tab.resize(width, height)
    wait(100ms)
    check_all_in_sight(tab, width, height)
  }
}

test "parallel paths have no point and no ring, and another house counts every pin" {
  set_time_limit(5m)
  tab = open_page("/?house=42", at: 13_100)
  count_only(tab, [37, 48, 53, 67, 95, 22, 27, 54, 57, 65, 68, 74, 86, 91, 94])
  close_register(tab)
  expect findings(tab) == [
    "Jug A 5 of 29 pins, 211°, 3.8 m/s",
    "Jug B 5 of 35 pins, 211°, 4.1 m/s",
    "Jug C 5 of 31 pins, 211°, 3.6 m/s",
    "The paths do not meet.",
  ]
  expect tab.count(css("#meeting, .track")) == 0 and tab.count(css("#story-meeting")) == 1
  expect tab.count(css(".arrow")) == 3 and tab.is_disabled(telling)

  // Not even for a frame is the next house read without this one's pins.
  always(
    () => tab.has_text(css("main > header"), "House 42") or hollow_pins(tab) == [],
    () => {
      tab.click("Another house")
      wait(100ms)
    },
  )
  scroll_to(tab, 13_100)
  expect tab.address() != "/?house=42" and hollow_pins(tab) == []
  expect findings(tab)[4] == "It is still that wall."
}

test "a button or a checkbox that's used early brings the appendix, and then acts" {
  set_time_limit(120s)
  tab = open_tab("/?house=42")
  tab.resize(390, 800)
  (control, stop) = each((telling, 12_700), (telling, 6100), (open_register, 11_100))
  tab.focus(control)
  scroll_to(tab, stop)
  tab.press("enter")
  if control != telling { tab.click("Counted: No. 1") }
  wait(400ms)
  expect hollow_pins(tab).size == 1 and 13_000.0 <= steps_scrolled(tab) < 13_375.0
}

test "the appendix is one moment, which a reload keeps" {
  set_time_limit(120s)
  tab = open_tab("/?house=42")
  untouched = settled_at(tab, 13_001)
  tab.click(telling)
  changed = snapshot(tab)
  expect changed != untouched
  expect settled_at(tab, 15_000) == changed and settled_at(tab, 13_001) == changed
  tab.reload()
  wait(100ms)
  expect snapshot(tab) == changed
  scroll_to(tab, 12_680)
  expect settled_at(tab, 13_001) == untouched
}

test "a pin stays out to the foot of the page and through a turn, and scrolling back undoes it" {
  set_time_limit(5m)
  tab = open_tab("/?house=42")
  tab.resize(800, 390)
  stops = [6100, 11_100, 12_100, 12_680, 13_100]
  going_down = stops.map(stop => settled_at(tab, stop))
  tab.resize(390, 800)
  wait(100ms)
  click_pin(tab, 53)
  for stop in [15_000, 13_002] {
    scroll_to(tab, stop)
    for (width, height) in [(800, 390), (390, 800), (800, 390), (390, 800)] {
      tab.resize(width, height)
      wait(100ms)
      expect hollow_pins(tab) == [53]
    }
  }

  tab.resize(800, 390)
  wait(100ms)
  for i, stop in reverse stops[..4] {
    expect hollow_pins(tab) == [53]
    expect settled_at(tab, stop) == going_down[i]
    if stop > 6100 {
      click_pin(tab, 53)
      expect snapshot(tab) == going_down[i]
    }

    expect settled_at(tab, 13_100) == going_down[4]
    click_pin(tab, 53)
  }

  told = tab.texts(css("#chapter-meeting"))[0].replace("\u{a0}", " ")
  expect told.contains("within 1 cm") and told.contains("4 cm from its face")
}

test "with reduced motion, a pin stays out just as long as the appendix's picture" {
  set_time_limit(120s)
  tab = open_tab("/?house=42")
  tab.set_reduced_motion(true)
  (earlier, untouched) = (settled_at(tab, 12_680), settled_at(tab, 12_695))
  click_pin(tab, 53)
  changed = snapshot(tab)
  expect hollow_pins(tab) == [53]
  expect settled_at(tab, 13_100) == changed and settled_at(tab, 12_695) == changed
  expect settled_at(tab, 12_680) == earlier
  expect settled_at(tab, 13_100) == untouched
}

test "a nudge upward keeps a second opinion, and a button then brings the appendix" {
  set_time_limit(5m)
  (width, height) = each((1280, 800), (390, 800), (800, 390))
  is_reduced = each(false, true)
  tab = open_page(three_out, window: (width, height), is_reduced: is_reduced)
  scroll_to(tab, 12_700)

  // With reduced motion, the appendix is still open here.
  if not is_reduced { click_pin(tab, 53) }
  expect hollow_pins(tab) == [53, 58, 63] and tab.address() == three_out
  scroll_to(tab, 13_100)
  expect findings(tab)[0] == "Jug A 26 of 29 pins, 243°, 4.5 m/s"
  expect findings(tab)[3]
    == "The paths pass within 17 cm of a point 8.0 m along the wall and 78 cm in front of its face. It has moved 74 cm."

  scroll_to(tab, 12_900)
  tab.click(telling)
  wait(100ms)
  if not is_reduced { check_all_in_sight(tab, width, height) }
  expect tab.address() == "/?house=42&out=53,58,63,78"
  expect findings(tab)[0] == "Jug A 25 of 29 pins, 244°, 4.5 m/s"
}

test "after a nudge upward, putting them all back brings the appendix too" {
  set_time_limit(120s)
  tab = open_page(three_out)
  scroll_to(tab, 12_850)
  expect hollow_pins(tab) == [53, 58, 63]
  tab.click(put_back)
  wait(100ms)
  check_all_in_sight(tab, 1280, 800)
  expect 13_000.0 <= steps_scrolled(tab) < 13_375.0
  expect hollow_pins(tab) == [] and tab.address() == "/?house=42" and findings(tab) == as_told
}

test "once plate 12's mark is lit, a second opinion is forgotten for good" {
  set_time_limit(5m)
  (width, height) = each((1280, 800), (390, 800), (800, 390))
  tab = open_page(three_out, window: (width, height), is_reduced: each(false, true))
  scroll_to(tab, 12_680)
  expect lit_mark(tab) == "Behind the wall"
  expect hollow_pins(tab) == [] and tab.address() == "/?house=42"
  scroll_to(tab, 13_100)
  expect findings(tab) == as_told and tab.address() == "/?house=42"
}

test "a refusal's message lasts just as long as the appendix's mark is lit" {
  (tab, message) = (open_page("/?house=42&out=96"), css(".stage .refusal"))
  scroll_to(tab, 12_695)
  expect tab.texts(message) == [link_refused]
  for stop in [12_680, 13_100] {
    scroll_to(tab, stop)
    expect tab.count(message) == 0
  }
}
