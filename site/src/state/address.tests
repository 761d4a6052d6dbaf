// What the address says after each change, and what a link opens. Back is in history.tests.
import test_tabs { BrowserTab, css, open_tab, wait }
import ../appendix_helpers {
  as_told, check_all_in_sight, checkbox, close_register, findings, link_refused, three_out,
  without_six,
}
import ../helpers {
  all_but, beside, click_pin, every_button, hollow_pins, is_within, lit_mark, numbers_in, open_page,
  open_register, put_back, scroll_to, steps_scrolled, tap_at, telling, title,
}
import ../study/report { excavate }

with test_tabs

const house_not_found = "This link's house could not be found. This is house 1."

fn has_message(tab: BrowserTab) -> Bool {
  tab.is_visible(house_not_found) or tab.count(css(".refusal")) > 0
}

test "a house can be asked for by its number" {
  tab = open_tab("/")
  for mistake in ["", "0", "1000000", "jug"] {
    tab.type("House number", mistake)
    expect tab.is_disabled("Dig")
  }

  tab.type("House number", "42")
  tab.click("Dig")
  expect tab.address() == "/?house=42"
  expect tab.texts(css(".text")) == open_tab("/?house=42").texts(css(".text"))
}

test "after the last house, another is one of the first 9,999" {
  tab = open_page("/?house=999999")
  tab.click("Another house")
  wait(100ms)
  expect tab.address().strip_prefix("/?house=")?.to_int() is some(house)
    and 1 <= house <= 9999
    and tab.texts(css("main > header .label")) == ["House {house}"]
  expect lit_mark(tab) == title and not has_message(tab)
}

test "the address follows each change, without a scroll, a move of the focus or a step for Back" {
  set_time_limit(120s)
  tab = open_tab("/?house=7")
  tab.type("House number", "42")
  tab.click("Dig")
  scroll_to(tab, 13_100)
  place = steps_scrolled(tab)
  for list in ["53", "53,63", "53,58,63"] {
    tab.click(telling)
    expect tab.address() == "/?house=42&out={list}"
    wait(100ms)
    expect steps_scrolled(tab) == place and tab.is_focused(telling)
  }

  tab.click(open_register)
  tab.click(checkbox(tab, 53))
  expect tab.address() == "/?house=42&out=58,63" and tab.is_focused("Counted: No. 53")
  close_register(tab)
  click_pin(tab, 17)
  expect tab.address() == "/?house=42&out=17,58,63"
  tab.click(put_back)
  expect tab.address() == "/?house=42" and tab.is_focused(put_back)
  tab.back()
  expect tab.address() == "/?house=7"
}

test "an address only names the house once a pin is out, and scrolling back drops the list" {
  set_time_limit(120s)
  tab = open_page("/", at: 13_100)
  tab.click(put_back)
  expect tab.address() == "/"
  tab.click(telling)
  scroll_to(tab, 15_000)
  expect tab.address() == "/?house=1&out=76"
  scroll_to(tab, 12_680)
  place = steps_scrolled(tab)
  wait(500ms)
  expect tab.address() == "/?house=1" and hollow_pins(tab) == [] and steps_scrolled(tab) == place
}

test "whichever button is pressed over a second opinion, the address lists just the hollow pins" {
  set_time_limit(5m)
  (tab, stop) = (open_tab("/?house=42"), each(12_700, 13_100))
  tab.type("House number", "7")
  for button in every_button(tab) {
    tab.fire_event(telling, "click")
    scroll_to(tab, stop)
    expect tab.address().contains("&out=")

    // A click would scroll to the button first, and so forget the pins.
    if button == "Dig" {
      tab.fire_event(css("footer form"), "submit")
    } else {
      tab.fire_event(button, "click")
    }

    wait(100ms)
    list = tab.address().cut_text("&out=").1 else ""
    expect hollow_pins(tab).map(number => F64(number)) == numbers_in(list.replace(",", " "))
    tab.press("escape")
  }
}

// A screen reader or a voice command can press a button without scrolling to it.
test "a trial's button that's pressed from the appendix drops the list with the pins" {
  tab = open_page(three_out)
  tab.fire_event("Try it in Jug C", "click")
  wait(100ms)
  expect lit_mark(tab) == "Three doubtful pieces" and hollow_pins(tab) == []
  expect tab.address() == "/?house=42"
}

test "a link opens at the appendix in any window, and the reader carries on from there" {
  set_time_limit(5m)
  (width, height, is_reduced) =
    each((1280, 800, false), (390, 800, false), (800, 390, false), (390, 800, true))
  six_out = "/?house=42&out=1,13,53,58,63,78"
  tab = open_page(six_out, window: (width, height), is_reduced: is_reduced)
  check_all_in_sight(tab, width, height)
  expect hollow_pins(tab) == [1, 13, 53, 58, 63, 78] and findings(tab) == without_six

  without_five = [
    "Jug A 24 of 29 pins, 244°, 4.5 m/s",
    as_told[1],
    as_told[2],
    "The paths pass within 21 cm of a point 8.0 m along the wall and 97 cm in front of its face. It has moved 93 cm.",
    "It is still that wall.",
  ].list()
  click_pin(tab, 1)
  expect tab.address() == "/?house=42&out=13,53,58,63,78" and findings(tab) == without_five

  scroll_to(tab, 15_000)
  tab.reload()
  wait(100ms)
  check_all_in_sight(tab, width, height)
  expect hollow_pins(tab) == [13, 53, 58, 63, 78] and findings(tab) == without_five
  expect tab.address() == "/?house=42&out=13,53,58,63,78"

  scroll_to(tab, 12_100)
  expect hollow_pins(tab) == [] and tab.address() == "/?house=42"
}

test "from a link, Tab goes on to the appendix's buttons" {
  tab = open_page("/?house=42&out=53", window: (390, 800))
  tab.press("tab")
  expect tab.is_focused(telling)
  tab.press("enter")
  expect tab.address() == "/?house=42&out=53,63"
}

test "a link is put in its usual form" {
  set_time_limit(120s)
  tab = open_page(each("/?house=42&out=53,17,53", "/?out=53%2C17&house=42#chapter-speed"))
  check_all_in_sight(tab, 1280, 800)
  expect tab.address() == "/?house=42&out=17,53" and hollow_pins(tab) == [17, 53]
  expect findings(tab)[..4] == [
    "Jug A 28 of 29 pins, 239°, 4.6 m/s",
    as_told[1],
    "Jug C 30 of 31 pins, 191°, 4.8 m/s",
    "The paths pass within 16 cm of a point 8.1 m along the wall and 23 cm in front of its face. It has moved 21 cm.",
  ]
}

test "a link's usual form has no leading zeros, and nothing but its house and its list" {
  set_time_limit(120s)
  tab = open_page(each("/?house=42&from=mail&out=53", "/?house=0042&out=053"))
  check_all_in_sight(tab, 1280, 800)
  expect tab.address() == "/?house=42&out=53" and hollow_pins(tab) == [53]
  expect not has_message(tab)
}

test "an address with a good house and no list stays as it is" {
  tab = open_page("/?house=42&from=mail")
  expect tab.address() == "/?house=42&from=mail" and lit_mark(tab) == title and not has_message(tab)
}

test "a link can leave out the last find, and needn't name the first house" {
  set_time_limit(120s)
  lines = findings(open_page("/?house=42&out=95"))
  expect lines[0] == "Jug A 28 of 29 pins, 235°, 4.7 m/s"
  expect lines[3].ends_with(" 1 cm behind its face. It has moved 5 cm.")
  tab = open_page("/?out=76")
  expect tab.address() == "/?house=1&out=76" and hollow_pins(tab) == [76]
}

test "the longest link opens, even backward and with its list given twenty times" {
  set_time_limit(120s)
  kept = [37, 48, 53, 67, 95, 22, 27, 54, 57, 65, 68, 74, 86, 91, 94]
  numbers = all_but(excavate(42), kept).sorted().map(id => id + 1)
  items = numbers.map(number => "{number}")
  tab = open_page("/?house=42&out={List.filled(20, items.reversed().join(",")).join(",")}")
  expect tab.address() == "/?house=42&out={items.join(",")}" and hollow_pins(tab) == numbers
  expect findings(tab)[3] == "The paths do not meet."

  click_pin(tab, 37)
  expect tab.texts(css(".stage .refusal")) == ["Jug A needs five pins."]
  expect tab.address() == "/?house=42&out={items.join(",")}"
}

test "a link that can't be used counts every pin, and says so until the next move" {
  set_time_limit(5m)
  too_many = all_but(excavate(42), [37, 67, 72, 79]).map(id => "{id + 1}").join(",")
  (list, width, height) =
    each(("53,96", 1280, 800), ("0", 390, 800), ("53,jug", 800, 390), (too_many[..], 320, 550))
  tab = open_page("/?house=42&out={list}", window: (width, height))
  message = css(".stage .refusal")
  check_all_in_sight(tab, width, height)
  expect tab.address() == "/?house=42" and hollow_pins(tab) == [] and findings(tab) == as_told
  expect tab.texts(message) == [link_refused]
    and is_within(tab.bounding_box(message), width, height)

  // None of these is a move.
  tab.press_in(put_back, "enter")
  tap_at(tab, beside(tab, css("#sealed-room")))
  scroll_to(tab, 15_000)
  tab.click(open_register)
  expect tab.texts(css("dialog .refusal")) == [link_refused]
  close_register(tab)
  expect tab.texts(message) == [link_refused]

  tab.click(telling)
  expect tab.count(message) == 0 and tab.address() == "/?house=42&out=53"
}

test "a link that gives its list twice is refused" {
  set_time_limit(120s)
  tab = open_page("/?house=42&{each("out=53&out=58", "out=53&out=53", "out=&out=")}")
  check_all_in_sight(tab, 1280, 800)
  expect tab.address() == "/?house=42" and hollow_pins(tab) == [] and findings(tab) == as_told
  expect tab.texts(css(".stage .refusal")) == [link_refused]
}

test "an address's fragment still chooses a chapter" {
  tab = open_tab("/?house=42#chapter-speed")
  wait(200ms)
  expect lit_mark(tab) == "Speed"
  tab.visit("/?house=42#chapter-curve")
  wait(200ms)
  expect lit_mark(tab) == "By curve"
}

test "an address whose house can't be found opens the first, and says so" {
  tab = open_tab(each("/?house=0", "/?house=-4", "/?house=jug", "/?house=99999999999999999999"))
  expect tab.is_visible(house_not_found)
  expect tab.texts(css(".text")) == open_tab("/?house=1").texts(css(".text"))
}

test "a link whose house can't be found opens house 1 at its title, and says so" {
  set_time_limit(5m)
  (width, height) = each((1280, 800), (390, 800), (800, 390), (320, 550), (568, 320))
  tab = open_page("/", window: (width, height))
  for query in [
    "house=42x&out=53",
    "house=1000042&out=53",
    "house=0",
    "house=12,345",
    "house=",
    "house=42&house=7",
    "house=42x#chapter-room",
  ] {
    tab.visit("/?{query}")
    wait(100ms)
    expect tab.address() == "/?house=1" and tab.has_text(css("main > header"), "House 1")
    expect lit_mark(tab) == title and hollow_pins(tab) == [] and tab.count(css(".refusal")) == 0
    expect tab.texts(css("#chapter-site [role='alert']")) == [house_not_found]
    parts = tab.bounding_boxes(css("main > header, .stage, #chapter-site :is(h1, [role='alert'])"))
    for i, part in parts {
      expect is_within(part, width, height) and not parts[..i].any(other => other.overlaps(part))
    }
  }
}

test "a missing house is all that's reported, with a bad list or with no value at all" {
  set_time_limit(120s)
  tab = open_page("/")
  for address in ["/?house=42x&out=96", "/?house"] {
    tab.visit(address)
    wait(100ms)
    expect tab.address() == "/?house=1" and tab.texts(css("main > header .label")) == ["House 1"]
    expect lit_mark(tab) == title and tab.is_visible(house_not_found)
    expect tab.count(css(".refusal")) == 0
  }
}

test "a missing house's message stays with the title, until a reload or another address" {
  set_time_limit(120s)
  tab = open_page("/?house=42x&out=53")
  for stop in [3100, 0, 13_100] { scroll_to(tab, stop) }
  tab.click(telling)
  scroll_to(tab, 0)
  expect tab.is_visible(house_not_found)

  match each("Another house", "Dig", "reload") {
    "Another house" => {
      tab.click("Another house")
      expect not tab.is_visible(house_not_found)
      tab.back()
    }
    "Dig" => {
      tab.type("House number", "1")
      tab.click("Dig")
    }
    else => tab.reload()
  }

  wait(100ms)
  expect tab.address() == "/?house=1" and not tab.is_visible(house_not_found)
}

test "a good house, or none, has no message" {
  set_time_limit(120s)
  (address, house) = each(("/", 1), ("/?house=999999", 999_999), ("/?house=042", 42))
  tab = open_page(address)
  expect tab.texts(css("main > header .label")) == ["House {house}"] and tab.address() == address
  expect not tab.is_visible(house_not_found)
}
