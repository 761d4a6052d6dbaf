// Where Back, Forward and a reload take the reader.
import random
import test_tabs { css, open_tab, wait }
import ../appendix_helpers {
  as_told, check_all_in_sight, checkbox, findings, link_refused, without_53,
}
import ../helpers {
  drawing, hollow_pins, lit_mark, open_page, open_register, scroll_to, settled_at, snapshot,
  steps_scrolled, telling, title,
}
import ../trial_helpers { outcome, unplaced }

with test_tabs

test "another house starts from the top, and Back returns to the first" {
  tab = open_tab("/")
  first = tab.texts(css(".text"))
  scroll_to(tab, 9100)
  tab.click("Another house")
  wait(100ms)
  expect tab.address().starts_with("/?house=") and tab.texts(css(".text")) != first
  expect lit_mark(tab) == title
  tab.back()
  expect tab.texts(css(".text")) == first
}

test "a link without a list opens at the title, or where it was left" {
  set_time_limit(120s)
  tab = open_page(each("/?house=42", "/?house=42&out="))
  expect lit_mark(tab) == title
    and tab.count(css(".refusal")) == 0
    and tab.address() == "/?house=42"
  scroll_to(tab, 9100)
  place = steps_scrolled(tab)
  tab.reload()
  wait(100ms)
  expect steps_scrolled(tab) == place and lit_mark(tab) == "Direction"
  tab.click("Another house")
  tab.back()
  wait(100ms)
  expect steps_scrolled(tab) == place and lit_mark(tab) == "Direction"
}

test "Back returns to the plate that was left, though the window's height has changed" {
  set_time_limit(120s)
  (before, stop, after) = each(
    ((390, 800), 9100, (800, 390)),
    ((800, 390), 11_100, (390, 800)),
    ((1280, 800), 11_100, (1280, 700)),
  )
  tab = open_tab("/?house=42")
  tab.resize(before.0, before.1)
  scroll_to(tab, stop)
  (mark, drawn) = (lit_mark(tab), drawing(tab))
  tab.click("Another house")
  tab.resize(after.0, after.1)
  tab.back()
  wait(500ms)
  expect steps_scrolled(tab).is_near(F64(stop), 2.0)
  expect lit_mark(tab) == mark and drawing(tab) == drawn

  tab.resize(before.0, before.1)
  tab.forward()
  wait(500ms)
  expect lit_mark(tab) == title and tab.bounding_box(css("html")).y == 0.0
}

test "Back to the last position under a mark lights that mark, in any window" {
  set_time_limit(120s)
  tab = open_page("/?house=42", at: 12_687)
  drawn = drawing(tab)
  for height in [321, 390, 411, 800] {
    tab.click("Another house")
    tab.resize(1280, height)
    tab.back()
    wait(200ms)
    expect drawing(tab) == drawn and lit_mark(tab) == "Behind the wall"
  }
}

test "with reduced motion, Back returns to the scroll that was left, and not to its plate's start" {
  set_time_limit(120s)
  tab = open_page("/?house=42", at: 8750, window: (390, 800), is_reduced: true)
  drawn = drawing(tab)
  expect lit_mark(tab) == "Direction"
  tab.click("Another house")
  tab.resize(800, 390)
  tab.back()
  wait(200ms)
  steps_in_a_pixel = 14_000.0 / tab.bounding_box(css("#story")).height
  expect steps_scrolled(tab).is_near(8750.0, steps_in_a_pixel)
  expect lit_mark(tab) == "Direction" and drawing(tab) == drawn
}

test "Back and a reload return to the trial, and forget the try" {
  set_time_limit(120s)
  tab = open_page("/?house=42")
  untried = settled_at(tab, 6100)
  for is_reloaded in [false, true] {
    tab.click("Try it in Jug C")
    expect outcome(tab).starts_with("No. 68 closes Jug C") and unplaced(tab) == 2
    if is_reloaded {
      tab.reload()
    } else {
      tab.click("Another house")
      tab.back()
    }

    wait(500ms)
    expect steps_scrolled(tab).is_near(6100.0, 1.0) and snapshot(tab) == untried
    expect unplaced(tab) == 3 and outcome(tab) == ""
  }
}

test "Back to a link that was refused returns to its place, without the refusal" {
  set_time_limit(120s)
  (tab, message) = (open_page("/?house=42&out=96"), css(".stage .refusal"))
  scroll_to(tab, 13_100)
  expect tab.texts(message) == [link_refused]
  tab.click("Another house")
  tab.back()
  wait(200ms)
  expect steps_scrolled(tab).is_near(13_100.0, 1.0) and tab.address() == "/?house=42"
  expect hollow_pins(tab) == [] and findings(tab) == as_told and tab.count(message) == 0
}

test "two visits to one house each keep their own place" {
  set_time_limit(120s)
  tab = open_tab("/?house=42&out=53")
  tab.type("House number", "42")
  tab.click("Dig")
  scroll_to(tab, 9100)
  tab.back()
  wait(200ms)
  scroll_to(tab, 3100)
  for height in [390, 1000, 600] {
    tab.resize(1280, height)
    tab.forward()
    wait(200ms)
    expect tab.address() == "/?house=42" and lit_mark(tab) == "Direction"
    tab.back()
    wait(200ms)
    expect tab.address() == "/?house=42" and lit_mark(tab) == "By curve"
  }
}

test "without storage, Back still finds its place, until a reload leaves only the title" {
  set_time_limit(120s)
  tab = open_page("/?house=42", at: 3100)
  tab.set_storage_full(true)
  scroll_to(tab, 9100)
  for (height, is_reloaded, mark) in [(390, false, "Direction"), (800, true, title)] {
    tab.click("Another house")
    if is_reloaded { tab.reload() }
    tab.resize(1280, height)
    tab.back()
    wait(200ms)
    expect lit_mark(tab) == mark
  }
}

test "Back and Forward to a link open its appendix, wherever it was left and in whatever window" {
  set_time_limit(120s)
  tab = open_page("/", at: 13_100)
  tab.click(telling)
  sent = findings(tab)
  expect tab.address() == "/?house=1&out=76" and sent[0] == "Jug A 27 of 28 pins, 321°, 4.6 m/s"
  expect sent[3]
    == "The paths pass within 14 cm of a point 8.9 m along the wall and 40 cm behind its face. It has moved 34 cm."

  tab.click("Another house")
  wait(100ms)
  expect lit_mark(tab) == title and not tab.address().contains("out")
  scroll_to(tab, 13_100)
  tab.click(telling)
  (other, other_pins) = (tab.address(), hollow_pins(tab))
  scroll_to(tab, 15_000)

  // The scroll that the browser remembers is then one of the plates.
  for height in [800, 1200] {
    tab.resize(1280, height)
    tab.back()
    wait(100ms)
    check_all_in_sight(tab, 1280, height)
    expect tab.address() == "/?house=1&out=76" and hollow_pins(tab) == [76]
    expect findings(tab) == sent
    tab.forward()
    wait(100ms)
    check_all_in_sight(tab, 1280, height)
    expect tab.address() == other and hollow_pins(tab) == other_pins
  }
}

test "Back to a link opens its appendix, after a house that was left beyond the window's new reach" {
  set_time_limit(120s)
  tab = open_page("/?house=42&out=53", is_reduced: each(false, true))
  tab.click("Another house")
  scroll_to(tab, 13_100)
  tab.click("Another house")
  tab.resize(1280, 700)
  for _ in 0..2 {
    tab.back()
    wait(500ms)
  }

  check_all_in_sight(tab, 1280, 700)
  expect hollow_pins(tab) == [53] and findings(tab) == without_53
}

test "Back and Forward within one house follow its link too" {
  set_time_limit(120s)
  tab = open_page("/?house=42&out=53")
  tab.type("House number", "42")
  tab.click("Dig")
  wait(100ms)
  expect tab.address() == "/?house=42" and lit_mark(tab) == title
  scroll_to(tab, 13_100)
  tab.back()
  wait(100ms)
  expect tab.address() == "/?house=42&out=53" and findings(tab) == without_53
  tab.forward()
  wait(100ms)
  expect tab.address() == "/?house=42" and hollow_pins(tab) == []

  // Both steps now have the same address.
  tab.click(telling)
  for is_back in [true, false, true] {
    scroll_to(tab, 15_000)
    if is_back { tab.back() } else { tab.forward() }
    wait(100ms)
    check_all_in_sight(tab, 1280, 800)
    expect hollow_pins(tab) == [53]
  }
}

test "going Back to a link closes the register, which would cover its appendix" {
  set_time_limit(120s)
  tab = open_page("/?house=42&out=53", window: (390, 800))
  tab.click("Another house")
  tab.click(open_register)
  tab.back()
  wait(500ms)
  check_all_in_sight(tab, 390, 800)
  expect tab.count(css("dialog")) == 0 and findings(tab) == without_53
  tab.click(open_register)
  expect not tab.is_checked(checkbox(tab, 53))
}

type Travel = scroll | leave_out | resize | another_house | dig_42 | reload | back | forward

// One step of the browser's history, and the position that it should open at.
data Visit { address: Text, position: F64 }

// The top of the page is a little way into the title, and a link opens a little way into the
// appendix.
const at_title = 362.5
const at_link = 13_187.5

test "Back and Forward agree with a plain list of visits, however the window is resized" {
  set_time_limit(10m)
  var rng = random.new(each(1, 2, 3))
  tab = open_tab("/?house=42")
  var steps: List<Visit> = [Visit { address: tab.address(), position: at_title }], now = 0
  var travels = Travel.all.flat_map(travel => List.filled(3, travel))
    + List.filled(4, Travel.back)
    + List.filled(4, Travel.resize)
    + List.filled(4, Travel.scroll)
  rng.shuffle(edit travels)
  for travel in [Travel.scroll, :another_house, :scroll, :dig_42].list() + travels {
    match travel {
      :scroll => {
        stop = rng.between(400, 13_370)
        scroll_to(tab, stop)
        steps[now] = Visit { address: tab.address(), position: F64(stop) }
      }
      :leave_out => {
        scroll_to(tab, 13_100)
        tab.click(telling)
        steps[now] = Visit { address: tab.address(), position: 13_100.0 }
      }
      :resize => tab.resize(rng.between(320, 1400), rng.between(320, 1400))
      :another_house | :dig_42 => {
        // Typing scrolls to the foot of the page, so the reader goes back before digging.
        if travel == :dig_42 {
          tab.type("House number", "42")
          scroll_to(tab, steps[now].position.to_int_clamped())
          tab.fire_event(css("footer form"), "submit")
        } else {
          tab.click("Another house")
        }

        if tab.address() != steps[now].address {
          now += 1
          steps = steps[..now] + [Visit { address: tab.address(), position: at_title }]
        }

        steps[now].position = at_title
      }
      :reload => tab.reload()
      :back => {
        if now == 0 { continue }
        tab.back()
        now -= 1
      }
      :forward => {
        if now == steps.size - 1 { continue }
        tab.forward()
        now += 1
      }
    }

    wait(200ms)
    if travel is :reload | :back | :forward and steps[now].address.contains("out=") {
      steps[now].position = at_link
    }

    expect tab.address() == steps[now].address
    expect steps_scrolled(tab).is_near(steps[now].position, 4.0)
  }
}
