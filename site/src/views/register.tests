import test_tabs { BrowserTab, css, open_tab }
import ../appendix_helpers { as_told, checkbox, close_register, findings, without_six }
import ../geometry { Span }
import ../helpers { hollow_pins, numbers_in, open_page, open_register, telling }
import ../study/report { excavate }

with test_tabs

fn all_rows(tab: BrowserTab) -> List<Text> {
  var rows = tab.texts(css("tbody tr"))
  while tab.is_enabled("Next page") {
    tab.click("Next page")
    rows += tab.texts(css("tbody tr"))
  }

  rows
}

fn values(rows: [Text], position: Int) -> List<F64> { rows.map(row => numbers_in(row)[position]) }

fn ends(numbers: [F64]) -> List<F64> { [Span.around(numbers).from, Span.around(numbers).to] }

test "the captions' counts, weights and ranges add up from the register" {
  tab = open_tab("/?house=5")
  tab.click(open_register)
  rows = all_rows(tab)
  tab.click("Close")

  texts = tab.texts(css(".text")).map(text => numbers_in(text))
  expect texts[1] == [F64(rows.size), values(rows, 3).sum()]
  expect texts[2] == ends(values(rows, 4))
  expect texts[3] == ends(values(rows, 5))
  for i, letter in ["A", "B", "C"] {
    own = rows.filter(row => row.contains(letter))
    expect numbers_in(tab.texts(css("#chapter-jugs li"))[i])
      == [F64(own.size), values(own, 3).sum()]
  }

  for entry in excavate(5).entries {
    expect numbers_in(rows[entry.id])[..3] == [F64(entry.id + 1), entry.at.x, entry.at.y]
  }

  // No two shards of this house share a second break, so each join takes two of the edges.
  expect numbers_in(tab.texts(css("#chapter-edge .remark"))[0]) == [2.0 * texts[7][0]]
}

test "the Counted column is in sight without scrolling sideways" {
  set_time_limit(120s)
  tab = open_tab("/?house=42")
  tab.click(open_register)
  for (width, height) in [(1280, 800), (390, 800), (800, 390), (667, 375), (568, 320)] {
    tab.resize(width, height)
    (dialog, box) = (tab.bounding_box(css("dialog")), tab.bounding_box("Counted: No. 1"))
    expect box.x + box.width < dialog.x + dialog.width - 24.0
  }
}

test "the register's checkboxes follow the pins, and give the same opinion in any order" {
  set_time_limit(120s)
  tab = open_page("/?house=42", at: 13_100)
  for _ in 0..6 { tab.click(telling) }
  by_button = (tab.screen(), tab.bounding_boxes(css("#stage path")))
  tab.click(open_register)
  expect not tab.is_checked(checkbox(tab, 53)) and tab.is_checked(checkbox(tab, 54))
  for number in [53, 63, 58, 78, 13, 1] { tab.click(checkbox(tab, number)) }
  expect hollow_pins(tab) == []

  for number in [1, 78, 2, 13, 58, 53, 2, 63] { tab.click(checkbox(tab, number)) }
  expect tab.has_text(css("dialog .findings[role='status']"), "It is somewhere else.")
  close_register(tab)
  expect findings(tab) == without_six
  expect (tab.screen(), tab.bounding_boxes(css("#stage path"))) == by_button
}

test "in a sorted register, a checkbox leaves out its own row's pin, and the row stays" {
  set_time_limit(120s)
  (tab, first_row) = (open_page("/?house=42", at: 13_100), css("tbody tr:first-child"))
  tab.click(open_register)
  for _ in 0..2 { tab.click("Weight, g") }
  heaviest = tab.texts(first_row)
  expect values(heaviest, 0) == [40.0] and values(heaviest, 3) == [269.0]
  tab.click(css("tbody tr:first-child input"))
  expect tab.texts(first_row) == heaviest and not tab.is_checked("Counted: No. 40")
  expect tab.address() == "/?house=42&out=40"
  close_register(tab)
  expect findings(tab) == [
    as_told[0],
    "Jug B 34 of 35 pins, 210°, 4.3 m/s",
    as_told[2],
    "The paths pass within 2 cm of a point 8.0 m along the wall and 4 cm in front of its face. It has moved 1 cm.",
    "It is still that wall.",
  ]
}
