// What house 42's appendix says, and how to work its register. Links and Back lead there too.
import test_tabs { BrowserTab, css }
import ./helpers { is_within, numbers_in, scroll_to }

// The three jugs' lines, the point's if there is one, and the verdict.
pub fn findings(tab: BrowserTab) -> List<Text> {
  tab.texts(css("#chapter-appendix [role='status'] :is(li, .point, .verdict)"))
    .map(line => line.replace("\u{a0}", " "))
}

pub const as_told: List<Text> = [
  "Jug A 29 of 29 pins, 236°, 4.7 m/s",
  "Jug B 35 of 35 pins, 210°, 4.5 m/s",
  "Jug C 31 of 31 pins, 188°, 5.0 m/s",
  "The paths pass within 1 cm of a point 8.0 m along the wall and 4 cm in front of its face. It has moved 0 cm.",
  "It is still that wall.",
]

pub const without_53: List<Text> = [
  "Jug A 28 of 29 pins, 239°, 4.6 m/s",
  as_told[1],
  as_told[2],
  "The paths pass within 8 cm of a point 8.0 m along the wall and 39 cm in front of its face. It has moved 35 cm.",
  "It is still that wall.",
]

pub const without_six: List<Text> = [
  "Jug A 23 of 29 pins, 245°, 4.5 m/s",
  as_told[1],
  as_told[2],
  "The paths pass within 23 cm of a point 7.9 m along the wall and 105 cm in front of its face. It has moved 101 cm.",
  "It is somewhere else.",
]

pub const three_out = "/?house=42&out=53,58,63"

pub const link_refused = "This link's pins could not be left out."

pub fn check_all_in_sight(tab: BrowserTab, width: Int, height: Int) {
  parts = tab.bounding_boxes(
    css("main > header, .stage, #chapter-appendix :is(h2, .text, button, li, .point, .verdict)")
  )
  expect parts.size == 11
  for i, part in parts {
    expect is_within(part, width, height)
    expect not parts[..i].any(other => other.overlaps(part))
  }
}

// Turns the register's pages until a find's checkbox is shown.
pub fn checkbox(tab: BrowserTab, number: Int) -> Text {
  label = "Counted: No. {number}"
  while not tab.is_visible(label) {
    first = numbers_in(tab.texts(css("tbody tr:first-child"))[0])[0]
    tab.click(if F64(number) < first { "Previous page" } else { "Next page" })
  }

  label
}

pub fn close_register(tab: BrowserTab) {
  tab.press("escape")
  scroll_to(tab, 13_100)
}
