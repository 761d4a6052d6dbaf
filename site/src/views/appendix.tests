import test_tabs { BrowserTab, css, open_blank_tab }
import ../helpers { scroll_to }

with test_tabs

fn open_appendix(width: Int = 1280, height: Int = 800) -> BrowserTab {
  tab = open_blank_tab()
  tab.resize(width, height)
  tab.visit("/?house=42")
  scroll_to(tab, 13_100)
  tab
}

// The three jugs' lines, the point's if there is one, and the verdict.
fn findings(tab: BrowserTab) -> List<Text> {
  tab.texts(css("#chapter-appendix [role='status'] :is(li, .point, .verdict)"))
    .map(line => line.replace("\u{a0}", " "))
}

const as_told: List<Text> = [
  "Jug A 29 of 29 pins, 236°, 4.7 m/s",
  "Jug B 35 of 35 pins, 210°, 4.5 m/s",
  "Jug C 31 of 31 pins, 188°, 5.0 m/s",
  "The paths pass within 1 cm of a point 8.0 m along the wall and 4 cm in front of its face. It has moved 0 cm.",
  "It is still that wall.",
]

test "the appendix opens with every pin counted" {
  tab = open_appendix()
  expect findings(tab) == as_told
}
