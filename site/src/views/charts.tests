import test_tabs { BrowserTab, css, open_tab }
import ../helpers { center_of, number_at, numbers_in, open_page, scroll_to, shard }
import ../study/report { excavate }

with test_tabs

fn tick(tab: BrowserTab, label: Str, axis: Str) -> F64 {
  number_at(tab, css(".tick", text: label), axis)
}

test "read against the axes, a shard has the thickness and the curve that its tooltip gives" {
  tab = open_tab("/")
  for is_scatter in [false, true] {
    scroll_to(tab, if is_scatter { 3100 } else { 2100 })
    (six, seven) = (tick(tab, "6.0", "x"), tick(tab, "7.0", "x"))
    for number in 1..87 by 11 {
      [_, _, thickness, curve] =
        numbers_in(tab.attribute(shard(number), "data-tip") else "") else panic("no tooltip")
      at = center_of(tab, shard(number))
      expect (6.0 + (at.x - six) / (seven - six)).is_near(thickness, 0.1)
      if is_scatter {
        (low, high) = (tick(tab, "100", "y"), tick(tab, "120", "y"))
        expect (100.0 + 20.0 * (at.y - low) / (high - low)).is_near(curve, 2.0)
      }
    }
  }
}

test "the tray is labeled in millimeters, from the longest break down" {
  tab = open_page("/", at: 4100)
  labels = numbers_in(tab.texts(css(".length")).join(" "))
  longest = excavate(1).refit.edges.map(edge => F64(edge.length) / 10.0).max()
  expect labels.first() == longest and labels.reversed().is_sorted()
  expect labels.size + tab.count(css(".pair")) == tab.count(css(".pin"))
}
