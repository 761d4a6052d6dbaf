// The captions as they're shown, and the marks that lead to them.
import test_tabs { css, open_tab, wait }
import ../helpers { lit_mark, numbers_in, open_page, scroll_to }
import ../study/report { excavate }

with test_tabs

test "the chapter marks follow the scroll, and lead to their captions" {
  tab = open_page("/", at: 3100)
  expect lit_mark(tab) == "By curve"
  tab.click(css(`nav [aria-label="Speed"]`))
  wait(100ms)
  expect lit_mark(tab) == "Speed"
  expect tab.bounding_box(css("#chapter-speed .caption")).y == 0.0
}

test "there's a pin and a shard for each find that the caption counts" {
  set_time_limit(120s)
  tab = open_tab("/?house={each(1, 2)}")
  pins = tab.count(css(".pin"))
  expect tab.count(css(".outside .shard")) == pins
  expect tab.has_text(css("#chapter-finds"), "There were {pins} shards")
}

test "the caption counts the shards whose heap wasn't their jug" {
  (tab, report) = (open_tab("/?house=2"), excavate(2))
  right = report.vessels.sum(
    vessel => vessel.shards.count(id => report.entries[id].heap == vessel.letter)
  )
  expect numbers_in(tab.texts(css("#chapter-joins .remark"))[0])
    == [F64(report.entries.size - right)]
  expect right > report.entries.size * 2 / 3
}

// These include the smallest phone, both ways up, and the tightest window of each other layout.
test "every caption fits a small window, clear of the picture" {
  set_time_limit(5m)
  (width, height) = each((360, 640), (844, 390), (320, 550), (568, 320), (550, 550), (568, 481))
  tab = open_tab("/")
  tab.resize(width, height)
  for chapter in Chapter.all {
    scroll_to(tab, chapter.arrival() + 100)
    stage = tab.bounding_box(css(".stage"))
    for part in tab.bounding_boxes(css("#chapter-{chapter.name} .caption > *")) {
      expect 40.0 < part.y and part.y + part.height <= F64(height) and not part.overlaps(stage)
    }
  }

  expect not tab.overflows_horizontally(css("html"))
}

test "a small phone on its side shows the cue to scroll" {
  tab = open_tab("/")
  tab.resize(667, 331)
  cue = tab.bounding_box(css(".cue"))
  expect cue.y + cue.height <= 331.0
}
