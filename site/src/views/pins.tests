import test_tabs { BrowserTab, css, open_tab }
import ../helpers { number_at, numbers_in, open_page, pin, scroll_to, threads }
import ../study/report { excavate }

with test_tabs

fn thread_count(tab: BrowserTab) -> Int { Letter.all.sum(letter => threads(tab, letter).size) }

test "threads come gradually, until there's one for each join that the caption counts" {
  tab = open_tab("/")
  pins = tab.count(css(".pin"))
  scroll_to(tab, 4100)
  expect thread_count(tab) == 0 and tab.count(css(".pin.placed")) == 0
  scroll_to(tab, 5100)
  expect thread_count(tab) > 0 and tab.count(css(".pin.placed")) == pins / 3
  scroll_to(tab, 6100)
  expect tab.count(css(".pin.placed")) == pins - 3
  report = excavate(1)
  untied = report.doubtful().sum(piece => report.refit.edges_of(piece).size)
  expect thread_count(tab) == report.joins.size - untied
  scroll_to(tab, 7100)
  expect tab.count(css(".pin.placed")) == pins
  expect tab.has_text(css("#chapter-jugs"), "After {thread_count(tab)} joins")
}

test "a thread runs between the pins of two shards that join" {
  (tab, report) = (open_tab("/"), excavate(1))
  scroll_to(tab, 8100)
  for i in 0..report.joins.size by 20 {
    join = report.joins[i]
    heads = [join.first, join.second].map(
      id => ["cx", "cy"].map(axis => number_at(tab, pin(id + 1), axis))
    )
    expect threads(tab, report.entries[join.first].jug)
      .any(thread => thread == heads[0] + heads[1] or thread == heads[1] + heads[0])
  }
}

test "the threads that are drawn are all of the joins, each once and in its jug's color" {
  (tab, report) = (open_tab("/?house=42"), excavate(42))
  scroll_to(tab, 8100)
  stems = numbers_in(tab.attribute(css(".stems"), "d") else "")
  heads = stems.chunks(4).map(stem => stem[2..].list())
  var drawn = List<(Int, Int)>()
  for letter in Letter.all {
    for thread in threads(tab, letter) {
      ids = thread.chunks(2)
        .map(end => heads.find_where(head => head == end) else panic("a thread ends at no pin"))
      expect ids.all(id => report.entries[id].jug == letter)
      drawn.push((min(ids[0], ids[1]), max(ids[0], ids[1])))
    }
  }

  expect drawn.sorted() == report.joins.map(join => (Int(join.first), Int(join.second))).sorted()
}

test "two shards that meet along two breaks get one thread, and count as one join" {
  tab = open_page("/?house=13013", at: 7100)
  expect tab.has_text(css("#chapter-edge"), "438 edges")
  expect tab.has_text(css("#chapter-jugs"), "After 218 joins")
  expect thread_count(tab) == 218
}

test "every thread has two different pins for its ends" {
  tab = open_page("/?house=65", at: 8100)
  for letter in Letter.all {
    for thread in threads(tab, letter) { expect thread[..2] != thread[2..] }
  }
}

test "on a phone, the pins that give the meeting point are all in sight" {
  tab = open_tab("/?house={each(177, 6478)}")
  tab.resize(390, 844)
  scroll_to(tab, 11_100)
  for box in tab.bounding_boxes(css(".pin")) { expect 0.0 < box.x and box.x + box.width < 390.0 }
}

test "pins are alike up to plate 8, and from plate 9 on a heavier shard's is larger" {
  set_time_limit(120s)
  (tab, report) = (open_tab("/?house=42"), excavate(42))
  expect report.entries[39].weight == 269 and report.entries[69].weight == 21
  for position in [1100, 8100, 8375, 9000, 10_100, 11_100, 12_100] {
    scroll_to(tab, position)
    widths = tab.bounding_boxes(css(".pin")).map(box => box.width)
    if position < 9000 {
      expect widths.all(width => width.is_near(widths[0], 0.01))
      continue
    }

    expect widths[39] > 2.0 * widths[69]
    for heavy in report.entries {
      lighter = report.entries.filter(light => light.weight < heavy.weight)
      expect lighter.all(light => widths[light.id] < widths[heavy.id])
    }
  }
}
