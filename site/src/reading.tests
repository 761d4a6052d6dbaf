import test_tabs { BoundingBox, BrowserTab, css, open_tab, wait }
import ./helpers { numbers_in, scroll_to, shard }

with test_tabs

data Snapshot { boxes: List<BoundingBox>, attributes: List<Text?>, words: Text }

// The box of every shape on the stage, a sample of the exact outlines, and all the words.
fn snapshot(tab: BrowserTab) -> Snapshot {
  sample = [
    ".stems",
    ".threads.jug-a",
    ".outside > :first-child .clay",
    ".outside > :last-child .paint",
  ]
  Snapshot {
    boxes: tab.bounding_boxes(css("#stage :is(path, circle, text)")),
    attributes: sample.map(selector => tab.attribute(css(selector), "d")),
    words: tab.screen(),
  }
}

test "scrolling back undoes everything, including what was tried in the trial" {
  set_time_limit(5m)
  tab = open_tab("/")
  stops = List.filled_by(26, i => 400 + 475 * i)
  var going_down = List<Snapshot>()
  for stop in stops {
    scroll_to(tab, stop)
    going_down.push(snapshot(tab))
  }

  // The trial is tried twice: once to be left by scrolling on, and once by scrolling back.
  scroll_to(tab, 6100)
  try_each_jug(tab)
  for i, stop in reverse stops {
    scroll_to(tab, stop)
    expect snapshot(tab) == going_down[i]
    if stop == 6100 { try_each_jug(tab) }
  }
}

fn try_each_jug(tab: BrowserTab) {
  untouched = snapshot(tab)
  for letter in Letter.all { tab.click("Try it in Jug {letter.text}") }
  expect snapshot(tab).boxes != untouched.boxes
}

test "scrolling away in the middle of a drag puts the shard back" {
  tab = open_tab("/")
  scroll_to(tab, 6100)
  number = excavate(1).doubtful()[0] + 1
  resting = tab.attribute(shard(number), "transform")
  tab.hover(css(".grip[data-shard='{number}']"))
  tab.pointer_down()
  tab.point_at(css("#stage"), 500.0, 220.0)
  wait(500ms)
  expect tab.attribute(shard(number), "transform") != resting
  scroll_to(tab, 5950)
  tab.pointer_up()
  scroll_to(tab, 6100)
  expect tab.attribute(shard(number), "transform") == resting
}

test "the caption counts the shards whose heap wasn't their jug" {
  (tab, report) = (open_tab("/?house=2"), excavate(2))
  right = report.vessels.sum(
    vessel => vessel.shards.count(id => report.entries[id].heap == vessel.letter)
  )
  expect numbers_in(tab.texts(css("#chapter-joins .remark"))[0])
    == [F64(report.entries.size - right)]
  expect right > report.entries.size * 2 / 3
}

test "the page survives a reader who does things at random" {
  set_time_limit(120s)
  open_tab("/").run_random_steps(40)
}
