import random
import test_tabs { BoundingBox, BrowserTab, becomes_true, css, open_tab, wait }
import ./helpers {
  center_of, click_pin, drawing, has_shards, hollow_pins, lit_mark, numbers_in, open_page,
  open_register, scroll_to, shard, steps_scrolled, telling,
}

with test_tabs

data Snapshot { boxes: List<BoundingBox>, attributes: List<Text?>, words: Text }

// The box of every shape on the stage, a sample of the exact outlines, and all the words.
fn snapshot(tab: BrowserTab) -> Snapshot {
  var sample: List<Text> = [".stems", ".threads.jug-a"]
  if has_shards(tab) {
    sample += [".outside > :first-child .clay", ".outside > :last-child .paint"]
  }

  Snapshot {
    boxes: tab.bounding_boxes(css("#stage :is(path, circle, text)")),
    attributes: sample.map(selector => tab.attribute(css(selector), "d")),
    words: tab.screen(),
  }
}

test "scrolling back undoes everything, including what was tried in the trial" {
  set_time_limit(5m)
  tab = open_tab("/")
  stops = List.filled_by(28, i => 400 + 475 * i)
  var going_down = List<Snapshot>()
  for stop in stops {
    scroll_to(tab, stop)
    going_down.push(snapshot(tab))
  }

  // The trial is tried twice: once to be left by scrolling on, and once by scrolling back.
  scroll_to(tab, 6100)
  try_each_jug(tab)
  for i, stop in reverse stops {
    scroll_to(tab, stop)
    expect snapshot(tab) == going_down[i]
    if stop == 6100 { try_each_jug(tab) }
  }
}

fn try_each_jug(tab: BrowserTab) {
  untouched = snapshot(tab)
  for letter in Letter.all { tab.click("Try it in Jug {letter.text}") }
  expect snapshot(tab).boxes != untouched.boxes
}

// In house 42, this fits one shard and leaves another held up to the wrong gap.
fn fit_one_and_miss_one(tab: BrowserTab) {
  tab.click(css("button", text: "No. 68"))
  tab.click("Try it in Jug C")
  expect tab.has_text(css("#verdict"), "No. 68 closes Jug C")
  tab.click(css("button", text: "No. {excavate(42).vessel(:b).doubtful + 1}"))
  tab.click("Try it in Jug A")
  expect tab.has_text(css("#verdict"), "does not fit Jug A")
}

// A glide is over in 320 ms.
fn settled_at(tab: BrowserTab, position: Int) -> Snapshot {
  scroll_to(tab, position)
  wait(300ms)
  snapshot(tab)
}

test "a try is undone as soon as the page is scrolled back out of the trial" {
  set_time_limit(5m)
  tab = open_tab("/?house=42")
  stops = [5800, 5900, 5990]
  going_down = stops.map(stop => settled_at(tab, stop))
  untried = settled_at(tab, 6100)
  for i, stop in stops {
    fit_one_and_miss_one(tab)
    expect settled_at(tab, stop) == going_down[i]
    expect settled_at(tab, 6100) == untried
  }
}

test "the open trial is one moment, so a try survives a nudge and nothing more" {
  set_time_limit(120s)
  tab = open_tab("/?house=42")
  (earlier, untried) = (settled_at(tab, 5990), settled_at(tab, 6001))
  expect settled_at(tab, 6374) == untried and settled_at(tab, 6300) == untried

  tab.click("Try it in Jug C")
  fitted = settled_at(tab, 6300)
  expect fitted.boxes != untried.boxes and fitted.words.contains("No. 68 closes Jug C")
  expect settled_at(tab, 6100) == fitted
  expect settled_at(tab, 5990) == earlier
  expect settled_at(tab, 6300) == untried
}

test "past the trial, scrolling back retraces the way down, until the try is forgotten" {
  set_time_limit(5m)
  tab = open_tab("/?house=42")
  stops = [6100, 6400, 6500, 6670]
  untried = stops.map(stop => settled_at(tab, stop))
  beyond = settled_at(tab, 6680)

  scroll_to(tab, 6100)
  fit_one_and_miss_one(tab)
  going_down = stops.map(stop => settled_at(tab, stop))
  for i, stop in reverse stops { expect settled_at(tab, stop) == going_down[i] }

  // By the end, only the verdict and the buttons remember.
  expect going_down[2].boxes != untried[2].boxes
  expect going_down[3].boxes == untried[3].boxes and going_down[3].words != untried[3].words

  expect settled_at(tab, 6680) == beyond
  for i, stop in reverse stops { expect settled_at(tab, stop) == untried[i] }
}

test "a fitted shard glides back to the shelf, unless the shelf has been scrolled out of sight" {
  set_time_limit(120s)
  tab = open_tab("/?house=42")
  untouched = css(".outside > :first-child")
  for (stop, glides) in [(5990, true), (5700, false)] {
    scroll_to(tab, stop)
    resting = [shard(68), untouched].map(target => tab.attribute(target, "transform"))
    scroll_to(tab, 6100)
    fit_one_and_miss_one(tab)
    wait(200ms)
    scroll_to(tab, stop)
    expect (tab.attribute(shard(68), "transform") != resting[0]) == glides
    expect tab.attribute(untouched, "transform") == resting[1]
  }
}

test "with reduced motion, a try lasts just as long as the trial's picture" {
  set_time_limit(120s)
  tab = open_tab("/?house=42")
  tab.set_reduced_motion(true)
  (earlier, untried) = (settled_at(tab, 5650), settled_at(tab, 6100))
  fit_one_and_miss_one(tab)
  tried = settled_at(tab, 6100)
  expect tried != untried and settled_at(tab, 5750) == tried
  expect settled_at(tab, 5650) == earlier
  expect settled_at(tab, 6100) == untried
}

// Where a shard is drawn now, and each other place that it's drawn in the next half second.
fn places_of(tab: BrowserTab, number: Int) -> List<Text?> {
  var places = List<Text?>()
  for _ in 0..32 {
    place = tab.attribute(shard(number), "transform")
    if not places.has(place) { places.push(place) }
    wait(16ms)
  }

  places
}

test "a fitted shard glides to its gap, or with reduced motion is there at once" {
  (tab, is_reduced) = (open_tab("/?house=42"), each(true, false))
  tab.set_reduced_motion(is_reduced)
  scroll_to(tab, 6100)
  tab.click("Try it in Jug C")
  places = places_of(tab, 68)
  expect if is_reduced { places.size == 1 } else { places.size > 10 }
  expect center_of(tab, shard(68)).x.is_near(825.0, 15.0)
  expect tab.texts(css("#verdict")) == ["No. 68 closes Jug C: 6 of its 6 edges meet."]
}

test "with reduced motion, a shard follows the pointer, and is on the shelf as soon as it's let go" {
  tab = open_tab("/?house=42")
  tab.set_reduced_motion(true)
  scroll_to(tab, 6100)
  shelved = tab.attribute(shard(79), "transform")
  tab.hover(css(".grip[data-shard='79']"))
  tab.pointer_down()
  for to in [Point { x: 800.0, y: 750.0 }, Point { x: 150.0, y: 600.0 }] {
    tab.point_at(css("#stage"), to.x, to.y)
    expect (center_of(tab, shard(79)) - to).length() < 15.0
  }

  tab.pointer_up()
  expect places_of(tab, 79) == [shelved]
}

// What a reader can do in house 42's trial.
type Move = choose(Int) | try_in(Letter) | drag(Int) | drop_at(F64, F64) | cancel | scroll(Int)

// This doesn't wait for the move to settle.
fn make(tab: BrowserTab, move: Move) {
  match move {
    :choose(number) => tab.click(css("button", text: "No. {number}"))
    :try_in(jug) => tab.click("Try it in Jug {jug.text}")
    :drag(number) => {
      tab.finger_down(css(".grip[data-shard='{number}']"), 60.0, 60.0)
      tab.finger_move(css("#stage"), 100.0, 800.0)
    }
    :drop_at(x, y) => {
      tab.finger_move(css("#stage"), x, y)
      tab.finger_up()
    }
    :cancel => tab.cancel_touch()
    :scroll(position) => scroll_to(tab, position)
  }
}

fn are_shards_still(tab: BrowserTab) -> Bool {
  boxes = tab.bounding_boxes(css(".shard"))
  not becomes_true(400ms, () => tab.bounding_boxes(css(".shard")) != boxes)
}

test "with reduced motion, no shard moves once the reader has stopped, whatever they did" {
  set_time_limit(5m)
  tab = open_tab("/?house=42")
  tab.set_reduced_motion(true)
  first = each(Move.try_in(:a), Move.try_in(:c), Move.drag(68), Move.scroll(5650))
  follow_ups: List<Move> = if first is :drag(_) {
    [:drop_at(175.0, 220.0), :drop_at(825.0, 220.0), :drop_at(500.0, 750.0), :cancel]
  } else {
    [:choose(79), :try_in(:b), :try_in(:c)]
  }

  for second in follow_ups + [Move.scroll(5650), :scroll(5990), :scroll(6700)] {
    for move in [Move.scroll(5100), :scroll(6100)] { make(tab, move) }
    for move in [first, second] {
      make(tab, move)
      expect are_shards_still(tab)
    }

    if first is :drag(_) and second is :scroll(_) { tab.finger_up() }
  }
}

test "asking for reduced motion ends a glide that has begun" {
  tab = open_page("/?house=42", at: 6100)
  tab.click("Try it in Jug C")
  tab.set_reduced_motion(true)
  wait(50ms)
  expect are_shards_still(tab) and center_of(tab, shard(68)).x.is_near(825.0, 15.0)
}

test "scrolling away in the middle of a drag puts the shard back" {
  tab = open_page("/", at: 6100)
  number = excavate(1).doubtful()[0] + 1
  resting = tab.attribute(shard(number), "transform")
  tab.hover(css(".grip[data-shard='{number}']"))
  tab.pointer_down()
  tab.point_at(css("#stage"), 500.0, 220.0)
  wait(500ms)
  expect tab.attribute(shard(number), "transform") != resting
  scroll_to(tab, 5950)
  tab.pointer_up()
  scroll_to(tab, 6100)
  wait(300ms)
  expect tab.attribute(shard(number), "transform") == resting
}

test "a shard that's scrolled out of the reader's hand glides back" {
  tab = open_page("/?house=42", at: 5990)
  resting = tab.attribute(shard(68), "transform")
  scroll_to(tab, 6100)
  tab.hover(css(".grip[data-shard='68']"))
  tab.pointer_down()
  tab.point_at(css("#stage"), 800.0, 750.0)
  wait(400ms)
  scroll_to(tab, 5990)
  expect tab.attribute(shard(68), "transform") != resting
  wait(400ms)
  expect tab.attribute(shard(68), "transform") == resting
}

test "wherever the reader has put a shard, it doesn't jump as the trial is left" {
  set_time_limit(120s)
  tab = open_tab("/?house=42")
  stop = each(5990, 6385)

  // It's taken to a wrong jug or its own, and then dropped or still held.
  for (x, is_dropped) in [(175.0, true), (825.0, true), (825.0, false)] {
    scroll_to(tab, 6100)
    tab.hover(css(".grip[data-shard='68']"))
    tab.pointer_down()
    tab.point_at(css("#stage"), x, 220.0)
    if is_dropped { tab.pointer_up() }
    wait(400ms)
    start = center_of(tab, shard(68))
    scroll_to(tab, stop)
    at_once = (center_of(tab, shard(68)) - start).length()
    wait(400ms)
    expect at_once < max(25.0, (center_of(tab, shard(68)) - start).length() / 2.0)
    scroll_to(tab, 5700)
  }
}

test "turning a phone on its side keeps the plate, and the shard that was fitted" {
  tab = open_tab("/?house=42")
  tab.resize(390, 844)
  scroll_to(tab, 6100)
  tab.click("Try it in Jug C")
  tab.resize(844, 390)
  wait(100ms)
  expect lit_mark(tab) == "Three doubtful pieces"
  expect tab.has_text(css("#verdict"), "No. 68 closes Jug C")
}

test "the picture and the caption stay, however the window is resized" {
  set_time_limit(5m)
  tab = open_tab("/")
  var rng = random.new(1)
  for _ in 0..20 {
    scroll_to(tab, rng.between(0, story_length))
    (drawn, steps) = (drawing(tab), steps_scrolled(tab))
    for _ in 0..2 {
      tab.resize(rng.between(320, 2000), rng.between(320, 2000))
      wait(100ms)
      expect drawing(tab) == drawn

      // In the shortest window, a pixel is two steps.
      expect steps_scrolled(tab).is_near(steps, 2.0)
    }
  }
}

test "the caption counts the shards whose heap wasn't their jug" {
  (tab, report) = (open_tab("/?house=2"), excavate(2))
  right = report.vessels.sum(
    vessel => vessel.shards.count(id => report.entries[id].heap == vessel.letter)
  )
  expect numbers_in(tab.texts(css("#chapter-joins .remark"))[0])
    == [F64(report.entries.size - right)]
  expect right > report.entries.size * 2 / 3
}

test "the page survives a reader who does things at random" {
  set_time_limit(120s)
  open_tab("/").run_random_steps(40)
}

test "a pin stays out to the foot of the page and through a turn, and scrolling back undoes it" {
  set_time_limit(5m)
  tab = open_tab("/?house=42")
  tab.resize(800, 390)
  stops = [6100, 11_100, 12_100, 12_680, 13_100]
  going_down = stops.map(stop => settled_at(tab, stop))
  tab.resize(390, 800)
  wait(100ms)
  click_pin(tab, 53)
  for stop in [15_000, 13_002] {
    scroll_to(tab, stop)
    for (width, height) in [(800, 390), (390, 800), (800, 390), (390, 800)] {
      tab.resize(width, height)
      wait(100ms)
      expect hollow_pins(tab) == [53]
    }
  }

  tab.resize(800, 390)
  wait(100ms)
  for i, stop in reverse stops[..4] {
    expect hollow_pins(tab) == [53]
    expect settled_at(tab, stop) == going_down[i]
    if stop > 6100 {
      click_pin(tab, 53)
      expect snapshot(tab) == going_down[i]
    }

    expect settled_at(tab, 13_100) == going_down[4]
    click_pin(tab, 53)
  }

  told = tab.texts(css("#chapter-meeting"))[0].replace("\u{a0}", " ")
  expect told.contains("within 1 cm") and told.contains("4 cm from its face")
}

test "the appendix is one moment, which a reload keeps" {
  set_time_limit(120s)
  tab = open_tab("/?house=42")
  untouched = settled_at(tab, 13_001)
  tab.click(telling)
  changed = snapshot(tab)
  expect changed != untouched
  expect settled_at(tab, 15_000) == changed and settled_at(tab, 13_001) == changed
  tab.reload()
  wait(100ms)
  expect snapshot(tab) == changed
  scroll_to(tab, 12_680)
  expect settled_at(tab, 13_001) == untouched
}

test "a button or a checkbox that's used early brings the appendix, and then acts" {
  set_time_limit(120s)
  tab = open_tab("/?house=42")
  tab.resize(390, 800)
  (control, stop) = each((telling, 12_700), (telling, 6100), (open_register, 11_100))
  tab.focus(control)
  scroll_to(tab, stop)
  tab.press("enter")
  if control != telling { tab.click("Counted: No. 1") }
  wait(400ms)
  expect hollow_pins(tab).size == 1 and 13_000.0 <= steps_scrolled(tab) < 13_375.0
}

test "with reduced motion, a pin stays out just as long as the appendix's picture" {
  set_time_limit(120s)
  tab = open_tab("/?house=42")
  tab.set_reduced_motion(true)
  (earlier, untouched) = (settled_at(tab, 12_680), settled_at(tab, 12_695))
  click_pin(tab, 53)
  changed = snapshot(tab)
  expect hollow_pins(tab) == [53]
  expect settled_at(tab, 13_100) == changed and settled_at(tab, 12_695) == changed
  expect settled_at(tab, 12_680) == earlier
  expect settled_at(tab, 13_100) == untouched
}
