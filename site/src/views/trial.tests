import test_tabs { BrowserTab, css, open_tab, role, wait }
import ../helpers { center_of, lit_mark, open_page, scroll_to, settled_at, shard, threads }
import ../study/report { excavate }
import ../trial_helpers { fit_one_and_miss_one, outcome, unplaced }

with test_tabs

// The numbers of the shards that are missing from jugs A, B and C in the first house.
const missing = excavate(1).vessels.map(vessel => vessel.doubtful + 1)

fn pick_up(tab: BrowserTab, number: Int) {
  at = center_of(tab, shard(number))
  tab.point_at(css(".grip[data-shard='{number}']"), 60.0, 60.0)
  tab.pointer_down()
  tab.point_at(css("#stage"), at.x, at.y - 20.0)
}

fn drop_at(tab: BrowserTab, x: F64, y: F64) {
  tab.point_at(css("#stage"), x, y)
  tab.pointer_up()
  wait(500ms)
}

test "a shard is refused by the wrong jug, and then closes the right one" {
  tab = open_page("/", at: 6100)
  tied = threads(tab, :b)
  tab.click(css("button", text: "No. {missing[1]}"))
  tab.click("Try it in Jug A")
  expect outcome(tab).starts_with("No. {missing[1]} does not fit Jug A: 0 of")
    and unplaced(tab) == 3
  tab.click("Try it in Jug B")
  expect outcome(tab).starts_with("No. {missing[1]} closes Jug B") and unplaced(tab) == 2
  expect tab.is_disabled("Try it in Jug B")
  expect threads(tab, :b).size > tied.size
}

test "all three can be dragged into place" {
  tab = open_page("/", at: 6100)
  for i, x in [175.0, 500.0, 825.0] {
    pick_up(tab, missing[i])
    drop_at(tab, x + 50.0, 220.0)
    expect center_of(tab, shard(missing[i])).x.is_near(x, 15.0)
  }

  expect unplaced(tab) == 0
}

test "a shard goes back if it's dropped on nothing, or on a jug that's whole" {
  tab = open_page("/", at: 6100)
  pick_up(tab, missing[0])
  drop_at(tab, 175.0, 220.0)
  resting = tab.attribute(shard(missing[1]), "transform")
  for y in [700.0, 220.0] {
    pick_up(tab, missing[1])
    drop_at(tab, 175.0, y)
    expect tab.attribute(shard(missing[1]), "transform") == resting and unplaced(tab) == 2
  }
}

test "a finger can drag a shard, and loses nothing by being interrupted" {
  tab = open_page("/", at: 6100)
  (grip, resting) =
    (css(".grip[data-shard='{missing[2]}']"), tab.attribute(shard(missing[2]), "transform"))
  for is_interrupted in [true, false] {
    tab.finger_down(grip, 60.0, 60.0)
    tab.finger_move(css("#stage"), 825.0, 220.0)
    if is_interrupted { tab.cancel_touch() } else { tab.finger_up() }
    wait(500ms)
    expect (tab.attribute(shard(missing[2]), "transform") == resting) == is_interrupted
  }

  expect unplaced(tab) == 2
}

test "a button that's pressed early brings the trial into view" {
  tab = open_page("/", at: 5900)
  tab.click("Try it in Jug A")
  wait(500ms)
  expect tab.bounding_box(css("#chapter-trial .caption")).y == 0.0
    and outcome(tab).contains("Jug A")
}

test "another house has a fresh trial" {
  tab = open_page("/", at: 6100)
  pick_up(tab, missing[0])
  drop_at(tab, 175.0, 220.0)
  tab.click("Another house")
  scroll_to(tab, 6100)
  expect unplaced(tab) == 3 and outcome(tab) == ""
}

test "a shard that's clicked is outlined, and a click on a jug then tries it" {
  tab = open_page("/", at: 6100)
  tab.click(css(".grip[data-shard='{missing[2]}']"))
  wait(500ms)
  expect tab.attribute(css("#in-hand"), "d") == tab.attribute(shard(missing[2], part: ".clay"), "d")
  for _ in 0..2 {
    tab.point_at(css("#stage"), 825.0, 150.0)
    tab.pointer_down()
    tab.pointer_up()
    expect outcome(tab).starts_with("No. {missing[2]} closes Jug C") and unplaced(tab) == 2
  }
}

test "pointing at a doubtful shard gives its measurements" {
  tab = open_page("/", at: 6100)
  tab.hover(css(".grip[data-shard='{missing[1]}']"))
  wait(500ms)
  expect tab.texts(role(:tooltip)).first() == tab.attribute(shard(missing[1]), "data-tip")
}

test "a drag that misses its shard tries no other" {
  tab = open_page("/", at: 6100)

  // This is on the number under the last shard.
  tab.point_at(css("#stage"), 670.0, 512.0)
  tab.pointer_down()
  drop_at(tab, 175.0, 220.0)
  expect outcome(tab) == ""
}

test "a second finger doesn't drop the shard that the first is carrying" {
  tab = open_page("/", at: 6100)
  tab.finger_down(css(".grip[data-shard='{missing[2]}']"), 60.0, 60.0)
  tab.finger_move(css("#stage"), 825.0, 220.0)
  tab.finger_down(css("#stage"), 175.0, 220.0, finger: 2)
  tab.finger_up(finger: 2)
  wait(500ms)
  expect outcome(tab) == "" and center_of(tab, shard(missing[2])).x.is_near(825.0, 15.0)
  tab.finger_up()
  expect outcome(tab).starts_with("No. {missing[2]} closes Jug C")
}

type Place = piece(Int) | jug(Letter) | floor | caption

fn point_to(tab: BrowserTab, place: Place) {
  match place {
    :piece(number) => tab.point_at(css(".grip[data-shard='{number}']"), 60.0, 60.0)
    :jug(letter) => tab.point_at(css("#stage"), 175.0 + 325.0 * F64(Int(letter)), 150.0)
    :floor => tab.point_at(css("#stage"), 500.0, 750.0)
    :caption => tab.point_at(css("#chapter-trial .caption"), 100.0, 100.0)
  }
}

type Meanwhile = nothing | finger_on_jug | finger_on_shard | finger_canceled | scroll_away_and_back

fn interrupt(tab: BrowserTab, meanwhile: Meanwhile) {
  match meanwhile {
    :nothing => {}
    :finger_on_jug | :finger_canceled => {
      tab.finger_down(css("#stage"), 500.0, 150.0)
      if meanwhile == :finger_canceled { tab.cancel_touch() } else { tab.finger_up() }
    }
    :finger_on_shard => tab.tap(css(".grip[data-shard='{missing[1]}']"))
    :scroll_away_and_back => start_over(tab)
  }
}

fn start_over(tab: BrowserTab) {
  scroll_to(tab, 5700)
  scroll_to(tab, 6100)
}

fn has_tried(tab: BrowserTab, number: Int, jug: Letter) -> Bool {
  outcome(tab).starts_with("No. {number} ") and outcome(tab).contains("Jug {jug.text}")
}

test "only a drag from a shard to a jug, or a click on a jug, makes a try" {
  set_time_limit(5m)
  tab = open_page("/", at: 6100)
  from = each(Place.piece(missing[2]), Place.jug(:a), Place.floor, Place.caption)
  for meanwhile in Meanwhile.all.filter(kind => kind == :nothing or from is :piece(_)) {
    for to in [Place.jug(:a), :jug(:c), :floor, :caption] {
      start_over(tab)
      shelved = tab.bounding_boxes(css(".grip"))
      point_to(tab, from)
      tab.pointer_down()
      interrupt(tab, meanwhile)
      point_to(tab, to)
      tab.pointer_up()
      wait(400ms)
      expect match (from, to) {
        (:piece(number), :jug(jug)) if meanwhile != :scroll_away_and_back =>
          has_tried(tab, number, jug)
        (:jug(jug), _) if to == from => has_tried(tab, missing.sorted()[0], jug)
        else => outcome(tab) == "" and tab.bounding_boxes(css(".grip")) == shelved
      }
    }
  }
}

test "closing a jug from the keyboard keeps the focus in the trial" {
  tab = open_page("/?house=42", at: 6100)
  tab.press_in("Try it in Jug C", "enter")
  wait(400ms)
  expect outcome(tab).contains("closes Jug C")
  expect tab.count(css("#chapter-trial :focus")) == 1
  tab.press("tab")
  expect tab.is_focused(css("button", text: "No. 83")) and outcome(tab).contains("closes")
}

test "a try is undone as soon as the page is scrolled back out of the trial" {
  set_time_limit(5m)
  tab = open_tab("/?house=42")
  stops = [5800, 5900, 5990]
  going_down = stops.map(stop => settled_at(tab, stop))
  untried = settled_at(tab, 6100)
  for i, stop in stops {
    fit_one_and_miss_one(tab)
    expect settled_at(tab, stop) == going_down[i]
    expect settled_at(tab, 6100) == untried
  }
}

test "the open trial is one moment, so a try survives a nudge and nothing more" {
  set_time_limit(120s)
  tab = open_tab("/?house=42")
  (earlier, untried) = (settled_at(tab, 5990), settled_at(tab, 6001))
  expect settled_at(tab, 6374) == untried and settled_at(tab, 6300) == untried

  tab.click("Try it in Jug C")
  fitted = settled_at(tab, 6300)
  expect fitted.boxes != untried.boxes and fitted.words.contains("No. 68 closes Jug C")
  expect settled_at(tab, 6100) == fitted
  expect settled_at(tab, 5990) == earlier
  expect settled_at(tab, 6300) == untried
}

test "past the trial, scrolling back retraces the way down, until the try is forgotten" {
  set_time_limit(5m)
  tab = open_tab("/?house=42")
  stops = [6100, 6400, 6500, 6670]
  untried = stops.map(stop => settled_at(tab, stop))
  beyond = settled_at(tab, 6680)

  scroll_to(tab, 6100)
  fit_one_and_miss_one(tab)
  going_down = stops.map(stop => settled_at(tab, stop))
  for i, stop in reverse stops { expect settled_at(tab, stop) == going_down[i] }

  // By the end, only the outcome and the buttons remember.
  expect going_down[2].boxes != untried[2].boxes
  expect going_down[3].boxes == untried[3].boxes and going_down[3].words != untried[3].words

  expect settled_at(tab, 6680) == beyond
  for i, stop in reverse stops { expect settled_at(tab, stop) == untried[i] }
}

test "with reduced motion, a try lasts just as long as the trial's picture" {
  set_time_limit(120s)
  tab = open_tab("/?house=42")
  tab.set_reduced_motion(true)
  (earlier, untried) = (settled_at(tab, 5650), settled_at(tab, 6100))
  fit_one_and_miss_one(tab)
  tried = settled_at(tab, 6100)
  expect tried != untried and settled_at(tab, 5750) == tried
  expect settled_at(tab, 5650) == earlier
  expect settled_at(tab, 6100) == untried
}

test "scrolling away in the middle of a drag puts the shard back" {
  tab = open_page("/", at: 6100)
  number = excavate(1).doubtful()[0] + 1
  resting = tab.attribute(shard(number), "transform")
  tab.hover(css(".grip[data-shard='{number}']"))
  tab.pointer_down()
  tab.point_at(css("#stage"), 500.0, 220.0)
  wait(500ms)
  expect tab.attribute(shard(number), "transform") != resting
  scroll_to(tab, 5950)
  tab.pointer_up()
  scroll_to(tab, 6100)
  wait(300ms)
  expect tab.attribute(shard(number), "transform") == resting
}

test "turning a phone on its side keeps the plate, and the shard that was fitted" {
  tab = open_tab("/?house=42")
  tab.resize(390, 844)
  scroll_to(tab, 6100)
  tab.click("Try it in Jug C")
  tab.resize(844, 390)
  wait(100ms)
  expect lit_mark(tab) == "Three doubtful pieces"
  expect outcome(tab).contains("No. 68 closes Jug C")
}
