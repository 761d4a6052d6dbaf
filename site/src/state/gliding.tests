// When a doubtful shard glides to its new place, and when it's there at once.
import test_tabs { BrowserTab, becomes_true, css, open_tab, wait }
import ../geometry { Point }
import ../helpers { center_of, open_page, scroll_to, shard }
import ../study/report { Letter, excavate }
import ../trial_helpers { fit_one_and_miss_one, outcome }

with test_tabs

// Where a shard is drawn now, and each other place that it's drawn in the next half second.
fn places_of(tab: BrowserTab, number: Int) -> List<Text?> {
  var places = List<Text?>()
  for _ in 0..32 {
    place = tab.attribute(shard(number), "transform")
    if not places.has(place) { places.push(place) }
    wait(16ms)
  }

  places
}

test "a fitted shard glides to its gap, or with reduced motion is there at once" {
  (tab, is_reduced) = (open_tab("/?house=42"), each(true, false))
  tab.set_reduced_motion(is_reduced)
  scroll_to(tab, 6100)
  tab.click("Try it in Jug C")
  places = places_of(tab, 68)
  expect if is_reduced { places.size == 1 } else { places.size > 10 }
  expect center_of(tab, shard(68)).x.is_near(825.0, 15.0)
  expect outcome(tab) == "No. 68 closes Jug C: 6 of its 6 edges meet."
}

test "a fitted shard glides back to the shelf, unless the shelf has been scrolled out of sight" {
  set_time_limit(120s)
  tab = open_tab("/?house=42")
  untouched = css(".outside > :first-child")
  for (stop, glides) in [(5990, true), (5700, false)] {
    scroll_to(tab, stop)
    resting = [shard(68), untouched].map(target => tab.attribute(target, "transform"))
    scroll_to(tab, 6100)
    fit_one_and_miss_one(tab)
    wait(200ms)
    scroll_to(tab, stop)
    expect (tab.attribute(shard(68), "transform") != resting[0]) == glides
    expect tab.attribute(untouched, "transform") == resting[1]
  }
}

test "a shard that's scrolled out of the reader's hand glides back" {
  tab = open_page("/?house=42", at: 5990)
  resting = tab.attribute(shard(68), "transform")
  scroll_to(tab, 6100)
  tab.hover(css(".grip[data-shard='68']"))
  tab.pointer_down()
  tab.point_at(css("#stage"), 800.0, 750.0)
  wait(400ms)
  scroll_to(tab, 5990)
  expect tab.attribute(shard(68), "transform") != resting
  wait(400ms)
  expect tab.attribute(shard(68), "transform") == resting
}

test "wherever the reader has put a shard, it doesn't jump as the trial is left" {
  set_time_limit(120s)
  tab = open_tab("/?house=42")
  stop = each(5990, 6385)

  // It's taken to a wrong jug or its own, and then dropped or still held.
  for (x, is_dropped) in [(175.0, true), (825.0, true), (825.0, false)] {
    scroll_to(tab, 6100)
    tab.hover(css(".grip[data-shard='68']"))
    tab.pointer_down()
    tab.point_at(css("#stage"), x, 220.0)
    if is_dropped { tab.pointer_up() }
    wait(400ms)
    start = center_of(tab, shard(68))
    scroll_to(tab, stop)
    at_once = (center_of(tab, shard(68)) - start).length()
    wait(400ms)
    expect at_once < max(25.0, (center_of(tab, shard(68)) - start).length() / 2.0)
    scroll_to(tab, 5700)
  }
}

test "with reduced motion, a shard follows the pointer, and is on the shelf as soon as it's let go" {
  tab = open_tab("/?house=42")
  tab.set_reduced_motion(true)
  scroll_to(tab, 6100)
  shelved = tab.attribute(shard(79), "transform")
  tab.hover(css(".grip[data-shard='79']"))
  tab.pointer_down()
  for to in [Point { x: 800.0, y: 750.0 }, Point { x: 150.0, y: 600.0 }] {
    tab.point_at(css("#stage"), to.x, to.y)
    expect (center_of(tab, shard(79)) - to).length() < 15.0
  }

  tab.pointer_up()
  expect places_of(tab, 79) == [shelved]
}

// What a reader can do in house 42's trial.
type Move = choose(Int) | try_in(Letter) | drag(Int) | drop_at(F64, F64) | cancel | scroll(Int)

// This doesn't wait for the move to settle.
fn make(tab: BrowserTab, move: Move) {
  match move {
    :choose(number) => tab.click(css("button", text: "No. {number}"))
    :try_in(jug) => tab.click("Try it in Jug {jug.text}")
    :drag(number) => {
      tab.finger_down(css(".grip[data-shard='{number}']"), 60.0, 60.0)
      tab.finger_move(css("#stage"), 100.0, 800.0)
    }
    :drop_at(x, y) => {
      tab.finger_move(css("#stage"), x, y)
      tab.finger_up()
    }
    :cancel => tab.cancel_touch()
    :scroll(position) => scroll_to(tab, position)
  }
}

fn are_shards_still(tab: BrowserTab) -> Bool {
  boxes = tab.bounding_boxes(css(".shard"))
  not becomes_true(400ms, () => tab.bounding_boxes(css(".shard")) != boxes)
}

test "with reduced motion, no shard moves once the reader has stopped, whatever they did" {
  set_time_limit(5m)
  tab = open_tab("/?house=42")
  tab.set_reduced_motion(true)
  first = each(Move.try_in(:a), Move.try_in(:c), Move.drag(68), Move.scroll(5650))
  follow_ups: List<Move> = if first is :drag(_) {
    [:drop_at(175.0, 220.0), :drop_at(825.0, 220.0), :drop_at(500.0, 750.0), :cancel]
  } else {
    [:choose(79), :try_in(:b), :try_in(:c)]
  }

  for second in follow_ups + [Move.scroll(5650), :scroll(5990), :scroll(6700)] {
    for move in [Move.scroll(5100), :scroll(6100)] { make(tab, move) }
    for move in [first, second] {
      make(tab, move)
      expect are_shards_still(tab)
    }

    if first is :drag(_) and second is :scroll(_) { tab.finger_up() }
  }
}

test "asking for reduced motion ends a glide that has begun" {
  tab = open_page("/?house=42", at: 6100)
  tab.click("Try it in Jug C")
  tab.set_reduced_motion(true)
  wait(50ms)
  expect are_shards_still(tab) and center_of(tab, shard(68)).x.is_near(825.0, 15.0)
}
