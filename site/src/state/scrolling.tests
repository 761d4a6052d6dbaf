// How the whole picture follows the scroll, going down, coming back and in a window that's resized.
import random
import test_tabs { BrowserTab, open_tab, wait }
import ../helpers { Snapshot, drawing, scroll_to, shard, snapshot, steps_scrolled }
import ../story/timeline { story_length }
import ../study/report { Letter }

with test_tabs

test "scrolling back undoes everything, including what was tried in the trial" {
  set_time_limit(5m)
  tab = open_tab("/")
  stops = List.filled_by(28, i => 400 + 475 * i)
  var going_down = List<Snapshot>()
  for stop in stops {
    scroll_to(tab, stop)
    going_down.push(snapshot(tab))
  }

  // The trial is tried twice: once to be left by scrolling on, and once by scrolling back.
  scroll_to(tab, 6100)
  try_each_jug(tab)
  for i, stop in reverse stops {
    scroll_to(tab, stop)
    expect snapshot(tab) == going_down[i]
    if stop == 6100 { try_each_jug(tab) }
  }
}

fn try_each_jug(tab: BrowserTab) {
  untouched = snapshot(tab)
  for letter in Letter.all { tab.click("Try it in Jug {letter.text}") }
  expect snapshot(tab).boxes != untouched.boxes
}

test "the picture and the caption stay, however the window is resized" {
  set_time_limit(5m)
  tab = open_tab("/")
  var rng = random.new(1)
  for _ in 0..20 {
    scroll_to(tab, rng.between(0, story_length))
    (drawn, steps) = (drawing(tab), steps_scrolled(tab))
    for _ in 0..2 {
      tab.resize(rng.between(320, 2000), rng.between(320, 2000))
      wait(100ms)
      expect drawing(tab) == drawn

      // In the shortest window, a pixel is two steps.
      expect steps_scrolled(tab).is_near(steps, 2.0)
    }
  }
}

test "with reduced motion, the picture cuts between chapters" {
  tab = open_tab("/")
  tab.set_reduced_motion(true)
  scroll_to(tab, 2100)
  still = tab.attribute(shard(1), "transform")
  scroll_to(tab, 2650)
  expect tab.attribute(shard(1), "transform") == still
  scroll_to(tab, 2750)
  expect tab.attribute(shard(1), "transform") != still
}
