import test_tabs { BrowserTab, css, wait }
import ./geometry { Point }
import ./study/report { Report }

// Turns the wheel until the story is at `position`. Each chapter is 1,000 long.
pub fn scroll_to(tab: BrowserTab, position: Int) {
  story = tab.bounding_box(css("#story"))
  tab.scroll_by(css("main > header"), 0.0, story.y + story.height * F64(position) / 14_000.0)
  wait(100ms)
}

pub fn number_at(tab: BrowserTab, target: Str, attribute: Str) -> F64 {
  tab.attribute(target, attribute)?.to_float() else panic("the attribute isn't a number")
}

// The numbers in a text, in order.
pub fn numbers_in(text: Str) -> List<F64> {
  var spaced: Text = text.replace(",", "")
  for mark in ["(", ")", ":", "°", "\u{a0}", "M", "L", "Z"] { spaced = spaced.replace(mark, " ") }
  spaced.words().list().filter_map(word => word.to_float())
}

pub fn shard(number: Int, part: Str = "") -> Text { css(".outside [data-shard='{number}'] {part}") }

// The middle of an element, in the stage's own units.
pub fn center_of(tab: BrowserTab, target: Str) -> Point {
  (stage, box) = (tab.bounding_box(css("#stage")), tab.bounding_box(target))
  middle = Point { x: box.x + box.width / 2.0 - stage.x, y: box.y + box.height / 2.0 - stage.y }
  middle * 1000.0 / stage.width
}

// The ids to leave out so that, of the jugs that have any of these numbers, only these are counted.
pub fn all_but(report: Report, numbers: [Int]) -> List<Int> {
  report.vessels
    .filter(vessel => vessel.shards.any(id => numbers.has(id + 1)))
    .flat_map(vessel => vessel.shards.filter(id => not numbers.has(id + 1)))
}
