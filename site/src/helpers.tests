// What the tests of any subject may use.
import test_tabs { BoundingBox, BrowserTab, css, open_blank_tab, wait }
import ./geometry { Point }
import ./story/timeline { Chapter }
import ./study/report { Letter, Report }

pub const title = "Three Jugs, Dropped Together"
pub const telling = "Leave out the most telling pin"
pub const put_back = "Put them all back"
pub const open_register = "Open the register of finds"

// Loads the page in a window that's already set up, and scrolls to the position `at`, if any.
pub fn open_page(
  address: Str,
  at: Int? = none,
  window: (Int, Int) = (1280, 800),
  is_reduced: Bool = false,
) -> BrowserTab {
  tab = open_blank_tab()
  tab.resize(window.0, window.1)
  tab.set_reduced_motion(is_reduced)
  tab.visit(address)
  if at is some(position) { scroll_to(tab, position) } else { wait(100ms) }
  tab
}

// Turns the wheel until the story is at `position`. Each chapter is 1,000 long.
pub fn scroll_to(tab: BrowserTab, position: Int) {
  story = tab.bounding_box(css("#story"))
  tab.scroll_by(css("main > header"), 0.0, story.y + story.height * F64(position) / 14_000.0)
  wait(100ms)
}

// This counts as far as the last caption, since the note below that has no fixed height.
pub fn steps_scrolled(tab: BrowserTab) -> F64 {
  story = tab.bounding_box(css("#story"))
  min(-story.y / story.height * 14_000.0, 13_375.0)
}

pub fn lit_mark(tab: BrowserTab) -> Text { tab.name_of(css("nav [aria-current]")) }

pub fn number_at(tab: BrowserTab, target: Str, attribute: Str) -> F64 {
  tab.attribute(target, attribute)?.to_float() else panic("the attribute isn't a number")
}

// The numbers in a text, in order.
pub fn numbers_in(text: Str) -> List<F64> {
  var spaced: Text = text.replace(",", "")
  for mark in ["(", ")", ":", "°", "\u{a0}", "M", "L", "Z"] { spaced = spaced.replace(mark, " ") }
  spaced.words().list().filter_map(word => word.to_float())
}

pub fn shard(number: Int, part: Str = "") -> Text { css(".outside [data-shard='{number}'] {part}") }

// The middle of an element, in the stage's own units.
pub fn center_of(tab: BrowserTab, target: Str) -> Point {
  (stage, box) = (tab.bounding_box(css("#stage")), tab.bounding_box(target))
  middle = Point { x: box.x + box.width / 2.0 - stage.x, y: box.y + box.height / 2.0 - stage.y }
  middle * 1000.0 / stage.width
}

// A place that's some pixels from an element's middle, measured from the corner of the frame.
pub fn beside(tab: BrowserTab, target: Str, x: F64 = 0.0, y: F64 = 0.0) -> (F64, F64) {
  (frame, box) = (tab.bounding_box(css(".frame")), tab.bounding_box(target))
  (box.x + box.width / 2.0 + x - frame.x, box.y + box.height / 2.0 + y - frame.y)
}

pub fn tap_at(tab: BrowserTab, at: (F64, F64)) {
  tab.finger_down(css(".frame"), at.0, at.1)
  tab.finger_up()
}

pub fn pin(number: Int) -> Text { css(".pin[data-shard='{number}']") }

// Clicks a pin's middle, or some pixels from it, and then moves off so that no tooltip stays.
pub fn click_pin(tab: BrowserTab, number: Int, x: F64 = 0.0, y: F64 = 0.0) {
  at = beside(tab, pin(number), x, y)
  tab.point_at(css(".frame"), at.0, at.1)
  tab.pointer_down()
  tab.pointer_up()
  tab.hover(css("main > header"))
}

// The numbers of the pins that are drawn as left out.
pub fn hollow_pins(tab: BrowserTab) -> List<Int> {
  if tab.count(css(".pin.left-out")) == 0 { return [] }
  (all, hollow) = (tab.bounding_boxes(css(".pin")), tab.bounding_boxes(css(".pin.left-out")))
  hollow.map(box => (all.find(box) else panic("a hollow pin is a pin")) + 1)
}

// Each of a jug's threads is the four numbers of its two ends.
pub fn threads(tab: BrowserTab, jug: Letter, class: Str = "threads") -> List<List<F64>> {
  ends = numbers_in(tab.attribute(css(".{class}.jug-{jug.name}"), "d") else "")
  ends.chunks(4).map(thread => thread.list())
}

// The ids to leave out so that, of the jugs that have any of these numbers, only these are counted.
pub fn all_but(report: Report, numbers: [Int]) -> List<Int> {
  report.vessels
    .filter(vessel => vessel.shards.any(id => numbers.has(id + 1)))
    .flat_map(vessel => vessel.shards.filter(id => not numbers.has(id + 1)))
}

pub fn is_within(box: BoundingBox, width: Int, height: Int) -> Bool {
  (right, bottom) = (box.x + box.width, box.y + box.height)
  0.0 <= box.x and right <= F64(width) + 0.1 and 0.0 <= box.y and bottom <= F64(height) + 0.1
}

pub fn every_button(tab: BrowserTab) -> List<Text> {
  buttons = [css("main > header button")].list()
    + Chapter.all.map(chapter => css("nav > :nth-child({Int(chapter) + 1})"))
    + [3, 2, 1].map(i => css("[aria-label='Doubtful piece'] > :nth-child({i})"))
    + ["Try it in Jug A", "Try it in Jug B", "Try it in Jug C"]
    + [telling, put_back, open_register, "Dig"]
  expect buttons.size == tab.count(css("button"))
  buttons
}

// They fade out as plate 12 is left.
fn has_shards(tab: BrowserTab) -> Bool { tab.count(css(".outside")) == 1 }

// These are in the stage's own units, so they're the same in any window.
pub fn drawing(tab: BrowserTab) -> List<Text?> {
  [
    tab.attribute(css(".stems"), "d"),
    tab.attribute(css(".threads.jug-a"), "d"),
    if has_shards(tab) { tab.attribute(css(".outside > :last-child"), "transform") } else { none },
  ]
}

pub data Snapshot { boxes: List<BoundingBox>, attributes: List<Text?>, words: Text }

// The box of every shape on the stage, a sample of the exact outlines, and all the words.
pub fn snapshot(tab: BrowserTab) -> Snapshot {
  var sample: List<Text> = [".stems", ".threads.jug-a"]
  if has_shards(tab) {
    sample += [".outside > :first-child .clay", ".outside > :last-child .paint"]
  }

  Snapshot {
    boxes: tab.bounding_boxes(css("#stage :is(path, circle, text)")),
    attributes: sample.map(selector => tab.attribute(css(selector), "d")),
    words: tab.screen(),
  }
}

// A glide is over in 320 ms.
pub fn settled_at(tab: BrowserTab, position: Int) -> Snapshot {
  scroll_to(tab, position)
  wait(300ms)
  snapshot(tab)
}
