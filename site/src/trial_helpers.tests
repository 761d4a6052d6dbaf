// How to work the trial and read it, which the tests of gliding, tooltips and Back do too.
import test_tabs { BrowserTab, css }
import ./study/report { excavate }

pub fn outcome(tab: BrowserTab) -> Text { tab.texts(css("#outcome")).join("") }

pub fn unplaced(tab: BrowserTab) -> Int { tab.count(css(".pin:not(.placed)")) }

// In house 42, this fits one shard and leaves another held up to the wrong gap.
pub fn fit_one_and_miss_one(tab: BrowserTab) {
  tab.click(css("button", text: "No. 68"))
  tab.click("Try it in Jug C")
  expect outcome(tab).contains("No. 68 closes Jug C")
  tab.click(css("button", text: "No. {excavate(42).vessel(:b).doubtful + 1}"))
  tab.click("Try it in Jug A")
  expect outcome(tab).contains("does not fit Jug A")
}
