// These measure the picture's lettering on the screen.
import test_tabs { BoundingBox, BrowserTab, css, wait }
import vectors { vec2 }
import ../geometry { Bounds, span }
import ../helpers { numbers_in, open_page, scroll_to }

with test_tabs

// A line of 10 pixel type is 11 pixels tall, or more in some fonts.
fn is_legible(box: BoundingBox) -> Bool { box.height.round_to(1) >= 11.0 }

fn bounds_of(box: BoundingBox) -> Bounds {
  Bounds { x: span(box.x, box.x + box.width), y: span(box.y, box.y + box.height) }
}

// The browser's own box is loose around a shard that has been turned, so this follows the outline.
fn shard_bounds(tab: BrowserTab) -> List<Bounds> {
  stage = tab.bounding_box(css("#stage"))
  List.filled_by(tab.count(css(".outside .shard")), turn => {
    shard = ".outside > :nth-child({turn + 1})"
    [cosine, sine, _, _, x, y] = numbers_in(tab.attribute(css(shard), "transform") else "")
      else panic("a shard is placed by a matrix")
    sketch = numbers_in(tab.attribute(css("{shard} .clay"), "d") else "")
    Bounds.around(List.filled_by(sketch.size / 2, i => {
      drawn = vec2(x, y) + vec2(sketch[2 * i], sketch[2 * i + 1]).rotate(vec2(cosine, sine))
      vec2(stage.x, stage.y) + drawn * stage.width / 1000.0
    }))
  })
}

// The lettering that's painted before the shards are.
const under_shards = "#stage > :has(~ * > .outside) text"

fn touching_shards(tab: BrowserTab, selector: Str) -> List<Text> {
  if tab.count(css(selector)) == 0 { return [] }
  (shards, texts) = (shard_bounds(tab), tab.texts(css(selector)))
  var touching = List<Text>()
  for i, box in tab.bounding_boxes(css(selector)) {
    if shards.any(piece => piece.gap_to(bounds_of(box)) <= 0.0) { touching.push(texts[i]) }
  }

  touching
}

test "on a phone, the tray has every shard, and lengths that can be read in each row" {
  set_time_limit(120s)
  tab = open_page("/?house=777", at: 4100, window: (390, 800))
  lengths = tab.bounding_boxes(css(".length"))
  expect tab.count(css(".outside .shard")) == 88
  expect lengths.all(is_legible) and touching_shards(tab, ".length") == []
  expect Set.of(lengths.map(box => box.y.round().to_int_clamped())).size == 6
  expect tab.count(css(".pair .length")) == 18

  tab.resize(1280, 800)
  wait(100ms)
  expect tab.texts(css(".length")).size == 70 and tab.texts(css(".pair .length")).size == 18
}

test "in a large window, no length touches a shard" {
  set_time_limit(120s)
  tab = open_page("/?house=42", at: 4100)
  expect tab.texts(css(".length")).has("80.9")
  expect touching_shards(tab, ".length") == []
}

test "on a phone on its side, the axes, the jugs' names and the shelf's numbers can be read" {
  tab = open_page("/?house=42", at: 3100, window: (800, 390))
  expect tab.bounding_boxes(css("#thickness-axis text, #curve-axis text")).all(is_legible)
  scroll_to(tab, 6100)
  for words in ["Jug A", "No. 68"] {
    expect is_legible(tab.bounding_box(css("#stage text", text: words)))
  }
}

test "a large shard hides neither its own number nor a jug's name" {
  set_time_limit(120s)
  tab = open_page("/?house={each(200, 929)}", at: 6100, window: (800, 390))
  expect touching_shards(tab, under_shards) == []
}

// House 929 has a very large doubtful shard, and 6499 has a crowded axis.
test "on every plate, all lettering can be read, and none is cut off or overlaps another" {
  set_time_limit(5m)
  (house, window) = (each(1, 929, 6499), each((390, 800), (800, 390), (1280, 800)))
  tab = open_page("/?house={house}", at: 100, window: window)
  stage = bounds_of(tab.bounding_box(css(".stage")))
  var lettered = List<Int>()
  for plate in 0..=13 {
    scroll_to(tab, 1000 * plate + 100)
    if tab.count(css("#stage text")) == 0 { continue }
    lettered.push(plate)
    boxes = tab.bounding_boxes(css("#stage text"))
    for i, box in boxes {
      expect not boxes[..i].any(other => other.overlaps(box))
      expect is_legible(box)
      Bounds { x, y } = bounds_of(box)
      expect [x.from, x.to].all(at => stage.x.has(at)) and [y.from, y.to].all(at => stage.y.has(at))
    }

    expect touching_shards(tab, under_shards) == []
    if plate == 4 { expect touching_shards(tab, ".length") == [] }
  }

  expect lettered == [2, 3, 4, 5, 6, 7, 8, 9]
}
