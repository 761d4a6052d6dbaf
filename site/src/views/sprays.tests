// These measure the drawing, as a reader might with a ruler, and compare that with the captions.
import test_tabs { BrowserTab, css, open_tab }
import vectors { vec2 }
import ../geometry { Span, angle_of, direction, mean_point }
import ../helpers { numbers_in, scroll_to, shard }
import ../picture/shots { camera_at }
import ../study/report { Letter, Vessel, excavate }

with test_tabs

fn points_of(tab: BrowserTab, selector: Str, attribute: Str = "d") -> List<Point> {
  numbers = numbers_in(tab.attribute(css(selector), attribute) else "")
  List.filled_by(numbers.size / 2, i => vec2(numbers[2 * i], numbers[2 * i + 1]))
}

// Takes a point of the drawing back to the plan.
fn on_plan(lens: Lens, drawn: Point) -> Point {
  offset = drawn - lens.origin
  vec2(offset.cross(lens.y), lens.x.cross(offset)) / lens.x.cross(lens.y)
}

// The feet of the pins that have one jug's color.
fn pins_of(tab: BrowserTab, lens: Lens, letter: Letter) -> List<Point> {
  stems = points_of(tab, ".stems")
  List
    .filled_by(stems.size / 2, i => i)
    .filter(i => tab.count(css(".pin.jug-{letter.name}[data-shard='{i + 1}']")) == 1)
    .map(i => on_plan(lens, stems[2 * i]))
}

// Tries each tenth of a degree that leads away from the back wall, and keeps the closest fit.
fn best_heading(pins: [Point]) -> Point {
  center = mean_point(pins)
  headings = List.filled_by(1800, tenth => direction((F64(tenth) / 10.0).to_radians()))
  headings.min_by(heading => pins.sum(pin => (pin - center).cross(heading).powi(2)))
    else panic("no headings")
}

fn quoted(tab: BrowserTab, chapter: Str, letter: Letter) -> List<F64> {
  numbers_in(tab.texts(css("#chapter-{chapter} li"))[Int(letter)])
}

test "each jug's count, length, width, bearing and speed are those of its pins" {
  set_time_limit(120s)
  number = each(1, 2)
  (tab, report) = (open_tab("/?house={number}"), excavate(number))
  scroll_to(tab, 9100)
  lens = camera_at(report, 9100).lens()
  north = points_of(tab, "#north").map(point => on_plan(lens, point))
  bar = points_of(tab, "#scale-bar").map(point => on_plan(lens, point))
  expect (bar[1] - bar[0]).length().is_near(1.0, 0.01)

  for letter in Letter.all {
    pins = pins_of(tab, lens, letter)
    heading = best_heading(pins)
    length = Span.around(pins.map(pin => pin.dot(heading))).length()
    width = Span.around(pins.map(pin => pin.cross(heading))).length()
    bearing = (angle_of(heading) - angle_of(north[1] - north[0])).to_degrees().floor_mod(360.0)
    expect quoted(tab, "jugs", letter)[0] == F64(pins.size)
    expect quoted(tab, "sprays", letter)[0].is_near(length, 0.06)
    expect quoted(tab, "sprays", letter)[1].is_near(width, 0.06)
    expect quoted(tab, "direction", letter)[0].is_near(bearing, 0.7)
    expect quoted(tab, "speed", letter)[0].is_near((4.905 * length).sqrt(), 0.06)

    shaft = points_of(tab, ".arrow.jug-{letter.name}").map(point => on_plan(lens, point))
    expect ((shaft[1] - shaft[0]).normalize_or_zero() - heading).length() < 0.005
  }
}

test "the meeting point is where the pins' own lines meet" {
  set_time_limit(120s)
  number = each(1, 2)
  (tab, report) = (open_tab("/?house={number}"), excavate(number))
  scroll_to(tab, 11_100)
  lens = camera_at(report, 11_100).lens()
  lines = Letter.all
    .map(letter => pins_of(tab, lens, letter))
    .map(pins => (mean_point(pins), best_heading(pins)))

  // Every centimeter of floor that's near the back wall is tried.
  grid = List.filled_by(1400 * 100, i => vec2(F64(i / 100), F64(i % 100 - 50)) / 100.0)
  best = grid.min_by(point => lines.sum(line => (point - line.0).cross(line.1).powi(2)))
    else panic("no grid")
  widest = Span.around(lines.map(line => (best - line.0).cross(line.1).abs())).to
  jambs = report.house.stores.flat_map(store => [store.center().x - 0.45, store.center().x + 0.45])

  [_, miss, along, off, door] =
    numbers_in(tab.texts(css("#chapter-meeting"))[0]) else panic("the caption has changed")
  expect along.is_near(best.x, 0.06) and off.is_near(best.y.abs() * 100.0, 2.0)
  expect miss.is_near(widest * 100.0 + 0.5, 1.2)
  expect door.is_near(Span.around(jambs.map(x => (vec2(x, 0.0) - best).length())).from, 0.06)
  expect (on_plan(lens, mean_point(points_of(tab, "#meeting"))) - best).length() < 0.02
  for letter in Letter.all {
    expect (on_plan(lens, points_of(tab, ".track.jug-{letter.name}")[1]) - best).length()
      < widest + 0.02
  }
}

test "a runner faces the way that their arrow points at plate 10, and keeps to it" {
  set_time_limit(120s)
  (number, face_left) = each((16, [true, true, true]), (777, [true, false, false]))
  (tab, report) = (open_tab("/?house={number}"), excavate(number))
  for position in [10_100, 11_100, 12_100] {
    scroll_to(tab, position)
    for i, vessel in report.vessels {
      [feet, size] = points_of(tab, ".jug-{vessel.letter.name} .figure", attribute: "transform")
        else panic("a figure is moved and then scaled")
      expect (size.x < 0.0) == face_left[i]
      expect (jug_middle(tab, vessel).x < feet.x) == face_left[i]
    }
  }
}

// Each shard of a whole jug is drawn from the middle of its belly.
fn jug_middle(tab: BrowserTab, vessel: Vessel) -> Point {
  seen = vessel.shards.first_where(id => tab.count(shard(id + 1)) == 1) else panic("no jug")
  points_of(tab, ".outside [data-shard='{seen + 1}']", attribute: "transform")[2]
}

test "no jug stands on a scale figure at plates 8 and 9" {
  tab = open_tab("/?house=42")
  for position in [8100, 9100] {
    scroll_to(tab, position)
    figures = tab.bounding_boxes(css(".model .figure"))
    expect figures.size == 4
    for part in tab.bounding_boxes(css(".shard, .handle")) {
      expect not figures.any(figure => figure.overlaps(part))
    }
  }

  expect Letter.all.map(letter => quoted(tab, "direction", letter)[0]) == [236.0, 210.0, 188.0]
  for words in ["within 1 cm", "8.0 m along the back wall", "4 cm from its face"] {
    expect tab.texts(css("#chapter-meeting"))[0].replace("\u{a0}", " ").contains(words)
  }
}
