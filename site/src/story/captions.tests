// The captions state some things in words, whatever the house. These measure each in their own way.
import codec
import sha256
import ../geometry { Point, full_turn, signed_area }
import ../helpers { all_but, numbers_in }
import ../picture/tray { Tray }
import ../study/report { Entry, excavate }

data Statement { chapter: Chapter, words: Text, is_true: Bool }

fn says(chapter: Chapter, words: Str, is_true: Bool) -> Statement {
  Statement { chapter, words, is_true }
}

fn statements(report: Report) -> List<Statement> {
  (entries, house) = (report.entries, report.house)
  pots = Letter.all.map(letter => entries.filter(entry => entry.jug == letter))
  ranges = pots.map(pot => thickness_range(pot))
  [
    says(
      :thickness,
      "too wide a range for one pot",
      ranges.all(range => 1.25 * range.length() < thickness_range(entries).length()),
    ),
    says(:thickness, "every pot thickens toward its base", pots.all(pot => thickens_downward(pot))),
    says(
      :thickness,
      "this settles little",
      entries.any(entry => ranges.count(range => range.has(entry.thickness)) > 1),
    ),
    says(:curve, "three heaps", Letter.all.all(heap => entries.any(entry => entry.heap == heap))),
    says(:curve, "Necks and bases stray", ends_stray(pots)),
    says(
      :edge,
      "some shards find their neighbors already beside them",
      neighbors_on_tray(report) >= 2,
    ),
    says(
      :joins,
      "built up from the base",
      pots.all(pot => pot.min_by(entry => entry.turn) is some(first) and is_base(first)),
    ),
    says(
      :trial,
      "set aside until last",
      report.doubtful().all(id => entries[id].turn >= entries.size - 3),
    ),
    says(:jugs, "nothing is missing and nothing is left over", pots.all(pot => is_whole(pot))),
    says(:sprays, "These are not round", pots.all(pot => is_drawn_out(pot))),
    says(
      :direction,
      "heavy pieces stop first and its light ones skid on",
      pots.all(pot => light_ones_lead(pot)),
    ),
    says(
      :speed,
      "All three were running",
      report.vessels.all(vessel => vessel.spray.speed() > 3.0),
    ),

    // The stretch that's outlined reaches 1.1 m each way.
    says(
      :meeting,
      "The wall there is blank",
      house.distance_to_door(Point { x: report.meeting.x, y: 0.0 }) > 1.1,
    ),
  ]
}

fn mean(values: [F64]) -> F64 { values.sum() / F64(values.size) }

// How far the mean of the second half is above that of the first.
fn rise(values: [F64]) -> F64 {
  mean(values[values.size / 2..]) - mean(values[..values.size / 2])
}

fn thickness_range(entries: [Entry]) -> Span { Span.around(entries.map(entry => entry.thickness)) }

fn thickens_downward(pot: [Entry]) -> Bool {
  by_depth =
    pot.map(entry => (-entry.shard.middle.ring.height, entry.thickness)).sorted_by(pair => pair.0)
  rise(by_depth.map(pair => pair.1)) > 0.2
}

fn is_base(entry: Entry) -> Bool { entry.shard.outline.any(spot => spot.ring.level < 1e-6) }

fn rim_level(pot: [Entry]) -> F64 {
  Span.around(pot.flat_map(entry => entry.shard.outline.map(spot => spot.ring.level))).to
}

// Shards of a rim or a base are farther from their pot's median curve than the rest are.
fn ends_stray(pots: [List<Entry>]) -> Bool {
  var ends = List<F64>(), others = List<F64>()
  for pot in pots {
    (median, rim) = (pot.map(entry => entry.curve).sorted()[pot.size / 2], rim_level(pot))
    for entry in pot {
      is_end = is_base(entry) or entry.shard.outline.any(spot => spot.ring.level > rim - 1e-6)
      edit strays = if is_end { ends } else { others }
      strays.push(F64(entry.curve - median).abs())
    }
  }

  mean(ends) > mean(others)
}

fn neighbors_on_tray(report: Report) -> Int {
  Tray.of(report.entries).exhibits.count(exhibit => {
    report.joins.any(join => exhibit.ids.has(join.first) and exhibit.ids.has(join.second))
  })
}

// The shards have the area of the pot's whole chart, and one handle.
fn is_whole(pot: [Entry]) -> Bool {
  area = pot.sum(entry => signed_area(entry.shard.outline.map(spot => Point {
    x: spot.angle,
    y: spot.ring.level,
  })))

  area.is_near(full_turn * rim_level(pot), 1e-6)
    and pot.count(entry => not entry.shard.handle.is_empty()) == 1
}

// The pins' standard deviation along their long axis is over 1.5 times that across it.
fn is_drawn_out(pot: [Entry]) -> Bool {
  (xs, ys) = (pot.map(entry => entry.at.x), pot.map(entry => entry.at.y))
  offsets = pot.map(entry => entry.at - Point { x: mean(xs), y: mean(ys) })
  total = offsets.sum(offset => offset.length_squared())
  excess = Point {
    x: offsets.sum(offset => offset.x * offset.x - offset.y * offset.y),
    y: offsets.sum(offset => 2.0 * offset.x * offset.y),
  }.length()

  ((total + excess) / (total - excess)).sqrt() > 1.5
}

// On average, the lighter half lies over half a meter farther from the back wall.
fn light_ones_lead(pot: [Entry]) -> Bool {
  pins = pot.map(entry => entry.pin()).sorted_by(pin => -pin.weight)
  rise(pins.map(pin => pin.at.y)) > 0.5
}

fn untrue_words(report: Report) -> List<Text> {
  statements(report).filter(statement => not statement.is_true).map(statement => statement.words)
}

test "the captions make the statements that are measured here" {
  report = excavate(1)
  for statement in statements(report) {
    shown = caption(report, statement.chapter)
    expect "{shown.text} {shown.remark}".contains(statement.words)
  }
}

type AnyHouse = Int where 1 <= it <= 999_999

test "what the captions say in words is true of any house" (number: AnyHouse) {
  set_time_limit(120s)
  expect untrue_words(excavate(number)) == []
}

test "a dig whose jugs could be told apart by thickness alone is invented again" {
  expect untrue_words(excavate(each(685_994, 766_814))) == []
}

// A digest of all that a house's register and captions say.
fn fingerprint(number: Int) -> Text {
  report = excavate(number)
  finds = report.entries.map(entry => {
    pin = "{entry.at.x.to_fixed(2)} {entry.at.y.to_fixed(2)}"
    "{pin} {entry.jug.text} {entry.weight} {entry.thickness.to_fixed(1)} {entry.curve} {entry.turn}"
  })

  words = Chapter.all.filter(chapter => chapter != :appendix).map(chapter => {
    shown = caption(report, chapter)
    "{shown.text} {shown.by_jug.map(line => line.1).join(" ")} {shown.remark}"
  })

  codec.hex(sha256.sha256((finds + words).join("\n"))[..6])
}

test "a link that has been shared still tells the same story" {
  expect [1, 16, 42, 777, 999_999].map(fingerprint)
    == ["8e3940c5d7f4", "39c8d43dade3", "ed9b674000df", "bf8dc1e16cb8", "d7e36fd7cae7"]
}

fn words_without(report: Report, left_out: [Int]) -> OpinionWords {
  opinion_words(report, Opinion.of(report, left_out), left_out)
}

fn point_of(words: OpinionWords) -> Text { words.point?.replace("\u{a0}", " ") else "no point" }

test "with every pin counted, the appendix quotes the story's own figures" (number: AnyHouse) {
  set_time_limit(120s)
  report = excavate(number)
  words = words_without(report, [])
  expect numbers_in(point_of(words)) == numbers_in(caption(report, :meeting).text) + [0.0]
  for i, line in words.by_jug {
    told = [Chapter.jugs, :jugs, :direction, :speed].map(
      chapter => numbers_in(caption(report, chapter).by_jug[i].1)[0]
    )
    expect numbers_in(line.1) == told
  }
}

test "the appendix quotes what five pins of a jug say, wherever that puts the point" {
  report = excavate(42)
  slow = words_without(report, all_but(report, [37, 67, 72, 79, 82]))
  expect numbers_in(slow.by_jug[0].1) == [5.0, 29.0, 230.0, 1.7]
  expect point_of(slow).contains(" 67 cm behind its face")
  expect slow.verdict == "Not all three were running."

  turned = words_without(report, all_but(report, [31, 37, 48, 79, 82]))
  expect numbers_in(turned.by_jug[0].1) == [5.0, 29.0, 47.0, 1.9]
  expect turned.verdict == "Not all three were leaving that point."

  astray = words_without(report, all_but(report, [45, 63, 70, 77, 88]))
  expect numbers_in(astray.by_jug[0].1) == [5.0, 29.0, 345.0, 2.6]
  expect point_of(astray)
    == "The paths pass within 221 cm of a point 6.8 m along the wall and 902 cm in front of its face. It has moved 905 cm."
  expect astray.verdict == "The paths do not agree."
}
