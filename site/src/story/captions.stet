// The words of the story. Each figure in them comes from the report.
import ../geometry { Point, Span }
import ../study/opinion { Opinion, counted }
import ../study/report { Letter, Report, Vessel }
import ../study/spray { Spray }
import ./timeline { Chapter }

// This space keeps a number on the same line as its unit.
const tie = "\u{a0}"

// `by_jug` has a line for each jug, which goes between the two texts.
pub data Caption { title: Text, text: Text, by_jug: List<(Letter, Text)> = [], remark: Text = "" }

pub fn caption(report: Report, chapter: Chapter) -> Caption {
  match chapter {
    :site => Caption {
      title: "Three Jugs, Dropped Together",
      text: "A house was found at the foot of a hill. It had not been burned or robbed. It had been left, with some broken pottery on the floor.",
      remark: "The model is card. The figures are for scale.",
    }
    :finds => finds(report)
    :thickness => thickness(report)
    :curve => curve(report)
    :edge => Caption {
      title: "By broken edge",
      text: "No two cracks wander alike. Laid out in order of their longest break, some shards find their neighbors already beside them.",
      remark: "In all, {report.refit.edges.size} edges were long enough to measure. Each was tried against the rest, and each fits exactly one.",
    }
    :joins => Caption {
      title: "Joins",
      text: "The heaps are built up from the base. Whenever two shards join, a thread is tied between their pins.",
      remark: misfiled(report.entries.count(entry => entry.heap != entry.jug)),
    }
    :trial => Caption {
      title: "Three doubtful pieces",
      text: "These were set aside until last. Drag one to a gap, or scroll on and it will be done for you.",
    }
    :jugs => jugs(report)
    :sprays => sprays(report)
    :direction => direction(report)
    :speed => speed(report)
    :meeting => meeting(report)
    :room => Caption {
      title: "Behind the wall",
      text: "With the model removed, the plan shows one more room. It has no door.",
      remark: "The figure is for scale.",
    }
    :appendix => Caption { title: "A second opinion", text: "Doubt a pin? Tap to leave it out." }
  }
}

fn finds(report: Report) -> Caption {
  Caption {
    title: "The floor",
    text: "There were {report.entries.size} shards, weighing {grams(report.entries.sum(entry => entry.weight))}. A pin marks where each one lay. They make no obvious pattern.",
    remark: "Nobody came back to sweep up.",
  }
}

fn thickness(report: Report) -> Caption {
  range = Span.around(report.entries.map(entry => entry.thickness))
  Caption {
    title: "By thickness",
    text: "The shards run from {range.from.to_fixed(1)} to {range.to.to_fixed(1)}{tie}mm thick, which is too wide a range for one pot.",
    remark: "But every pot thickens toward its base, so this settles little.",
  }
}

fn curve(report: Report) -> Caption {
  range = Span.around(report.entries.map(entry => F64(entry.curve)))
  Caption {
    title: "By curve",
    text: "A shard keeps the curve of its pot. The radii here run from {range.from.to_fixed(0)} to {range.to.to_fixed(0)}{tie}mm. Set against thickness, they suggest three heaps.",
    remark: "Necks and bases stray. The heaps are only a guess.",
  }
}

fn misfiled(count: Int) -> Text {
  if count == 0 {
    return "For once, the charts had every shard in the right heap."
  }

  "The charts had put {count.with_noun("shard")} in the wrong heap. The edges overrule them."
}

fn jugs(report: Report) -> Caption {
  Caption {
    title: "Three jugs",
    text: "After {report.joins.size} joins, nothing is missing and nothing is left over.",
    by_jug: for_each_jug(
      report,
      vessel => "{vessel.shards.size} shards, {grams(vessel.shards.sum(id => report.entries[id].weight))}",
    ),
    remark: "They are ordinary water jugs, of no special interest.",
  }
}

fn sprays(report: Report) -> Caption {
  Caption {
    title: "Three sprays",
    text: "The threads have sorted the floor. A jug that falls from a shelf leaves a round patch. These are not round.",
    by_jug: for_each_jug(
      report,
      vessel => "{vessel.spray.length.to_fixed(1)}{tie}m long, {vessel.spray.width.to_fixed(1)}{tie}m wide",
    ),
  }
}

fn direction(report: Report) -> Caption {
  Caption {
    title: "Direction",
    text: "A jug that is being carried keeps going. Its heavy pieces stop first and its light ones skid on, so a spray points the way that its carrier was moving.",
    by_jug: for_each_jug(report, vessel => compass(vessel.spray.bearing(report.house.north))),
  }
}

fn speed(report: Report) -> Caption {
  Caption {
    title: "Speed",
    text: "The faster the carrier, the longer the spray. Nobody walks at these speeds.",
    by_jug: for_each_jug(report, vessel => "{vessel.spray.speed().to_fixed(1)} meters a second"),
    remark: "All three were running.",
  }
}

fn meeting(report: Report) -> Caption {
  miss = widest_miss(report.vessels.map(vessel => vessel.spray), report.meeting)
  door = report.house.distance_to_door(report.meeting)
  Caption {
    title: "From what",
    text: "Extended backward, all three paths pass within {miss} of one point. It is {meters(report.meeting.x)} along the back wall, and {centimeters(report.meeting.y.abs())} from its face.",
    remark: "The wall there is blank. The nearest door is {door.to_fixed(1)}{tie}m away.",
  }
}

// The appendix's figures. It has none for the point if the paths don't meet.
pub data OpinionWords { by_jug: List<(Letter, Text)>, point: Text?, verdict: Text }

// `opinion` is the one that's given without the pins in `left_out`.
pub fn opinion_words(report: Report, opinion: Opinion, left_out: [Int]) -> OpinionWords {
  OpinionWords {
    by_jug: for_each_jug(report, vessel => {
      spray = opinion.spray(vessel.letter)
      pins = "{counted(vessel, left_out).size} of {vessel.shards.size} pins"
      "{pins}, {spray.bearing(report.house.north)}°, {spray.speed().to_fixed(1)}{tie}m/s"
    }),
    point: opinion.meeting.map(point => {
      side = if point.y < 0.0 { "behind" } else { "in front of" }
      place = "{meters(point.x)} along the wall and {centimeters(point.y.abs())} {side} its face"
      moved = centimeters((point - report.meeting).length())
      "The paths pass within {widest_miss(opinion.sprays, point)} of a point {place}. It has moved {moved}."
    }),
    verdict: opinion.verdict(report.house).text,
  }
}

// This is rounded up, so that every path is within it.
fn widest_miss(sprays: [Spray], point: Point) -> Text {
  miss = Span.around(sprays.map(spray => spray.distance_aside(point))).to
  "{(miss * 100.0).ceil().to_fixed(0)}{tie}cm"
}

fn meters(length: F64) -> Text { "{length.to_fixed(1).replace("-0.0", "0.0")}{tie}m" }
fn centimeters(length: F64) -> Text { "{(length * 100.0).to_fixed(0)}{tie}cm" }

fn for_each_jug(report: Report, line: fn(Vessel) -> Text) -> List<(Letter, Text)> {
  report.vessels.map(vessel => (vessel.letter, line(vessel)))
}

fn grams(weight: Int) -> Text { "{weight.with_commas()}{tie}g" }

const winds: List<Text> = [
  "north", "northeast", "east", "southeast", "south", "southwest", "west", "northwest",
]

fn compass(bearing: Int) -> Text { "heading {winds[(bearing + 22) / 45 % 8]}, at {bearing}°" }

expect compass(22) == "heading north, at 22°"
expect compass(23) == "heading northeast, at 23°"
expect compass(270) == "heading west, at 270°"
expect compass(338) == "heading north, at 338°"
expect meters(-0.04) == "0.0{tie}m" and meters(-0.06) == "-0.1{tie}m"
expect misfiled(0).starts_with("For once") and misfiled(1).contains("1 shard in")
