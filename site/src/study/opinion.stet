// A second opinion reads the sprays again, by the story's own method, with some pins left out.
import ../geometry { Point }
import ../past/house { House }
import ./report { Letter, Report, Vessel }
import ./spray { Spray, fastest_walk, fewest_pins, meeting_point }

// There's a spray for each jug, in order. The meeting point is none if their paths are parallel.
pub data Opinion { sprays: List<Spray>, meeting: Point? }

pub fn counted(vessel: Vessel, left_out: [Int]) -> List<Int> {
  vessel.shards.filter(id => not left_out.has(id))
}

pub fn Opinion.of(report: Report, left_out: [Int]) -> Opinion {
  sprays = report.vessels.map(
    vessel => Spray.of(counted(vessel, left_out).map(id => report.entries[id].pin()))
  )
  Opinion { sprays, meeting: meeting_point(sprays) }
}

pub proof fn with_all_counted_is_the_storys(report: Report) {
  spec opinion = Opinion.of(report, [])
  claim every vessel in report.vessels { identical(opinion.spray(vessel.letter), vessel.spray) }
  claim identical(opinion.meeting, some(report.meeting))
}

pub proof fn depends_only_on_which_are_counted(report: Report, one: List<Int>, other: List<Int>) {
  require every id in 0..report.entries.size { one.has(id) == other.has(id) }
  claim identical(Opinion.of(report, one), Opinion.of(report, other))

  prove every vessel in report.vessels {
    identical(counted(vessel, one), counted(vessel, other))
  } by {
    filter_same(vessel.shards, id => not one.has(id), id => not other.has(id))
  }
}

pub fn Opinion.spray(self, jug: Letter) -> read Spray { @sprays[Int(jug)] }

pub table Verdict | text: Str {
  parallel        | "The paths do not meet."
  scattered       | "The paths do not agree."
  not_leaving     | "Not all three were leaving that point."
  not_running     | "Not all three were running."
  same_wall       | "It is still that wall."
  elsewhere       | "It is somewhere else."
}

pub fn Opinion.verdict(self, house: House) -> Verdict {
  claim (result == :parallel) == (@meeting is none)

  // The story is only upheld if all three ran from one point, at the wall of that room.
  claim (result == :same_wall)
    == (@meeting is some(point)
      and house.sealed.x.from <= point.x <= house.sealed.x.to
      and -1.0 <= point.y <= 1.0
      and every spray in @sprays {
        not (spray.distance_aside(point) > 0.5 or spray.speed() <= 2.1)
          and spray.distance_along(point) < 0.0
      })

  point = @meeting else return :parallel
  if @sprays.any(spray => spray.distance_aside(point) > 0.5) { return :scattered }
  if not @sprays.all(spray => spray.distance_along(point) < 0.0) { return :not_leaving }
  if @sprays.any(spray => spray.speed() <= fastest_walk) { return :not_running }
  if house.sealed.x.has(point.x) and point.y.abs() <= 1.0 { :same_wall } else { :elsewhere }
}

pub spec fn pins_counted(vessel: Vessel, left_out: [Int]) -> Int {
  vessel.shards.count(id => not left_out.has(id))
}

pub spec fn each_keeps_five(report: Report, left_out: [Int]) -> Bool {
  every vessel in report.vessels { pins_counted(vessel, left_out) >= 5 }
}

// Leaving a pin out costs its own jug one, and the others none.
pub proof fn costs_one_pin(report: Report, jug: Letter, left_out: List<Int>, id: Int) {
  require 0 <= id < report.entries.size, not left_out.has(id)

  spec vessel = report.vessel(jug)
  spec after = left_out + [id]
  claim pins_counted(vessel, after)
    == pins_counted(vessel, left_out) - Int(report.entries[id].jug == jug)

  if vessel.shards.find(id) is some(at) {
    count_differs_at(
      vessel.shards,
      at,
      other => not left_out.has(other),
      other => not after.has(other),
    )
  } else {
    count_same(vessel.shards, other => not left_out.has(other), other => not after.has(other))
  }
}

pub fn can_spare_a_pin(report: Report, left_out: [Int], jug: Letter) -> Bool {
  claim result == (pins_counted(report.vessel(jug), left_out) > 5)

  counted(report.vessel(jug), left_out).size > fewest_pins
}

pub fn has_enough_pins(report: Report, left_out: [Int]) -> Bool {
  claim result == each_keeps_five(report, left_out)

  report.vessels.all(vessel => vessel.shards.count(id => not left_out.has(id)) >= fewest_pins)
}

// The pin whose loss would take the point farthest from the story's.
pub fn most_telling(report: Report, left_out: [Int]) -> Int? {
  claim is_first_greatest(shifts(report, left_out), result)

  first_greatest(shifts(report, left_out))
}

// For each pin, how far from the story's the point would be without it too. That's none if it's
// already out, or its jug can't spare it, or the paths would no longer meet.
pub fn shifts(report: Report, left_out: [Int]) -> List<F64?> {
  claim result.size == report.entries.size and every id, entry in report.entries {
    is_spare = not left_out.has(id) and pins_counted(report.vessel(entry.jug), left_out) > 5
    if is_spare and Opinion.of(report, left_out + [id]).meeting is some(point) {
      identical(result[id], some((point - report.meeting).length()))
    } else {
      result[id] is none
    }
  }

  report.entries.map(entry => {
    if left_out.has(entry.id) or not can_spare_a_pin(report, left_out, entry.jug) { return none }
    point = try Opinion.of(report, left_out + [entry.id]).meeting
    (point - report.meeting).length()
  })
}

fn first_greatest(values: [F64?]) -> Int? {
  claim is_first_greatest(values, result)

  var best: Int? = none, greatest = 0.0
  for i, value in values {
    // `best` is the answer for the values so far.
    invariant is_first_greatest(values[..i], best)
    invariant if best is some(at) { identical(values[at], some(greatest)) }

    if value is some(found) and (best is none or found > greatest) { (best, greatest) = (i, found) }
  }

  best
}

// No value is greater than the one at `best`, and no earlier one is as great.
pub spec fn is_first_greatest(values: [F64?], best: Int?) -> Bool {
  at = best else return every value in values { value is none }
  values.get(at) is some(some(own)) and every i, value in values {
    if value is some(rival) { not (rival > own or (i < at and rival == own)) }
  }
}
