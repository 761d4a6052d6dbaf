// A second opinion reads the sprays again, by the story's own method, with some pins left out.
import ../geometry { Point }
import ../past/house { House }
import ./report { Letter, Report, Vessel }
import ./spray { Spray, fastest_walk, meeting_point }

// No jug is read from fewer pins than this.
pub const fewest_pins = 5

// There's a spray for each jug, in order. The meeting point is none if their paths are parallel.
pub data Opinion { sprays: List<Spray>, meeting: Point? }

pub fn counted(vessel: Vessel, left_out: [Int]) -> List<Int> {
  vessel.shards.filter(id => not left_out.has(id))
}

pub fn Opinion.of(report: Report, left_out: [Int]) -> Opinion {
  sprays = report.vessels.map(
    vessel => Spray.of(counted(vessel, left_out).map(id => report.entries[id].pin()))
  )
  Opinion { sprays, meeting: meeting_point(sprays) }
}

pub fn Opinion.spray(self, jug: Letter) -> read Spray { @sprays[Int(jug)] }

pub table Verdict | text: Str {
  parallel        | "The paths do not meet."
  scattered       | "The paths do not agree."
  not_leaving     | "Not all three were leaving that point."
  not_running     | "Not all three were running."
  same_wall       | "It is still that wall."
  elsewhere       | "It is somewhere else."
}

pub fn Opinion.verdict(self, house: House) -> Verdict {
  point = @meeting else return :parallel
  if @sprays.any(spray => spray.distance_aside(point) > 0.5) { return :scattered }
  if not @sprays.all(spray => spray.distance_along(point) < 0.0) { return :not_leaving }
  if @sprays.any(spray => spray.speed() <= fastest_walk) { return :not_running }
  if house.sealed.x.has(point.x) and point.y.abs() <= 1.0 { :same_wall } else { :elsewhere }
}

pub fn can_spare_a_pin(report: Report, left_out: [Int], jug: Letter) -> Bool {
  counted(report.vessel(jug), left_out).size > fewest_pins
}

// The pin whose loss would take the point farthest from the story's. A tie goes to the first.
pub fn most_telling(report: Report, left_out: [Int]) -> Int? {
  shifts = report.entries.filter_map(entry => {
    if left_out.has(entry.id) or not can_spare_a_pin(report, left_out, entry.jug) { return none }
    point = try Opinion.of(report, left_out + [entry.id]).meeting
    (entry.id, (point - report.meeting).length())
  })

  shifts.max_by(shift => shift.1)?.0
}
