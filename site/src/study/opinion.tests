import random
import vectors { vec2 }
import ../geometry { Bounds, Span, direction, mean_point, span }
import ../helpers { all_but }
import ./report { excavate }

fn verdict_of(report: Report, left_out: [Int]) -> Verdict {
  Opinion.of(report, left_out).verdict(report.house)
}

test "with every pin counted, the opinion is the story's" (seed: u32) {
  set_time_limit(120s)
  report = excavate(seed)
  expect Opinion.of(report, [])
    == Opinion { sprays: report.vessels.map(vessel => vessel.spray), meeting: report.meeting }
  expect verdict_of(report, []) == :same_wall
}

test "the six most telling pins of house 42 take the point away from the wall" {
  report = excavate(42)
  var left_out = List<Int>()
  for number in [53, 63, 58, 78, 13, 1] {
    expect verdict_of(report, left_out) == :same_wall
    expect most_telling(report, left_out) == number - 1
    left_out.push(number - 1)
  }

  expect verdict_of(report, left_out) == :elsewhere
}

test "five pins of a jug can tell another story" {
  report = excavate(42)
  expect verdict_of(report, all_but(report, [37, 67, 72, 79, 82])) == :not_running
  expect verdict_of(report, all_but(report, [31, 37, 48, 79, 82])) == :not_leaving
  expect verdict_of(report, all_but(report, [45, 63, 70, 77, 88])) == :scattered
}

const parallel_pins: List<Int> = [37, 48, 53, 67, 95, 22, 27, 54, 57, 65, 68, 74, 86, 91, 94]

test "no pin is telling once every jug is down to five" {
  report = excavate(42)
  left_out = all_but(report, parallel_pins)
  expect verdict_of(report, left_out) == :parallel and most_telling(report, left_out) is none
}

test "a pin whose loss would leave no point is passed over" {
  report = excavate(42)
  left_out = all_but(report, parallel_pins + [1])
  expect most_telling(report, left_out) is some(id) and id != 0 and report.entries[id].jug == :a
}

// One carrier, who is `ahead` of the point and passes it at `aside`.
fn verdict_at(x: F64, y: F64, aside: F64 = 0.0, ahead: F64 = 2.0, length: F64 = 4.0) -> Verdict {
  point = vec2(x, y)
  sound = Spray { start: point + vec2(0.0, 2.0), heading: vec2(0.0, 1.0), length: 4.0, width: 1.0 }
  odd = Spray { ..sound, start: point + vec2(aside, ahead), length }
  house = House { ..excavate(1).house, sealed: Bounds { x: span(4.0, 6.0), y: span(-4.0, -0.3) } }
  Opinion { sprays: [sound, odd, sound], meeting: point }.verdict(house)
}

test "each verdict begins just at its limit, and the first that applies is given" {
  set_time_limit(120s)
  expect verdict_at(4.0, 1.0) == :same_wall and verdict_at(6.0, -1.0) == :same_wall
  for (x, y) in [(3.999, 0.0), (6.001, 0.0), (5.0, 1.001), (5.0, -1.001)] {
    expect verdict_at(x, y) == :elsewhere
  }

  // These lengths make 2.1001 and 2.0999 meters a second.
  expect verdict_at(9.0, 0.0, length: 0.8992) == :elsewhere
  expect verdict_at(9.0, 0.0, length: 0.899) == :not_running
  expect verdict_at(9.0, 0.0, ahead: 0.001, length: 0.5) == :not_running
  expect verdict_at(9.0, 0.0, ahead: 0.0, length: 0.5) == :not_leaving
  expect verdict_at(9.0, 0.0, aside: 0.5, ahead: 0.0, length: 0.5) == :not_leaving
  expect verdict_at(9.0, 0.0, aside: -0.501, ahead: 0.0, length: 0.5) == :scattered
}

// This tries each hundredth of a degree for the closest fit, and points it away from the weight.
fn fitted_by_hand(report: Report, ids: [Int]) -> Spray {
  (pins, weights) =
    (ids.map(id => report.entries[id].at), ids.map(id => F64(report.entries[id].weight)))
  center = mean_point(pins)
  axes = List.filled_by(18_000, i => direction((F64(i) / 100.0).to_radians()))
  axis =
    axes.min_by(tried => pins.sum(pin => (pin - center).cross(tried).powi(2))) else panic("no axes")
  balance =
    mean_point(List.filled_by(ids.size, i => pins[i] * weights[i])) * F64(ids.size) / weights.sum()
  heading = if (balance - center).dot(axis) > 0.0 { -axis } else { axis }
  along = Span.around(pins.map(pin => (pin - center).dot(heading)))
  Spray { start: center + heading * along.from, heading, length: along.length(), width: 0.0 }
}

test "an opinion is read from the counted pins alone, in whatever order the rest went" (seed: u32) {
  set_time_limit(5m)
  var rng = random.new(seed)
  report = excavate(seed)
  kept = report.vessels.map(vessel => rng.sample(vessel.shards, rng.between(5, 26)))
  var left_out = all_but(report, kept.flatten().map(id => id + 1))
  opinion = Opinion.of(report, left_out)
  for jug, ids in kept {
    (spray, expected) = (opinion.sprays[jug], fitted_by_hand(report, ids))
    expect (spray.heading - expected.heading).length() < 0.001
    expect (spray.start - expected.start).length() < 0.001
    expect spray.length.is_near(expected.length, 0.001)
  }

  // No small step brings the point nearer to the paths.
  if opinion.meeting is some(point) {
    misses = [
      vec2(0.0, 0.0), vec2(0.005, 0.0), vec2(-0.005, 0.0), vec2(0.0, 0.005), vec2(0.0, -0.005),
    ].map(
      step => opinion.sprays.sum(spray => (point + step - spray.start).cross(spray.heading).powi(2))
    )
    expect misses.min() == misses[0]
  }

  telling = most_telling(report, left_out)
  rng.shuffle(edit left_out)
  expect Opinion.of(report, left_out) == opinion and most_telling(report, left_out) == telling

  spare = kept.filter(ids => ids.size > 5).flatten().sorted()
  shifts = spare.map(
    id => Opinion.of(report, left_out + [id]).meeting.map(at => (at - report.meeting).length())
      else -1.0
  )
  expect telling
    == shifts.find_where(shift => shift >= 0.0 and shifts.max() == shift).map(i => spare[i])
}

expect first_greatest([none, some(1.0), some(2.0), none, some(2.0)]) == 2
expect first_greatest([none, some(0.0)]) == 1 and first_greatest([none]) is none
