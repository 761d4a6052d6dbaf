// Invents what happened in a house, and then forgets all of it but what was left on the floor.
import random { Rng }
import vectors { vec2 }
import ../geometry { Bounds, Point, angle_of, direction, full_turn }
import ../study/measure
import ../study/spray { Pin, Spray }
import ./chance { between, wobble }
import ./house { House, build_house }
import ./jug { Form, throw_jug }
import ./paint { choose_pattern }
import ./shard { Shard, shatter }

// `at` is its pin, to the nearest centimeter, and `lie` is the angle at which it came to rest.
pub data Find { shard: Shard, at: Point, lie: F64 }

pub data Dig { house: House, finds: List<Find> }

const wall_clearance = 0.7
const pin_clearance = 0.1

pub fn invent_dig(edit rng: Rng) -> Dig {
  house = build_house(edit rng)
  pattern = choose_pattern(edit rng)
  thicknesses = rng.sample([5.2, 6.4, 7.6], 3)
  fright = vec2(house.sealed.center().x + wobble(edit rng, 0.25), 0.0)
  away = angle_of(vec2(house.hall.center().x, house.hall.y.to) - fright)

  var finds = List<Find>()
  for i, form in rng.sample(Form.all, 3) {
    jug = throw_jug(edit rng, form, thicknesses[i])
    count = rng.between(26, 30) + 3 * Int(form)
    shards = shatter(edit rng, jug, pattern, count).sorted_by(shard => -measure.weight(shard))
    (weights, taken) = (shards.map(measure.weight), finds.map(find => find.at))
    pins = fall(edit rng, weights, fright, away + F64(i - 1) * 0.41, house.hall, taken)
    for rank, shard in shards {
      finds.push(Find { shard, at: pins[rank].at, lie: between(edit rng, 0.0, full_turn) })
    }
  }

  rng.shuffle(edit finds)
  Dig { house, finds }
}

// Drops a jug again and again, until its shards stay in the hall, in a long spray that points back
// at the fright.
fn fall(
  edit rng: Rng,
  weights: [Int],
  fright: Point,
  bearing: F64,
  hall: Bounds,
  taken: [Point],
) -> List<Pin> {
  (x, y) = (hall.x.inset(wall_clearance), hall.y.inset(wall_clearance))
  loop {
    heading = direction(bearing + wobble(edit rng, 0.05))
    pins = slide(edit rng, weights, fright, heading, taken)
    is_indoors = pins.all(pin => x.has(pin.at.x) and y.has(pin.at.y))
    spray = Spray.of(pins)
    if is_indoors and spray.is_long() and spray.distance_aside(fright) < 0.08 { return pins }
  }
}

// The weights come heaviest first. Lighter shards tend to go farther, and to stray wider.
fn slide(
  edit rng: Rng,
  weights: [Int],
  from: Point,
  heading: Point,
  take taken: List<Point>,
) -> List<Pin> {
  (run, reach) = (between(edit rng, 1.6, 3.0), between(edit rng, 4.4, 6.2))
  var pins = List<Pin>()
  for rank, weight in weights {
    share = 0.8 * F64(rank) / F64(weights.size - 1) + between(edit rng, 0.0, 0.25)
    aside = wobble(edit rng, 0.4 + 0.7 * share)
    stop = from + heading * (run + reach * share) + heading.perpendicular() * aside
    at = first_clear(stop, heading, taken)
    taken.push(at)
    pins.push(Pin { at, weight })
  }

  pins
}

// A shard that would stop at another's pin skids on, a centimeter at a time, until it's clear.
fn first_clear(stop: Point, heading: Point, taken: [Point]) -> Point {
  var ahead = stop
  loop {
    at = ahead.map(meters => meters.round_to(2))
    if taken.all(other => (at - other).length() >= pin_clearance) { return at }
    ahead += heading * 0.01
  }
}
