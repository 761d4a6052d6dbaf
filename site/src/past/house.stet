// A house that's built into a hill. Lengths are in meters. On the plan, x runs along the hall's
// back wall, whose face is at y = 0, and y runs from there toward the front door.
import random { Rng }
import vectors { vec2 }
import ../geometry { Bounds, Point, Span, direction, full_turn, span }
import ./chance { between, wobble }

pub const wall_thickness = 0.3
pub const wall_height = 2.4

// The near walls are cut down to this, so that the floor can be seen.
const stub_height = 0.45

const door_width = 0.9
const door_height = 1.95

// A door or a window.
pub data Opening { along: Span, height: Span }

pub fn Opening.is_door(self) -> Bool { @height.from == 0.0 }

pub type Axis = x | y

// A wall runs `along` its axis. Its nearer face is at `face` on the other axis.
pub data Wall {
  axis: Axis,
  along: Span,
  face: F64,
  height: F64 = wall_height,
  openings: List<Opening> = [],
}

// A point of the plan, `depth` into the wall from its nearer face.
pub fn Wall.point(self, along: F64, depth: F64) -> Point {
  match @axis {
    :x => vec2(along, @face - depth)
    :y => vec2(@face - depth, along)
  }
}

// A room's bounds are those of the floor inside its four walls.
pub data House {
  hall: Bounds,
  // These are cut into the hill, and listed from left to right.
  stores: List<Bounds>,
  wing: Bounds,
  // This is under the hill, so it's on the plan and not in the model.
  sealed: Bounds,
  // These are in order from far to near, and leave out the sealed room's.
  walls: List<Wall>,
  entrance: Span,
  hearth: Point,
  north: Point,
  // The phases of the waves in the hill's contours.
  hill: (F64, F64),
}

pub fn build_house(edit rng: Rng) -> House {
  (width, depth) = (between(edit rng, 11.0, 13.5), between(edit rng, 8.4, 9.4))
  hall = Bounds { x: span(0.0, width), y: span(0.0, depth) }
  (stores, sealed) = back_rooms(edit rng, hall)
  wing_start = between(edit rng, 1.0, 3.2)
  wing = Bounds {
    x: span(-between(edit rng, 2.0, 2.8), -wall_thickness),
    y: span(wing_start, wing_start + between(edit rng, 2.6, 4.0)),
  }

  entrance = centered(hall.x.at(between(edit rng, 0.25, 0.75)), 1.4)
  hearth = vec2(if sealed.center().x < width / 2.0 { width - 1.3 } else { 1.3 }, 1.6)
  north = direction(between(edit rng, 0.0, full_turn))
  hill = (between(edit rng, 0.0, full_turn), between(edit rng, 0.0, full_turn))
  walls =
    stores.flat_map(walls_in_hill) + wing_walls(wing) + hall_walls(hall, stores, wing, entrance)
  House { hall, stores, wing, sealed, walls, entrance, hearth, north, hill }
}

// Divides the back wall into bays. Behind each is a store, the sealed room, or just the hill.
fn back_rooms(edit rng: Rng, hall: Bounds) -> (List<Bounds>, Bounds) {
  bays = rng.between(4, 5)
  var rooms = List<Bounds>(), left = hall.x.from
  for bay in 1..=bays {
    right = hall.x.at(F64(bay) / F64(bays)) + (if bay < bays { wobble(edit rng, 0.2) } else { 0.0 })
    rooms.push(Bounds {
      x: span(left, right),
      y: span(-between(edit rng, 2.0, 3.2), -wall_thickness),
    })

    left = right + wall_thickness
  }

  var sealed = rooms.remove(rng.between(1, bays - 2))
  sealed.y.from = -between(edit rng, 3.6, 4.3)

  // A second blank bay keeps the first from standing out.
  if rng.chance(0.6) { _ = rooms.remove(rng.between(1, rooms.size - 2)) }
  (rooms, sealed)
}

fn centered(middle: F64, width: F64) -> Span { span(middle - width / 2.0, middle + width / 2.0) }

fn door_at(middle: F64) -> Opening {
  Opening { along: centered(middle, door_width), height: span(0.0, door_height) }
}

fn window_at(middle: F64) -> Opening {
  Opening { along: centered(middle, 0.7), height: span(1.1, 1.9) }
}

// Three sides of a back room. The hall's back wall is the fourth.
pub fn walls_in_hill(room: Bounds) -> List<Wall> {
  [
    Wall { axis: :x, along: room.x.inset(-wall_thickness), face: room.y.from },
    Wall { axis: :y, along: room.y, face: room.x.from },
    Wall { axis: :y, along: room.y, face: room.x.to + wall_thickness },
  ]
}

fn wing_walls(wing: Bounds) -> List<Wall> {
  along = span(wing.x.from - wall_thickness, wing.x.to)
  [
    Wall { axis: :x, along, face: wing.y.from },
    Wall { axis: :y, along: wing.y, face: wing.x.from, openings: [window_at(wing.center().y)] },
    Wall {
      axis: :x,
      along,
      face: wing.y.to + wall_thickness,
      openings: [window_at(wing.center().x)],
    },
  ]
}

fn hall_walls(hall: Bounds, stores: [Bounds], wing: Bounds, entrance: Span) -> List<Wall> {
  (outer, front) = (hall.x.inset(-wall_thickness), hall.y.to + wall_thickness)
  doors = stores.map(store => door_at(store.center().x))
  [
    Wall { axis: :x, along: outer, face: 0.0, openings: doors },
    Wall { axis: :y, along: hall.y, face: 0.0, openings: [door_at(wing.center().y)] },
    Wall { axis: :y, along: hall.y, face: outer.to, height: stub_height },
    Wall { axis: :x, along: span(outer.from, entrance.from), face: front, height: stub_height },
    Wall { axis: :x, along: span(entrance.to, outer.to), face: front, height: stub_height },
  ]
}

// How far a point is from the nearest door in any wall.
pub fn House.distance_to_door(self, point: Point) -> F64 {
  var nearest = F64.infinity()
  for wall in @walls {
    for door in wall.openings.filter(opening => opening.is_door()) {
      threshold =
        wall.point(point.component(Int(wall.axis)).clamp(door.along.from, door.along.to), 0.0)
      nearest = min(nearest, (threshold - point).length())
    }
  }

  nearest
}
