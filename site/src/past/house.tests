import random

fn Bounds.has(self, point: Point) -> Bool { @x.has(point.x) and @y.has(point.y) }

// Counts the doors and windows that have the room just to one side of them.
fn openings_into(room: Bounds, walls: [Wall]) -> Int {
  walls.sum(wall => wall.openings.count(opening => {
    [opening.along.from, opening.along.to].any(jamb => {
      room.has(wall.point(jamb, -0.1)) or room.has(wall.point(jamb, wall_thickness + 0.1))
    })
  }))
}

test "every store has a door, and the sealed room has no opening at all" (seed: u32) {
  var rng = random.new(seed)
  house = build_house(edit rng)
  walls = house.walls + walls_in_hill(house.sealed)
  expect openings_into(house.sealed, walls) == 0
  expect house.stores.size >= 2
  for store in house.stores {
    expect openings_into(store, walls) == 1
    expect store.x.to < house.sealed.x.from or house.sealed.x.to < store.x.from
  }
}

test "the distance to a door is measured to its nearer jamb" {
  var rng = random.new(1)
  house = build_house(edit rng)
  jamb = house.stores[1].center().x + 0.45
  expect house.distance_to_door(vec2(jamb + 0.3, 0.4)).is_near(0.5, 1e-9)
}
