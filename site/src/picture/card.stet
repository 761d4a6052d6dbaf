// Cuts the house and its hill out of white card. The camera always looks from the front and the
// right, so one order of painting suits every view.
import vectors { Vec3, vec2 }
import ../geometry {
  Bounds, Point, Point3, Span, direction, full_turn, rectangle, signed_area, span,
}
import ../past/house { House, Wall, wall_height, wall_thickness }
import ./camera { Lens }
import ./path

pub type Tone = board | floor | shadow | front | side | hill | cut

pub data Face { tone: Tone, loops: List<List<Point3>> }

pub fn Face.path(self, lens: Lens) -> Text {
  path.polygons(@loops.map(corners => {
    // Loops that overlap would cancel out unless they all ran the same way.
    drawn = corners.map(corner => lens.project(corner))
    if signed_area(drawn) < 0.0 { drawn.reversed() } else { drawn }
  }))
}

// This many sheets of hill come level with the tops of the walls.
const sheets = 8
const sheet_height = wall_height / F64(sheets)

const shadow_per_meter = vec2(0.6, 0.3)

pub fn board(house: House) -> Bounds {
  Bounds { x: span(-3.8, house.hall.x.to + 2.2), y: span(-7.0, house.hall.y.to + 1.7) }
}

pub fn cut_model(house: House) -> List<Face> {
  (edge, outer) = (board(house), house.hall.x.inset(-wall_thickness))
  rooms = house.stores + [house.hall, house.wing]
  var faces = block(edge.corners(), span(-0.25, 0.0), :board)
  faces.push(level(rooms.map(room => room.corners()), 0.0, :floor))
  faces.push(Face { tone: :shadow, loops: house.walls.flat_map(shadow_of) })
  faces += flank(house, outer.from, edge.x.from)
  faces += house.walls.flat_map(wall_faces)
  faces += flank(house, outer.to, edge.x.to)
  faces += hilltop(house)
  faces += hearth(house.hearth)
  faces + [
    Face {
      tone: :cut,
      loops: house.walls.map(wall => raised(footprint(wall, wall.along), wall.height)),
    },
  ]
}

fn raised(polygon: [Point], height: F64) -> List<Point3> {
  polygon.map(corner => Vec3.of(corner, height))
}

fn level(polygons: [List<Point>], height: F64, tone: Tone) -> Face {
  Face { tone, loops: polygons.map(polygon => raised(polygon, height)) }
}

fn upright(from: Point, to: Point, height: Span) -> List<Point3> {
  raised([from, to], height.to) + raised([to, from], height.from)
}

fn block(base: List<Point>, height: Span, top: Tone) -> List<Face> {
  sides = List.filled_by(base.size, i => upright(base[i], base[(i + 1) % base.size], height))
  right = Span.around(base.map(corner => corner.x)).to
  shaded = sides.filter(side => side.all(corner => corner.x == right))
  [
    Face { tone: :front, loops: sides },
    Face { tone: :side, loops: shaded },
    level([base], height.to, top),
  ]
}

pub fn footprint(wall: Wall, along: Span) -> List<Point> {
  (near, far) = (wall.point(along.to, 0.0), wall.point(along.from, wall_thickness))
  rectangle(span(far.x, near.x), span(far.y, near.y))
}

// The stretches of a wall that are between its openings.
pub fn piers(wall: Wall) -> List<Span> {
  var stretches = List<Span>(), start = wall.along.from
  for opening in wall.openings {
    stretches.push(span(start, opening.along.from))
    start = opening.along.to
  }

  stretches + [span(start, wall.along.to)]
}

fn panel(wall: Wall, along: Span, height: Span) -> List<Point3> {
  upright(wall.point(along.from, 0.0), wall.point(along.to, 0.0), height)
}

fn panels(wall: Wall) -> List<List<Point3>> {
  piers(wall).map(along => panel(wall, along, span(0.0, wall.height)))
    + wall.openings.map(hole => panel(wall, hole.along, span(0.0, hole.height.from)))
    + wall.openings.map(hole => panel(wall, hole.along, span(hole.height.to, wall.height)))
}

fn cross_section(wall: Wall, along: F64, height: Span) -> List<Point3> {
  upright(wall.point(along, 0.0), wall.point(along, wall_thickness), height)
}

fn end_of(wall: Wall) -> List<Point3> { cross_section(wall, wall.along.to, span(0.0, wall.height)) }

fn wall_faces(wall: Wall) -> List<Face> {
  (long, short) = if wall.axis == :x { (Tone.front, Tone.side) } else { (Tone.side, Tone.front) }
  jambs = wall.openings.map(hole => cross_section(wall, hole.along.from, hole.height))
  sills = wall.openings.map(hole => raised(footprint(wall, hole.along), hole.height.from))
  [
    Face { tone: :floor, loops: sills },
    Face { tone: short, loops: jambs + [end_of(wall)] },
    Face { tone: long, loops: panels(wall) },
  ]
}

fn shadow_of(wall: Wall) -> List<List<Point3>> {
  (panels(wall) + [end_of(wall)]).map(corners => {
    raised(corners.map(corner => corner.xy() + shadow_per_meter * corner.z), 0.0)
  })
}

// One sheet of the hill, from the back of the board to a contour that gives y for each x.
fn sheet(house: House, x: Span, number: Int, contour: fn(F64) -> F64) -> List<Face> {
  (back, floor) = (board(house).y.from, F64(number) * sheet_height)
  front =
    List.filled_by(25, i => x.at(1.0 - F64(i) / 24.0)).map(at => vec2(at, max(contour(at), back)))
  block(
    [vec2(x.from, back), vec2(x.to, back)].list() + front,
    span(floor, floor + sheet_height),
    :hill,
  )
}

fn wave(house: House, x: F64, number: Int) -> F64 {
  0.4 * (x * 0.5 + house.hill.0).sin() + 0.16 * (x * 1.3 + house.hill.1 + F64(number) * 0.3).sin()
}

// The slope beside the house, between its wall and the edge of the board.
fn flank(house: House, wall: F64, edge: F64) -> List<Face> {
  List
    .filled_by(sheets, number => sheet(house, Span.around([wall, edge]), number, x => {
      out = (x - wall).abs()
      -0.2 - F64(number) * (0.27 + 0.03 * out) + wave(house, x, number) * out / 3.0
    }))
    .flatten()
}

// The hill comes right up to the hall's back wall, wherever there's no store.
fn hilltop(house: House) -> List<Face> {
  edge = board(house)
  var ground = List<List<Point>>(), left = 0.0
  for store in house.stores {
    if left < store.x.from {
      ground.push(rectangle(span(left, store.x.from), span(edge.y.from, 0.0)))
    }

    ground.push(rectangle(store.x.inset(-wall_thickness), span(edge.y.from, store.y.from)))
    left = store.x.to
  }

  summit = List.filled_by(5, step => sheet(house, edge.x, sheets + step, x => {
    from_middle = edge.x.share_of(x) - 0.5
    -4.3 - F64(step) * (0.42 + 1.3 * from_middle * from_middle) + wave(house, x, step)
  }))

  [level(ground, wall_height, :hill)].list() + summit.flatten()
}

fn hearth(center: Point) -> List<Face> {
  rim = List.filled_by(24, i => direction(F64(i) * full_turn / 24.0))
  block(rim.map(spoke => center + spoke * 0.6), span(0.0, 0.15), :cut)
    + [level([rim.map(spoke => center + spoke * 0.42)], 0.15, :shadow)]
}
