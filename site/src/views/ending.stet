import vectors { Vec3, vec2 }
import ../geometry { Point, direction, full_turn, mix }
import ../past/house { House, Wall, wall_height, wall_thickness, walls_in_hill }
import ../picture/camera { Lens }
import ../picture/card { footprint, piers }
import ../picture/path
import ../story/timeline { eased }
import ../study/opinion { Opinion }
import ../study/report { Letter, Report }
import ./figure { Figure }

const ring_radius = 0.25

// The paths are drawn backward as `share` goes from 0 to 1, and then their meeting is ringed.
pub view BackTracks(opinion: Opinion, lens: Lens, share: F64) {
  meeting = opinion.meeting else return

  for jug in Letter.all {
    spray = opinion.spray(jug)
    end = spray.point(spray.distance_along(meeting) * eased(share, start: 0.2, end: 0.9))
    <path class="track jug-{jug.name}" d={lens.floor_line([spray.start, end])}/>
  }

  closed = eased(share, start: 0.8)

  <path id="meeting" opacity={closed} d={ring(lens, meeting, mix(0.9, ring_radius, closed))}/>
}

// This stays on the story's point, wherever a second opinion takes the other ring.
pub view FaintRing(report: Report, lens: Lens) {
  <path id="story-meeting" d={ring(lens, report.meeting, ring_radius)}/>
}

fn ring(lens: Lens, center: Point, radius: F64) -> Text {
  lens.floor_polygons([
    List.filled_by(40, i => center + direction(F64(i) * full_turn / 40.0) * radius),
  ])
}

// A dashed line around the stretch of wall above the meeting point.
pub view BlankStretch(report: Report, lens: Lens) {
  (left, right) = (vec2(report.meeting.x - 1.1, 0.0), vec2(report.meeting.x + 1.1, 0.0))
  top = wall_height - 0.15
  corners = [Vec3.of(left, 0.0), Vec3.of(left, top), Vec3.of(right, top), Vec3.of(right, 0.0)]

  <path class="stretch" d={path.line(corners.map(corner => lens.project(corner)))}/>
}

// The drawing that the model was standing on. Its last figure appears as `share` reaches 1.
pub view Plan(house: House, lens: Lens, share: F64) {
  floors =
    (house.stores + [house.hall, house.wing]).map(room => room.inset(-wall_thickness).corners())
  sealed = house.sealed
  fourth_wall = Wall { axis: :x, along: sealed.x.inset(-wall_thickness), face: 0.0 }

  <path class="floors" d={lens.floor_polygons(floors)}/>
  <path class="walls" d={footings(house.walls, lens)}/>
  <path id="sealed-room" d={lens.floor_polygons([sealed.corners()])}/>
  <path class="sealed-walls" d={footings(walls_in_hill(sealed) + [fourth_wall], lens)}/>
  <g id="occupant" opacity={eased(share, start: 0.85)}>
    // It's taller than the others.
    <Figure
      at={lens.on_floor(vec2(sealed.center().x, -0.75))}
      size={lens.figure_size() * vec2(1.0, 1.55)}
    />
  </g>
}

// The walls at floor level, where only a door leaves a gap.
fn footings(walls: [Wall], lens: Lens) -> Text {
  solid = walls.flat_map(wall => {
    doors = wall.openings.filter(opening => opening.is_door())
    piers(Wall { ..wall, openings: doors }).map(along => footprint(wall, along))
  })

  lens.floor_polygons(solid)
}
