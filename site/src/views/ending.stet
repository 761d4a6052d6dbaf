import vectors { Vec3, vec2 }
import ../geometry { direction, full_turn, mix, rectangle }
import ../past/house { House, Wall, wall_height, wall_thickness, walls_in_hill }
import ../picture/camera { Lens }
import ../picture/card { footprint, piers }
import ../picture/path
import ../story/timeline { eased }
import ../study/report { Report }
import ./figure { Figure }

// The paths are drawn backward as `share` goes from 0 to 1, and then their meeting is ringed.
pub view BackTracks(report: Report, lens: Lens, share: F64) {
  for vessel in report.vessels {
    spray = vessel.spray
    end = spray.point(spray.distance_along(report.meeting) * eased(share, start: 0.2, end: 0.9))
    <path class="track jug-{vessel.letter.name}" d={lens.floor_line([spray.start, end])}/>
  }

  closed = eased(share, start: 0.8)
  ring = List.filled_by(
    40,
    i => report.meeting + direction(F64(i) * full_turn / 40.0) * mix(0.9, 0.25, closed),
  )

  <path id="meeting" opacity={closed} d={lens.floor_polygons([ring])}/>
}

// A dashed line around the stretch of wall above the meeting point.
pub view BlankStretch(report: Report, lens: Lens) {
  (left, right) = (vec2(report.meeting.x - 1.1, 0.0), vec2(report.meeting.x + 1.1, 0.0))
  top = wall_height - 0.15
  corners = [Vec3.of(left, 0.0), Vec3.of(left, top), Vec3.of(right, top), Vec3.of(right, 0.0)]

  <path class="stretch" d={path.line(corners.map(corner => lens.project(corner)))}/>
}

// The drawing that the model was standing on. Its last figure appears as `share` reaches 1.
pub view Plan(house: House, lens: Lens, share: F64) {
  floors = (house.stores + [house.hall, house.wing]).map(room => {
    rectangle(room.x.inset(-wall_thickness), room.y.inset(-wall_thickness))
  })

  sealed = house.sealed
  fourth_wall = Wall { axis: :x, along: sealed.x.inset(-wall_thickness), face: 0.0 }

  <path class="floors" d={lens.floor_polygons(floors)}/>
  <path class="walls" d={footings(house.walls, lens)}/>
  <path id="sealed-room" d={lens.floor_polygons([rectangle(sealed.x, sealed.y)])}/>
  <path class="sealed-walls" d={footings(walls_in_hill(sealed) + [fourth_wall], lens)}/>
  <g id="occupant" opacity={eased(share, start: 0.85)}>
    // It's taller than the others.
    <Figure
      at={lens.on_floor(vec2(sealed.center().x, -0.75))}
      size={lens.figure_size() * vec2(1.0, 1.55)}
    />
  </g>
}

// The walls at floor level, where only a door leaves a gap.
fn footings(walls: [Wall], lens: Lens) -> Text {
  solid = walls.flat_map(wall => {
    doors = wall.openings.filter(opening => opening.is_door())
    piers(Wall { ..wall, openings: doors }).map(along => footprint(wall, along))
  })

  lens.floor_polygons(solid)
}
