// The scale figures stand where no wall hides them, no shard fell and no jug will be shown. They're
// part of the model, so they stay there for the whole story.
import vectors { vec3 }
import ../geometry { Bounds, Point3, span }
import ../past/house { wall_height }
import ../story/timeline { Chapter }
import ../study/report { Report }
import ./camera { Lens, stage_width }
import ./shots { camera_at }
import ./stands { stand_at }

// A jug that's nearer to a figure than this many meters might seem to be theirs.
const jug_clearance = 0.25

// The box around a standing figure, in meters from its feet. It follows the drawing in
// views/figure.stet, out to the hands and up to the top of the head.
const figure_extent = Bounds { x: span(-0.27, 0.27), y: span(-1.7, 0.0) }

pub fn bystanders(report: Report) -> List<Point3> {
  house = report.house
  by_entrance(report) + [
    vec3(house.hall.x.to - house.hearth.x, 0.9, 0.0),
    vec3(house.hall.x.to + 1.2, -3.6, wall_height),
  ]
}

// Two stand as near to the entrance as the jugs allow, on its right if they can.
fn by_entrance(report: Report) -> List<Point3> {
  (house, position) = (report.house, Chapter.sprays.arrival())
  lens = camera_at(report, position).lens()
  jugs = report.vessels.map(vessel => {
    stand = stand_at(report, vessel.letter, position)
    Bounds.around(vessel.shards.flat_map(id => {
      shard = report.entries[id].shard
      stand.seat(shard).extremes(shard)
    }))
  })

  var aside = 0.6
  loop {
    for x in [house.entrance.to + aside, house.entrance.from - aside - 0.7] {
      first = vec3(x, house.hall.y.to + 1.1, 0.0)
      pair: List<Point3> = [first, first + vec3(0.7, 0.1, 0.0)]
      if pair.all(feet => has_room(feet, jugs, lens)) { return pair }
    }

    aside += 0.1
  }
}

fn has_room(feet: Point3, jugs: [Bounds], lens: Lens) -> Bool {
  corners = figure_extent.corners()
  figure = Bounds.around(corners.map(corner => lens.project(feet) + corner * lens.figure_size()))
  is_in_sight = 0.0 <= figure.x.from and figure.x.to <= stage_width
  is_in_sight and jugs.all(jug => jug.gap_to(figure) >= jug_clearance * lens.zoom)
}
