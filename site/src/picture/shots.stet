// Where the camera stands in each chapter.
import ../geometry { Bounds, mix, span }
import ../past/house { wall_thickness }
import ../story/timeline { Chapter, Position, eased, passage_at }
import ../study/report { Report }
import ./camera { Camera }
import ./card { board }
import ./stands { beyond }

pub fn camera_at(report: Report, position: Position) -> Camera {
  passage = passage_at(position)
  from = shot(report, passage.from)
  from + (shot(report, passage.to) - from) * eased(passage.share)
}

fn shot(report: Report, chapter: Chapter) -> Camera {
  camera = usual_shot(report, chapter).showing(report.entries.map(entry => entry.at), 0.4)
  match chapter {
    :sprays | :direction => camera.showing(report.vessels.map(vessel => beyond(vessel.spray)), 0.6)
    else => camera
  }
}

fn usual_shot(report: Report, chapter: Chapter) -> Camera {
  house = report.house
  (whole, hall) = (board(house), house.hall)
  with_sealed_room = Bounds { x: hall.x, y: span(house.sealed.y.from, hall.y.to) }
  middle = mix(hall.center().x, house.sealed.center().x, 0.55)
  scattered = Bounds { x: span(middle - 4.5, middle + 4.5), y: hall.y }
  near_wall = Bounds { x: scattered.x.inset(0.5), y: span(0.0, 6.5) }
  across = span(20.0, 980.0)
  match chapter {
    :site => Camera.framing(whole, across, span(130.0, 880.0), 26.0, 38.0)
    :finds => Camera.framing(scattered, across, span(250.0, 860.0), 14.0, 46.0)
    :thickness | :curve | :edge => Camera.framing(whole, across, span(700.0, 885.0), 20.0, 30.0)
    :joins | :trial | :jugs => Camera.framing(hall, across, span(610.0, 875.0), 8.0, 42.0)
    :sprays | :direction => Camera.framing(hall, across, span(130.0, 815.0), 2.0, 72.0)
    :speed => Camera.framing(scattered, across, span(220.0, 870.0), 14.0, 46.0)
    :meeting => Camera.framing(near_wall, across, span(250.0, 760.0), 5.0, 50.0)
    :room => Camera.framing(with_sealed_room, span(190.0, 955.0), span(70.0, 850.0), 0.0, 70.0)
    :appendix => Camera.framing(pins_and_room(report), across, span(12.0, 888.0), 0.0, 70.0)
  }
}

// This takes in the sealed room's walls, and leaves space past the pins for the arrows' tips. An
// arrow that's read from a few pins can end well to one side of them.
fn pins_and_room(report: Report) -> Bounds {
  pins = Bounds.around(report.entries.map(entry => entry.at))
  Bounds.around(report.house.sealed.inset(-wall_thickness).corners() + pins.inset(-0.8).corners())
}
