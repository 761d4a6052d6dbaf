// Where the head of each pin is drawn, how large, and which one a pointer means.
import ../geometry { Point, clipped, direction, full_turn, mix }
import ../story/timeline { Position, eased, progress }
import ../study/report { Report }
import ./camera { Lens, stage_width }

const pin_height = 0.36

pub fn pin_heads(report: Report, lens: Lens) -> List<Point> {
  report.entries.map(entry => lens.on_floor(entry.at) + lens.up * pin_height)
}

// Pins are all alike until weight comes into the story. In the appendix they all grow, so that even
// on a phone the lightest can be seen to be hollow.
pub fn pin_radius(weight: Int, lens: Lens, position: Position) -> F64 {
  by_weight = 0.4 + F64(weight).sqrt() / 11.0
  share = mix(1.0, by_weight, eased(progress(position, :direction)))
    + 0.5 * eased(progress(position, :appendix))
  (1.0 + lens.zoom * 0.04) * share
}

// A pointer reaches 22 pixels, which is this far on a stage that's `pixels` wide.
pub fn reach_on_stage(pixels: F64) -> F64 { 22.0 * stage_width / pixels }

// A tie goes to the first.
pub fn nearest_pin(heads: [Point], at: Point, reach: F64) -> Int? {
  List
    .filled_by(heads.size, id => id)
    .filter(id => (heads[id] - at).length() <= reach)
    .min_by(id => (heads[id] - at).length())
}

// The outline of all the places for which that gives one pin.
pub fn catchment(heads: [Point], id: Int, reach: F64) -> List<Point> {
  head = heads[id]
  var outline = List.filled_by(32, i => head + direction(F64(i) * full_turn / 32.0) * reach)
  for other, rival in heads {
    if other != id and (rival - head).length() < 2.0 * reach {
      outline = clipped(outline, head.mix(rival, 0.5), head - rival)
    }
  }

  outline
}
