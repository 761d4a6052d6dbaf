// How large each pin is drawn.
import ../geometry { mix }
import ../story/timeline { Position, eased, progress }
import ./camera { Lens }

// Pins are all alike until weight comes into the story.
pub fn pin_radius(weight: Int, lens: Lens, position: Position) -> F64 {
  by_weight = 0.4 + F64(weight).sqrt() / 11.0
  (1.0 + lens.zoom * 0.04) * mix(1.0, by_weight, eased(progress(position, :direction)))
}
