// How large each pin is drawn.
import ../geometry { mix }
import ../story/timeline { Position, eased, progress }
import ./camera { Lens }

// Pins are all alike until weight comes into the story. In the appendix they all grow, so that even
// on a phone the lightest can be seen to be hollow.
pub fn pin_radius(weight: Int, lens: Lens, position: Position) -> F64 {
  by_weight = 0.4 + F64(weight).sqrt() / 11.0
  share = mix(1.0, by_weight, eased(progress(position, :direction))) + 0.5 * eased(progress(position, :appendix))
  (1.0 + lens.zoom * 0.04) * share
}
