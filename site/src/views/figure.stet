import ../geometry { Point }

// These are drawn in centimeters, with the feet at the origin. picture/bystanders.stet has the
// size of the standing one, so change the two together.
pub table Stance | head: F64 | trunk: Str       | limbs: Str {
  standing       | 0.0       | "M0 -128L0 -92"  | "M-7 -88L-8 -5M7 -88L9 -5M-12 -135L-20 -110L-21 -82M12 -135L20 -110L21 -82"
  running        | 26.0      | "M16 -126L2 -90" | "M2 -86L38 -58L30 -8M0 -86L-20 -48L-62 -42M16 -128L38 -106L60 -124M14 -130L-16 -124L-28 -98"
}

// `size` is the length of a meter on the stage, each way. A negative width faces left.
pub view Figure(at: Point, size: Point, stance: Stance = :standing) {
  <g class="figure" transform="translate({at.x} {at.y}) scale({size.x / 100.0} {size.y / 100.0})">
    <circle cx={stance.head} cy="-158" r="12"/>
    <path d={stance.trunk} stroke-width="27"/>
    <path d={stance.limbs} stroke-width="11"/>
  </g>
}
