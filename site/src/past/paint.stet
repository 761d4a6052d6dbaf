// A house's jugs all come from one workshop, so their paint is no help in telling them apart.
import random { Rng }
import vectors { vec2 }
import ../geometry { Point, Span, full_turn, rectangle, span }
import ./jug { Jug }

type Motif = band | rays | pendants | lozenges | bars

// `height` is in shares of the jug's height.
pub type Frieze { motif: Motif, height: Span, repeats: Int = 1 }

pub fn choose_pattern(edit rng: Rng) -> List<Frieze> {
  motifs: List<Motif> = rng.sample([Motif.rays, :pendants, :lozenges, :bars], 2)
  bands = [
    span(0.2, 0.21), span(0.3, 0.335), span(0.355, 0.365), span(0.515, 0.525), span(0.545, 0.57),
    span(0.8, 0.81), span(0.83, 0.86),
  ]
  bands.map(height => Frieze { motif: :band, height }) + [
    Frieze { motif: motifs[0], height: span(0.38, 0.5), repeats: rng.between(14, 18) },
    Frieze { motif: motifs[1], height: span(0.59, 0.67), repeats: rng.between(12, 16) },
  ]
}

// The painted shapes on the jug's chart, between two angles. Each is convex.
pub fn Frieze.shapes(self, jug: Jug, angles: Span) -> List<List<Point>> {
  levels = span(jug.level_at(@height.from), jug.level_at(@height.to))
  if @motif == :band { return [outline(@motif, angles, levels)] }

  width = full_turn / F64(@repeats)
  first = (angles.from / width).floor()
  count = ((angles.to / width).ceil() - first).to_int_clamped(low: 0, high: 100)
  List.filled_by(count, i => {
    left = (first + F64(i)) * width
    outline(@motif, span(left, left + width), levels)
  })
}

fn outline(motif: Motif, x: Span, y: Span) -> List<Point> {
  (center, middle) = (x.at(0.5), y.at(0.5))
  match motif {
    :band => rectangle(x, y)
    :bars => rectangle(span(x.at(0.3), x.at(0.7)), y)
    :rays => [vec2(x.from, y.from), vec2(x.to, y.from), vec2(center, y.to)]
    :pendants => [vec2(center, y.from), vec2(x.to, y.to), vec2(x.from, y.to)]
    :lozenges => [
      vec2(center, y.from),
      vec2(x.to, middle),
      vec2(center, y.to),
      vec2(x.from, middle),
    ]
  }
}
