// Lettering is sized in the stage's units, so it has to grow as the stage shrinks on the screen.
import ../geometry { Point }

pub const smallest_font = 13

// The picture leaves room for lettering of this size.
pub const largest_font = 27

pub type FontSize = Int where smallest_font <= it <= largest_font

// The least size that makes 10 pixels, on a stage that's this many pixels wide.
pub fn legible_size(pixels: Int) -> FontSize {
  claim if pixels >= 371 { result * pixels >= 10 * 1000 } else { result == largest_font }
  claim result == smallest_font or (result - 1) * pixels < 10 * 1000

  for size in smallest_font..largest_font {
    if size * pixels >= 10_000 { return size }
  }

  largest_font
}

// `at` is the middle of its top. Those in one row have the same `at.y`.
pub data Label { at: Point, width: F64, is_preferred: Bool }

pub fn are_crowded(one: Label, other: Label) -> Bool {
  one.at.y == other.at.y
    and one.at.x - one.width / 2.0 < other.at.x + other.width / 2.0
    and other.at.x - other.width / 2.0 < one.at.x + one.width / 2.0
}

// Says which labels to show.
pub fn thinned(labels: [Label]) -> List<Bool> {
  claim result.size == labels.size
  claim every i, one in labels {
    every j, other in labels {
      if i != j and result[i] and result[j] { not are_crowded(one, other) }
    }
  }

  claim every i, label in labels { result[i] or gives_way(label, labels, result) }

  var shown = List.filled(labels.size, false)
  for i, label in labels {
    invariant every j, other in labels { other.is_preferred or not shown[j] }

    if label.is_preferred and has_room(label, labels, shown) { shown[i] = true }
  }

  for i, label in labels {
    invariant every j, other in labels {
      if j < i or other.is_preferred { shown[j] or gives_way(other, labels, shown) }
    }

    if has_room(label, labels, shown) { shown[i] = true }
  }

  shown
}

// A label only gives way to one that's shown, and a preferred label only to another such.
pub spec fn gives_way(label: Label, labels: [Label], shown: [Bool]) -> Bool {
  any i, other in labels {
    shown.get(i) == true
      and are_crowded(label, other)
      and (other.is_preferred or not label.is_preferred)
  }
}

fn has_room(label: Label, labels: [Label], shown: [Bool]) -> Bool {
  labels.size.all_below(i => not shown[i] or not are_crowded(label, labels[i]))
}
