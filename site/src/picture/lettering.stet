// Lettering is sized in the stage's units, so it has to grow as the stage shrinks on the screen.

pub const smallest_font = 13

// The picture leaves room for lettering of this size.
pub const largest_font = 27

pub type FontSize = Int where smallest_font <= it <= largest_font

// The least size that makes 10 pixels, on a stage that's this many pixels wide.
pub fn legible_size(pixels: Int) -> FontSize {
  claim if pixels >= 371 { result * pixels >= 10 * 1000 } else { result == largest_font }
  claim result == smallest_font or (result - 1) * pixels < 10 * 1000

  for size in smallest_font..largest_font {
    if size * pixels >= 10_000 { return size }
  }

  largest_font
}

expect [883, 432, 390, 0].map(legible_size) == [13, 24, 26, 27]
