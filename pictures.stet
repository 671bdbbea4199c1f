// Small opaque images, and the unknown pattern.

import ./colors { Color }
import ./geometry { Extent }

// The pixels are in rows, from the top down.
pub data Picture { width: Extent, height: Extent, pixels: List<Color> }
  where pixels.size == width * height

// Asks `color_at` for the color at each x and y.
pub fn Picture.new(width: Extent, height: Extent, color_at: fn(Int, Int) -> Color) -> Picture {
  Picture {
    width,
    height,
    pixels: List.filled_by(width * height, i => color_at(i % width, i / width)),
  }
}

pub fn Picture.at(self, x: Int, y: Int) -> Color {
  require 0 <= x < @width, 0 <= y < @height
  claim result == @pixels[y * @width..][x]

  @pixels[y * @width + x]
}

// Swaps left and right.
pub fn Picture.mirrored(self) -> Picture {
  Picture(@width, @height, (x, y) => @at(@width - 1 - x, y))
}

// Swaps top and bottom.
pub fn Picture.flipped(self) -> Picture {
  Picture(@width, @height, (x, y) => @at(x, @height - 1 - y))
}

pub const magenta = Color(255, 0, 255)
pub const white = Color(255, 255, 255)
const square_size = 4

// The unknown pattern repeats after this many rows or columns.
pub const unknown_period = 2 * square_size

// The pattern that covers a failed element is a checkerboard of magenta and white. x and y count
// from the element's corner, so the pattern that setup compares with its states is the one that's
// drawn.
pub fn unknown_color(x: Int, y: Int) -> Color {
  // This spells out the colors and the sizes, as a check on the constants.
  claim if x >= 0 and y >= 0 {
    result == Color(255, if (x % 8 < 4) == (y % 8 < 4) { 0 } else { 255 }, 255)
  }

  if is_magenta(x, y) { magenta } else { white }
}

pub fn is_magenta(x: Int, y: Int) -> Bool { (x / square_size + y / square_size) % 2 == 0 }

test "a picture can be turned over either way" {
  picture = Picture(3, 2, (x, y) => Color(u8(10 * y + x), 0, 0))
  expect picture.pixels.map(color => color.red) == [0, 1, 2, 10, 11, 12]
  expect picture.mirrored().pixels.map(color => color.red) == [2, 1, 0, 12, 11, 10]
  expect picture.flipped().pixels.map(color => color.red) == [10, 11, 12, 0, 1, 2]
}
