// Samples that the tests of several modules share.

import ../colors { Color, Format }
import ../geometry { Coordinate, Extent, Rect }
import ../layout { Diagram, Element }
import ../lettering
import ../likeness { Distinctness }
import ../pictures { Picture }
import ../screens { Screen }
import ../signaling { Aspect }
import ../symbol_set { Face, Font, Glyph, Symbol }

pub const black = Color(0, 0, 0)
pub const red = Color(255, 0, 0)
pub const green = Color(0, 255, 0)
pub const blue = Color(0, 0, 255)
pub const magenta = Color(255, 0, 255)
pub const white = Color(255, 255, 255)
pub const gray = Color(128, 128, 128)

pub const screen_200 = Screen { width: 200, height: 100 }

pub fn plain(width: Extent, height: Extent, color: Color) -> Picture {
  Picture(width, height, (_, _) => color)
}

// A picture that has `inside` in one area, counting from its corner, and `ground` elsewhere.
pub fn framed(
  width: Extent,
  height: Extent,
  area: Rect,
  ground: Color,
  inside: fn(Int, Int) -> Color,
) -> Picture {
  Picture(width, height, (x, y) => {
    if area.has(x, y) { inside(x - area.x, y - area.y) } else { ground }
  })
}

// Magenta and white squares, with the corner of a magenta one at 0, 0. A cover's have a size of 4.
pub fn checkerboard(x: Int, y: Int, size: Int = 4) -> Color {
  if (x.floor_div(size) + y.floor_div(size)) % 2 == 0 { magenta } else { white }
}

// Returns the frame with a cover's squares on each area. They start at `corner` if it's given, and
// otherwise at each area's own.
pub fn checkered(
  take frame: List<u8>,
  areas: [Rect],
  corner: (Int, Int)? = none,
  screen: Screen = screen_200,
) -> List<u8> {
  for area in areas {
    (left, top) = corner else (Int(area.x), Int(area.y))
    for y in area.y..area.bottom() {
      for x in area.x..area.right() {
        screen.set_pixel(edit frame, x, y, checkerboard(x - left, y - top))
      }
    }
  }

  frame
}

pub fn signal_of(name: Str, stop: Picture, proceed: Picture) -> Symbol {
  Symbol(name, [
    Face { state: :signal(:stop), picture: stop },
    Face { state: :signal(:proceed), picture: proceed },
  ])
}

// A 16 by 16 signal with an 8 by 8 lamp in a gray housing. The lamp is red at stop.
pub fn housed_signal(name: Str, proceed: Color) -> Symbol {
  (area, housing) = (Rect(4, 4, 8, 8), Color(136, 136, 136))
  stop = framed(16, 16, area, housing, (_, _) => red)
  signal_of(name, stop, framed(16, 16, area, housing, (_, _) => proceed))
}

// An 8 by 8 face that's black, apart from its first `count` pixels.
pub fn lit(aspect: Aspect, count: Int, color: Color = red) -> Face {
  picture = Picture(8, 8, (x, y) => if y * 8 + x < count { color } else { black })
  Face { state: :signal(aspect), picture }
}

pub fn solid(aspect: Aspect, color: Color, width: Extent, height: Extent) -> Face {
  Face { state: :signal(aspect), picture: plain(width, height, color) }
}

// An 8 by 8 signal whose top half is red or green. Its bottom half is black, and isn't essential.
pub fn lamp() -> Symbol {
  Symbol("lamp", [lit(:stop, 32, red), lit(:proceed, 32, green)])
}

pub fn lamp_at(x: Coordinate, y: Coordinate) -> Element {
  Element { name: "{x},{y}", symbol: "lamp", x, y }
}

// A 10 by 10 picture with a 6 by 6 square in its middle.
pub fn square(color: Color) -> Picture { framed(10, 10, Rect(2, 2, 6, 6), black, (_, _) => color) }

pub fn square_glyph(character: Char, color: Color) -> Glyph {
  Glyph { character, picture: square(color) }
}

pub fn square_font(name: Str = "squares", zero: Color = red, accented: Color = green) -> Font {
  Font(name, [square_glyph('0', zero), square_glyph('É', accented)], square(blue))
}

// The ready-made font's characters, and its unused picture.
pub fn standard_glyphs() -> (List<Glyph>, Picture) {
  faces = lettering.font().symbol.faces
  glyphs = faces.filter_map(face => {
    :character(character) = face.state else return none
    Glyph { character, picture: face.picture }
  })

  (glyphs, faces[glyphs.size].picture)
}

pub fn field_at(x: Coordinate, y: Coordinate, cells: Int) -> Element {
  Element.field("field", "squares", x, y, cells)
}

// What setup says of these: "accepted", or its error.
pub fn verdict(
  fonts: [Font],
  symbols: [Symbol] = [],
  format: Format = :xrgb8888,
  background: Color = black,
  layout: [Element] = [],
) -> Text {
  screen = Screen { ..screen_200, format }
  _ = Diagram(screen, symbols, layout, Distinctness { background }, fonts) catch e { return "{e}" }

  "accepted"
}

// A frame as text, with a letter for each pixel.
pub fn sketch(screen: Screen, frame: [u8]) -> Text {
  rows = List.filled_by(screen.height, y => {
    row = List.filled_by(screen.width, x => screen.pixel(frame, x, y))
    row.map(color => letter(color.red, color.green, color.blue)).join("")
  })

  rows.join("\n")
}

table letter(r: u8, g: u8, b: u8) -> Str {
  0   | 0   | 0   => "."
  255 | 0   | 0   => "R"
  0   | 255 | 0   => "G"
  0   | 0   | 255 => "b"
  255 | 0   | 255 => "M"
  255 | 255 | 255 => "W"
  _   | _   | _   => "?"
}
