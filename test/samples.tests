// Samples that the tests of several modules share.

import ../colors { Color, Format }
import ../geometry { Coordinate, Extent }
import ../layout { Diagram, Element }
import ../likeness { Distinctness }
import ../pictures { Picture }
import ../screens { Screen }
import ../signaling { Aspect }
import ../symbol_set { Face, Font, Glyph, Symbol }

pub const black = Color(0, 0, 0)
pub const red = Color(255, 0, 0)
pub const green = Color(0, 255, 0)
pub const blue = Color(0, 0, 255)

// An 8 by 8 face that's black, apart from its first `count` pixels.
pub fn lit(aspect: Aspect, count: Int, color: Color = red) -> Face {
  picture = Picture(8, 8, (x, y) => if y * 8 + x < count { color } else { black })
  Face { state: :signal(aspect), picture }
}

pub fn solid(aspect: Aspect, color: Color, width: Extent, height: Extent) -> Face {
  Face { state: :signal(aspect), picture: Picture(width, height, (_, _) => color) }
}

// An 8 by 8 signal whose top half is red or green. Its bottom half is black, and isn't essential.
pub fn lamp() -> Symbol {
  Symbol("lamp", [lit(:stop, 32, red), lit(:proceed, 32, green)])
}

pub fn lamp_at(x: Coordinate, y: Coordinate) -> Element {
  Element { name: "{x},{y}", symbol: "lamp", x, y }
}

// A 10 by 10 picture with a 6 by 6 square in its middle.
pub fn square(color: Color) -> Picture {
  Picture(10, 10, (x, y) => if 2 <= x < 8 and 2 <= y < 8 { color } else { black })
}

pub fn square_glyph(character: Char, color: Color) -> Glyph {
  Glyph { character, picture: square(color) }
}

pub fn squares(name: Str = "squares", zero: Color = red, accented: Color = green) -> Font {
  Font(name, [square_glyph('0', zero), square_glyph('É', accented)], square(blue))
}

pub fn field_at(x: Coordinate, y: Coordinate, cells: Int) -> Element {
  Element.field("field", "squares", x, y, cells)
}

// What setup says of these, when no element uses them.
pub fn verdict(
  fonts: [Font],
  symbols: [Symbol] = [],
  format: Format = :xrgb8888,
  background: Color = black,
) -> Text {
  screen = Screen { width: 200, height: 100, format }
  _ = Diagram(screen, symbols, [], Distinctness { background }, fonts) catch e { return "{e}" }

  "accepted"
}

// A frame as text, with a letter for each pixel.
pub fn sketch(screen: Screen, frame: [u8]) -> Text {
  rows = List.filled_by(screen.height, y => {
    row = List.filled_by(screen.width, x => screen.pixel(frame, x, y))
    row.map(color => letter(color.red, color.green, color.blue)).join("")
  })

  rows.join("\n")
}

table letter(r: u8, g: u8, b: u8) -> Str {
  0   | 0   | 0   => "."
  255 | 0   | 0   => "R"
  0   | 255 | 0   => "G"
  0   | 0   | 255 => "b"
  255 | 0   | 255 => "M"
  255 | 255 | 255 => "W"
  _   | _   | _   => "?"
}
