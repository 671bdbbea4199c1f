// States that a dead screen could pass for, as a caller sees them.

import ./samples { black, green, red, verdict }
import ../trackcheck {
  Alarm, Checker, Color, Diagram, Element, Face, Font, Format, Glyph, Painter, Picture, Rect,
  Screen, State, Symbol,
}

const gray = Color(128, 128, 128)
const blank = "signal(proceed) of symbol lamp looks too like a blank screen"

fn housed(color: Color) -> Picture {
  Picture(16, 16, (x, y) => if Rect(4, 4, 8, 8).has(x, y) { color } else { Color(136, 136, 136) })
}

// The standard symbols, and a lamp in a gray housing.
fn with_lamp(proceed: Color) -> List<Symbol> {
  lamp = Symbol("lamp", [
    Face { state: :signal(:stop), picture: housed(red) },
    Face { state: :signal(:proceed), picture: housed(proceed) },
  ])

  trackcheck.standard_symbols() + [lamp]
}

test "a black lamp is refused, whatever the background" {
  set_time_limit(120s)
  expect verdict([], with_lamp(black), background: each(black, gray)) == blank
}

test "a lamp is refused on a background of its own color" {
  set_time_limit(120s)
  expect verdict([], with_lamp(gray), background: gray) == blank
  expect verdict([], with_lamp(gray)) == "accepted"
}

test "a lamp is refused if the screen stores it as black" {
  set_time_limit(120s)
  expect verdict([], with_lamp(Color(7, 3, 7)), :rgb565) == blank
  expect verdict([], with_lamp(Color(7, 3, 7)), :xrgb8888) == "accepted"
}

test "a dark gray lamp passes when it's drawn, and fails on a frame that never was" {
  screen = Screen { width: 200, height: 100 }
  layout = [Element { name: "S1", symbol: "lamp", x: 40, y: 40 }]
  diagram = Diagram(screen, with_lamp(Color(56, 56, 56)), layout)
  (checker, states) = (Checker(diagram), [State.signal(:proceed)])

  var frame = screen.new_frame()
  expect checker.check(edit frame, states) == [Alarm { element: 0, reason: :wrong_pixels }]
  Painter(diagram).draw(edit frame, states)
  expect checker.check(edit frame, states) == []
}

test "a font may have a blank space, or a blank unused picture" {
  set_time_limit(120s)
  (glyphs, dot) = standard_glyphs()
  empty = Picture(16, 24, (_, _) => black)
  font = each(
    Font("mine", glyphs, empty),
    Font("mine", glyphs + [Glyph { character: ' ', picture: empty }], dot),
  )

  expect verdict([font], trackcheck.standard_symbols()) == "accepted"
}

// The ready-made font's characters, and its unused picture.
fn standard_glyphs() -> (List<Glyph>, Picture) {
  faces = trackcheck.standard_font().symbol.faces
  glyphs = faces.filter_map(face => {
    :character(character) = face.state else return none
    Glyph { character, picture: face.picture }
  })

  (glyphs, faces[glyphs.size].picture)
}
