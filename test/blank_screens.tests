// States that a dead screen could pass for, as a caller sees them.

import ./samples { black, gray, housed_signal, plain, screen_200, standard_glyphs, verdict }
import ../trackcheck {
  Alarm, Checker, Color, Diagram, Element, Font, Glyph, Painter, State, Symbol,
}

const blank = "signal(proceed) of symbol lamp looks too like a blank screen"

fn with_lamp(proceed: Color) -> List<Symbol> {
  trackcheck.standard_symbols() + [housed_signal("lamp", proceed)]
}

test "a black lamp is refused, whatever the background" {
  set_time_limit(120s)
  expect verdict([], with_lamp(black), background: each(black, gray)) == blank
}

test "a lamp is refused on a background of its own color" {
  set_time_limit(120s)
  expect verdict([], with_lamp(gray), background: gray) == blank
  expect verdict([], with_lamp(gray)) == "accepted"
}

test "a lamp is refused if the screen stores it as black" {
  set_time_limit(120s)
  expect verdict([], with_lamp(Color(7, 3, 7)), :rgb565) == blank
  expect verdict([], with_lamp(Color(7, 3, 7)), :xrgb8888) == "accepted"
}

test "a dark gray lamp passes when it's drawn, and fails on a frame that never was" {
  layout = [Element { name: "S1", symbol: "lamp", x: 40, y: 40 }]
  diagram = Diagram(screen_200, with_lamp(Color(56, 56, 56)), layout)
  (checker, states) = (Checker(diagram), [State.signal(:proceed)])

  var frame = screen_200.new_frame()
  expect checker.check(edit frame, states) == [Alarm { element: 0, reason: :wrong_pixels }]
  Painter(diagram).draw(edit frame, states)
  expect checker.check(edit frame, states) == []
}

test "a font may have a blank space, or a blank unused picture" {
  set_time_limit(120s)
  (glyphs, dot) = standard_glyphs()
  empty = plain(16, 24, black)
  font = each(
    Font("mine", glyphs, empty),
    Font("mine", glyphs + [Glyph { character: ' ', picture: empty }], dot),
  )

  expect verdict([font], trackcheck.standard_symbols()) == "accepted"
}
