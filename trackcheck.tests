// Worked examples of the whole package. Those for one feature, and the tests against the model, are
// in test/.

import ./test/model { all_covered }
import ./test/samples {
  black, blue, checkerboard, checkered, framed, green, housed_signal, magenta, plain, red,
  screen_200, signal_of, standard_glyphs, verdict,
}

const track_and_signal: List<Element> = [
  Element { name: "T1", symbol: "track", x: 0, y: 32 },
  Element { name: "S1", symbol: "signal_right", x: 0, y: 0 },
]

fn drawn_at_proceed() -> (Diagram, List<u8>) {
  diagram = Diagram(screen_200, standard_symbols(), track_and_signal)
  var frame = diagram.screen.new_frame()
  Painter(diagram).draw(edit frame, [:track(:clear), :signal(:proceed)])
  (diagram, frame)
}

test "a refused check leaves no proceed on the screen" {
  (diagram, drawn) = drawn_at_proceed()
  count = each(0, 1, 3)
  states: List<State> = [:track(:clear), :signal(:proceed), :no_data]
  var frame = copy drawn, message = ""
  _ = Checker(diagram).check(edit frame, states[..count]) catch e { message = "{e}" }
  expect message == "the diagram needs 2 states, and got {count}"
  expect frame == all_covered(diagram, track_and_signal, drawn)
}

test "with too few states, inspect fails too, and a frame of the wrong size is left alone" {
  (diagram, drawn) = drawn_at_proceed()
  checker = Checker(diagram)
  expect checker.inspect(drawn, [:track(:clear)]) fails :wrong_state_count(2, 1)

  var short = copy drawn[..79_999], long = drawn + [0]
  expect checker.check(edit short, [:track(:clear)]) fails :wrong_frame_size(80_000, 79_999)
  expect checker.check(edit long, [:track(:clear)]) fails :wrong_frame_size(80_000, 80_001)
  expect short == drawn[..79_999] and long == drawn + [0]
}

// Each of these three breaks one rule of setup. This one's proceed passes on a blank screen.
fn dead() -> Symbol { housed_signal("dead", black) }

// Its states look alike.
fn twin() -> Symbol { signal_of("twin", plain(16, 16, blue), plain(16, 16, blue)) }

// Its left half is a patch of the unknown pattern.
fn patched(proceed: Color = green) -> Symbol {
  half = Rect(0, 0, 8, 8)
  stop = framed(16, 8, half, red, (x, y) => checkerboard(x, y))
  signal_of("patched", stop, framed(16, 8, half, proceed, (x, y) => checkerboard(x, y)))
}

test "states that look alike are reported before a blank state or a patch, and names first of all" {
  alike = "signal(stop) of symbol twin looks too like signal(proceed) of symbol twin"
  expect verdict([], [dead(), twin()]) == alike
  expect verdict([], [patched(), twin()]) == alike
  expect verdict([], [dead(), twin(), twin()]) == "two symbols are named twin"
}

test "blank states and patches are reported in the set's order, and before the layout's faults" {
  blank = "signal(proceed) of symbol dead looks too like a blank screen"
  unknown = "signal(stop) of symbol patched looks too like the unknown pattern"
  expect verdict([], [dead(), patched()]) == blank
  expect verdict([], [dead()], layout: [Element { name: "S1", symbol: "dead", x: 190, y: 0 }])
    == blank
  expect verdict([], [patched(), dead()]) == unknown

  // Within one symbol, a patch comes first.
  expect verdict([], [patched(black)]) == unknown
}

// `patched` at another size. `color_at` is given each of its pictures, and a place in the new one.
fn repatched(width: Extent, height: Extent, color_at: fn(Picture, Int, Int) -> Color) -> Symbol {
  Symbol("patched", patched().faces.map(face => {
    Face { ..face, picture: Picture(width, height, (x, y) => color_at(face.picture, x, y)) }
  }))
}

test "a picture that's under 8 pixels high or wide has no patch" {
  expect verdict([], [repatched(16, 7, (picture, x, y) => picture.at(x, y))]) == "accepted"
  expect verdict([], [repatched(8, 16, (picture, x, y) => picture.at(y, x))])
    == "signal(stop) of symbol patched looks too like the unknown pattern"
  expect verdict([], [repatched(7, 16, (picture, x, y) => picture.at(y, x))]) == "accepted"
}

fn track_at(name: Str, x: Coordinate, y: Coordinate) -> Element {
  Element { name, symbol: "track", x, y }
}

test "a layout that has several faults is refused for the first" {
  set_time_limit(120s)
  missing = Element { name: "X1", symbol: "missing", x: 100, y: 50 }
  symbols = standard_symbols()
  expect verdict([], symbols, layout: [Element.field("N1", "none", 0, 0, 0)])
    == "N1 needs font none, which is missing"
  expect verdict([], symbols, layout: [track_at("T1", 160, 0), track_at("T2", 170, 0)])
    == "T2 isn't wholly on the screen"
  expect verdict([], symbols, layout: [track_at("T1", 0, 0), track_at("T2", 10, 0), missing])
    == "T1 and T2 overlap"
}

// The rest show the limits that README.md warns of.

const wrong_pixels: List<Alarm> = [Alarm { element: 0, reason: :wrong_pixels }]

fn lone_field(font: Font, cells: Int) -> Diagram {
  Diagram(screen_200, [], [Element.field("N1", font.symbol.name, 0, 0, cells)], fonts: [font])
}

test "an empty field passes on a dead screen if its font's unused picture is blank" {
  (glyphs, _) = standard_glyphs()
  checker = Checker(lone_field(Font("mine", glyphs, plain(16, 24, black)), 4))
  var frame = screen_200.new_frame()
  expect checker.check(edit frame, [:text("")]) == []
  expect checker.check(edit frame, [:text("1")]) == wrong_pixels
}

test "in a font of only F and P, an E passes for F" {
  (glyphs, unused) = standard_glyphs()
  small = Font("small", glyphs.filter(glyph => glyph.character is 'F' | 'P'), unused)
  whole = lone_field(standard_font(), 1)
  var frame = screen_200.new_frame()
  Painter(whole).draw(edit frame, [:text("E")])

  checker = Checker(lone_field(small, 1))
  expect checker.inspect(frame, [:text("F")]) == []
  expect checker.inspect(frame, [:text("P")]) == wrong_pixels
  expect checker.inspect(frame, [:text("E")]) == [Alarm { element: 0, reason: :no_picture }]
  expect Checker(whole).inspect(frame, [:text("F")]) == wrong_pixels
}

test "a state of one color passes under an overlay of it, and a 4 by 4 cover is plain magenta" {
  dot = signal_of("dot", plain(4, 4, red), plain(4, 4, green))
  checker =
    Checker(Diagram(screen_200, [dot], [Element { name: "S1", symbol: "dot", x: 40, y: 40 }]))
  var frame = screen_200.new_frame()
  screen_200.fill(edit frame, screen_200.area(), red)
  var expected = copy frame
  screen_200.fill(edit expected, Rect(40, 40, 4, 4), magenta)

  expect checker.check(edit frame, [:signal(:stop)]) == []
  expect checker.check(edit frame, [:signal(:proceed)]) == wrong_pixels
  expect frame == expected
}

test "part of an old cover can stay around an element that passes" {
  diagram = Diagram(screen_200, standard_symbols(), [track_at("T1", 40, 40)])
  (painter, checker) = (Painter(diagram), Checker(diagram, margin: 16))
  occupied = [State.track(:occupied)]
  var display = SimulatedScreen(screen_200)
  painter.draw(edit display.frame, [:track(:clear)])
  expect checker.check(edit display.frame, occupied) == wrong_pixels
  display.present()
  expect display.presented == checkered(screen_200.new_frame(), [Rect(24, 24, 64, 64)], (40, 40))

  // Only rows 51 to 60 are drawn again.
  painter.draw(edit display.frame, occupied)
  expected = checkered(display.frame, [Rect(24, 24, 64, 27), Rect(24, 61, 64, 27)], (40, 40))
  display.inject(:stale(Rect(0, 0, 200, 51)))
  display.inject(:stale(Rect(0, 61, 200, 39)))
  expect checker.check(edit display.frame, occupied) == []
  expect display.frame == expected
}
