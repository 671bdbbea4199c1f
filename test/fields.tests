// Text fields, from setup to the checked frame, as a caller sees them.

import ./samples { black, checkered, field_at, magenta, screen_200, square_font, white }
import ../trackcheck {
  Alarm, Checker, Coordinate, Diagram, Element, Format, LayoutError, Painter, Rect, Screen, State,
}

const signal_area = Rect(0, 0, 48, 16)
const field_area = Rect(64, 0, 64, 24)
const track_area = Rect(0, 32, 32, 32)
const wrong_number: List<Alarm> = [Alarm { element: 1, reason: :wrong_pixels }]

// A signal, a field of four cells and a track.
type Berth { screen: Screen, painter: Painter, checker: Checker }

fn Berth.new(format: Format = :xrgb8888, field_x: Coordinate = 64, cells: Int = 4) -> Berth {
  layout = [
    Element { name: "S1", symbol: "signal_right", x: 0, y: 0 },
    Element.field("N1", "standard", field_x, 0, cells),
    Element { name: "T1", symbol: "track", x: 0, y: 32 },
  ]
  fonts = [trackcheck.standard_font()]
  diagram =
    Diagram(Screen { ..screen_200, format }, trackcheck.standard_symbols(), layout, fonts: fonts)
  Berth { screen: diagram.screen, painter: Painter(diagram), checker: Checker(diagram) }
}

fn with_field(state: State) -> List<State> { [:signal(:stop), state, :track(:occupied)] }

fn with_text(text: Str) -> List<State> { with_field(:text(text)) }

fn Berth.drawn(self, states: [State]) -> List<u8> {
  var frame = @screen.new_frame()
  @painter.draw(edit frame, states)
  frame
}

test "a field passes for the text that it was drawn with, in every format" {
  set_time_limit(120s)
  berth = Berth(each(Format.all))
  for text in ["1A23", "0O1I", "7", ""] {
    var frame = berth.drawn(with_text(text))
    expect berth.checker.check(edit frame, with_text(text)) == []
  }
}

test "a stale number gets one alarm, and is wholly covered" {
  berth = Berth()
  drawn = berth.drawn(with_text("1A23"))
  for text in ["1A28", "1A32", "2B34", "1A2", ""] {
    var frame = copy drawn
    expect berth.checker.inspect(frame, with_text(text)) == wrong_number
    expect berth.checker.check(edit frame, with_text(text)) == wrong_number
    expect frame == checkered(drawn, [field_area])
  }
}

test "a dead screen doesn't pass for an empty field" {
  berth = Berth()
  var frame = berth.drawn(with_text(""))
  screen_200.fill(edit frame, field_area, black)
  expect berth.checker.check(edit frame, with_text("")) == wrong_number
}

test "too few states cover a field along with the symbols" {
  berth = Berth()
  drawn = berth.drawn(with_text("1A23"))
  var frame = copy drawn, message = ""
  _ = berth.checker.check(edit frame, with_text("1A23")[..2]) catch e { message = "{e}" }
  expect message == "the diagram needs 3 states, and got 2"
  expect frame == checkered(drawn, [signal_area, field_area, track_area])
}

test "a state that a field can't show is drawn as unknown, and is never shortened or mended" {
  berth = Berth()
  no_picture = [Alarm { element: 1, reason: :no_picture }]
  readable = berth.drawn(with_text("1A23"))
  unknown = checkered(readable, [field_area])
  texts = ["1A234", "1a23", "1A 3", "1É2", "2B3x"].map(text => State.text(text))
  for state in texts + [:no_data, :signal(:stop), :character('1'), :unused] {
    expect berth.drawn(with_field(state)) == unknown
    expect berth.checker.inspect(unknown, with_field(state)) == no_picture

    var frame = copy readable
    expect berth.checker.check(edit frame, with_field(state)) == no_picture
    expect frame == unknown
  }
}

test "a symbol that's given a text is drawn as unknown" {
  berth = Berth()
  states: List<State> = [:signal(:stop), :text("1A23"), :text("1")]
  var frame = berth.drawn(states)
  expect frame == checkered(berth.drawn(with_text("1A23")), [track_area])
  expect berth.checker.check(edit frame, states) == [Alarm { element: 2, reason: :no_picture }]
}

test "a field may touch a symbol or the screen's edge, and has 1 to 32 cells" {
  set_time_limit(120s)
  expect Berth(field_x: 48) succeeds
  expect Berth(field_x: 136) succeeds
  expect Berth(field_x: 47) fails LayoutError.overlap("S1", "N1")
  expect Berth(field_x: 137) fails LayoutError.off_screen("N1")
  expect Berth(cells: 0) fails LayoutError.wrong_cell_count("N1")
  expect Berth(cells: 33) fails LayoutError.wrong_cell_count("N1")
}

test "a caller's font is checked by its essential pixels, and covered from the field's corner" {
  diagram = Diagram(screen_200, [], [field_at(0, 64, 3)], fonts: [square_font()])
  (painter, checker) = (Painter(diagram), Checker(diagram))
  var frame = screen_200.new_frame()
  painter.draw(edit frame, [:text("ÉÉÉ")])
  expect checker.check(edit frame, [:text("ÉÉÉ")]) == []

  painter.draw(edit frame, [:text("É0")])
  screen_200.set_pixel(edit frame, 10, 64, white)
  expect checker.check(edit frame, [:text("É0")]) == []

  screen_200.set_pixel(edit frame, 22, 66, white)
  expect checker.check(edit frame, [:text("É0")]) == [Alarm { element: 0, reason: :wrong_pixels }]
  expect [0, 10, 12].map(x => screen_200.pixel(frame, x, 64)) == [magenta, magenta, white]
}
