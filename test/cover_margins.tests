// Covers that reach past their elements, as a caller sees them.

import ./samples { black, checkered, magenta, screen_200, white }
import ../trackcheck {
  Alarm, Checker, Color, Coordinate, Diagram, Element, Format, Margin, Painter, Rect, Screen,
  SimulatedScreen, State,
}

const two_yellows = State.signal(:preliminary_caution)
const stop = State.signal(:stop)
const wrong_first: List<Alarm> = [Alarm { element: 0, reason: :wrong_pixels }]

fn signal_at(x: Coordinate, y: Coordinate) -> Element {
  Element { name: "{x},{y}", symbol: "signal_right", x, y }
}

// A diagram, and a frame of it with every element in one state. Each byte of padding is 170.
fn draw(
  layout: [Element],
  state: State = two_yellows,
  on: Screen = screen_200,
) -> (Diagram, List<u8>) {
  diagram = Diagram(on, trackcheck.standard_symbols(), layout, fonts: [trackcheck.standard_font()])
  var frame = List.filled(on.frame_size(), u8(170))
  Painter(diagram).draw(edit frame, layout.map(_ => state))
  (diagram, frame)
}

fn colors_at(frame: [u8], places: [(Int, Int)]) -> List<Color> {
  places.map(((x, y)) => screen_200.pixel(frame, x, y))
}

fn has_color(frame: [u8], color: Color) -> Bool {
  for y in 0..screen_200.height {
    for x in 0..screen_200.width {
      if screen_200.pixel(frame, x, y) == color { return true }
    }
  }

  false
}

test "a margin is from 0 to 16, and changes nothing in a frame with no fault" {
  (diagram, drawn) = draw([signal_at(40, 40)])
  var frame = copy drawn
  expect Checker(diagram, margin: 16).check(edit frame, [two_yellows]) == []
  expect frame == drawn
  expect Checker(diagram).margin == 0
  expect Margin.of(-1) is none and Margin.of(17) is none
}

test "a margin hides the yellow lamp that sticks out of a misplaced signal" {
  (diagram, drawn) = draw([signal_at(40, 40)])
  var display = SimulatedScreen(screen_200)
  display.frame = drawn
  display.inject(:moved(Rect(40, 40, 48, 16), 8, 0))
  moved = display.frame
  yellow = screen_200.pixel(moved, 90, 47)
  expect yellow.red > 200 and yellow.green > 200 and yellow.blue < 50

  for checker in [Checker(diagram), Checker(diagram, margin: 0)] {
    var frame = copy moved
    expect checker.check(edit frame, [two_yellows]) == wrong_first
    expect frame == checkered(moved, [Rect(40, 40, 48, 16)])
    expect screen_200.pixel(frame, 90, 47) == yellow
  }

  wide = Checker(diagram, margin: 8)
  var frame = copy moved
  expect wide.inspect(frame, [two_yellows]) == wrong_first
  expect frame == moved
  expect wide.check(edit frame, [two_yellows]) == wrong_first
  expect frame == checkered(moved, [Rect(32, 32, 64, 32)], (40, 40))
  expect not has_color(frame, yellow)
}

test "the squares over the element stay where they are, and carry on outward" {
  (diagram, drawn) = draw([signal_at(40, 40)])
  var frame = copy drawn
  expect Checker(diagram, margin: 3).check(edit frame, [stop]) == wrong_first
  expect frame == checkered(drawn, [Rect(37, 37, 54, 22)], (40, 40))
  expect colors_at(frame, [(40, 40), (37, 37), (88, 40), (90, 58)]).all(color => color == magenta)
  expect colors_at(frame, [(37, 40), (39, 40), (40, 39)]) == [white, white, white]
  expect colors_at(frame, [(36, 40), (91, 40)]) == [black, black]
}

test "a margin stops at the screen's edges, and leaves the padding alone" {
  set_time_limit(120s)
  padded = Screen { ..screen_200, format: each(Format.all), padding: 5 }
  (signal, cover) =
    each((signal_at(0, 0), Rect(0, 0, 64, 32)), (signal_at(152, 84), Rect(136, 68, 64, 32)))
  (diagram, drawn) = draw([signal], on: padded)
  var frame = copy drawn
  expect Checker(diagram, margin: 16).check(edit frame, [stop]) == wrong_first
  expect frame == checkered(drawn, [cover], (signal.x, signal.y), padded)
  for row in frame.chunks(padded.stride()) { expect row.last_items(5) == [170; 5] }
}

test "a field with no picture gets a margin when it's checked, and not when it's drawn" {
  too_long = State.text("1A234")
  (diagram, drawn) = draw([Element.field("N1", "standard", 64, 40, 4)], too_long)
  expect drawn == checkered(screen_200.new_frame(), [Rect(64, 40, 64, 24)])

  var frame = copy drawn
  alarms = Checker(diagram, margin: 4).check(edit frame, [too_long])
  expect alarms == [Alarm { element: 0, reason: :no_picture }]
  expect frame == checkered(drawn, [Rect(60, 36, 72, 32)], (64, 40))
}

test "where two margins cross, the later element's shows" {
  (layout, expected) = each(
    ([signal_at(20, 20), signal_at(74, 20)], [magenta, white, white]),
    ([signal_at(74, 20), signal_at(20, 20)], [magenta, magenta, white]),
  )

  (diagram, drawn) = draw(layout)
  var frame = copy drawn
  expect Checker(diagram, margin: 4).check(edit frame, [stop, stop]).size == 2
  expect colors_at(frame, [(69, 20), (70, 20), (72, 20)]) == expected
}

test "the wrong number of states gets the same covers, with their margins" {
  (diagram, drawn) = draw([signal_at(20, 20), signal_at(74, 20)])
  checker = Checker(diagram, margin: 4)
  var both_failed = copy drawn, frame = copy drawn, message = ""
  _ = checker.check(edit both_failed, [stop, stop])
  _ = checker.check(edit frame, [stop]) catch e { message = "{e}" }
  expect message == "the diagram needs 2 states, and got 1"
  expect frame == both_failed
}

test "a margin changes no pixel of a neighbor that passes" {
  (diagram, drawn) = draw([signal_at(20, 20), signal_at(68, 20)])
  checker = Checker(diagram, margin: 16)
  var frame = copy drawn
  expect checker.check(edit frame, [stop, two_yellows]) == wrong_first
  expect checker.inspect(frame, [stop, two_yellows]) == wrong_first

  around = [Rect(4, 4, 80, 16), Rect(4, 20, 64, 16), Rect(4, 36, 80, 16)]
  expect frame == checkered(drawn, around, (20, 20))
}

test "a margin doesn't shift the squares on a neighbor that fails" {
  layout = [signal_at(20, 20), signal_at(70, 21)]
  (diagram, drawn) = draw(layout)
  var frame = copy drawn
  _ = Checker(diagram, margin: 16).check(edit frame, [stop, stop][..each(1, 2)]) catch _ {}
  for signal in layout {
    expect frame == checkered(frame, [Rect(signal.x, signal.y, 48, 16)])
  }
}
