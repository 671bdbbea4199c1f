// Worked examples of the whole package. Those for one feature, and the tests against the model, are
// in test/.

import ./test/model { all_covered }
import ./test/samples { screen_200 }

const track_and_signal: List<Element> = [
  Element { name: "T1", symbol: "track", x: 0, y: 32 },
  Element { name: "S1", symbol: "signal_right", x: 0, y: 0 },
]

fn drawn_at_proceed() -> (Diagram, List<u8>) {
  diagram = Diagram(screen_200, standard_symbols(), track_and_signal)
  var frame = diagram.screen.new_frame()
  Painter(diagram).draw(edit frame, [:track(:clear), :signal(:proceed)])
  (diagram, frame)
}

test "a refused check leaves no proceed on the screen" {
  (diagram, drawn) = drawn_at_proceed()
  count = each(0, 1, 3)
  states: List<State> = [:track(:clear), :signal(:proceed), :no_data]
  var frame = copy drawn, message = ""
  _ = Checker(diagram).check(edit frame, states[..count]) catch e { message = "{e}" }
  expect message == "the diagram needs 2 states, and got {count}"
  expect frame == all_covered(diagram, track_and_signal, drawn)
}

test "with too few states, inspect fails too, and a frame of the wrong size is left alone" {
  (diagram, drawn) = drawn_at_proceed()
  checker = Checker(diagram)
  expect checker.inspect(drawn, [:track(:clear)]) fails :wrong_state_count(2, 1)

  var short = copy drawn[..79_999], long = drawn + [0]
  expect checker.check(edit short, [:track(:clear)]) fails :wrong_frame_size(80_000, 79_999)
  expect checker.check(edit long, [:track(:clear)]) fails :wrong_frame_size(80_000, 80_001)
  expect short == drawn[..79_999] and long == drawn + [0]
}
