import ./colors { Format }
import ./painting { Painter }
import ./test/samples { blue, lamp, lamp_at, magenta, sketch }

const screen_17 = Screen { width: 17, height: 9 }
const both_stop: List<State> = [:signal(:stop), :signal(:stop)]

// A checker for two lamps that touch, and a frame in which both are at stop.
fn two_lamps(screen: Screen = screen_17) -> (Checker, List<u8>) {
  diagram = Diagram(screen, [lamp()], [lamp_at(1, 0), lamp_at(9, 1)])
  var frame = screen.new_frame()
  Painter(diagram).draw(edit frame, both_stop)
  (Checker(diagram), frame)
}

test "a right frame passes, and is left as it was" {
  (checker, drawn) = two_lamps()
  var frame = copy drawn
  expect checker.check(edit frame, both_stop) == []
  expect frame == drawn
}

test "an overlay fails the symbol whose essential pixels it touches, and no other" {
  screen = Screen { ..screen_17, format: each(Format.all), padding: each(0, 3) }
  (checker, drawn) = two_lamps(screen)
  var frame = copy drawn
  screen.fill(edit frame, Rect(0, 4, 10, 2), blue)
  expect checker.check(edit frame, both_stop) == [Alarm { element: 1, reason: :wrong_pixels }]
  expect sketch(screen, frame) == """
    .RRRRRRRR........
    .RRRRRRRRMMMMWWWW
    .RRRRRRRRMMMMWWWW
    .RRRRRRRRMMMMWWWW
    bbbbbbbbbMMMMWWWW
    bbbbbbbbbWWWWMMMM
    .........WWWWMMMM
    .........WWWWMMMM
    .........WWWWMMMM
    """
}

test "a frame that passed fails once the state has moved on, and until it's drawn again" {
  (checker, drawn) = two_lamps()
  var frame = copy drawn
  stale = [Alarm { element: 0, reason: :wrong_pixels }]
  expect checker.check(edit frame, both_stop) == []
  expect checker.check(edit frame, [:signal(:proceed), :signal(:stop)]) == stale
  expect checker.check(edit frame, both_stop) == stale
  expect checker.inspect(drawn, both_stop) == []
}

test "a state with no picture is covered, and the symbols after it are still checked" {
  (checker, drawn) = two_lamps()
  var frame = copy drawn
  state = each(State.no_data, :signal(:caution), :track(:clear))
  alarms = checker.check(edit frame, [state, :signal(:proceed)])
  expect alarms.map(alarm => alarm.reason) == [:no_picture, :wrong_pixels]
  expect screen_17.pixel(frame, 1, 0) == magenta
}

test "a frame or a list of states of the wrong size is refused" {
  (checker, drawn) = two_lamps()
  var frame = copy drawn
  expect checker.check(edit frame[1..], both_stop) fails :wrong_frame_size(612, 611)
  expect frame == drawn
  expect checker.check(edit frame, [:no_data]) fails :wrong_state_count(2, 1)
  expect checker.check(edit frame, both_stop + both_stop) fails :wrong_state_count(2, 4)
}

test "a layout can be empty, and an unused symbol can be larger than the screen" {
  screen = Screen { width: 1, height: 1 }
  expect Checker(Diagram(screen, [lamp()], [])).inspect(screen.new_frame(), []) == []
}
