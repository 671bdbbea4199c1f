import ./samples { lamp, lamp_at, sketch }

fn two_lamps(screen: Screen) -> Painter {
  Painter(Diagram(screen, [lamp()], [lamp_at(0, 0), lamp_at(9, 1)]), Color(0, 0, 255))
}

test "each symbol is drawn in its place and its state, over the background" {
  screen = Screen { width: 17, height: 9, format: each(Format.all), padding: each(0, 3) }
  var frame = List.filled(screen.frame_size(), u8(0x55))
  two_lamps(screen).draw(edit frame, [:signal(:stop), :signal(:proceed)])
  expect sketch(screen, frame) == """
    RRRRRRRRbbbbbbbbb
    RRRRRRRRbGGGGGGGG
    RRRRRRRRbGGGGGGGG
    RRRRRRRRbGGGGGGGG
    ........bGGGGGGGG
    ........b........
    ........b........
    ........b........
    bbbbbbbbb........
    """
}

test "a state that has no picture is drawn as unknown" {
  screen = Screen { width: 17, height: 9 }
  var frame = screen.new_frame()
  state = each(State.no_data, :signal(:caution), :track(:clear))
  two_lamps(screen).draw(edit frame, [:signal(:stop), state])
  expect sketch(screen, frame) == """
    RRRRRRRRbbbbbbbbb
    RRRRRRRRbMMMMWWWW
    RRRRRRRRbMMMMWWWW
    RRRRRRRRbMMMMWWWW
    ........bMMMMWWWW
    ........bWWWWMMMM
    ........bWWWWMMMM
    ........bWWWWMMMM
    bbbbbbbbbWWWWMMMM
    """
}

test "a frame or a list of states of the wrong size is refused" {
  painter = two_lamps(Screen { width: 20, height: 10 })
  var frame = List.filled(800, u8(0))
  expect painter.draw(edit frame[1..], [:no_data, :no_data]) fails :wrong_frame_size(800, 799)
  expect painter.draw(edit frame, [:no_data]) fails :wrong_state_count(2, 1)
}
