import ./checking { Checker }
import ./layout { Element }
import ./likeness { Distinctness, TooAlike }
import ./test/samples { black, blue, framed, gray, green, lamp, lamp_at, plain, red, sketch, solid }
import ./symbol_set { Face, Font, Glyph }

fn two_lamps(screen: Screen) -> Painter {
  on_blue = Distinctness { background: blue }
  Painter(Diagram(screen, [lamp()], [lamp_at(0, 0), lamp_at(9, 1)], on_blue))
}

test "each symbol is drawn in its place and its state, over the background" {
  screen = Screen { width: 17, height: 9, format: each(Format.all), padding: each(0, 3) }
  var frame = List.filled(screen.frame_size(), u8(0x55))
  two_lamps(screen).draw(edit frame, [:signal(:stop), :signal(:proceed)])
  expect sketch(screen, frame) == """
    RRRRRRRRbbbbbbbbb
    RRRRRRRRbGGGGGGGG
    RRRRRRRRbGGGGGGGG
    RRRRRRRRbGGGGGGGG
    ........bGGGGGGGG
    ........b........
    ........b........
    ........b........
    bbbbbbbbb........
    """
}

test "a state that has no picture is drawn as unknown" {
  screen = Screen { width: 17, height: 9 }
  var frame = screen.new_frame()
  state = each(State.no_data, :signal(:caution), :track(:clear))
  two_lamps(screen).draw(edit frame, [:signal(:stop), state])
  expect sketch(screen, frame) == """
    RRRRRRRRbbbbbbbbb
    RRRRRRRRbMMMMWWWW
    RRRRRRRRbMMMMWWWW
    RRRRRRRRbMMMMWWWW
    ........bMMMMWWWW
    ........bWWWWMMMM
    ........bWWWWMMMM
    ........bWWWWMMMM
    bbbbbbbbbWWWWMMMM
    """
}

test "a frame or a list of states of the wrong size is refused" {
  painter = two_lamps(Screen { width: 20, height: 10 })
  var frame = List.filled(800, u8(0))
  expect painter.draw(edit frame[1..], [:no_data, :no_data]) fails :wrong_frame_size(800, 799)
  expect painter.draw(edit frame, [:no_data]) fails :wrong_state_count(2, 1)
  expect frame.all(byte => byte == 0)
}

const on_gray = Distinctness { background: gray }
const screen_50 = Screen { width: 50, height: 50 }

fn plain_signal() -> Symbol {
  Symbol("a", [solid(:stop, red, 16, 16), solid(:proceed, green, 16, 16)])
}

// Its colors are swapped, and only a 17th row of gray tells it from the plain one.
fn underlined_signal() -> Symbol {
  Symbol("b", [solid(:stop, green, 16, 16), solid(:proceed, red, 16, 16)].map(face => {
    picture = framed(16, 17, Rect(0, 0, 16, 16), gray, (x, y) => face.picture.at(x, y))
    Face { ..face, picture }
  }))
}

fn in_corner(symbol: Str) -> List<Element> { [Element { name: "S1", symbol, x: 0, y: 0 }] }

test "a set that's accepted isn't painted on a color that hides its differences" {
  symbols = [plain_signal(), underlined_signal()]
  expect Diagram(screen_50, symbols, [], on_gray) fails TooAlike.states(_, _)

  var proceed = screen_50.new_frame(), stop = screen_50.new_frame()
  Painter(Diagram(screen_50, symbols, in_corner("a"))).draw(edit proceed, [:signal(:proceed)])
  Painter(Diagram(screen_50, symbols, in_corner("b"))).draw(edit stop, [:signal(:stop)])
  expect proceed != stop
  expect [screen_50.pixel(proceed, 0, 16), screen_50.pixel(stop, 0, 16)] == [black, gray]
}

test "a set that's set up on gray is painted on gray, and passes" {
  diagram = Diagram(screen_50, [plain_signal()], in_corner("a"), on_gray)
  var frame = screen_50.new_frame()
  Painter(diagram).draw(edit frame, [:signal(:stop)])
  expect [screen_50.pixel(frame, 0, 0), screen_50.pixel(frame, 20, 20)] == [red, gray]
  expect Checker(diagram).check(edit frame, [:signal(:stop)]) == []
}

test "every pixel around the symbols has the color that the set was judged on" (
  background: Color,
  format: Format,
  padding: u8,
  earlier: u8,
) {
  screen = Screen { width: 20, height: 12, format, padding }
  (layout, rule) = ([lamp_at(1, 1), lamp_at(11, 3)], Distinctness { background })
  if [red, green].has(format.shown(background)) {
    expect Diagram(screen, [lamp()], layout, rule) fails TooAlike.blank_screen(_)
    return
  }

  diagram = Diagram(screen, [lamp()], layout, rule)
  var frame = List.filled(screen.frame_size(), earlier)
  Painter(diagram).draw(edit frame, [:signal(:stop), :no_data])
  for y in 0..screen.height {
    for x in 0..screen.width {
      if diagram.placements.any(placed => placed.area.has(x, y)) { continue }
      expect screen.pixel(frame, x, y) == format.shown(background)
    }
  }
}

// A field of three cells, in a font of solid blocks.
fn sketch_field(state: State) -> Text {
  screen = Screen { width: 11, height: 6, format: each(Format.all), padding: each(0, 3) }
  glyphs = [
    Glyph { character: 'R', picture: plain(3, 5, red) },
    Glyph { character: 'É', picture: plain(3, 5, green) },
  ]
  fonts = [Font("blocks", glyphs, plain(3, 5, blue))]
  layout = [Element.field("N1", "blocks", 1, 1, 3)]
  diagram = Diagram(screen, [], layout, Distinctness { min_pixels: 15 }, fonts)
  var frame = screen.new_frame()
  Painter(diagram).draw(edit frame, [state])
  sketch(screen, frame)
}

test "a text fills a field from the left, and the other cells are unused" {
  expect sketch_field(:text("ÉR")) == """
    ...........
    .GGGRRRbbb.
    .GGGRRRbbb.
    .GGGRRRbbb.
    .GGGRRRbbb.
    .GGGRRRbbb.
    """
}

test "a field that can't show its state is one checkerboard" {
  state =
    each(State.text("RRRR"), :text("RRr"), :text("E\u{301}"), :no_data, :character('R'), :unused)
  expect sketch_field(state) == """
    ...........
    .MMMMWWWWM.
    .MMMMWWWWM.
    .MMMMWWWWM.
    .MMMMWWWWM.
    .WWWWMMMMW.
    """
}
