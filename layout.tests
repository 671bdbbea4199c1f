import ./test/samples { field_at, green, lamp, lamp_at, lit, plain, red, square_font }
import ./symbol_set { Glyph }

const screen = Screen { width: 24, height: 24 }

test "symbols may touch each other and the screen's edges" {
  diagram =
    Diagram(screen, [lamp()], [lamp_at(0, 0), lamp_at(8, 0), lamp_at(0, 8), lamp_at(16, 16)])
  expect diagram.placements[3]
    == Placement { name: "16,16", symbol_index: 0, area: Rect(16, 16, 8, 8) }
}

test "a symbol that's a pixel off the screen is refused" {
  (x, y) = each((-1, 0), (0, -1), (17, 0), (0, 17), (65_535, 65_535))
  expect Diagram(screen, [lamp()], [lamp_at(x, y)]) fails LayoutError.off_screen(_)
}

test "a refusal names the elements that are at fault" {
  sound: List<Element> = [lamp_at(0, 0), lamp_at(8, 8), lamp_at(16, 0)]
  expect Diagram(screen, [lamp()], sound + [lamp_at(17, 16)]) fails LayoutError.off_screen("17,16")
  expect Diagram(screen, [lamp()], sound + [lamp_at(9, 9)]) fails LayoutError.overlap("8,8", "9,9")
}

test "symbols that share a pixel are refused" {
  elements = [lamp_at(8, 8), lamp_at(each(1, 8, 15), each(1, 8, 15))]
  expect Diagram(screen, [lamp()], elements) fails LayoutError.overlap("8,8", _)
}

test "an element has to name exactly one symbol" {
  expect Diagram(screen, [], [lamp_at(0, 0)]) fails LayoutError.missing_symbol(_)
  expect Diagram(screen, [lamp(), lamp()], []) fails LayoutError.repeated_symbol("lamp")
}

test "a set with lookalike states is refused, even if the layout doesn't use them" {
  symbols = [lamp(), Symbol("faint", [lit(:stop, 2), lit(:proceed, 1, green)])]
  expect Diagram(screen, symbols, [lamp_at(0, 0)]) fails TooAlike.states(_, _)
  expect Diagram(screen, symbols, [lamp_at(0, 0)], Distinctness { min_pixels: 2 }) succeeds
}

test "a font can't share its name with another font or a symbol" {
  name = each("lamp", "squares")
  fonts = [square_font(), square_font(name)]
  expect Diagram(screen, [lamp()], [], fonts: fonts) fails LayoutError.repeated_font(_)
}

test "a field has 1 to 32 cells, side by side" {
  wide = Screen { width: 400, height: 12 }
  cells = each(1, 3, 32)
  expect Diagram(wide, [], [field_at(5, 2, cells)], fonts: [square_font()]).placements[0].area
    == Rect(5, 2, 10 * cells, 10)

  wrong = each(0, 33, -1, Int.max_value())
  expect Diagram(wide, [], [field_at(5, 2, wrong)], fonts: [
    square_font(),
  ]) fails LayoutError.wrong_cell_count("field")
}

test "every cell of a field has to be on the screen, and clear of other elements" {
  fonts = [square_font()]
  expect Diagram(screen, [], [field_at(4, 4, 2), field_at(4, 14, 2)], fonts: fonts) succeeds
  expect Diagram(screen, [], [field_at(5, 4, 2)], fonts: fonts) fails LayoutError.off_screen(
    "field"
  )
  expect Diagram(
    screen,
    [],
    [field_at(0, 0, 2), field_at(14, 9, 1)],
    fonts: fonts,
  ) fails LayoutError.overlap(_, _)
}

test "a field that's wider than any screen is refused" {
  glyph = Glyph { character: '0', picture: plain(2048, 1, red) }
  font = Font("squares", [glyph], plain(2048, 1, green))
  widest = Screen { width: 65_535, height: 1 }
  expect Diagram(widest, [], [field_at(0, 0, 31)], fonts: [font]) succeeds
  expect Diagram(widest, [], [field_at(0, 0, 32)], fonts: [font]) fails LayoutError.off_screen(
    "field"
  )
}

test "a field has to name a font, and no other element can" {
  expect Diagram(screen, [], [field_at(0, 0, 1)]) fails LayoutError.missing_font(_)
  expect Diagram(
    screen,
    [lamp()],
    [Element.field("a", "lamp", 0, 0, 1)],
  ) fails LayoutError.missing_font(_)

  element = Element { name: "a", symbol: "squares", x: 0, y: 0 }
  expect Diagram(screen, [], [element], fonts: [square_font()]) fails LayoutError.missing_symbol(_)
}

fn layout_message(error: LayoutError) -> Text { "{error}" }

test layout_message {
  :repeated_font("f")              => "font f shares its name with another font or a symbol"
  :repeated_symbol("lamp")         => "two symbols are named lamp"
  :missing_symbol(lamp_at(1, 2))   => "1,2 needs symbol lamp, which is missing"
  :missing_font(field_at(0, 0, 1)) => "field needs font squares, which is missing"
  :wrong_cell_count("N1")          => "N1 needs 1 to 32 cells"
  :off_screen("S1")                => "S1 isn't wholly on the screen"
  :overlap("S1", "T2")             => "S1 and T2 overlap"
}

fn frame_message(error: FrameError) -> Text { "{error}" }

test frame_message {
  :wrong_frame_size(800, 799) => "the frame needs 800 bytes, and has 799"
  :wrong_state_count(2, 1)    => "the diagram needs 2 states, and got 1"
}
