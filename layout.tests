import ./samples { lamp, lamp_at, lit, squares }

const screen = Screen { width: 24, height: 24 }

test "symbols may touch each other and the screen's edges" {
  diagram =
    Diagram(screen, [lamp()], [lamp_at(0, 0), lamp_at(8, 0), lamp_at(0, 8), lamp_at(16, 16)])
  expect diagram.placements[3]
    == Placement { name: "16,16", symbol_index: 0, area: Rect(16, 16, 8, 8) }
}

test "a symbol that's a pixel off the screen is refused" {
  (x, y) = each((-1, 0), (0, -1), (17, 0), (0, 17), (65_535, 65_535))
  expect Diagram(screen, [lamp()], [lamp_at(x, y)]) fails LayoutError.off_screen(_)
}

test "a refusal names the elements that are at fault" {
  sound: List<Element> = [lamp_at(0, 0), lamp_at(8, 8), lamp_at(16, 0)]
  expect Diagram(screen, [lamp()], sound + [lamp_at(17, 16)]) fails LayoutError.off_screen("17,16")
  expect Diagram(screen, [lamp()], sound + [lamp_at(9, 9)]) fails LayoutError.overlap("8,8", "9,9")
}

test "symbols that share a pixel are refused" {
  elements = [lamp_at(8, 8), lamp_at(each(1, 8, 15), each(1, 8, 15))]
  expect Diagram(screen, [lamp()], elements) fails LayoutError.overlap("8,8", _)
}

test "an element has to name exactly one symbol" {
  expect Diagram(screen, [], [lamp_at(0, 0)]) fails LayoutError.missing_symbol(_)
  expect Diagram(screen, [lamp(), lamp()], []) fails LayoutError.repeated_symbol("lamp")
}

test "a set with lookalike states is refused, even if the layout doesn't use them" {
  symbols = [lamp(), Symbol("faint", [lit(:stop, 2), lit(:proceed, 0)])]
  expect Diagram(screen, symbols, [lamp_at(0, 0)]) fails TooAlike.states(_, _)
  expect Diagram(screen, symbols, [lamp_at(0, 0)], Distinctness { min_pixels: 2 }) succeeds
}

test "a font can't share its name with another font or a symbol" {
  name = each("lamp", "squares")
  fonts = [squares(), squares(name)]
  expect Diagram(screen, [lamp()], [], fonts: fonts) fails LayoutError.repeated_font(_)
}

fn layout_message(error: LayoutError) -> Text { "{error}" }

test layout_message {
  :repeated_font("f")            => "font f shares its name with another font or a symbol"
  :repeated_symbol("lamp")       => "two symbols are named lamp"
  :missing_symbol(lamp_at(1, 2)) => "1,2 needs symbol lamp, which is missing"
  :off_screen("S1")              => "S1 isn't wholly on the screen"
  :overlap("S1", "T2")           => "S1 and T2 overlap"
}

fn frame_message(error: FrameError) -> Text { "{error}" }

test frame_message {
  :wrong_frame_size(800, 799) => "the frame needs 800 bytes, and has 799"
  :wrong_state_count(2, 1)    => "the diagram needs 2 states, and got 1"
}
