// The lemmas behind the laws in rules.stet.

part of rules

proof fn fill_shows_no_state(
  diagram: Diagram,
  frame: [u8],
  element: Int,
  state: State,
  color: Color,
) {
  require 0 <= element < diagram.placements.size, diagram.placements[element].cells is none
  require color == Color(0, 0, 0) or color == diagram.distinctness.background

  spec area = diagram.placements[element].area
  claim if is_filled(diagram.screen, frame, area, color) {
    not shows_state(diagram, frame, element, state)
  }

  spec symbol = diagram.symbols[diagram.placements[element].symbol_index]
  prove every face in symbol.faces {
    if is_filled(diagram.screen, frame, area, color) {
      not shows_picture(diagram.screen, frame, area.x, area.y, symbol, face.picture)
    }
  } by {
    fill_shows_no_picture(diagram.screen, frame, area, symbol, face.picture, color)
  }
}

proof fn fill_shows_no_picture(
  screen: Screen,
  frame: [u8],
  area: Rect,
  symbol: Symbol,
  picture: Picture,
  color: Color,
) {
  require area.width == symbol.width,
    area.height == symbol.height,
    is_filled(screen, frame, area, color)
  require differs_from_color(screen.format, symbol, picture, color)
  claim not shows_picture(screen, frame, area.x, area.y, symbol, picture)
}

proof fn texts_differ_in_a_cell(a: Str, b: Str) {
  require a != b
  claim any cell in 0..max(characters_of(a).size, characters_of(b).size) {
    cell_state(a, cell) != cell_state(b, cell)
  }

  // Each text can be rebuilt from its characters, so different texts have different ones.
  unicode.utf8_round_trips_text(a)
  unicode.utf8_round_trips_text(b)
  prove a.char_list() != b.char_list()
}

proof fn cell_shows_one_state(
  diagram: Diagram,
  frame: [u8],
  element: Int,
  cell: Int,
  a: State,
  b: State,
) {
  require 0 <= element < diagram.placements.size
  claim if cell_shows(diagram, frame, element, cell, a)
      and cell_shows(diagram, frame, element, cell, b) {
    a == b
  }

  spec area = diagram.placements[element].area
  spec symbol = diagram.symbols[diagram.placements[element].symbol_index]
  spec left = area.x + cell * symbol.width
  prove every first in symbol.faces {
    every second in symbol.faces {
      if first.state != second.state {
        not (shows_picture(diagram.screen, frame, left, area.y, symbol, first.picture)
          and shows_picture(diagram.screen, frame, left, area.y, symbol, second.picture))
      }
    }
  } by {
    differing_pixel_exists(diagram.distinctness, diagram.screen.format, symbol, first, second)
  }
}
