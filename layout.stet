// Setup: places a symbol set on a screen, and refuses what couldn't be checked safely.

import ./geometry { Coordinate, Extent, Rect }
import ./likeness { Distinctness, TooAlike }
import ./screens { Screen }
import ./signaling { State }
import ./symbol_set { Font, Symbol }

const max_cells = 32

pub type CellCount = Int where 1 <= it <= max_cells

// A track, a switch, a signal or a text field. x and y are its top left corner. Only a field has
// `cells`, and its `symbol` names a font.
pub data Element { name: Text, symbol: Text, x: Coordinate, y: Coordinate, cells: Int? = none }

// A row of cells that shows a text. Setup refuses one that doesn't have 1 to 32 cells.
pub fn Element.field(name: Str, font: Str, x: Coordinate, y: Coordinate, cells: Int) -> Element {
  Element { name, symbol: font, x, y, cells }
}

// A field can only use a font, and nothing else can use one.
fn Element.asks_for(self, symbol: Symbol) -> Bool {
  symbol.name == @symbol and symbol.is_font == (@cells is not none)
}

// An element whose symbol or font has been found in the set.
pub data Placement { name: Text, symbol_index: Size, area: Rect, cells: CellCount? = none }

// Painters and checkers are made only from a Diagram, so there's no way around these rules.
pub type Diagram {
  pub readonly screen: Screen,
  // The symbols that were given, and then each font's.
  pub readonly symbols: List<Symbol>,
  pub readonly placements: List<Placement>,
  pub readonly distinctness: Distinctness,
}
  claim @distinctness.is_met_by(@screen.format, @symbols)
  claim have_unique_names(@symbols)
  claim are_sound(@placements, @screen, @symbols)

pub type LayoutError =
  | repeated_symbol(Text)
  | repeated_font(Text)
  | missing_symbol(Element)
  | missing_font(Element)
  | wrong_cell_count(Text)
  | off_screen(Text)
  | overlap(Text, Text)

LayoutError is Shown {
  fn text(self) -> Text {
    match self {
      :repeated_symbol(name) => "two symbols are named {name}"
      :repeated_font(name) => "font {name} shares its name with another font or a symbol"
      :missing_symbol(element) => "{element.name} needs symbol {element.symbol}, which is missing"
      :missing_font(field) => "{field.name} needs font {field.symbol}, which is missing"
      :wrong_cell_count(name) => "{name} needs 1 to {max_cells} cells"
      :off_screen(name) => "{name} isn't wholly on the screen"
      :overlap(first, second) => "{first} and {second} overlap"
    }
  }
}

// The placements keep the order of the elements.
pub fn Diagram.new(
  screen: Screen,
  take symbols: List<Symbol>,
  elements: [Element],
  distinctness: Distinctness = Distinctness {},
  fonts: [Font] = [],
) -> Diagram fails LayoutError | TooAlike {
  spec whole_set = old symbols + fonts.map(font => font.symbol)

  claim never panics
  claim succeeds
    == (have_unique_names(whole_set)
      and distinctness.is_met_by(screen.format, whole_set)
      and can_place(elements, screen, whole_set))
  claim if succeeds {
    result.screen == screen
      and result.symbols == whole_set
      and result.distinctness == distinctness
      and result.placements.size == elements.size
      and every index, placed in result.placements {
        placed.stands_for(elements[index], result.symbols)
      }
  }

  symbols.append(fonts.map(font => font.symbol))
  for index, symbol in symbols {
    if symbols[..index].any(earlier => earlier.name == symbol.name) {
      if symbol.is_font { fail LayoutError.repeated_font(symbol.name) }
      fail LayoutError.repeated_symbol(symbol.name)
    }
  }

  distinctness.check(screen.format, symbols)
  placements = place(elements, screen, symbols)
  Diagram { screen, symbols, placements, distinctness }
}

fn place(elements: [Element], screen: Screen, symbols: [Symbol]) -> List<Placement>
    fails LayoutError {
  claim if succeeds {
    result.size == elements.size and are_sound(result, screen, symbols)
  }

  claim if succeeds {
    every index, placed in result { placed.stands_for(elements[index], symbols) }
  }

  claim succeeds == can_place(elements, screen, symbols)

  var placements = List<Placement>()
  for element in elements {
    placed = place_alone(element, screen, symbols)

    // Covering one of two overlapping elements would spoil the other after it had passed.
    if placements.first_where(earlier => earlier.area.overlaps(placed.area)) is some(earlier) {
      fail :overlap(earlier.name, element.name)
    }

    placements.push(placed)
  }

  placements
}

fn place_alone(element: Element, screen: Screen, symbols: [Symbol]) -> Placement fails LayoutError {
  claim succeeds == (area_of(element, symbols) is some(wanted) and screen.area().contains(wanted))
  claim if succeeds {
    area_of(element, symbols) == result.area
      and result.stands_for(element, symbols)
      and result.fits(symbols)
  }

  symbol_index = symbols.find_where(symbol => element.asks_for(symbol)) else {
    if element.cells is none { fail :missing_symbol(element) }
    fail :missing_font(element)
  }

  symbol = symbols[symbol_index]
  count = CellCount.of(element.cells else 1) else fail :wrong_cell_count(element.name)

  // A field can be wider than any screen.
  width = Extent.of(count * symbol.width) else fail :off_screen(element.name)
  area = Rect(element.x, element.y, width, symbol.height)
  if not screen.area().contains(area) { fail :off_screen(element.name) }

  Placement {
    name: element.name,
    symbol_index,
    area,
    cells: if symbol.is_font { count } else { none },
  }
}

// Each case holds the number that the diagram needs, and then the one that was given.
pub type FrameError = wrong_frame_size(Size, Size) | wrong_state_count(Size, Size)

FrameError is Shown {
  fn text(self) -> Text {
    match self {
      :wrong_frame_size(needed, given) => "the frame needs {needed} bytes, and has {given}"
      :wrong_state_count(needed, given) => "the diagram needs {needed} states, and got {given}"
    }
  }
}

// Fails unless the frame is the screen's size, and there's a state for each element.
pub fn check_sizes(screen: Screen, element_count: Size, frame: [u8], states: [State])
    fails FrameError {
  claim succeeds == (frame.size == screen.frame_size() and states.size == element_count)
  claim (fails :wrong_frame_size(_, _)) == (frame.size != screen.frame_size())

  if frame.size != screen.frame_size() { fail :wrong_frame_size(screen.frame_size(), frame.size) }
  if states.size != element_count { fail :wrong_state_count(element_count, states.size) }
}

// Each area fits its symbol, is wholly on the screen, and overlaps no other.
spec fn are_sound(placements: [Placement], screen: Screen, symbols: [Symbol]) -> Bool {
  every index, placed in placements {
    placed.fits(symbols)
      and screen.area().contains(placed.area)
      and every earlier in 0..index { not placements[earlier].area.overlaps(placed.area) }
  }
}

// It has its symbol's size, or if that's a font's, the size of its cells side by side.
spec fn Placement.fits(self, symbols: [Symbol]) -> Bool {
  @symbol_index < symbols.size
    and symbols[@symbol_index].is_font == (@cells is not none)
    and @area.width == (@cells else 1) * symbols[@symbol_index].width
    and @area.height == symbols[@symbol_index].height
}

spec fn have_unique_names(symbols: [Symbol]) -> Bool {
  every index, symbol in symbols {
    every earlier in 0..index { symbols[earlier].name != symbol.name }
  }
}

// It has the element's name, position and cells, and the symbol or font that it asks for.
spec fn Placement.stands_for(self, element: Element, symbols: [Symbol]) -> Bool {
  @name == element.name
    and @area.x == element.x
    and @area.y == element.y
    and @cells == element.cells
    and @symbol_index < symbols.size
    and symbols[@symbol_index].name == element.symbol
}

// Each element's symbol or font is in the set, and it would be wholly on the screen, and overlap no
// other.
spec fn can_place(elements: [Element], screen: Screen, symbols: [Symbol]) -> Bool {
  every index, element in elements {
    area_of(element, symbols) is some(area)
      and screen.area().contains(area)
      and every earlier in 0..index {
        area_of(elements[earlier], symbols) is some(other) and not other.overlaps(area)
      }
  }
}

// It spells out 32 and 65,535, as a check on `max_cells` and `max_extent`.
spec fn area_of(element: Element, symbols: [Symbol]) -> Rect? {
  index = try symbols.find_where(symbol => {
    symbol.name == element.symbol and symbol.is_font == (element.cells is not none)
  })

  count = element.cells else 1
  width = count * symbols[index].width
  if not (1 <= count <= 32) or width > 65_535 { return none }
  Rect(element.x, element.y, width, symbols[index].height)
}
