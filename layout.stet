// Setup: places a symbol set on a screen, and refuses what couldn't be checked safely.

import ./geometry { Coordinate, Rect }
import ./likeness { Distinctness, TooAlike }
import ./screens { Screen }
import ./signaling { State }
import ./symbol_set { Font, Symbol }

// A track, a switch or a signal. x and y are the top left corner of its symbol.
pub data Element { name: Text, symbol: Text, x: Coordinate, y: Coordinate }

// An element whose symbol has been found in the set.
pub data Placement { name: Text, symbol_index: Size, area: Rect }

// Painters and checkers are made only from a Diagram, so there's no way around these rules.
pub type Diagram {
  pub readonly screen: Screen,
  // The symbols that were given, and then each font's.
  pub readonly symbols: List<Symbol>,
  pub readonly placements: List<Placement>,
  pub readonly distinctness: Distinctness,
}
  claim @distinctness.is_met_by(@screen.format, @symbols)
  claim have_unique_names(@symbols)
  claim are_sound(@placements, @screen, @symbols)

pub type LayoutError =
  | repeated_symbol(Text)
  | repeated_font(Text)
  | missing_symbol(Element)
  | off_screen(Text)
  | overlap(Text, Text)

LayoutError is Shown {
  fn text(self) -> Text {
    match self {
      :repeated_symbol(name) => "two symbols are named {name}"
      :repeated_font(name) => "font {name} shares its name with another font or a symbol"
      :missing_symbol(element) => "{element.name} needs symbol {element.symbol}, which is missing"
      :off_screen(name) => "{name} isn't wholly on the screen"
      :overlap(first, second) => "{first} and {second} overlap"
    }
  }
}

// The placements keep the order of the elements.
pub fn Diagram.new(
  screen: Screen,
  take symbols: List<Symbol>,
  elements: [Element],
  distinctness: Distinctness = Distinctness {},
  fonts: [Font] = [],
) -> Diagram fails LayoutError | TooAlike {
  spec whole_set = old symbols + fonts.map(font => font.symbol)

  claim never panics
  claim succeeds
    == (have_unique_names(whole_set)
      and distinctness.is_met_by(screen.format, whole_set)
      and can_place(elements, screen, whole_set))
  claim if succeeds {
    result.screen == screen
      and result.symbols == whole_set
      and result.distinctness == distinctness
      and result.placements.size == elements.size
      and every index, placed in result.placements {
        placed.stands_for(elements[index], result.symbols)
      }
  }

  symbols.append(fonts.map(font => font.symbol))
  for index, symbol in symbols {
    if symbols[..index].any(earlier => earlier.name == symbol.name) {
      if symbol.is_font { fail LayoutError.repeated_font(symbol.name) }
      fail LayoutError.repeated_symbol(symbol.name)
    }
  }

  distinctness.check(screen.format, symbols)
  placements = place(elements, screen, symbols)
  Diagram { screen, symbols, placements, distinctness }
}

fn place(elements: [Element], screen: Screen, symbols: [Symbol]) -> List<Placement>
    fails LayoutError {
  claim if succeeds {
    result.size == elements.size and are_sound(result, screen, symbols)
  }

  claim if succeeds {
    every index, placed in result { placed.stands_for(elements[index], symbols) }
  }

  claim succeeds == can_place(elements, screen, symbols)

  var placements = List<Placement>()
  for element in elements {
    symbol_index =
      symbols.find_where(symbol => symbol.name == element.symbol) else fail :missing_symbol(element)
    area = Rect(element.x, element.y, symbols[symbol_index].width, symbols[symbol_index].height)
    if not screen.area().contains(area) { fail :off_screen(element.name) }

    // Covering one of two overlapping symbols would spoil the other after it had passed.
    if placements.first_where(earlier => earlier.area.overlaps(area)) is some(earlier) {
      fail :overlap(earlier.name, element.name)
    }

    placements.push(Placement { name: element.name, symbol_index, area })
  }

  placements
}

// Each case holds the number that the diagram needs, and then the one that was given.
pub type FrameError = wrong_frame_size(Size, Size) | wrong_state_count(Size, Size)

FrameError is Shown {
  fn text(self) -> Text {
    match self {
      :wrong_frame_size(needed, given) => "the frame needs {needed} bytes, and has {given}"
      :wrong_state_count(needed, given) => "the diagram needs {needed} states, and got {given}"
    }
  }
}

// Fails unless the frame is the screen's size, and there's a state for each element.
pub fn check_sizes(screen: Screen, element_count: Size, frame: [u8], states: [State])
    fails FrameError {
  claim succeeds == (frame.size == screen.frame_size() and states.size == element_count)

  if frame.size != screen.frame_size() { fail :wrong_frame_size(screen.frame_size(), frame.size) }
  if states.size != element_count { fail :wrong_state_count(element_count, states.size) }
}

// Each area has its symbol's size, is wholly on the screen, and overlaps no other.
spec fn are_sound(placements: [Placement], screen: Screen, symbols: [Symbol]) -> Bool {
  every index, placed in placements {
    placed.symbol_index < symbols.size
      and placed.area.width == symbols[placed.symbol_index].width
      and placed.area.height == symbols[placed.symbol_index].height
      and screen.area().contains(placed.area)
      and every earlier in 0..index { not placements[earlier].area.overlaps(placed.area) }
  }
}

spec fn have_unique_names(symbols: [Symbol]) -> Bool {
  every index, symbol in symbols {
    every earlier in 0..index { symbols[earlier].name != symbol.name }
  }
}

// It has the element's name and position, and the symbol that the element asks for.
spec fn Placement.stands_for(self, element: Element, symbols: [Symbol]) -> Bool {
  @name == element.name
    and @area.x == element.x
    and @area.y == element.y
    and @symbol_index < symbols.size
    and symbols[@symbol_index].name == element.symbol
}

// Each element's symbol is in the set, would be wholly on the screen, and would overlap no other.
spec fn can_place(elements: [Element], screen: Screen, symbols: [Symbol]) -> Bool {
  every index, element in elements {
    area_of(element, symbols) is some(area)
      and screen.area().contains(area)
      and every earlier in 0..index {
        area_of(elements[earlier], symbols) is some(other) and not other.overlaps(area)
      }
  }
}

spec fn area_of(element: Element, symbols: [Symbol]) -> Rect? {
  index = try symbols.find_where(symbol => symbol.name == element.symbol)
  Rect(element.x, element.y, symbols[index].width, symbols[index].height)
}
