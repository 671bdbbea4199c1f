// Random symbols, fonts, layouts, states and faults, for the tests against the model.

import random { Rng }
import ./model
import ./samples { black, magenta, white }
import ../trackcheck {
  Aspect, Color, Diagram, Distinctness, Element, Extent, Face, Fault, Font, Format, Glyph,
  Occupancy, Picture, Position, Rect, Screen, State, Symbol, TooAlike,
}

// These include the unknown pattern's colors, and some that only just differ.
const palette = [
  black,
  Color(0, 0, 1),
  Color(63, 0, 0),
  Color(64, 0, 0),
  Color(0, 200, 90),
  magenta,
  white,
]

pub fn random_color(edit rng: Rng) -> Color { palette[rng.below(palette.size)] }

// A random symbol has pictures for the first two or three.
pub const some_states: List<State> = [
  :signal(:stop),
  :track(:clear),
  :switch(:normal, :clear),
  :no_data,
]

pub const all_states = list_states()

fn list_states() -> List<State> {
  var states: List<State> = [:no_data]
  for aspect in Aspect.all { states.push(:signal(aspect)) }
  for occupancy in Occupancy.all {
    states.push(:track(occupancy))
    for position in Position.all { states.push(:switch(position, occupancy)) }
  }

  states
}

pub fn random_symbol(edit rng: Rng, name: Str, width: Extent, height: Extent) -> Symbol {
  change_rate = rng.float()
  states = some_states[..2 + rng.below(2)]
  varied_symbol(edit rng, name, width, height, states, change_rate)
}

// Each face is a copy of one picture, with some of its pixels changed.
pub fn varied_symbol(
  edit rng: Rng,
  name: Str,
  width: Extent,
  height: Extent,
  states: [State],
  change_rate: F64,
) -> Symbol {
  base = Picture(width, height, (_, _) => random_color(edit rng))
  Symbol(name, states.map(state => {
    picture = Picture(width, height, (x, y) => {
      if rng.chance(change_rate) { random_color(edit rng) } else { base.at(x, y) }
    })

    Face { state, picture }
  }))
}

// These take from one to four bytes. A random font lacks at least the last.
const alphabet = ['É', 'A', '🚂', '駅', ' ', 'a']

pub fn random_font(edit rng: Rng, name: Str, width: Extent, height: Extent) -> Font {
  (count, change_rate) = (1 + rng.below(alphabet.size - 1), rng.float())
  faces = varied_symbol(edit rng, name, width, height, all_states[..count + 1], change_rate).faces
  glyphs =
    List.filled_by(count, at => Glyph { character: alphabet[at], picture: faces[at].picture })
  Font(name, glyphs, faces[count].picture)
}

pub fn random_rule(edit rng: Rng) -> Distinctness {
  Distinctness { min_pixels: 1 + rng.below(8), min_contrast: [1, 64, 200][rng.below(3)] }
}

pub const lenient = Distinctness { min_pixels: 1, min_contrast: 1 }

pub fn acceptable_symbols(edit rng: Rng, format: Format) -> List<Symbol> {
  loop {
    symbols = ["a", "b", "c"].map(name => {
      random_symbol(edit rng, name, 1 + rng.below(20), 1 + rng.below(6))
    })

    if model.accepts(format, lenient, symbols) { return symbols }
  }
}

pub fn acceptable_symbol_and_fonts(edit rng: Rng, screen: Screen) -> (Symbol, List<Font>) {
  loop {
    symbol = random_symbol(edit rng, "a", 1 + rng.below(20), 1 + rng.below(6))
    fonts = ["f", "g"].map(name => random_font(edit rng, name, 1 + rng.below(11), 1 + rng.below(6)))
    _ = Diagram(screen, [symbol], [], lenient, fonts) catch TooAlike(_) { continue }
    return (symbol, fonts)
  }
}

// Fills the screen with rows of symbols. It starts from the last corner, where reads are riskiest.
pub fn random_layout(edit rng: Rng, screen: Screen, symbols: [Symbol]) -> List<Element> {
  row_height = symbols.map(symbol => symbol.height).max() else return []
  var elements = List<Element>()
  for row in 0..screen.height / row_height {
    var right: Int = screen.width
    loop {
      symbol = symbols[rng.below(symbols.size)]
      cells = if symbol.is_font { some(1 + rng.below(32)) } else { none }
      x = right - (cells else 1) * symbol.width
      y = screen.height - row_height * row - symbol.height
      if x < 0 { break }
      elements.push(Element { name: "{x},{y}", symbol: symbol.name, x, y, cells })
      right = x - rng.below(2)
    }
  }

  elements
}

// `random_layout` packs its rows, which leaves little room for a margin.
pub fn scattered_layout(edit rng: Rng, screen: Screen, symbols: [Symbol]) -> List<Element> {
  var elements = List<Element>(), areas = List<Rect>()
  for _ in 0..1 + rng.below(20) {
    symbol = symbols[rng.below(symbols.size)]
    x = rng.below(screen.width - symbol.width + 1)
    y = rng.below(screen.height - symbol.height + 1)
    area = Rect(x, y, symbol.width, symbol.height)
    if areas.any(other => other.overlaps(area)) { continue }
    areas.push(area)
    elements.push(Element { name: "{x},{y}", symbol: symbol.name, x, y })
  }

  elements
}

pub fn random_state(edit rng: Rng, symbol: Symbol) -> State {
  symbol.faces[rng.below(symbol.faces.size)].state
}

// It's usually one that the element can show.
pub fn random_text_or_state(edit rng: Rng, element: Element, symbol: Symbol) -> State {
  if rng.chance(if symbol.is_font { 0.1 } else { 0.9 }) { return random_state(edit rng, symbol) }

  var text = ""
  for _ in 0..rng.below((element.cells else 1) + 2) {
    choices = if rng.chance(0.02) { alphabet.size } else { symbol.faces.size - 1 }
    text.push_char(alphabet[rng.below(choices)])
  }

  :text(text)
}

pub fn random_fault(edit rng: Rng, screen: Screen) -> Fault {
  (x, y) = (rng.below(screen.width + 10) - 5, rng.below(screen.height + 2) - 2)
  area = Rect(x, y, 1 + rng.below(12), 1 + rng.below(5))
  match rng.below(4) {
    0 => :covered(area, random_color(edit rng))
    1 => :stale(area)
    2 => :moved(area, rng.below(5) - 2, rng.below(5) - 2)
    else => :flipped_bits(area, u32(1) << rng.below(32))
  }
}
