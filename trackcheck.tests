// Compares the whole package with the model, on random symbols, layouts, states and faults.

import random { Rng }
import ./model

// These include the unknown pattern's colors, and some that only just differ.
const palette = [
  Color(0, 0, 0),
  Color(0, 0, 1),
  Color(63, 0, 0),
  Color(64, 0, 0),
  Color(0, 200, 90),
  Color(255, 0, 255),
  Color(255, 255, 255),
]

// A random symbol has pictures for the first two or three.
const some_states: List<State> = [
  :signal(:stop),
  :track(:clear),
  :switch(:normal, :clear),
  :no_data,
]

fn random_color(edit rng: Rng) -> Color { palette[rng.below(palette.size)] }

// Each face is a copy of one picture, with some of its pixels changed.
fn random_symbol(edit rng: Rng, name: Str, width: Extent, height: Extent) -> Symbol {
  base = Picture(width, height, (_, _) => random_color(edit rng))
  change_rate = rng.float()
  Symbol(name, some_states[..2 + rng.below(2)].map(state => {
    picture = Picture(width, height, (x, y) => {
      if rng.chance(change_rate) { random_color(edit rng) } else { base.at(x, y) }
    })

    Face { state, picture }
  }))
}

// Fills the screen with rows of symbols. It starts from the last corner, where reads are riskiest.
fn random_layout(edit rng: Rng, screen: Screen, symbols: [Symbol]) -> List<Element> {
  var elements = List<Element>()
  for row in 0..screen.height / 6 {
    var right: Int = screen.width
    loop {
      symbol = symbols[rng.below(symbols.size)]
      (x, y) = (right - symbol.width, screen.height - 6 * row - symbol.height)
      if x < 0 { break }
      elements.push(Element { name: "{x},{y}", symbol: symbol.name, x, y })
      right = x - rng.below(2)
    }
  }

  elements
}

fn random_fault(edit rng: Rng) -> Fault {
  area = Rect(rng.below(50) - 5, rng.below(20) - 2, 1 + rng.below(12), 1 + rng.below(5))
  match rng.below(4) {
    0 => :covered(area, random_color(edit rng))
    1 => :stale(area)
    2 => :moved(area, rng.below(5) - 2, rng.below(5) - 2)
    else => :flipped_bits(area, u32(1) << rng.below(32))
  }
}

test "setup refuses just the symbol sets that the model does" (seed: u64, format: Format) {
  var rng = random.new(seed)
  rule = Distinctness { min_pixels: 1 + rng.below(8), min_contrast: [1, 64, 200][rng.below(3)] }
  symbols = ["a", "b"].map(name => random_symbol(edit rng, name, 5 + rng.below(2), 5))
  screen = Screen { width: 9, height: 9, format }
  if model.accepts(format, rule, symbols) {
    expect Diagram(screen, symbols, [], rule) succeeds
  } else {
    expect Diagram(screen, symbols, [], rule) fails TooAlike(_)
  }
}

const lenient = Distinctness { min_pixels: 1, min_contrast: 1 }

fn acceptable_symbols(edit rng: Rng, format: Format) -> List<Symbol> {
  loop {
    symbols = ["a", "b", "c"].map(name => {
      random_symbol(edit rng, name, 1 + rng.below(20), 1 + rng.below(6))
    })

    if model.accepts(format, lenient, symbols) { return symbols }
  }
}

test "faulty frames get the model's alarms and covers" (seed: u64, format: Format, padding: u8) {
  var rng = random.new(seed)
  screen = Screen { width: 20 + rng.below(25), height: 18, format, padding }
  symbols = acceptable_symbols(edit rng, format)
  by_name = Map.of(symbols, symbol => (symbol.name, symbol))
  elements = random_layout(edit rng, screen, symbols)
  diagram = Diagram(screen, symbols, elements, lenient)
  (painter, checker) = (Painter(diagram), Checker(diagram))

  var display = SimulatedScreen(screen)
  for _ in 0..6 {
    states = elements.map(_ => some_states[rng.below(if rng.chance(0.8) { 2 } else { 4 })])
    painter.draw(edit display.frame, states)
    expect checker.inspect(display.frame, states).all(alarm => alarm.reason == :no_picture)
    for _ in 0..rng.below(6) { display.inject(random_fault(edit rng)) }

    var failed = List<Size>(), covered = copy display.frame
    for index, element in elements {
      symbol = by_name.get(element.symbol) else panic("the layout uses these symbols")
      if model.passes(screen, display.frame, element, symbol, states[index]) { continue }
      failed.push(index)
      model.cover(screen, edit covered, element, symbol)
    }

    alarms = checker.check(edit display.frame, states)
    expect alarms.map(alarm => alarm.element) == failed
    expect display.frame == covered

    // Covering spoils no symbol that passed, and a covered one passes for no state at all.
    expect checker.inspect(display.frame, states) == alarms
    for state in some_states {
      still_failing = checker.inspect(display.frame, List.filled(elements.size, state))
      expect failed.all(index => still_failing.any(alarm => alarm.element == index))
    }

    display.present()
  }
}
