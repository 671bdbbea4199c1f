// Compares a checker's alarms and covers with the model's, on frames that have faults.

import random { Rng }
import ./generators {
  acceptable_symbol_and_fonts, acceptable_symbols, all_states, lenient, random_fault, random_layout,
  random_state, random_text_or_state, scattered_layout, some_states, varied_symbol,
}
import ./model { all_covered, symbol_of }
import ../trackcheck {
  Checker, Diagram, Element, Format, Painter, Screen, SimulatedScreen, State, Symbol, standard_font,
  standard_symbols,
}

// Each frame is checked with no margin, and with another.
fn random_checkers(edit rng: Rng, diagram: Diagram) -> List<Checker> {
  [Checker(diagram), Checker(diagram, margin: 1 + rng.below(16))]
}

// Gives each checker the same frame, and expects the model's alarms and covers. Leaves the frame as
// one of them did, and returns how many symbols failed.
fn check_beside_model(
  diagram: Diagram,
  checkers: [Checker],
  elements: [Element],
  edit frame: [u8],
  states: [State],
) -> Size {
  var failed = List<Size>()
  for index, element in elements {
    symbol = symbol_of(element, diagram.symbols)
    if not model.passes(diagram.screen, frame, element, symbol, states[index]) {
      failed.push(index)
    }
  }

  unchecked = copy frame
  for checker in checkers {
    frame.copy_from(unchecked)
    expect_failures(diagram, checker, elements, edit frame, states, failed)
  }

  failed.size
}

fn expect_failures(
  diagram: Diagram,
  checker: Checker,
  elements: [Element],
  edit frame: [u8],
  states: [State],
  failed: [Size],
) {
  var covered = copy frame
  model.cover(diagram.screen, edit covered, elements, diagram.symbols, failed, checker.margin)

  alarms = checker.check(edit frame, states)
  expect alarms.map(alarm => alarm.element) == failed
  expect frame == covered
  for alarm in alarms {
    element = elements[alarm.element]
    pictures = model.pictures(element, symbol_of(element, diagram.symbols), states[alarm.element])
    expect (alarm.reason == :no_picture) == (pictures is none)
  }

  // Covering spoils no symbol that passed, and a covered one passes for no state at all.
  expect checker.inspect(frame, states) == alarms
  for state in all_states {
    still_failing = checker.inspect(frame, List.filled(elements.size, state))
    expect Set.of(still_failing.map(alarm => alarm.element)).has_all(Set.of(failed))
  }
}

test "faulty frames get the model's alarms and covers" (seed: u64, format: Format, padding: u8) {
  var rng = random.new(seed)
  screen = Screen { width: 20 + rng.below(25), height: 18, format, padding }
  symbols = acceptable_symbols(edit rng, format)
  elements = random_layout(edit rng, screen, symbols)
  diagram = Diagram(screen, symbols, elements, lenient)
  (painter, checkers) = (Painter(diagram), random_checkers(edit rng, diagram))

  var display = SimulatedScreen(screen)
  for _ in 0..6 {
    states = elements.map(_ => some_states[rng.below(if rng.chance(0.8) { 2 } else { 4 })])
    painter.draw(edit display.frame, states)
    expect checkers[0].inspect(display.frame, states).all(alarm => alarm.reason == :no_picture)
    for _ in 0..rng.below(6) { display.inject(random_fault(edit rng, screen)) }
    _ = check_beside_model(diagram, checkers, elements, edit display.frame, states)
    display.present()
  }
}

test "faulty frames with fields get the model's alarms and covers" (
  seed: u64,
  format: Format,
  padding: u8,
) {
  set_time_limit(120s)
  var rng = random.new(seed)
  screen = Screen { width: 150 + rng.below(200), height: 18, format, padding }
  (symbol, fonts) = acceptable_symbol_and_fonts(edit rng, screen)
  symbols = [symbol, fonts[0].symbol, fonts[1].symbol]
  elements = random_layout(edit rng, screen, symbols)
  diagram = Diagram(screen, [symbol], elements, lenient, fonts)
  (painter, checkers) = (Painter(diagram), random_checkers(edit rng, diagram))

  var display = SimulatedScreen(screen)
  for _ in 0..3 {
    states =
      elements.map(element => random_text_or_state(edit rng, element, symbol_of(element, symbols)))
    painter.draw(edit display.frame, states)
    expect checkers[0].inspect(display.frame, states).all(alarm => alarm.reason == :no_picture)
    for _ in 0..rng.below(8) { display.inject(random_fault(edit rng, screen)) }
    _ = check_beside_model(diagram, checkers, elements, edit display.frame, states)
    display.present()
  }
}

test "scattered symbols get the model's covers, with every margin" (
  seed: u64,
  format: Format,
  padding: u8,
) {
  set_time_limit(120s)
  var rng = random.new(seed)
  screen = Screen { width: 20 + rng.below(40), height: 6 + rng.below(40), format, padding }
  symbols = acceptable_symbols(edit rng, format)
  elements = scattered_layout(edit rng, screen, symbols)
  diagram = Diagram(screen, symbols, elements, lenient)
  checkers = List.filled_by(17, margin => Checker(diagram, margin: margin))

  var frame = List.filled_by(screen.frame_size(), _ => u8(rng.below(256)))
  Painter(diagram).draw(edit frame, elements.map(_ => some_states[0]))
  states = elements.map(_ => some_states[[0, 0, 1, 3][rng.below(4)]])
  _ = check_beside_model(diagram, checkers, elements, edit frame, states)
}

// Fills a screen with these symbols, and draws two frames. One has scattered faults, and the other
// is out of date for about half of its symbols. Returns how many failed in each.
fn run_beside_model(
  edit rng: Rng,
  screen: Screen,
  symbols: [Symbol],
  fault_count: Int,
) -> (Size, Size) {
  elements = random_layout(edit rng, screen, symbols)
  diagram = Diagram(screen, symbols, elements, lenient)
  (painter, checkers) = (Painter(diagram), random_checkers(edit rng, diagram))
  drawn = elements.map(element => random_state(edit rng, symbol_of(element, symbols)))
  latest = List.filled_by(elements.size, index => {
    symbol = symbol_of(elements[index], symbols)
    if rng.chance(0.3) { drawn[index] } else { random_state(edit rng, symbol) }
  })

  var display = SimulatedScreen(screen)
  painter.draw(edit display.frame, drawn)
  expect checkers[0].inspect(display.frame, drawn) == []
  for _ in 0..fault_count { display.inject(random_fault(edit rng, screen)) }
  faulty = check_beside_model(diagram, checkers, elements, edit display.frame, drawn)

  painter.draw(edit display.frame, drawn)
  (faulty, check_beside_model(diagram, checkers, elements, edit display.frame, latest))
}

test "large symbols with many states get the model's alarms and covers" (
  seed: u64,
  format: Format,
  padding: u8,
) {
  set_time_limit(120s)
  var rng = random.new(seed), states = copy all_states
  rng.shuffle(edit states)
  (width, height) = (21 + rng.below(60), 7 + rng.below(40))
  count = 2 + rng.below(states.size - 1)

  // Each state changes about 40 pixels, so that one pixel that's left out of a mask can matter.
  symbol = varied_symbol(edit rng, "a", width, height, states[..count], 40.0 / F64(width * height))
  screen = Screen { width: 2 * width + 1, height: 2 * height, format, padding }
  _ = run_beside_model(edit rng, screen, [symbol], fault_count: 4)
}

test "an HD screen that's packed with standard symbols gets the model's alarms and covers" {
  set_time_limit(120s)
  var rng = random.new(1)
  screen = Screen { width: 1920, height: 1080, format: each(Format.all), padding: 64 }
  (faulty, stale) = run_beside_model(edit rng, screen, standard_symbols(), fault_count: 2000)
  expect faulty > 200 and stale > 600
}

test "the widest and the tallest symbols that there can be get the model's alarms and covers" {
  set_time_limit(120s)
  var rng = random.new(1)
  (screen, width, height) = each(
    (Screen { width: 65_535, height: 4, format: :rgb888, padding: 65_535 }, 65_535, 1),
    (Screen { width: 5, height: 65_535, format: :rgb565 }, 1, 65_535),
  )

  symbol = varied_symbol(edit rng, "a", width, height, some_states, 0.5)
  (faulty, stale) = run_beside_model(edit rng, screen, [symbol], fault_count: 20)
  expect faulty > 0 and stale > 0
}

test "any wrong number of states covers every symbol, and changes no other byte" (
  seed: u64,
  format: Format,
  padding: u8,
) {
  var rng = random.new(seed)
  screen = Screen { width: 20 + rng.below(25), height: 18, format, padding }
  symbols = acceptable_symbols(edit rng, format)
  elements = random_layout(edit rng, screen, symbols)
  diagram = Diagram(screen, symbols, elements, lenient)
  count = if rng.chance(0.5) { rng.below(elements.size) } else { elements.size + 1 + rng.below(3) }

  noise = List.filled_by(screen.frame_size(), _ => u8(rng.below(256)))
  states = List.filled(count, some_states[0])
  for checker in random_checkers(edit rng, diagram) {
    var frame = copy noise
    expect checker.check(edit frame, states) fails :wrong_state_count(_, _)
    expect frame == all_covered(diagram, elements, noise, checker.margin)
  }
}

test "one wrong pixel fails a standard symbol exactly if the model calls it essential" {
  set_time_limit(120s)
  symbols = standard_symbols()
  symbol = symbols[each(0..13)]
  screen = Screen { width: symbol.width + 1, height: symbol.height + 1, format: each(Format.all) }
  diagram = Diagram(screen, [symbol], [Element { name: "a", symbol: symbol.name, x: 1, y: 1 }])
  (painter, checker) = (Painter(diagram), Checker(diagram))
  is_essential = List.filled_by(symbol.width * symbol.height, at => {
    model.is_essential(screen.format, symbol, at)
  })

  var frame = screen.new_frame()
  for face in symbol.faces {
    painter.draw(edit frame, [face.state])
    for at, should_fail in is_essential {
      start = model.address(screen, 1 + at % symbol.width, 1 + at / symbol.width)
      frame[start] ^= 1
      expect checker.inspect(frame, [face.state]).is_empty() != should_fail
      frame[start] ^= 1
    }
  }
}

test "one wrong pixel in any cell fails a field exactly if the model calls it essential" {
  set_time_limit(120s)
  font = standard_font()
  screen = Screen { width: 32 * 16, height: 24, format: each(Format.all) }
  diagram = Diagram(screen, [], [Element.field("a", "standard", 0, 0, 32)], fonts: [font])
  checker = Checker(diagram)
  states = [State.text(each("0123456789", "ABCDEFGHIJKLMNOPQRSTUVWXYZ012345"))]

  var frame = screen.new_frame()
  Painter(diagram).draw(edit frame, states)
  for at in 0..16 * 24 {
    should_fail = model.is_essential(screen.format, font.symbol, at)
    for cell in 0..32 {
      start = model.address(screen, 16 * cell + at % 16, at / 16)
      frame[start] ^= 1
      expect checker.inspect(frame, states).is_empty() != should_fail
      frame[start] ^= 1
    }
  }
}
