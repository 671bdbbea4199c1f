// Compares the whole package with the model, on random symbols, layouts, states and faults.

import random { Rng }
import ./test/model { symbol_of }
import ./pictures { unknown_color }

// These include the unknown pattern's colors, and some that only just differ.
const palette = [
  Color(0, 0, 0),
  Color(0, 0, 1),
  Color(63, 0, 0),
  Color(64, 0, 0),
  Color(0, 200, 90),
  Color(255, 0, 255),
  Color(255, 255, 255),
]

// A random symbol has pictures for the first two or three.
const some_states: List<State> = [
  :signal(:stop),
  :track(:clear),
  :switch(:normal, :clear),
  :no_data,
]

const all_states = list_states()

fn list_states() -> List<State> {
  var states: List<State> = [:no_data]
  for aspect in Aspect.all { states.push(:signal(aspect)) }
  for occupancy in Occupancy.all {
    states.push(:track(occupancy))
    for position in Position.all { states.push(:switch(position, occupancy)) }
  }

  states
}

fn random_color(edit rng: Rng) -> Color { palette[rng.below(palette.size)] }

fn random_symbol(edit rng: Rng, name: Str, width: Extent, height: Extent) -> Symbol {
  change_rate = rng.float()
  states = some_states[..2 + rng.below(2)]
  varied_symbol(edit rng, name, width, height, states, change_rate)
}

// Each face is a copy of one picture, with some of its pixels changed.
fn varied_symbol(
  edit rng: Rng,
  name: Str,
  width: Extent,
  height: Extent,
  states: [State],
  change_rate: F64,
) -> Symbol {
  base = Picture(width, height, (_, _) => random_color(edit rng))
  Symbol(name, states.map(state => {
    picture = Picture(width, height, (x, y) => {
      if rng.chance(change_rate) { random_color(edit rng) } else { base.at(x, y) }
    })

    Face { state, picture }
  }))
}

// Fills the screen with rows of symbols. It starts from the last corner, where reads are riskiest.
fn random_layout(edit rng: Rng, screen: Screen, symbols: [Symbol]) -> List<Element> {
  row_height = symbols.map(symbol => symbol.height).max() else return []
  var elements = List<Element>()
  for row in 0..screen.height / row_height {
    var right: Int = screen.width
    loop {
      symbol = symbols[rng.below(symbols.size)]
      cells = if symbol.is_font { some(1 + rng.below(32)) } else { none }
      x = right - (cells else 1) * symbol.width
      y = screen.height - row_height * row - symbol.height
      if x < 0 { break }
      elements.push(Element { name: "{x},{y}", symbol: symbol.name, x, y, cells })
      right = x - rng.below(2)
    }
  }

  elements
}

fn random_fault(edit rng: Rng, screen: Screen) -> Fault {
  (x, y) = (rng.below(screen.width + 10) - 5, rng.below(screen.height + 2) - 2)
  area = Rect(x, y, 1 + rng.below(12), 1 + rng.below(5))
  match rng.below(4) {
    0 => :covered(area, random_color(edit rng))
    1 => :stale(area)
    2 => :moved(area, rng.below(5) - 2, rng.below(5) - 2)
    else => :flipped_bits(area, u32(1) << rng.below(32))
  }
}

fn random_rule(edit rng: Rng) -> Distinctness {
  Distinctness { min_pixels: 1 + rng.below(8), min_contrast: [1, 64, 200][rng.below(3)] }
}

fn set_up_beside_model(format: Format, rule: Distinctness, symbols: [Symbol]) {
  screen = Screen { width: 9, height: 9, format }
  if model.accepts(format, rule, symbols) {
    expect Diagram(screen, symbols, [], rule) succeeds
  } else {
    expect Diagram(screen, symbols, [], rule) fails TooAlike(_)
  }
}

test "setup refuses just the symbol sets that the model does" (seed: u64, format: Format) {
  var rng = random.new(seed)
  rule = random_rule(edit rng)
  symbols = ["a", "b"].map(name => random_symbol(edit rng, name, 5 + rng.below(2), 5))
  set_up_beside_model(format, rule, symbols)
}

// Changes about as many pixels as the rule asks for, so that either verdict is likely.
fn near_copy(edit rng: Rng, rule: Distinctness, picture: Picture) -> Picture {
  var pixels = copy picture.pixels
  for _ in 0..rng.below(3 * rule.min_pixels) {
    pixels[rng.below(pixels.size)] = random_color(edit rng)
  }

  Picture { ..picture, pixels }
}

// A symbol with this picture for one state, and noise for `no_data`.
fn symbol_with(edit rng: Rng, state: State, picture: Picture) -> Symbol {
  noise = Picture(picture.width, picture.height, (_, _) => random_color(edit rng))
  Symbol("{state}", [Face { state: :no_data, picture: noise }, Face { state, picture }])
}

test "setup judges near copies of the unknown pattern as the model does" (
  seed: u64,
  format: Format,
) {
  var rng = random.new(seed)
  rule = random_rule(edit rng)
  (right, down) = (rng.below(99), rng.below(99))
  piece = Picture(3 + rng.below(9), 3 + rng.below(9), (x, y) => unknown_color(x + right, y + down))
  picture = near_copy(edit rng, rule, piece)
  set_up_beside_model(format, rule, [symbol_with(edit rng, :signal(:proceed), picture)])
}

test "setup judges nearly blank states as the model does, and none passes on a blank screen" (
  seed: u64,
  format: Format,
) {
  var rng = random.new(seed)
  rule = Distinctness { ..random_rule(edit rng), background: random_color(edit rng) }

  // The top row is a housing, which the states share. Below it, proceed is mostly of one color.
  (housing, lamp, stray) = (random_color(edit rng), random_color(edit rng), random_color(edit rng))
  stray_rate = [0.0, 0.03, 0.5][rng.below(3)]
  stop = Picture(6, 6, (_, y) => if y == 0 { housing } else { Color(0, 0, 255) })
  proceed = Picture(6, 6, (_, y) => {
    if y == 0 { housing } else if rng.chance(stray_rate) { stray } else { lamp }
  })

  symbol = Symbol("a", [
    Face { state: :signal(:stop), picture: stop },
    Face { state: :signal(:proceed), picture: proceed },
  ])
  set_up_beside_model(format, rule, [symbol])

  screen = Screen { width: 6, height: 6, format }
  layout = [Element { name: "S1", symbol: "a", x: 0, y: 0 }]
  checker = Checker(Diagram(screen, [symbol], layout, rule) catch TooAlike(_) { return })
  var frame = screen.new_frame()
  expect checker.inspect(frame, [:signal(:proceed)]) != []
  screen.fill(edit frame, screen.area(), rule.background)
  expect checker.inspect(frame, [:signal(:proceed)]) != []
}

// What's seen of a picture through a window, which may crop it or take in some background.
fn seen_through(window: Rect, picture: Picture, background: Color) -> Picture {
  inner = Rect(-window.x, -window.y, picture.width, picture.height)
  Picture(window.width, window.height, (x, y) => {
    if inner.has(x, y) { picture.at(x - inner.x, y - inner.y) } else { background }
  })
}

// Adds this many columns and rows of background, shared at random between the two sides.
fn with_margins(
  edit rng: Rng,
  picture: Picture,
  columns: Int,
  rows: Int,
  background: Color,
) -> Picture {
  (left, top) = (rng.below(columns + 1), rng.below(rows + 1))
  window = Rect(-left, -top, picture.width + columns, picture.height + rows)
  seen_through(window, picture, background)
}

test "setup judges near copies of a patch of the pattern as the model does, whatever surrounds it" (
  seed: u64,
  format: Format,
) {
  set_time_limit(120s)
  var rng = random.new(seed)
  rule = Distinctness { ..random_rule(edit rng), min_pixels: 1 + rng.below(24) }
  (right, down, change_rate) = (rng.below(99), rng.below(99), 0.2 + 0.2 * rng.float())
  patch = Picture(8, 8, (x, y) => {
    if rng.chance(change_rate) {
      random_color(edit rng)
    } else {
      unknown_color(x + right, y + down)
    }
  })

  picture = with_margins(edit rng, patch, rng.below(4), rng.below(4), random_color(edit rng))
  set_up_beside_model(format, rule, [symbol_with(edit rng, :signal(:proceed), picture)])
}

test "setup judges near copies with different margins as the model does" (
  seed: u64,
  format: Format,
) {
  var rng = random.new(seed)
  rule = Distinctness { ..random_rule(edit rng), background: random_color(edit rng) }
  core = Picture(4 + rng.below(5), 4 + rng.below(5), (_, _) => random_color(edit rng))

  // Either picture can be the wider one, and either the taller.
  (wider, taller) = (rng.below(7) - 3, rng.below(7) - 3)
  a = with_margins(edit rng, core, max(wider, 0), max(taller, 0), rule.background)
  b = with_margins(edit rng, core, max(-wider, 0), max(-taller, 0), rule.background)
  near_b = near_copy(edit rng, rule, b)
  set_up_beside_model(format, rule, [
    symbol_with(edit rng, :signal(:stop), a),
    symbol_with(edit rng, :signal(:proceed), near_b),
  ])
}

test "setup judges near copies that have been moved as the model does" (seed: u64, format: Format) {
  var rng = random.new(seed)
  rule = Distinctness { ..random_rule(edit rng), background: random_color(edit rng) }
  core = Picture(4 + rng.below(4), 4 + rng.below(4), (_, _) => random_color(edit rng))
  a = with_margins(edit rng, core, rng.below(7), rng.below(7), rule.background)

  // It moves by up to 3 pixels each way, which is one too many, and it may be cut off at an edge.
  (wider, taller) = if rng.chance(0.5) { (0, 0) } else { (rng.below(5) - 2, rng.below(5) - 2) }
  window = Rect(rng.below(7) - 3, rng.below(7) - 3, a.width + wider, a.height + taller)
  b = near_copy(edit rng, rule, seen_through(window, a, rule.background))
  set_up_beside_model(format, rule, [
    symbol_with(edit rng, :signal(:stop), a),
    symbol_with(edit rng, :signal(:proceed), b),
  ])

  if wider == 0 and taller == 0 {
    stop = Face { state: :signal(:stop), picture: a }
    proceed = Face { state: :signal(:proceed), picture: b }
    set_up_beside_model(format, rule, [Symbol("both", [stop, proceed])])
  }
}

// These are all faint against gray 128 but the last two, and some clearly differ from each other.
const grays = [128, 127, 65, 100, 164, 191, 64, 192]

fn random_gray(edit rng: Rng, choices: Int) -> Color {
  level = u8(grays[rng.below(choices)])
  Color(level, level, level)
}

test "setup finds a near copy anywhere on a faint panel, as the model does" (
  seed: u64,
  format: Format,
) {
  set_time_limit(120s)
  var rng = random.new(seed)
  rule = Distinctness { min_pixels: 1 + rng.below(6), background: Color(128, 128, 128) }
  choices = 6 + rng.below(3)
  small = Picture(3 + rng.below(4), 4, (_, _) => random_gray(edit rng, choices))

  // The copy may hang over an edge, and the panel has a few stray pixels.
  (width, height, shade) = (small.width + rng.below(20), 3 + rng.below(4), random_gray(edit rng, 6))
  (left, top) = (rng.below(width - small.width + 7) - 3, rng.below(height) - 1)
  var panel = seen_through(Rect(-left, -top, width, height), small, shade)
  for _ in 0..rng.below(3 * rule.min_pixels) {
    panel.pixels[rng.below(width * height)] = random_gray(edit rng, grays.size)
  }

  var symbols: List<Symbol> = [
    symbol_with(edit rng, :signal(:stop), small),
    symbol_with(edit rng, :signal(:proceed), panel),
  ]
  rng.shuffle(edit symbols)
  set_up_beside_model(format, rule, symbols)
}

const lenient = Distinctness { min_pixels: 1, min_contrast: 1 }

fn acceptable_symbols(edit rng: Rng, format: Format) -> List<Symbol> {
  loop {
    symbols = ["a", "b", "c"].map(name => {
      random_symbol(edit rng, name, 1 + rng.below(20), 1 + rng.below(6))
    })

    if model.accepts(format, lenient, symbols) { return symbols }
  }
}

// Each frame is checked with no margin, and with another.
fn random_checkers(edit rng: Rng, diagram: Diagram) -> List<Checker> {
  [Checker(diagram), Checker(diagram, margin: 1 + rng.below(16))]
}

// Gives each checker the same frame, and expects the model's alarms and covers. Leaves the frame as
// one of them did, and returns how many symbols failed.
fn check_beside_model(
  diagram: Diagram,
  checkers: [Checker],
  elements: [Element],
  edit frame: [u8],
  states: [State],
) -> Size {
  var failed = List<Size>()
  for index, element in elements {
    symbol = symbol_of(element, diagram.symbols)
    if not model.passes(diagram.screen, frame, element, symbol, states[index]) {
      failed.push(index)
    }
  }

  unchecked = copy frame
  for checker in checkers {
    frame.copy_from(unchecked)
    expect_failures(diagram, checker, elements, edit frame, states, failed)
  }

  failed.size
}

fn expect_failures(
  diagram: Diagram,
  checker: Checker,
  elements: [Element],
  edit frame: [u8],
  states: [State],
  failed: [Size],
) {
  var covered = copy frame
  model.cover(diagram.screen, edit covered, elements, diagram.symbols, failed, checker.margin)

  alarms = checker.check(edit frame, states)
  expect alarms.map(alarm => alarm.element) == failed
  expect frame == covered
  for alarm in alarms {
    element = elements[alarm.element]
    pictures = model.pictures(element, symbol_of(element, diagram.symbols), states[alarm.element])
    expect (alarm.reason == :no_picture) == (pictures is none)
  }

  // Covering spoils no symbol that passed, and a covered one passes for no state at all.
  expect checker.inspect(frame, states) == alarms
  for state in all_states {
    still_failing = checker.inspect(frame, List.filled(elements.size, state))
    expect Set.of(still_failing.map(alarm => alarm.element)).has_all(Set.of(failed))
  }
}

test "faulty frames get the model's alarms and covers" (seed: u64, format: Format, padding: u8) {
  var rng = random.new(seed)
  screen = Screen { width: 20 + rng.below(25), height: 18, format, padding }
  symbols = acceptable_symbols(edit rng, format)
  elements = random_layout(edit rng, screen, symbols)
  diagram = Diagram(screen, symbols, elements, lenient)
  (painter, checkers) = (Painter(diagram), random_checkers(edit rng, diagram))

  var display = SimulatedScreen(screen)
  for _ in 0..6 {
    states = elements.map(_ => some_states[rng.below(if rng.chance(0.8) { 2 } else { 4 })])
    painter.draw(edit display.frame, states)
    expect checkers[0].inspect(display.frame, states).all(alarm => alarm.reason == :no_picture)
    for _ in 0..rng.below(6) { display.inject(random_fault(edit rng, screen)) }
    _ = check_beside_model(diagram, checkers, elements, edit display.frame, states)
    display.present()
  }
}

// Fills a screen with these symbols, and draws two frames. One has scattered faults, and the other
// is out of date for about half of its symbols. Returns how many failed in each.
fn run_beside_model(
  edit rng: Rng,
  screen: Screen,
  symbols: [Symbol],
  fault_count: Int,
) -> (Size, Size) {
  elements = random_layout(edit rng, screen, symbols)
  diagram = Diagram(screen, symbols, elements, lenient)
  (painter, checkers) = (Painter(diagram), random_checkers(edit rng, diagram))
  drawn = elements.map(element => random_state(edit rng, symbol_of(element, symbols)))
  latest = List.filled_by(elements.size, index => {
    symbol = symbol_of(elements[index], symbols)
    if rng.chance(0.3) { drawn[index] } else { random_state(edit rng, symbol) }
  })

  var display = SimulatedScreen(screen)
  painter.draw(edit display.frame, drawn)
  expect checkers[0].inspect(display.frame, drawn) == []
  for _ in 0..fault_count { display.inject(random_fault(edit rng, screen)) }
  faulty = check_beside_model(diagram, checkers, elements, edit display.frame, drawn)

  painter.draw(edit display.frame, drawn)
  (faulty, check_beside_model(diagram, checkers, elements, edit display.frame, latest))
}

fn random_state(edit rng: Rng, symbol: Symbol) -> State {
  symbol.faces[rng.below(symbol.faces.size)].state
}

test "so do large symbols with many states" (seed: u64, format: Format, padding: u8) {
  set_time_limit(120s)
  var rng = random.new(seed), states = copy all_states
  rng.shuffle(edit states)
  (width, height) = (21 + rng.below(60), 7 + rng.below(40))
  count = 2 + rng.below(states.size - 1)

  // Each state changes about 40 pixels, so that one pixel that's left out of a mask can matter.
  symbol = varied_symbol(edit rng, "a", width, height, states[..count], 40.0 / F64(width * height))
  screen = Screen { width: 2 * width + 1, height: 2 * height, format, padding }
  _ = run_beside_model(edit rng, screen, [symbol], fault_count: 4)
}

test "so does an HD screen that's packed with standard symbols" {
  set_time_limit(120s)
  var rng = random.new(1)
  screen = Screen { width: 1920, height: 1080, format: each(Format.all), padding: 64 }
  (faulty, stale) = run_beside_model(edit rng, screen, standard_symbols(), fault_count: 2000)
  expect faulty > 200 and stale > 600
}

test "so do the widest and the tallest symbols that there can be" {
  set_time_limit(120s)
  var rng = random.new(1)
  (screen, width, height) = each(
    (Screen { width: 65_535, height: 4, format: :rgb888, padding: 65_535 }, 65_535, 1),
    (Screen { width: 5, height: 65_535, format: :rgb565 }, 1, 65_535),
  )

  symbol = varied_symbol(edit rng, "a", width, height, some_states, 0.5)
  (faulty, stale) = run_beside_model(edit rng, screen, [symbol], fault_count: 20)
  expect faulty > 0 and stale > 0
}

test "one wrong pixel fails a standard symbol exactly if the model calls it essential" {
  set_time_limit(120s)
  symbols = standard_symbols()
  symbol = symbols[each(0..13)]
  screen = Screen { width: symbol.width + 1, height: symbol.height + 1, format: each(Format.all) }
  diagram = Diagram(screen, [symbol], [Element { name: "a", symbol: symbol.name, x: 1, y: 1 }])
  (painter, checker) = (Painter(diagram), Checker(diagram))
  is_essential = List.filled_by(symbol.width * symbol.height, at => {
    model.is_essential(screen.format, symbol, at)
  })

  var frame = screen.new_frame()
  for face in symbol.faces {
    painter.draw(edit frame, [face.state])
    for at, should_fail in is_essential {
      start = model.address(screen, 1 + at % symbol.width, 1 + at / symbol.width)
      frame[start] ^= 1
      expect checker.inspect(frame, [face.state]).is_empty() != should_fail
      frame[start] ^= 1
    }
  }
}

fn all_covered(diagram: Diagram, elements: [Element], frame: [u8], margin: Int = 0) -> List<u8> {
  var covered = copy frame
  all = List.filled_by(elements.size, index => Size(index))
  model.cover(diagram.screen, edit covered, elements, diagram.symbols, all, margin)
  covered
}

test "any wrong number of states covers every symbol, and changes no other byte" (
  seed: u64,
  format: Format,
  padding: u8,
) {
  var rng = random.new(seed)
  screen = Screen { width: 20 + rng.below(25), height: 18, format, padding }
  symbols = acceptable_symbols(edit rng, format)
  elements = random_layout(edit rng, screen, symbols)
  diagram = Diagram(screen, symbols, elements, lenient)
  count = if rng.chance(0.5) { rng.below(elements.size) } else { elements.size + 1 + rng.below(3) }

  noise = List.filled_by(screen.frame_size(), _ => u8(rng.below(256)))
  states = List.filled(count, some_states[0])
  for checker in random_checkers(edit rng, diagram) {
    var frame = copy noise
    expect checker.check(edit frame, states) fails :wrong_state_count(_, _)
    expect frame == all_covered(diagram, elements, noise, checker.margin)
  }
}

// The layouts above are packed in rows, which leaves little room for a margin.
fn scattered_layout(edit rng: Rng, screen: Screen, symbols: [Symbol]) -> List<Element> {
  var elements = List<Element>(), areas = List<Rect>()
  for _ in 0..1 + rng.below(20) {
    symbol = symbols[rng.below(symbols.size)]
    x = rng.below(screen.width - symbol.width + 1)
    y = rng.below(screen.height - symbol.height + 1)
    area = Rect(x, y, symbol.width, symbol.height)
    if areas.any(other => other.overlaps(area)) { continue }
    areas.push(area)
    elements.push(Element { name: "{x},{y}", symbol: symbol.name, x, y })
  }

  elements
}

test "scattered symbols get the model's covers, with every margin" (
  seed: u64,
  format: Format,
  padding: u8,
) {
  set_time_limit(120s)
  var rng = random.new(seed)
  screen = Screen { width: 20 + rng.below(40), height: 6 + rng.below(40), format, padding }
  symbols = acceptable_symbols(edit rng, format)
  elements = scattered_layout(edit rng, screen, symbols)
  diagram = Diagram(screen, symbols, elements, lenient)
  checkers = List.filled_by(17, margin => Checker(diagram, margin: margin))

  var frame = List.filled_by(screen.frame_size(), _ => u8(rng.below(256)))
  Painter(diagram).draw(edit frame, elements.map(_ => some_states[0]))
  states = elements.map(_ => some_states[[0, 0, 1, 3][rng.below(4)]])
  _ = check_beside_model(diagram, checkers, elements, edit frame, states)
}

const track_and_signal: List<Element> = [
  Element { name: "T1", symbol: "track", x: 0, y: 32 },
  Element { name: "S1", symbol: "signal_right", x: 0, y: 0 },
]

fn drawn_at_proceed() -> (Diagram, List<u8>) {
  diagram = Diagram(Screen { width: 200, height: 100 }, standard_symbols(), track_and_signal)
  var frame = diagram.screen.new_frame()
  Painter(diagram).draw(edit frame, [:track(:clear), :signal(:proceed)])
  (diagram, frame)
}

test "a refused check leaves no proceed on the screen" {
  (diagram, drawn) = drawn_at_proceed()
  count = each(0, 1, 3)
  states: List<State> = [:track(:clear), :signal(:proceed), :no_data]
  var frame = copy drawn, message = ""
  _ = Checker(diagram).check(edit frame, states[..count]) catch e { message = "{e}" }
  expect message == "the diagram needs 2 states, and got {count}"
  expect frame == all_covered(diagram, track_and_signal, drawn)
}

test "with too few states, inspect fails too, and a frame of the wrong size is left alone" {
  (diagram, drawn) = drawn_at_proceed()
  checker = Checker(diagram)
  expect checker.inspect(drawn, [:track(:clear)]) fails :wrong_state_count(2, 1)

  var short = copy drawn[..79_999], long = drawn + [0]
  expect checker.check(edit short, [:track(:clear)]) fails :wrong_frame_size(80_000, 79_999)
  expect checker.check(edit long, [:track(:clear)]) fails :wrong_frame_size(80_000, 80_001)
  expect short == drawn[..79_999] and long == drawn + [0]
}

// These take from one to four bytes. A random font lacks at least the last.
const alphabet = ['É', 'A', '🚂', '駅', ' ', 'a']

fn random_font(edit rng: Rng, name: Str, width: Extent, height: Extent) -> Font {
  (count, change_rate) = (1 + rng.below(alphabet.size - 1), rng.float())
  faces = varied_symbol(edit rng, name, width, height, all_states[..count + 1], change_rate).faces
  glyphs =
    List.filled_by(count, at => Glyph { character: alphabet[at], picture: faces[at].picture })
  Font(name, glyphs, faces[count].picture)
}

test "setup refuses just the fonts that the model does" (seed: u64, format: Format) {
  set_time_limit(120s)
  var rng = random.new(seed)
  rule = random_rule(edit rng)
  screen = Screen { width: 9, height: 9, format }
  symbol = random_symbol(edit rng, "a", 5, 5)
  fonts = ["f", "g"].map(name => random_font(edit rng, name, 4 + rng.below(3), 5))
  if model.accepts(format, rule, [symbol, fonts[0].symbol, fonts[1].symbol]) {
    expect Diagram(screen, [symbol], [], rule, fonts) succeeds
  } else {
    expect Diagram(screen, [symbol], [], rule, fonts) fails TooAlike(_)
  }
}

fn acceptable_symbol_and_fonts(edit rng: Rng, screen: Screen) -> (Symbol, List<Font>) {
  loop {
    symbol = random_symbol(edit rng, "a", 1 + rng.below(20), 1 + rng.below(6))
    fonts = ["f", "g"].map(name => random_font(edit rng, name, 1 + rng.below(11), 1 + rng.below(6)))
    _ = Diagram(screen, [symbol], [], lenient, fonts) catch TooAlike(_) { continue }
    return (symbol, fonts)
  }
}

// It's usually one that the element can show.
fn random_text_or_state(edit rng: Rng, element: Element, symbol: Symbol) -> State {
  if rng.chance(if symbol.is_font { 0.1 } else { 0.9 }) { return random_state(edit rng, symbol) }

  var text = ""
  for _ in 0..rng.below((element.cells else 1) + 2) {
    choices = if rng.chance(0.02) { alphabet.size } else { symbol.faces.size - 1 }
    text.push_char(alphabet[rng.below(choices)])
  }

  :text(text)
}

test "faulty frames with fields get the model's alarms and covers" (
  seed: u64,
  format: Format,
  padding: u8,
) {
  set_time_limit(120s)
  var rng = random.new(seed)
  screen = Screen { width: 150 + rng.below(200), height: 18, format, padding }
  (symbol, fonts) = acceptable_symbol_and_fonts(edit rng, screen)
  symbols = [symbol, fonts[0].symbol, fonts[1].symbol]
  elements = random_layout(edit rng, screen, symbols)
  diagram = Diagram(screen, [symbol], elements, lenient, fonts)
  (painter, checkers) = (Painter(diagram), random_checkers(edit rng, diagram))

  var display = SimulatedScreen(screen)
  for _ in 0..3 {
    states =
      elements.map(element => random_text_or_state(edit rng, element, symbol_of(element, symbols)))
    painter.draw(edit display.frame, states)
    expect checkers[0].inspect(display.frame, states).all(alarm => alarm.reason == :no_picture)
    for _ in 0..rng.below(8) { display.inject(random_fault(edit rng, screen)) }
    _ = check_beside_model(diagram, checkers, elements, edit display.frame, states)
    display.present()
  }
}

test "one wrong pixel in any cell fails a field exactly if the model calls it essential" {
  set_time_limit(120s)
  font = standard_font()
  screen = Screen { width: 32 * 16, height: 24, format: each(Format.all) }
  diagram = Diagram(screen, [], [Element.field("a", "standard", 0, 0, 32)], fonts: [font])
  checker = Checker(diagram)
  states = [State.text(each("0123456789", "ABCDEFGHIJKLMNOPQRSTUVWXYZ012345"))]

  var frame = screen.new_frame()
  Painter(diagram).draw(edit frame, states)
  for at in 0..16 * 24 {
    should_fail = model.is_essential(screen.format, font.symbol, at)
    for cell in 0..32 {
      start = model.address(screen, 16 * cell + at % 16, at / 16)
      frame[start] ^= 1
      expect checker.inspect(frame, states).is_empty() != should_fail
      frame[start] ^= 1
    }
  }
}
