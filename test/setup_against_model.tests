// Compares which sets setup refuses with the model, on random sets and on near misses of each rule.

import random { Rng }
import ./generators { random_color, random_font, random_rule, random_symbol }
import ./model
import ./samples { blue, framed, gray, signal_of }
import ../pictures { unknown_color }
import ../trackcheck {
  Checker, Color, Diagram, Distinctness, Element, Face, Format, Picture, Rect, Screen, State,
  Symbol, TooAlike,
}

fn set_up_beside_model(format: Format, rule: Distinctness, symbols: [Symbol]) {
  screen = Screen { width: 9, height: 9, format }
  if model.accepts(format, rule, symbols) {
    expect Diagram(screen, symbols, [], rule) succeeds
  } else {
    expect Diagram(screen, symbols, [], rule) fails TooAlike(_)
  }
}

// Changes about as many pixels as the rule asks for, so that either verdict is likely.
fn near_copy(edit rng: Rng, rule: Distinctness, picture: Picture) -> Picture {
  var pixels = copy picture.pixels
  for _ in 0..rng.below(3 * rule.min_pixels) {
    pixels[rng.below(pixels.size)] = random_color(edit rng)
  }

  Picture { ..picture, pixels }
}

// A symbol with this picture for one state, and noise for `no_data`.
fn symbol_with(edit rng: Rng, state: State, picture: Picture) -> Symbol {
  noise = Picture(picture.width, picture.height, (_, _) => random_color(edit rng))
  Symbol("{state}", [Face { state: :no_data, picture: noise }, Face { state, picture }])
}

// What's seen of a picture through a window, which may crop it or take in some background.
fn seen_through(window: Rect, picture: Picture, background: Color) -> Picture {
  inner = Rect(-window.x, -window.y, picture.width, picture.height)
  framed(window.width, window.height, inner, background, (x, y) => picture.at(x, y))
}

// Adds this many columns and rows of background, shared at random between the two sides.
fn with_borders(
  edit rng: Rng,
  picture: Picture,
  columns: Int,
  rows: Int,
  background: Color,
) -> Picture {
  (left, top) = (rng.below(columns + 1), rng.below(rows + 1))
  window = Rect(-left, -top, picture.width + columns, picture.height + rows)
  seen_through(window, picture, background)
}

test "setup refuses just the symbol sets that the model does" (seed: u64, format: Format) {
  var rng = random.new(seed)
  rule = random_rule(edit rng)
  symbols = ["a", "b"].map(name => random_symbol(edit rng, name, 5 + rng.below(2), 5))
  set_up_beside_model(format, rule, symbols)
}

test "setup refuses just the fonts that the model does" (seed: u64, format: Format) {
  set_time_limit(120s)
  var rng = random.new(seed)
  rule = random_rule(edit rng)
  screen = Screen { width: 9, height: 9, format }
  symbol = random_symbol(edit rng, "a", 5, 5)
  fonts = ["f", "g"].map(name => random_font(edit rng, name, 4 + rng.below(3), 5))
  if model.accepts(format, rule, [symbol, fonts[0].symbol, fonts[1].symbol]) {
    expect Diagram(screen, [symbol], [], rule, fonts) succeeds
  } else {
    expect Diagram(screen, [symbol], [], rule, fonts) fails TooAlike(_)
  }
}

test "setup judges near copies with different borders as the model does" (
  seed: u64,
  format: Format,
) {
  var rng = random.new(seed)
  rule = Distinctness { ..random_rule(edit rng), background: random_color(edit rng) }
  core = Picture(4 + rng.below(5), 4 + rng.below(5), (_, _) => random_color(edit rng))

  // Either picture can be the wider one, and either the taller.
  (wider, taller) = (rng.below(7) - 3, rng.below(7) - 3)
  a = with_borders(edit rng, core, max(wider, 0), max(taller, 0), rule.background)
  b = with_borders(edit rng, core, max(-wider, 0), max(-taller, 0), rule.background)
  near_b = near_copy(edit rng, rule, b)
  set_up_beside_model(format, rule, [
    symbol_with(edit rng, :signal(:stop), a),
    symbol_with(edit rng, :signal(:proceed), near_b),
  ])
}

test "setup judges near copies that have been moved as the model does" (seed: u64, format: Format) {
  var rng = random.new(seed)
  rule = Distinctness { ..random_rule(edit rng), background: random_color(edit rng) }
  core = Picture(4 + rng.below(4), 4 + rng.below(4), (_, _) => random_color(edit rng))
  a = with_borders(edit rng, core, rng.below(7), rng.below(7), rule.background)

  // It moves by up to 3 pixels each way, which is one too many, and it may be cut off at an edge.
  (wider, taller) = if rng.chance(0.5) { (0, 0) } else { (rng.below(5) - 2, rng.below(5) - 2) }
  window = Rect(rng.below(7) - 3, rng.below(7) - 3, a.width + wider, a.height + taller)
  b = near_copy(edit rng, rule, seen_through(window, a, rule.background))
  set_up_beside_model(format, rule, [
    symbol_with(edit rng, :signal(:stop), a),
    symbol_with(edit rng, :signal(:proceed), b),
  ])

  if wider == 0 and taller == 0 { set_up_beside_model(format, rule, [signal_of("both", a, b)]) }
}

// These are all faint against gray 128 but the last two, and some clearly differ from each other.
const grays = [128, 127, 65, 100, 164, 191, 64, 192]

fn random_gray(edit rng: Rng, choices: Int) -> Color {
  level = u8(grays[rng.below(choices)])
  Color(level, level, level)
}

test "setup finds a near copy anywhere on a faint panel, as the model does" (
  seed: u64,
  format: Format,
) {
  set_time_limit(120s)
  var rng = random.new(seed)
  rule = Distinctness { min_pixels: 1 + rng.below(6), background: gray }
  choices = 6 + rng.below(3)
  small = Picture(3 + rng.below(4), 4, (_, _) => random_gray(edit rng, choices))

  // The copy may hang over an edge, and the panel has a few stray pixels.
  (width, height, shade) = (small.width + rng.below(20), 3 + rng.below(4), random_gray(edit rng, 6))
  (left, top) = (rng.below(width - small.width + 7) - 3, rng.below(height) - 1)
  var panel = seen_through(Rect(-left, -top, width, height), small, shade)
  for _ in 0..rng.below(3 * rule.min_pixels) {
    panel.pixels[rng.below(width * height)] = random_gray(edit rng, grays.size)
  }

  var symbols: List<Symbol> = [
    symbol_with(edit rng, :signal(:stop), small),
    symbol_with(edit rng, :signal(:proceed), panel),
  ]
  rng.shuffle(edit symbols)
  set_up_beside_model(format, rule, symbols)
}

test "setup judges near copies of the unknown pattern as the model does" (
  seed: u64,
  format: Format,
) {
  var rng = random.new(seed)
  rule = random_rule(edit rng)
  (right, down) = (rng.below(99), rng.below(99))
  piece = Picture(3 + rng.below(9), 3 + rng.below(9), (x, y) => unknown_color(x + right, y + down))
  picture = near_copy(edit rng, rule, piece)
  set_up_beside_model(format, rule, [symbol_with(edit rng, :signal(:proceed), picture)])
}

test "setup judges near copies of a patch of the pattern as the model does, whatever surrounds it" (
  seed: u64,
  format: Format,
) {
  set_time_limit(120s)
  var rng = random.new(seed)
  rule = Distinctness { ..random_rule(edit rng), min_pixels: 1 + rng.below(24) }
  (right, down, change_rate) = (rng.below(99), rng.below(99), 0.2 + 0.2 * rng.float())
  patch = Picture(8, 8, (x, y) => {
    if rng.chance(change_rate) {
      random_color(edit rng)
    } else {
      unknown_color(x + right, y + down)
    }
  })

  picture = with_borders(edit rng, patch, rng.below(4), rng.below(4), random_color(edit rng))
  set_up_beside_model(format, rule, [symbol_with(edit rng, :signal(:proceed), picture)])
}

test "setup judges nearly blank states as the model does, and none passes on a blank screen" (
  seed: u64,
  format: Format,
) {
  var rng = random.new(seed)
  rule = Distinctness { ..random_rule(edit rng), background: random_color(edit rng) }

  // The top row is a housing, which the states share. Below it, proceed is mostly of one color.
  (housing, lamp, stray) = (random_color(edit rng), random_color(edit rng), random_color(edit rng))
  stray_rate = [0.0, 0.03, 0.5][rng.below(3)]
  stop = Picture(6, 6, (_, y) => if y == 0 { housing } else { blue })
  proceed = Picture(6, 6, (_, y) => {
    if y == 0 { housing } else if rng.chance(stray_rate) { stray } else { lamp }
  })

  symbol = signal_of("a", stop, proceed)
  set_up_beside_model(format, rule, [symbol])

  screen = Screen { width: 6, height: 6, format }
  layout = [Element { name: "S1", symbol: "a", x: 0, y: 0 }]
  checker = Checker(Diagram(screen, [symbol], layout, rule) catch TooAlike(_) { return })
  var frame = screen.new_frame()
  expect checker.inspect(frame, [:signal(:proceed)]) != []
  screen.fill(edit frame, screen.area(), rule.background)
  expect checker.inspect(frame, [:signal(:proceed)]) != []
}
