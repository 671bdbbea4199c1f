// Times the setup of sets that are slow to compare, and fails if one takes far too long or gets the
// wrong verdict. The limits are loose, since other tests may be running beside it.

import random { Rng }
import trackcheck {
  Checker, Color, Diagram, Distinctness, Face, Font, Glyph, Painter, Picture, Rect, Screen, State,
  Symbol,
}

const black = Color(0, 0, 0)
const white = Color(255, 255, 255)
const red = Color(255, 0, 0)
const green = Color(0, 255, 0)

// What's set up along with the standard symbols.
data Extras { symbols: List<Symbol> = [], fonts: List<Font>, background: Color = black }

data Missed { what: Text }

// Returns how long it took to make a diagram, its painter and its checker, or to refuse the set.
fn set_up(name: Str, extras: Extras, expected: Str = "accepted") -> Duration {
  symbols = trackcheck.standard_symbols() + extras.symbols
  rule = Distinctness { background: extras.background }
  start = Clock.monotonic()
  var verdict = "accepted"
  {
    diagram = Diagram(Screen { width: 200, height: 100 }, symbols, [], rule, extras.fonts)
    _ = (Painter(diagram), Checker(diagram))
  } catch e {
    verdict = "{e}"
  }

  time = Clock.monotonic() - start
  Console.print("{name}: {time.ms()} ms")
  if verdict != expected { fail Missed { what: "{name}: {verdict}" } }
  time
}

fn expect_about_as_long(time: Duration, in_black: Duration) {
  if time > in_black * 4 + 1s { fail Missed { what: "that took {time}, against {in_black}" } }
}

fn gray(level: u8) -> Color { Color(level, level, level) }

fn lit(picture: Picture, lamp: Rect, color: Color) -> Picture {
  Picture(picture.width, picture.height, (x, y) => if lamp.has(x, y) {
    color
  } else {
    picture.at(x, y)
  })
}

// A square panel with a 32 by 32 lamp in its middle.
fn panel(side: Int, color: Color, lamp: Color) -> Picture {
  lit(Picture(side, side, (_, _) => color), Rect(side / 2 - 16, side / 2 - 16, 32, 32), lamp)
}

fn with_repeater(stop: Picture, proceed: Picture, background: Color = black) -> Extras {
  repeater = Symbol("repeater", [
    Face { state: :signal(:stop), picture: stop },
    Face { state: :signal(:proceed), picture: proceed },
  ])

  Extras { symbols: [repeater], fonts: [trackcheck.standard_font()], background }
}

fn with_panel(color: Color, background: Color) -> Extras {
  with_repeater(panel(200, color, red), panel(200, color, green), background)
}

// A copy of the ready-made font, with each picture redrawn.
fn restyled_font(name: Str, restyle: fn(Picture) -> Picture) -> Font {
  faces = trackcheck.standard_font().symbol.faces
  glyphs = faces.filter_map(face => {
    :character(character) = face.state else return none
    Glyph { character, picture: restyle(face.picture) }
  })

  Font(name, glyphs, restyle(faces[glyphs.size].picture))
}

fn with_large_letters(background: Color) -> Extras {
  large = restyled_font("large", picture => Picture(64, 96, (x, y) => picture.at(x / 4, y / 4)))
  Extras { fonts: [trackcheck.standard_font(), large], background }
}

fn time_dark_pictures() {
  on_black = set_up("a 64 by 96 font", with_large_letters(black))
  expect_about_as_long(set_up("the same on gray 30", with_large_letters(gray(30))), on_black)

  in_black = set_up("a black panel", with_panel(black, black))
  expect_about_as_long(set_up("a panel of gray 56", with_panel(gray(56), black)), in_black)
  expect_about_as_long(set_up("a black panel on gray 20", with_panel(black, gray(20))), in_black)
}

// No two of these clearly differ.
fn dark_color(edit rng: Rng) -> Color {
  Color(u8(rng.below(64)), u8(rng.below(64)), u8(rng.below(64)))
}

// Panels of any dark colors, plain or speckled, on any dark background. The lamp can be anywhere,
// and at stop it can be off, which leaves nothing that stands out.
fn time_random_panels() {
  for seed in 0..8 {
    var rng = random.new(u64(seed))
    (width, height) = (100 + rng.below(100), 100 + rng.below(100))
    lamp = Rect(rng.below(width - 16), rng.below(height - 16), 16, 16)
    (is_speckled, is_off) = (seed % 2 == 0, seed % 4 < 2)
    (color, background) = (dark_color(edit rng), dark_color(edit rng))
    dark = Picture(width, height, (_, _) => if is_speckled { dark_color(edit rng) } else { color })
    plain = Picture(width, height, (_, _) => black)

    stop = if is_off { copy dark } else { lit(dark, lamp, red) }
    in_black =
      set_up("panel {seed} in black", with_repeater(lit(plain, lamp, red), lit(plain, lamp, green)))
    time = set_up("and in dark colors", with_repeater(stop, lit(dark, lamp, green), background))
    expect_about_as_long(time, in_black)
  }
}

// Its ink and its paper clearly differ from each other, but neither does from the background.
fn time_faint_font() {
  faint = restyled_font("faint", picture => {
    Picture {
      ..picture,
      pixels: picture.pixels.map(color => if color == black { black } else { gray(70) }),
    }
  })

  in_black = set_up("a font of gray 70", Extras { ..with_panel(black, black), fonts: [faint] })
  time = set_up("the same on gray 30", Extras { ..with_panel(black, gray(30)), fonts: [faint] })
  expect_about_as_long(time, in_black)
}

// Its stop shows a standard signal at proceed.
fn with_false_repeater(color: Color) -> Extras {
  signal = trackcheck.standard_symbols().first_where(symbol => symbol.name == "signal_right")
    else panic("no such symbol")
  proceed = signal.faces.first_where(face => face.state == State.signal(:proceed))
    else panic("no such face")
  stop = Picture(128, 128, (x, y) => {
    if Rect(40, 56, 48, 16).has(x, y) { proceed.picture.at(x - 40, y - 56) } else { color }
  })

  with_repeater(stop, panel(128, color, green))
}

fn time_dark_refusal() {
  refusal = "signal(proceed) of symbol signal_right looks too like signal(stop) of symbol repeater"
  in_black = set_up("a lookalike on a black panel", with_false_repeater(black), refusal)
  expect_about_as_long(set_up("and on gray 56", with_false_repeater(gray(56)), refusal), in_black)
}

data Style { strokes: Size = 8, ink: Color = white, paper: Color = black }

// Strokes, across or down, that are 2 pixels thick and 6 to 11 long.
fn random_character(edit rng: Rng, style: Style) -> Picture {
  strokes = List.filled_by(style.strokes, _ => {
    length = 6 + rng.below(6)
    (width, height) = if rng.chance(0.5) { (length, 2) } else { (2, length) }
    Rect(1 + rng.below(23 - width), 1 + rng.below(23 - height), width, height)
  })

  Picture(24, 24, (x, y) => if strokes.any(stroke => stroke.has(x, y)) {
    style.ink
  } else {
    style.paper
  })
}

// As many as the everyday kanji.
fn random_characters(style: Style = Style {}) -> List<Picture> {
  var rng = random.new(1)
  List.filled_by(2136, _ => random_character(edit rng, style))
}

fn with_kanji(pictures: [Picture], background: Color = black) -> Extras {
  glyphs = List.filled_by(pictures.size, index => Glyph {
    character: Char.of(u32(0x4e00 + index)) else panic("not a character"),
    picture: pictures[index],
  })

  unused = lit(Picture(24, 24, (_, _) => black), Rect(9, 9, 6, 6), gray(136))
  Extras { fonts: [Font("kanji", glyphs, unused)], background }
}

fn expect_seconds(time: Duration) {
  if time > 20s { fail Missed { what: "that took {time}" } }
}

fn time_large_fonts() {
  var pictures = random_characters()
  expect_seconds(set_up("2,136 characters", with_kanji(pictures)))

  pictures[pictures.size - 1] = pictures[0]
  refusal = "\"\u{4e00}\" of font kanji looks too like \"\u{5657}\" of font kanji"
  expect_seconds(set_up("with the last like the first", with_kanji(pictures), refusal))
}

// A font mustn't be quick only if it's sparse, and white on pure black.
fn time_other_large_fonts() {
  dense = random_characters(Style { strokes: 20 })
  expect_seconds(set_up("2,136 dense ones on gray 30", with_kanji(dense, gray(30))))

  inverted = random_characters(Style { ink: black, paper: white })
  expect_seconds(set_up("2,136 black ones in white cells", with_kanji(inverted)))
}

fn main() {
  time_other_large_fonts()
  time_large_fonts()
  time_random_panels()
  time_dark_pictures()
  time_faint_font()
  time_dark_refusal()
}
