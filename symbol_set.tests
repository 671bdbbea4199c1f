import ./colors { Color }
import ./test/samples { blue, green, lit, plain, red, square, square_glyph }

test "a symbol needs two or more states, with one picture each, all of one size" {
  expect Symbol("a", []) fails :too_few_states("a")
  expect Symbol("a", [lit(:stop, 9)]) fails :too_few_states("a")
  expect Symbol("a", [lit(:stop, 9), lit(:stop, 0)]) fails :repeated_state("a", :signal(:stop))

  (width, height) = each((8, 9), (9, 8), (4, 16))
  odd = Face { state: :signal(:proceed), picture: plain(width, height, red) }
  expect Symbol("a", [lit(:stop, 9), odd]) fails :mixed_sizes("a")
}

test "a symbol can't have a picture for a text, or for a cell of one" {
  state = each(State.text("1"), :text(""), :character('1'), :unused)
  expect Symbol("a", [lit(:stop, 32), Face { ..lit(:stop, 0), state }]) fails :shows_text("a")
}

test "a pixel is essential if any two states differ there" {
  symbol = Symbol("a", [lit(:stop, 1), lit(:caution, 2), lit(:proceed, 3)])
  expect [0, 1, 2, 3].filter(x => symbol.is_essential(:xrgb8888, x, 0)) == [1, 2]
  expect symbol.mirrored("b").is_essential(:xrgb8888, 6, 0)
  expect symbol.flipped("c").is_essential(:xrgb8888, 1, 7)
}

test "a difference that the screen can't show isn't essential" {
  symbol = Symbol("a", [lit(:stop, 1, Color(7, 3, 7)), lit(:proceed, 0)])
  expect symbol.is_essential(:xrgb8888, 0, 0)
  expect not symbol.is_essential(:rgb565, 0, 0)
}

fn message(error: SymbolError) -> Text { "{error}" }

test message {
  :too_few_states("a")                 => "symbol a needs at least two states"
  :repeated_state("a", :signal(:stop)) => "symbol a has two pictures for signal(stop)"
  :mixed_sizes("a")                    => "the pictures of symbol a aren't all the same size"
  :shows_text("a")                     => "symbol a has a picture for text, which only a field can show"
}

test "a font needs one or more characters, with one picture each, all of one size" {
  (zero, one, unused) = (square_glyph('0', red), square_glyph('1', green), square(blue))
  expect Font("f", [zero], unused) succeeds
  expect Font("f", [], unused) fails :no_characters("f")
  expect Font("f", [zero, one, square_glyph('0', green)], unused) fails :repeated_character(
    "f",
    '0',
  )

  (width, height) = each((10, 9), (9, 10), (5, 20))
  odd = plain(width, height, green)
  expect Font("f", [zero], odd) fails :mixed_sizes("f")
  expect Font("f", [zero, Glyph { ..one, picture: odd }], unused) fails :mixed_sizes("f")
}

fn font_message(error: FontError) -> Text { "{error}" }

test font_message {
  :no_characters("f")           => "font f needs at least one character"
  :repeated_character("f", 'É') => `font f has two pictures for "É"`
  :mixed_sizes("f")             => "the pictures of font f aren't all the same size"
}
