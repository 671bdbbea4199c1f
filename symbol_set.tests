import ./colors { Color }
import ./samples { lit, red }

test "a symbol needs two or more states, with one picture each, all of one size" {
  expect Symbol("a", []) fails :too_few_states("a")
  expect Symbol("a", [lit(:stop, 9)]) fails :too_few_states("a")
  expect Symbol("a", [lit(:stop, 9), lit(:stop, 0)]) fails :repeated_state("a", :signal(:stop))

  (width, height) = each((8, 9), (9, 8), (4, 16))
  odd = Face { state: :signal(:proceed), picture: Picture(width, height, (_, _) => red) }
  expect Symbol("a", [lit(:stop, 9), odd]) fails :mixed_sizes("a")
}

test "a pixel is essential if any two states differ there" {
  symbol = Symbol("a", [lit(:stop, 1), lit(:caution, 2), lit(:proceed, 3)])
  expect [0, 1, 2, 3].filter(x => symbol.is_essential(:xrgb8888, x, 0)) == [1, 2]
  expect symbol.mirrored("b").is_essential(:xrgb8888, 6, 0)
  expect symbol.flipped("c").is_essential(:xrgb8888, 1, 7)
}

test "a difference that the screen can't show isn't essential" {
  symbol = Symbol("a", [lit(:stop, 1, Color(7, 3, 7)), lit(:proceed, 0)])
  expect symbol.is_essential(:xrgb8888, 0, 0)
  expect not symbol.is_essential(:rgb565, 0, 0)
}

fn message(error: SymbolError) -> Text { "{error}" }

test message {
  :too_few_states("a")                 => "symbol a needs at least two states"
  :repeated_state("a", :signal(:stop)) => "symbol a has two pictures for signal(stop)"
  :mixed_sizes("a")                    => "the pictures of symbol a aren't all the same size"
}
