// Refuses symbol sets in which an operator could take one state for another, for the unknown
// pattern or for a blank screen.

part lanes, margins
part likeness/pattern_essentials, likeness/pattern_whole, likeness/pattern_patches
part proofs/likeness, proofs/margins, proofs/pattern_patches

import ./colors { Color, Format }
import ./essentials { Essentials }
import ./geometry { Extent, Rect }
import ./pictures { Picture, is_magenta, magenta, unknown_color, unknown_period, white }
import ./signaling { State }
import ./symbol_set { Face, Symbol }

// The color of a new frame, or a dead screen.
const never_drawn = Color(0, 0, 0)

pub type PixelCount = Int where it >= 1
pub type Contrast = Int where 1 <= it <= 255

// Two pictures are distinct if at least `min_pixels` of their pixels differ by at least
// `min_contrast` in red, green or blue. Neither can be 0, so equal pictures are always refused.
// `background` is the color around the symbols. Setup judges them on it, and the painter draws it.
pub data Distinctness {
  min_pixels: PixelCount = 16,
  min_contrast: Contrast = 64,
  background: Color = Color { red: 0, green: 0, blue: 0 },
}

// `symbol` names a font if the state is a character or `unused`.
pub data SymbolState { symbol: Text, state: State }

fn SymbolState.description(self) -> Text {
  match @state {
    :character(character) => "\"{character}\" of font {@symbol}"
    :unused => "the unused picture of font {@symbol}"
    else => "{@state} of symbol {@symbol}"
  }
}

pub type TooAlike =
  | states(SymbolState, SymbolState)
  | unknown_pattern(SymbolState)
  | blank_screen(SymbolState)

TooAlike is Shown {
  fn text(self) -> Text {
    match self {
      :states(a, b) => "{a.description()} looks too like {b.description()}"
      :unknown_pattern(a) => "{a.description()} looks too like the unknown pattern"
      :blank_screen(a) => "{a.description()} looks too like a blank screen"
    }
  }
}

pub fn Distinctness.check(self, format: Format, symbols: [Symbol]) fails TooAlike {
  claim succeeds == @is_met_by(format, symbols)

  // Each picture is compared with every other, so it's made ready just once.
  looks = symbols.map(symbol => @looks_by_face(format, symbol))
  var essentials = List<Essentials>()
  for index, symbol in symbols {
    invariant essentials.size == index and every done, found in essentials {
      found.symbol == symbols[done] and found.format == format
    }

    invariant every done in 0..index {
      @separates_essentials_and_whole(format, symbols[done])
        and every other in done..symbols.size { @separates(format, symbols[done], symbols[other]) }
    }

    // One symbol's stop mustn't look like another symbol's proceed, any more than like its own.
    for other in index..symbols.size {
      @check_pair(format, symbol, looks[index], symbols[other], looks[other], other == index)
    }

    essentials.push(Essentials(symbol, format))
    @check_essentials_and_whole(essentials[index])
  }

  prove every a in symbols {
    every b in symbols { @separates(format, a, b) }
  } by {
    separation_is_mutual(self, format, a, b)
  }

  for index, symbol in symbols {
    @check_patches(format, symbol)
    @check_against_blank(essentials[index])
  }
}

fn Distinctness.check_against_blank(self, essentials: Essentials) fails TooAlike {
  claim succeeds == @separates_from_blank(essentials.format, essentials.symbol)

  // A space or an unused cell may be blank.
  symbol = essentials.symbol
  if symbol.is_font { return }
  for face in symbol.faces {
    if passes_on(essentials, face.picture, never_drawn)
        or passes_on(essentials, face.picture, @background) {
      fail :blank_screen(SymbolState { symbol: symbol.name, state: face.state })
    }
  }
}

// Whether the checker would take a place that's all of one color for this picture.
fn passes_on(essentials: Essentials, picture: Picture, color: Color) -> Bool {
  require essentials.fits(picture)
  claim result == not differs_from_color(essentials.format, essentials.symbol, picture, color)

  format = essentials.format
  for y in 0..picture.height {
    for x in 0..picture.width {
      if not essentials.has(x, y) { continue }
      if format.encode(picture.at(x, y)) != format.encode(color) { return false }
    }
  }

  true
}

fn Distinctness.check_essentials_and_whole(self, essentials: Essentials) fails TooAlike {
  claim succeeds == @separates_essentials_and_whole(essentials.format, essentials.symbol)

  (symbol, format) = (essentials.symbol, essentials.format)
  for face in symbol.faces {
    if @essentials_resemble_cover(essentials, face.picture)
        or @whole_resembles_pattern(format, face.picture) {
      fail :unknown_pattern(SymbolState { symbol: symbol.name, state: face.state })
    }
  }
}

fn Distinctness.check_pair(
  self,
  format: Format,
  first: Symbol,
  first_looks: [Look],
  second: Symbol,
  second_looks: [Look],
  is_one_symbol: Bool,
) fails TooAlike {
  proved require @are_looks_of(format, first_looks, first),
    @are_looks_of(format, second_looks, second)
  proved require if is_one_symbol { first == second }
  claim succeeds == @separates(format, first, second)

  for a_index, a in first.faces {
    invariant every i in 0..a_index {
      every j, b in second.faces {
        (is_one_symbol and j <= i)
          or first.faces[i].state == b.state
          or @differ_everywhere(format, first.faces[i].picture, b.picture)
      }
    }

    // Likeness goes both ways, so each two faces are compared once.
    for b_index in (if is_one_symbol { a_index + 1 } else { 0 })..second.faces.size {
      b = second.faces[b_index]
      if a.state == b.state { continue }
      if @look_alike(format, first_looks[a_index], second_looks[b_index]) {
        fail :states(
          SymbolState { symbol: first.name, state: a.state },
          SymbolState { symbol: second.name, state: b.state },
        )
      }
    }
  }

  prove every a in first.faces {
    every b in second.faces {
      a.state == b.state or @differ_everywhere(format, a.picture, b.picture)
    }
  } by {
    distinctness_is_mutual(self, format, a.picture, b.picture)
  }
}

fn Distinctness.tells_apart(self, format: Format, a: Color, b: Color) -> Bool {
  claim result == (format.shown(a).contrast(format.shown(b)) >= @min_contrast)

  // Whatever counts as a difference to the eye is one to the checker too.
  claim if result { format.encode(a) != format.encode(b) }

  a != b and format.shown(a).contrast(format.shown(b)) >= @min_contrast
}

pub spec fn Distinctness.is_met_by(self, format: Format, symbols: [Symbol]) -> Bool {
  opaque

  every symbol in symbols {
    @separates_essentials_and_whole(format, symbol)
      and @separates_patches(format, symbol)
      and @separates_from_blank(format, symbol)
      and every other in symbols { @separates(format, symbol, other) }
  }
}

spec fn Distinctness.separates_from_blank(self, format: Format, symbol: Symbol) -> Bool {
  symbol.is_font or every face in symbol.faces {
    differs_from_color(format, symbol, face.picture, never_drawn)
      and differs_from_color(format, symbol, face.picture, @background)
  }
}

// Some essential pixel of the picture is stored differently from this color.
pub spec fn differs_from_color(
  format: Format,
  symbol: Symbol,
  picture: Picture,
  color: Color,
) -> Bool {
  picture.width == symbol.width and picture.height == symbol.height and any y in 0..symbol.height {
    any x in 0..symbol.width {
      symbol.is_essential(format, x, y) and format.encode(picture.at(x, y)) != format.encode(color)
    }
  }
}

spec fn Distinctness.separates_essentials_and_whole(self, format: Format, symbol: Symbol) -> Bool {
  every face in symbol.faces {
    @essentials_are_unlike_cover(format, symbol, face.picture)
      and essentials_mismatch_cover(format, symbol, face.picture)
      and @whole_is_unlike_pattern(format, face.picture)
  }
}

spec fn Distinctness.separates(self, format: Format, first: Symbol, second: Symbol) -> Bool {
  every a in first.faces {
    every b in second.faces {
      a.state == b.state or @differ_everywhere(format, a.picture, b.picture)
    }
  }
}
