// Refuses symbol sets in which an operator could take one state for another, for the unknown
// pattern or for a blank screen.

part lanes, margins, patches, proofs/likeness, proofs/margins, proofs/patches

import ./colors { Color, Format }
import ./essentials { Essentials }
import ./geometry { Extent, Rect }
import ./pictures { Picture, is_magenta, magenta, unknown_color, unknown_period, white }
import ./signaling { State }
import ./symbol_set { Face, Symbol }

// The color of a new frame, or a dead screen.
const never_drawn = Color(0, 0, 0)

pub type PixelCount = Int where it >= 1
pub type Contrast = Int where 1 <= it <= 255

// Two pictures are distinct if at least `min_pixels` of their pixels differ by at least
// `min_contrast` in red, green or blue. Neither can be 0, so equal pictures are always refused.
// `background` is the color around the symbols. Setup judges them on it, and the painter draws it.
pub data Distinctness {
  min_pixels: PixelCount = 16,
  min_contrast: Contrast = 64,
  background: Color = Color { red: 0, green: 0, blue: 0 },
}

// `symbol` names a font if the state is a character or `unused`.
pub data SymbolState { symbol: Text, state: State }

fn SymbolState.description(self) -> Text {
  match @state {
    :character(character) => "\"{character}\" of font {@symbol}"
    :unused => "the unused picture of font {@symbol}"
    else => "{@state} of symbol {@symbol}"
  }
}

pub type TooAlike =
  | states(SymbolState, SymbolState)
  | unknown_pattern(SymbolState)
  | blank_screen(SymbolState)

TooAlike is Shown {
  fn text(self) -> Text {
    match self {
      :states(a, b) => "{a.description()} looks too like {b.description()}"
      :unknown_pattern(a) => "{a.description()} looks too like the unknown pattern"
      :blank_screen(a) => "{a.description()} looks too like a blank screen"
    }
  }
}

pub fn Distinctness.check(self, format: Format, symbols: [Symbol]) fails TooAlike {
  claim succeeds == @is_met_by(format, symbols)

  // Each picture is compared with every other, so it's made ready just once.
  looks = symbols.map(symbol => @looks_by_face(format, symbol))
  var essentials = List<Essentials>()
  for index, symbol in symbols {
    invariant essentials.size == index and every done, found in essentials {
      found.symbol == symbols[done] and found.format == format
    }

    invariant every done in 0..index {
      @separates_from_pattern(format, symbols[done])
        and every other in done..symbols.size { @separates(format, symbols[done], symbols[other]) }
    }

    // One symbol's stop mustn't look like another symbol's proceed, any more than like its own.
    for other in index..symbols.size {
      @check_pair(format, symbol, looks[index], symbols[other], looks[other], other == index)
    }

    essentials.push(Essentials(symbol, format))
    @check_against_pattern(essentials[index])
  }

  prove every a in symbols {
    every b in symbols { @separates(format, a, b) }
  } by {
    separation_is_mutual(self, format, a, b)
  }

  for index, symbol in symbols {
    @check_patches(format, symbol)
    @check_against_blank(essentials[index])
  }
}

fn Distinctness.check_against_blank(self, essentials: Essentials) fails TooAlike {
  claim succeeds == @separates_from_blank(essentials.format, essentials.symbol)

  // A space or an unused cell may be blank.
  symbol = essentials.symbol
  if symbol.is_font { return }
  for face in symbol.faces {
    if passes_on(essentials, face.picture, never_drawn)
        or passes_on(essentials, face.picture, @background) {
      fail :blank_screen(SymbolState { symbol: symbol.name, state: face.state })
    }
  }
}

// Whether the checker would take a place that's all of one color for this picture.
fn passes_on(essentials: Essentials, picture: Picture, color: Color) -> Bool {
  require essentials.fits(picture)
  claim result == not differs_from_color(essentials.format, essentials.symbol, picture, color)

  format = essentials.format
  for y in 0..picture.height {
    for x in 0..picture.width {
      if not essentials.has(x, y) { continue }
      if format.encode(picture.at(x, y)) != format.encode(color) { return false }
    }
  }

  true
}

fn Distinctness.check_against_pattern(self, essentials: Essentials) fails TooAlike {
  claim succeeds == @separates_from_pattern(essentials.format, essentials.symbol)

  (symbol, format) = (essentials.symbol, essentials.format)
  for face in symbol.faces {
    if @looks_unknown(essentials, face.picture) or @looks_checkered(format, face.picture) {
      fail :unknown_pattern(SymbolState { symbol: symbol.name, state: face.state })
    }
  }
}

fn Distinctness.check_pair(
  self,
  format: Format,
  first: Symbol,
  first_looks: [Look],
  second: Symbol,
  second_looks: [Look],
  is_one_symbol: Bool,
) fails TooAlike {
  proved require @are_looks_of(format, first_looks, first),
    @are_looks_of(format, second_looks, second)
  proved require if is_one_symbol { first == second }
  claim succeeds == @separates(format, first, second)

  for a_index, a in first.faces {
    invariant every i in 0..a_index {
      every j, b in second.faces {
        (is_one_symbol and j <= i)
          or first.faces[i].state == b.state
          or @differ_everywhere(format, first.faces[i].picture, b.picture)
      }
    }

    // Likeness goes both ways, so each two faces are compared once.
    for b_index in (if is_one_symbol { a_index + 1 } else { 0 })..second.faces.size {
      b = second.faces[b_index]
      if a.state == b.state { continue }
      if @look_alike(format, first_looks[a_index], second_looks[b_index]) {
        fail :states(
          SymbolState { symbol: first.name, state: a.state },
          SymbolState { symbol: second.name, state: b.state },
        )
      }
    }
  }

  prove every a in first.faces {
    every b in second.faces {
      a.state == b.state or @differ_everywhere(format, a.picture, b.picture)
    }
  } by {
    distinctness_is_mutual(self, format, a.picture, b.picture)
  }
}

// Only essential pixels count here. They're all that the checker reads, so a state that differed
// from the pattern only elsewhere would pass while it was covered.
fn Distinctness.looks_unknown(self, essentials: Essentials, picture: Picture) -> Bool {
  spec symbol = essentials.symbol
  spec format = essentials.format

  require essentials.fits(picture)
  claim result == not @is_unlike_covers(format, symbol, picture)
  claim result or differs_from_covers(format, symbol, picture)

  prove every cell in 0..32 { cell * symbol.width % 8 == cell % 8 * symbol.width % 8 }

  // A field has one cover, so its cells get different parts of the pattern, until that repeats.
  cells = if essentials.symbol.is_font { unknown_period } else { 1 }
  for cell in 0..cells {
    if @looks_like_cover(essentials, picture, cell * picture.width % unknown_period) { return true }
  }

  false
}

// `left` is the column of the pattern at which the picture starts.
fn Distinctness.looks_like_cover(
  self,
  essentials: Essentials,
  picture: Picture,
  left: Int,
) -> Bool {
  spec symbol = essentials.symbol
  spec format = essentials.format

  require essentials.fits(picture), 0 <= left < unknown_period
  claim result == (@unlike_unknown(format, symbol, picture, left, symbol.height) < @min_pixels)
  claim result or differs_from_unknown(format, symbol, picture, left)

  var differing = 0
  for y in 0..picture.height {
    invariant differing == @unlike_unknown(format, symbol, picture, left, y)
      and differing < @min_pixels

    for x in 0..picture.width {
      invariant differing
        == @unlike_unknown(format, symbol, picture, left, y)
          + @unlike_unknown_in_row(format, symbol, picture, left, y, x)
      invariant differing < @min_pixels

      if not essentials.has(x, y) { continue }
      differing += Int(
        @tells_apart(essentials.format, picture.at(x, y), unknown_color(left + x, y))
      )
      proof count_only_grows(self, format, symbol, picture, left, x + 1, y)
      if differing >= @min_pixels { return false }
    }
  }

  true
}

// An operator sees the whole picture, and knows the unknown pattern wherever its squares start.
fn Distinctness.looks_checkered(self, format: Format, picture: Picture) -> Bool {
  claim result == not @is_unlike_pattern(format, picture)

  for down in 0..unknown_period {
    for right in 0..unknown_period {
      if @looks_like_pattern(format, picture, right, down) { return true }
    }
  }

  false
}

fn Distinctness.looks_like_pattern(
  self,
  format: Format,
  picture: Picture,
  right: Int,
  down: Int,
) -> Bool {
  require 0 <= right < unknown_period, 0 <= down < unknown_period
  claim result == (@unlike_pattern(format, picture, right, down, picture.pixels.size) < @min_pixels)

  var differing = 0
  for at, color in picture.pixels {
    invariant differing == @unlike_pattern(format, picture, right, down, at)
    invariant differing < @min_pixels

    (x, y) = (at % picture.width, at / picture.width)
    differing += Int(@tells_apart(format, color, unknown_color(x + right, y + down)))
    if differing >= @min_pixels { return false }
  }

  true
}

fn Distinctness.tells_apart(self, format: Format, a: Color, b: Color) -> Bool {
  claim result == (format.shown(a).contrast(format.shown(b)) >= @min_contrast)

  // Whatever counts as a difference to the eye is one to the checker too.
  claim if result { format.encode(a) != format.encode(b) }

  a != b and format.shown(a).contrast(format.shown(b)) >= @min_contrast
}

pub spec fn Distinctness.is_met_by(self, format: Format, symbols: [Symbol]) -> Bool {
  opaque

  every symbol in symbols {
    @separates_from_pattern(format, symbol)
      and @separates_from_patches(format, symbol)
      and @separates_from_blank(format, symbol)
      and every other in symbols { @separates(format, symbol, other) }
  }
}

spec fn Distinctness.separates_from_blank(self, format: Format, symbol: Symbol) -> Bool {
  symbol.is_font or every face in symbol.faces {
    differs_from_color(format, symbol, face.picture, never_drawn)
      and differs_from_color(format, symbol, face.picture, @background)
  }
}

// Some essential pixel of the picture is stored differently from this color.
pub spec fn differs_from_color(
  format: Format,
  symbol: Symbol,
  picture: Picture,
  color: Color,
) -> Bool {
  picture.width == symbol.width and picture.height == symbol.height and any y in 0..symbol.height {
    any x in 0..symbol.width {
      symbol.is_essential(format, x, y) and format.encode(picture.at(x, y)) != format.encode(color)
    }
  }
}

spec fn Distinctness.separates_from_pattern(self, format: Format, symbol: Symbol) -> Bool {
  every face in symbol.faces {
    @is_unlike_covers(format, symbol, face.picture)
      and differs_from_covers(format, symbol, face.picture)
      and @is_unlike_pattern(format, face.picture)
  }
}

// Enough essential pixels clearly differ from the cover, in whichever cell of a field.
spec fn Distinctness.is_unlike_covers(
  self,
  format: Format,
  symbol: Symbol,
  picture: Picture,
) -> Bool {
  every cell in 0..if symbol.is_font { 32 } else { 1 } {
    @unlike_unknown(format, symbol, picture, cell * symbol.width % 8, symbol.height) >= @min_pixels
  }
}

// Enough pixels clearly differ from the unknown pattern, wherever its squares start.
spec fn Distinctness.is_unlike_pattern(self, format: Format, picture: Picture) -> Bool {
  every down in 0..unknown_period {
    every right in 0..unknown_period {
      @unlike_pattern(format, picture, right, down, picture.pixels.size) >= @min_pixels
    }
  }
}

// How many of the first `count` pixels clearly differ from the pattern, if it's shifted this far.
spec fn Distinctness.unlike_pattern(
  self,
  format: Format,
  picture: Picture,
  right: Int,
  down: Int,
  count: Int,
) -> Int {
  require 0 <= right < unknown_period, 0 <= down < unknown_period

  range_list(0, count).count(at => {
    at < picture.pixels.size
      and @tells_apart(
        format,
        picture.pixels[at],
        unknown_color(at % picture.width + right, at / picture.width + down),
      )
  })
}

spec fn Distinctness.separates(self, format: Format, first: Symbol, second: Symbol) -> Bool {
  every a in first.faces {
    every b in second.faces {
      a.state == b.state or @differ_everywhere(format, a.picture, b.picture)
    }
  }
}

// How many essential pixels of the first `count` rows clearly differ from the unknown pattern.
spec fn Distinctness.unlike_unknown(
  self,
  format: Format,
  symbol: Symbol,
  picture: Picture,
  left: Int,
  count: Int,
) -> Int {
  require 0 <= left < unknown_period

  range_list(0, count)
    .sum(y => @unlike_unknown_in_row(format, symbol, picture, left, y, symbol.width))
}

// The same, for the first `count` pixels of one row.
spec fn Distinctness.unlike_unknown_in_row(
  self,
  format: Format,
  symbol: Symbol,
  picture: Picture,
  left: Int,
  y: Int,
  count: Int,
) -> Int {
  require 0 <= left < unknown_period

  range_list(0, count).count(x => {
    0 <= x < min(symbol.width, picture.width)
      and 0 <= y < min(symbol.height, picture.height)
      and symbol.is_essential(format, x, y)
      and @tells_apart(format, picture.at(x, y), unknown_color(left + x, y))
  })
}

// The picture differs from its cover, and if it's a font's, in whichever cell of a field it is.
pub spec fn differs_from_covers(format: Format, symbol: Symbol, picture: Picture) -> Bool {
  every cell in 0..if symbol.is_font { 32 } else { 1 } {
    differs_from_unknown(format, symbol, picture, cell * symbol.width % unknown_period)
  }
}

// Some essential pixel of the picture is stored differently from the unknown pattern's, from its
// column `left` on.
pub spec fn differs_from_unknown(
  format: Format,
  symbol: Symbol,
  picture: Picture,
  left: Int,
) -> Bool {
  require 0 <= left < unknown_period

  picture.width == symbol.width and picture.height == symbol.height and any y in 0..symbol.height {
    any x in 0..symbol.width {
      symbol.is_essential(format, x, y)
        and format.encode(picture.at(x, y)) != format.encode(unknown_color(left + x, y))
    }
  }
}
