// A picture's essential pixels have to be unlike the cover that would lie over them. They're all
// that the checker reads, so a state that differed only elsewhere would pass while it was covered.

part of likeness

// Enough essential pixels clearly differ from the cover, in whichever cell of a field. The specs
// here spell out 32 and 8, as a check on `max_cells` and `unknown_period`.
spec fn Distinctness.essentials_are_unlike_cover(
  self,
  format: Format,
  symbol: Symbol,
  picture: Picture,
) -> Bool {
  every cell in 0..if symbol.is_font { 32 } else { 1 } {
    @essential_differences(format, symbol, picture, cell * symbol.width % 8, symbol.height)
      >= @min_pixels
  }
}

// How many essential pixels of the first `count` rows clearly differ from the unknown pattern,
// from its column `left` on.
spec fn Distinctness.essential_differences(
  self,
  format: Format,
  symbol: Symbol,
  picture: Picture,
  left: Int,
  count: Int,
) -> Int {
  require 0 <= left < unknown_period

  range_list(0, count)
    .sum(y => @essential_differences_in_row(format, symbol, picture, left, y, symbol.width))
}

// The same, for the first `count` pixels of one row.
spec fn Distinctness.essential_differences_in_row(
  self,
  format: Format,
  symbol: Symbol,
  picture: Picture,
  left: Int,
  y: Int,
  count: Int,
) -> Int {
  require 0 <= left < unknown_period

  range_list(0, count).count(x => {
    0 <= x < min(symbol.width, picture.width)
      and 0 <= y < min(symbol.height, picture.height)
      and symbol.faces_differ_at(format, x, y)
      and @tells_apart(format, picture.at(x, y), unknown_color(left + x, y))
  })
}

// What follows for the checker, which compares stored bits: the cover doesn't pass for the picture,
// in whichever cell of a field.
pub spec fn essentials_mismatch_cover(format: Format, symbol: Symbol, picture: Picture) -> Bool {
  every cell in 0..if symbol.is_font { 32 } else { 1 } {
    essentials_mismatch_cover_at(format, symbol, picture, cell * symbol.width % unknown_period)
  }
}

// Some essential pixel of the picture is stored differently from the unknown pattern's, from its
// column `left` on.
pub spec fn essentials_mismatch_cover_at(
  format: Format,
  symbol: Symbol,
  picture: Picture,
  left: Int,
) -> Bool {
  require 0 <= left < unknown_period

  picture.width == symbol.width and picture.height == symbol.height and any y in 0..symbol.height {
    any x in 0..symbol.width {
      symbol.is_essential(format, x, y)
        and format.encode(picture.at(x, y)) != format.encode(unknown_color(left + x, y))
    }
  }
}

fn Distinctness.essentials_resemble_cover(self, essentials: Essentials, picture: Picture) -> Bool {
  spec symbol = essentials.symbol
  spec format = essentials.format

  require essentials.fits(picture)
  claim result == not @essentials_are_unlike_cover(format, symbol, picture)
  claim result or essentials_mismatch_cover(format, symbol, picture)

  proof cells_repeat(self, format, symbol, picture)

  // A field has one cover, so its cells get different parts of the pattern, until that repeats.
  cells = if essentials.symbol.is_font { unknown_period } else { 1 }
  for cell in 0..cells {
    invariant every done in 0..cell { @is_unlike_cover_in_cell(format, symbol, picture, done) }

    if @essentials_resemble_cover_at(essentials, picture, cell * picture.width % unknown_period) {
      return true
    }
  }

  false
}

// `left` is the column of the pattern at which the picture starts.
fn Distinctness.essentials_resemble_cover_at(
  self,
  essentials: Essentials,
  picture: Picture,
  left: Int,
) -> Bool {
  spec symbol = essentials.symbol
  spec format = essentials.format

  require essentials.fits(picture), 0 <= left < unknown_period
  claim result
    == (@essential_differences(format, symbol, picture, left, symbol.height) < @min_pixels)
  claim result or essentials_mismatch_cover_at(format, symbol, picture, left)

  var differing = 0
  for y in 0..picture.height {
    invariant differing == @essential_differences(format, symbol, picture, left, y)
      and differing < @min_pixels

    for x in 0..picture.width {
      invariant differing
        == @essential_differences(format, symbol, picture, left, y)
          + @essential_differences_in_row(format, symbol, picture, left, y, x)
      invariant differing < @min_pixels

      if not essentials.has(x, y) { continue }
      differing += Int(
        @tells_apart(essentials.format, picture.at(x, y), unknown_color(left + x, y))
      )
      proof count_only_grows(self, format, symbol, picture, left, x + 1, y)
      if differing >= @min_pixels { return false }
    }
  }

  true
}
