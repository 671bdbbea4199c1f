// Lemmas about counting the pixels that differ.

part of likeness

// What `essentials_resemble_cover` has found out about a cell that it has passed.
spec fn Distinctness.is_unlike_cover_in_cell(
  self,
  format: Format,
  symbol: Symbol,
  picture: Picture,
  cell: Size,
) -> Bool {
  left = cell * symbol.width % 8
  @essential_differences(format, symbol, picture, left, symbol.height) >= @min_pixels
    and essentials_mismatch_cover_at(format, symbol, picture, left)
}

// Each later cell gets the same part of the pattern as one of the first 8.
proof fn cells_repeat(rule: Distinctness, format: Format, symbol: Symbol, picture: Picture) {
  claim if every cell in 0..8 { rule.is_unlike_cover_in_cell(format, symbol, picture, cell) } {
    rule.essentials_are_unlike_cover(format, symbol, picture)
      and essentials_mismatch_cover(format, symbol, picture)
  } by {
    prove every cell in 0..32 { rule.is_unlike_cover_in_cell(format, symbol, picture, cell) }
  }
}

// So `essentials_resemble_cover_at` can stop as soon as it has counted enough.
proof fn count_only_grows(
  rule: Distinctness,
  format: Format,
  symbol: Symbol,
  picture: Picture,
  left: Int,
  x: Int,
  y: Int,
) {
  require 0 <= left < unknown_period, 0 <= x <= symbol.width, 0 <= y < symbol.height
  claim rule.essential_differences(format, symbol, picture, left, y)
      + rule.essential_differences_in_row(format, symbol, picture, left, y, x)
    <= rule.essential_differences(format, symbol, picture, left, symbol.height)

  range_list_join(0, y + 1, symbol.height)
  prove rule.essential_differences_in_row(format, symbol, picture, left, y, x)
    <= rule.essential_differences_in_row(format, symbol, picture, left, y, symbol.width)
}

// In a set that was accepted, any two states of a symbol differ in an essential pixel.
pub proof fn differing_pixel_exists(
  rule: Distinctness,
  format: Format,
  symbol: Symbol,
  a: Face,
  b: Face,
) {
  require rule.separates(format, symbol, symbol)
  require symbol.faces.has(a), symbol.faces.has(b), a.state != b.state
  claim any y in 0..symbol.height {
    any x in 0..symbol.width {
      symbol.is_essential(format, x, y)
        and format.encode(a.picture.at(x, y)) != format.encode(b.picture.at(x, y))
    }
  }

  spec a_marks = rule.marks(format, a.picture)
  spec b_marks = rule.marks(format, b.picture)
  prove rule.differ_everywhere(format, a.picture, b.picture)
  prove rule.differ_along_row(format, a.picture, b.picture, 0)
  prove rule.differences(format, a.picture, b.picture, 0, 0) >= 1
  prove rule.differences_at(format, a.picture, a_marks, b.picture, b_marks, 0, 0) >= 1

  // So one of the marks is such a pixel.
  spec on_a = a_marks.first_where(
    mark => rule.tells_apart(format, mark.color, rule.color_at(b.picture, mark.x, mark.y))
  )
  spec off_a = b_marks.first_where(mark => {
    rule.color_at(a.picture, mark.x, mark.y) == rule.background
      and rule.tells_apart(format, mark.color, rule.background)
  })

  prove on_a is not none or off_a is not none
  if (on_a else off_a) is some(mark) {
    prove mark.x < symbol.width and mark.y < symbol.height
    prove format.encode(a.picture.at(mark.x, mark.y)) != format.encode(b.picture.at(mark.x, mark.y))
    prove symbol.is_essential(format, mark.x, mark.y)
  }
}
