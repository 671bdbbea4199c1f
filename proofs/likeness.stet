// Lemmas about counting the pixels that differ.

part of likeness

// So `essentials_resemble_cover_at` can stop as soon as it has counted enough.
proof fn count_only_grows(
  rule: Distinctness,
  format: Format,
  symbol: Symbol,
  picture: Picture,
  left: Int,
  x: Int,
  y: Int,
) {
  require 0 <= left < unknown_period, 0 <= x <= symbol.width, 0 <= y < symbol.height
  claim rule.essential_differences(format, symbol, picture, left, y)
      + rule.essential_differences_in_row(format, symbol, picture, left, y, x)
    <= rule.essential_differences(format, symbol, picture, left, symbol.height)

  range_list_join(0, y + 1, symbol.height)
  prove rule.essential_differences_in_row(format, symbol, picture, left, y, x)
    <= rule.essential_differences_in_row(format, symbol, picture, left, y, symbol.width)
}

// In a set that was accepted, any two states of a symbol differ in an essential pixel.
pub proof fn differing_pixel_exists(
  rule: Distinctness,
  format: Format,
  symbol: Symbol,
  a: Face,
  b: Face,
) {
  require rule.separates(format, symbol, symbol)
  require symbol.faces.has(a), symbol.faces.has(b), a.state != b.state
  claim any y in 0..symbol.height {
    any x in 0..symbol.width {
      symbol.is_essential(format, x, y)
        and format.encode(a.picture.at(x, y)) != format.encode(b.picture.at(x, y))
    }
  }

  spec a_marks = rule.marks(format, a.picture)
  spec b_marks = rule.marks(format, b.picture)
  prove rule.differ_everywhere(format, a.picture, b.picture)
  prove rule.differ_along_row(format, a.picture, b.picture, 0)
  prove rule.differences(format, a.picture, b.picture, 0, 0) >= 1
  prove rule.differences_at(format, a.picture, a_marks, b.picture, b_marks, 0, 0) >= 1

  // So one of the marks is such a pixel.
  spec on_a = a_marks.first_where(
    mark => rule.tells_apart(format, mark.color, rule.color_at(b.picture, mark.x, mark.y))
  )
  spec off_a = b_marks.first_where(mark => {
    rule.color_at(a.picture, mark.x, mark.y) == rule.background
      and rule.tells_apart(format, mark.color, rule.background)
  })

  prove on_a is not none or off_a is not none
  if (on_a else off_a) is some(mark) {
    prove mark.x < symbol.width and mark.y < symbol.height
    prove format.encode(a.picture.at(mark.x, mark.y)) != format.encode(b.picture.at(mark.x, mark.y))
    prove symbol.is_essential(format, mark.x, mark.y)
  }
}
