// Why the quick ways of comparing two pictures give the count that `differences` defines.

part of likeness

// The order of a's marks doesn't matter, and b's faint ones add nothing.
proof fn prepared_marks_count_the_same(
  rule: Distinctness,
  format: Format,
  a: Prepared,
  b: Prepared,
  right: Offset,
  down: Offset,
) {
  require rule.is_prepared_from(format, a, a.picture), rule.is_prepared_from(format, b, b.picture)
  claim rule.differences_at(format, a.picture, a.marks, b.picture, b.bold(), right, down)
    == rule.differences(format, a.picture, b.picture, right, down)

  split_by_boldness(rule, format, rule.marks(format, a.picture), a.picture, b.picture, right, down)
  split_by_boldness(rule, format, rule.marks(format, b.picture), a.picture, b.picture, right, down)
  prove b.bold() == rule.marks(format, b.picture).filter(mark => rule.is_bold(format, mark))
}

proof fn split_by_boldness(
  rule: Distinctness,
  format: Format,
  marks: [Mark],
  a: Picture,
  b: Picture,
  right: Offset,
  down: Offset,
) {
  spec bold = marks.filter(mark => rule.is_bold(format, mark))
  spec faint = marks.filter(mark => not rule.is_bold(format, mark))
  claim rule.differences_at(format, a, bold + faint, b, [], right, down)
    == rule.differences_at(format, a, marks, b, [], right, down)
  claim rule.differences_at(format, a, [], b, bold, right, down)
    == rule.differences_at(format, a, [], b, marks, right, down)
}

// A lane counts some of the pixels that differ at its shift, and no others.
proof fn lane_counts_no_more(
  rule: Distinctness,
  format: Format,
  a: Prepared,
  b: Prepared,
  count: Int,
  right: Shift,
  down: Offset,
  lane: Int,
) {
  require rule.is_prepared_from(format, a, a.picture), rule.is_prepared_from(format, b, b.picture)
  require 0 <= count <= a.marks.size, 0 <= lane < lanes, -max_offset <= right + lane <= max_offset
  claim rule.apart_in_lane(a.marks[..count], b.canvas, right, down, lane)
    <= rule.differences(format, a.picture, b.picture, -(right + lane), -down)

  prove every mark in a.marks {
    are_apart(mark.shown, b.canvas.run_at(mark.x + right, mark.y + down)[lane], rule.min_contrast)
      == rule.tells_apart(
        format,
        mark.color,
        rule.color_at(b.picture, mark.x + right + lane, mark.y + down),
      )
  } by {
    prove mark.shown == spread(format.shown(mark.color))
    run_shows_picture(rule, format, b.canvas, b.picture, mark.x + right, mark.y + down, lane)
    spreads_compare(
      format.shown(mark.color),
      format.shown(rule.color_at(b.picture, mark.x + right + lane, mark.y + down)),
      rule.min_contrast,
    )
  }

  prove rule.apart_in_lane(a.marks, b.canvas, right, down, lane)
    == rule.differences_at(format, a.picture, a.marks, b.picture, [], -(right + lane), -down)

  prepared_marks_count_the_same(rule, format, a, b, -(right + lane), -down)
}

proof fn run_shows_picture(
  rule: Distinctness,
  format: Format,
  canvas: Canvas,
  picture: Picture,
  x: Int,
  y: Int,
  lane: Int,
) {
  require rule.is_canvas_of(format, canvas, picture), 0 <= lane < lanes
  require x.abs() <= 1 << 20, y.abs() <= 1 << 20
  claim canvas.run_at(x, y)[lane] == spread(format.shown(rule.color_at(picture, x + lane, y)))
}

proof fn spreads_compare(a: Color, b: Color, contrast: Contrast) {
  claim are_apart(spread(a), spread(b), contrast) == (a.contrast(b) >= contrast) by bits
}

proof fn separation_is_mutual(rule: Distinctness, format: Format, first: Symbol, second: Symbol) {
  claim rule.separates(format, first, second) == rule.separates(format, second, first)

  prove every a in first.faces {
    every b in second.faces {
      rule.differ_everywhere(format, a.picture, b.picture)
        == rule.differ_everywhere(format, b.picture, a.picture)
    }
  } by {
    distinctness_is_mutual(rule, format, a.picture, b.picture)
  }
}

proof fn distinctness_is_mutual(rule: Distinctness, format: Format, a: Picture, b: Picture) {
  claim rule.differ_everywhere(format, a, b) == rule.differ_everywhere(format, b, a)

  prove every right: Offset, down: Offset {
    rule.differences(format, a, b, right, down) == rule.differences(format, b, a, -right, -down)
  } by {
    differences_are_mutual(rule, format, a, b, right, down)
  }
}

// Either way round, a pixel that differs is under a mark of just a, of just b, or of both.
proof fn differences_are_mutual(
  rule: Distinctness,
  format: Format,
  a: Picture,
  b: Picture,
  right: Offset,
  down: Offset,
) {
  claim rule.differences(format, a, b, right, down) == rule.differences(format, b, a, -right, -down)

  spec a_marks = rule.marks(format, a)
  spec b_marks = rule.marks(format, b)
  counts_by_marks(rule, format, a_marks, b, right, down)
  counts_by_marks(rule, format, b_marks, a, -right, -down)
  prove every m in b_marks {
    rule.clashes(format, m, a_marks, -right, -down)
      == a_marks.sum(n => Int(rule.clash(format, n, m, right, down)))
  }

  sum_by_rows_or_columns(
    a_marks,
    b_marks,
    (m, n) => Int(rule.clash(format, m, n, right, down)),
    m => rule.clashes(format, m, b_marks, right, down),
    n => rule.clashes(format, n, a_marks, -right, -down),
  )
}

// A mark that differs from the other picture is on its background, or on one of its marks.
proof fn counts_by_marks(
  rule: Distinctness,
  format: Format,
  marks: [Mark],
  other: Picture,
  right: Offset,
  down: Offset,
) {
  spec others = rule.marks(format, other)
  claim marks.count(
    mark => rule.tells_apart(
      format,
      mark.color,
      rule.color_at(other, mark.x - right, mark.y - down),
    )
  )
    == marks.count(
      mark => rule.color_at(other, mark.x - right, mark.y - down) == rule.background
        and rule.tells_apart(format, mark.color, rule.background)
    ) + marks.sum(mark => rule.clashes(format, mark, others, right, down))

  prove every mark in marks {
    rule.clashes(format, mark, others, right, down) == Int(
      rule.color_at(other, mark.x - right, mark.y - down) != rule.background
        and rule.tells_apart(
          format,
          mark.color,
          rule.color_at(other, mark.x - right, mark.y - down),
        )
    )
  } by {
    clashes_once(rule, format, mark, other, right, down)
  }
}

proof fn clashes_once(
  rule: Distinctness,
  format: Format,
  mark: Mark,
  other: Picture,
  right: Offset,
  down: Offset,
) {
  spec under = rule.color_at(other, mark.x - right, mark.y - down)
  claim rule.clashes(format, mark, rule.marks(format, other), right, down)
    == Int(under != rule.background and rule.tells_apart(format, mark.color, under))

  prove marks_at(rule.marks(format, other), mark.x - right, mark.y - down)
    == Int(under != rule.background)
}

// The two marks are in the same place, and clearly differ.
spec fn Distinctness.clash(self, format: Format, a: Mark, b: Mark, right: Int, down: Int) -> Bool {
  a.x - right == b.x and a.y - down == b.y and @tells_apart(format, a.color, b.color)
}

spec fn Distinctness.clashes(
  self,
  format: Format,
  mark: Mark,
  others: [Mark],
  right: Int,
  down: Int,
) -> Int {
  others.sum(other => Int(@clash(format, mark, other, right, down)))
}
