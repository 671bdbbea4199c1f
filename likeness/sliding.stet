// Compares two pictures, which may differ only by a blank border or a small shift that can't be
// seen. What it means for them to be distinct comes first, and then a quick way to find that out.
//
// One picture slides over the other, as far as the narrower stays within the wider's columns, and
// the shorter within the taller's rows, and then `max_shift` further each way. `right` and `down`
// lead from a's corner to b's.

part of likeness

// Longer shifts aren't compared, so that a symbol can show its state by position.
const max_shift = 2

// The smallest picture can lie past the far edge of the largest, which a Coordinate can't reach.
const max_offset = max_extent - 1 + max_shift

type Offset = Int where -max_offset <= it <= max_offset

// How many pixels clearly differ, with b's corner this far from a's.
spec fn Distinctness.differences(
  self,
  format: Format,
  a: Picture,
  b: Picture,
  right: Offset,
  down: Offset,
) -> Int {
  opaque

  @differences_at(format, a, @marks(format, a), b, @marks(format, b), right, down)
}

// The same, counting just these marks: those of a, and then those of b where a has none.
spec fn Distinctness.differences_at(
  self,
  format: Format,
  a: Picture,
  a_marks: [Mark],
  b: Picture,
  b_marks: [Mark],
  right: Offset,
  down: Offset,
) -> Int {
  on_a = a_marks.count(
    mark => @tells_apart(format, mark.color, @color_at(b, mark.x - right, mark.y - down))
  )
  off_a = b_marks.count(mark => {
    @color_at(a, mark.x + right, mark.y + down) == @background
      and @tells_apart(format, mark.color, @background)
  })

  on_a + off_a
}

// Enough pixels clearly differ wherever one picture lies within the other, or up to 2 pixels from
// there. This and `differ_along_row` spell out the 2, as a check on `max_shift`.
spec fn Distinctness.differ_everywhere(self, format: Format, a: Picture, b: Picture) -> Bool {
  opaque

  rows = a.height - b.height
  every down in min(rows, 0) - 2..=max(rows, 0) + 2 { @differ_along_row(format, a, b, down) }
}

spec fn Distinctness.differ_along_row(
  self,
  format: Format,
  a: Picture,
  b: Picture,
  down: Offset,
) -> Bool {
  columns = a.width - b.width
  every right in min(columns, 0) - 2..=max(columns, 0) + 2 {
    @differences(format, a, b, right, down) >= @min_pixels
  }
}

fn Distinctness.are_alike(self, format: Format, a: Prepared, b: Prepared) -> Bool {
  proved require @is_prepared_from(format, a, a.picture), @is_prepared_from(format, b, b.picture)
  claim if a.picture == b.picture { result }
  claim result == not @differ_everywhere(format, a.picture, b.picture)

  prove if a.picture == b.picture { @differences(format, a.picture, b.picture, 0, 0) == 0 }
  proof distinctness_is_mutual(self, format, a.picture, b.picture)
  if a.marks.size <= b.marks.size {
    @search_shifts(format, a, b)
  } else {
    @search_shifts(format, b, a)
  }
}

// Whether the pictures are alike at any shift. It takes a vector's worth of shifts at a time, and
// only counts them one by one, with `are_alike_at`, if `rules_out_shifts` can't dismiss them all.
//
// A faint mark can only count where the other picture has a mark too. So b's are never read, and
// it's quickest if a has the fewer marks.
fn Distinctness.search_shifts(self, format: Format, a: Prepared, b: Prepared) -> Bool {
  proved require @is_prepared_from(format, a, a.picture), @is_prepared_from(format, b, b.picture)
  claim result == not @differ_everywhere(format, a.picture, b.picture)

  (columns, rows) = (a.picture.width - b.picture.width, a.picture.height - b.picture.height)
  end = max(columns, 0) + max_shift + 1
  for down in min(rows, 0) - max_shift..max(rows, 0) + max_shift + 1 {
    for first in min(columns, 0) - max_shift..end by lanes {
      invariant every right in min(columns, 0) - max_shift..min(first, end) {
        @differences(format, a.picture, b.picture, right, down) >= @min_pixels
      }

      if @rules_out_shifts(format, a, b, first, down) { continue }
      for right in first..min(first + lanes, end) {
        invariant every done in first..right {
          @differences(format, a.picture, b.picture, done, down) >= @min_pixels
        }

        proof prepared_marks_count_the_same(self, format, a, b, right, down)
        if @are_alike_at(format, a.picture, a.marks, b.picture, b.bold(), right, down) {
          return true
        }
      }
    }
  }

  false
}

// The quick test, of a vector's worth of shifts to the right from `first`. It's true if either
// picture's marks are enough by themselves at each, as they nearly always are. False settles
// nothing.
fn Distinctness.rules_out_shifts(
  self,
  format: Format,
  a: Prepared,
  b: Prepared,
  first: Offset,
  down: Offset,
) -> Bool {
  proved require @is_prepared_from(format, a, a.picture), @is_prepared_from(format, b, b.picture)
  claim if result {
    every right in first..min(first + lanes, max_offset + 1) {
      @differences(format, a.picture, b.picture, right, down) >= @min_pixels
    }
  }

  last = first + lanes - 1
  prove every right in first..min(first + lanes, max_offset + 1) {
    @apart_in_lane(b.bold(), a.canvas, first, down, right - first)
        <= @differences(format, a.picture, b.picture, right, down)
      and @apart_in_lane(a.marks, b.canvas, -last, -down, last - right)
        <= @differences(format, a.picture, b.picture, right, down)
  } by {
    lane_counts_no_more(self, format, b, a, b.bold_count, first, down, right - first)
    lane_counts_no_more(self, format, a, b, a.marks.size, -last, -down, last - right)
    differences_are_mutual(self, format, a.picture, b.picture, right, down)
  }

  @differ_in_all_lanes(b.bold(), a.canvas, first, down)
    or @differ_in_all_lanes(a.marks, b.canvas, -last, -down)
}

// The exact test, of one shift.
fn Distinctness.are_alike_at(
  self,
  format: Format,
  a: Picture,
  a_marks: [Mark],
  b: Picture,
  b_marks: [Mark],
  right: Offset,
  down: Offset,
) -> Bool {
  claim result == (@differences_at(format, a, a_marks, b, b_marks, right, down) < @min_pixels)

  var differing = 0
  for index, mark in a_marks {
    invariant differing == @differences_at(format, a, a_marks[..index], b, [], right, down)

    differing += Int(@tells_apart(format, mark.color, @color_at(b, mark.x - right, mark.y - down)))
    if differing >= @min_pixels { return false }
  }

  for index, mark in b_marks {
    invariant differing == @differences_at(format, a, a_marks, b, b_marks[..index], right, down)
    invariant differing < @min_pixels

    if @color_at(a, mark.x + right, mark.y + down) != @background { continue }
    differing += Int(@tells_apart(format, mark.color, @background))
    if differing >= @min_pixels { return false }
  }

  true
}
