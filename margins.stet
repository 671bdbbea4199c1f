// Compares two pictures, which may differ only by a margin or a small shift that can't be seen.
//
// One picture slides over the other, as far as the narrower stays within the wider's columns, and
// the shorter within the taller's rows, and then `max_shift` further each way. `right` and `down`
// lead from a's corner to b's.

part of likeness

// Longer shifts aren't compared, so that a symbol can show its state by position.
const max_shift = 2

// The smallest picture can lie past the far edge of the largest, which a Coordinate can't reach.
type Offset = Int where -65_536 <= it <= 65_536

// A pixel of a picture that isn't the background. `shown` is its color as the lanes read it.
data Mark { x: u16, y: u16, color: Color, shown: Spread }

// A picture that's ready to be compared. A mark is bold if it clearly differs from the background,
// and otherwise faint. The bold ones come first, since they're the ones that usually count.
type Look { picture: read Picture, marks: List<Mark>, bold_count: Size, canvas: Canvas }
  where bold_count <= marks.size <= u32.max_value()

fn Look.bold(self) -> [Mark] { @marks[..@bold_count] }

fn Distinctness.look_alike(self, format: Format, a: Look, b: Look) -> Bool {
  proved require @is_look_of(format, a, a.picture), @is_look_of(format, b, b.picture)
  claim if a.picture == b.picture { result }
  claim result == not @differ_everywhere(format, a.picture, b.picture)

  prove if a.picture == b.picture { @differences(format, a.picture, b.picture, 0, 0) == 0 }
  proof distinctness_is_mutual(self, format, a.picture, b.picture)
  if a.marks.size <= b.marks.size { @finds_match(format, a, b) } else { @finds_match(format, b, a) }
}

// A faint mark can only count where the other picture has a mark too. So b's are never read, and
// it's quickest if a has the fewer marks.
fn Distinctness.finds_match(self, format: Format, a: Look, b: Look) -> Bool {
  proved require @is_look_of(format, a, a.picture), @is_look_of(format, b, b.picture)
  claim result == not @differ_everywhere(format, a.picture, b.picture)

  (columns, rows) = (a.picture.width - b.picture.width, a.picture.height - b.picture.height)
  end = max(columns, 0) + max_shift + 1
  for down in min(rows, 0) - max_shift..max(rows, 0) + max_shift + 1 {
    for first in min(columns, 0) - max_shift..end by lanes {
      invariant every right in min(columns, 0) - 2..min(first, end) {
        @differences(format, a.picture, b.picture, right, down) >= @min_pixels
      }

      if @are_plainly_apart(format, a, b, first, down) { continue }
      for right in first..min(first + lanes, end) {
        invariant every done in first..right {
          @differences(format, a.picture, b.picture, done, down) >= @min_pixels
        }

        proof looks_count_the_same(self, format, a, b, right, down)
        if @look_alike_at(format, a.picture, a.marks, b.picture, b.bold(), right, down) {
          return true
        }
      }
    }
  }

  false
}

// Whether either picture's marks are enough by themselves, at a vector's worth of shifts to the
// right from `first`. They nearly always are.
fn Distinctness.are_plainly_apart(
  self,
  format: Format,
  a: Look,
  b: Look,
  first: Offset,
  down: Offset,
) -> Bool {
  proved require @is_look_of(format, a, a.picture), @is_look_of(format, b, b.picture)
  claim if result {
    every right in first..min(first + lanes, 65_537) {
      @differences(format, a.picture, b.picture, right, down) >= @min_pixels
    }
  }

  last = first + lanes - 1
  prove every right in first..min(first + lanes, 65_537) {
    @apart_in_lane(b.bold(), a.canvas, first, down, right - first)
        <= @differences(format, a.picture, b.picture, right, down)
      and @apart_in_lane(a.marks, b.canvas, -last, -down, last - right)
        <= @differences(format, a.picture, b.picture, right, down)
  } by {
    lane_counts_no_more(self, format, b, a, b.bold_count, first, down, right - first)
    lane_counts_no_more(self, format, a, b, a.marks.size, -last, -down, last - right)
    differences_are_mutual(self, format, a.picture, b.picture, right, down)
  }

  @differ_in_all_lanes(b.bold(), a.canvas, first, down)
    or @differ_in_all_lanes(a.marks, b.canvas, -last, -down)
}

fn Distinctness.look_alike_at(
  self,
  format: Format,
  a: Picture,
  a_marks: [Mark],
  b: Picture,
  b_marks: [Mark],
  right: Offset,
  down: Offset,
) -> Bool {
  claim result == (@differences_at(format, a, a_marks, b, b_marks, right, down) < @min_pixels)

  var differing = 0
  for index, mark in a_marks {
    invariant differing == @differences_at(format, a, a_marks[..index], b, [], right, down)

    differing += Int(@tells_apart(format, mark.color, @color_at(b, mark.x - right, mark.y - down)))
    if differing >= @min_pixels { return false }
  }

  for index, mark in b_marks {
    invariant differing == @differences_at(format, a, a_marks, b, b_marks[..index], right, down)
    invariant differing < @min_pixels

    if @color_at(a, mark.x + right, mark.y + down) != @background { continue }
    differing += Int(@tells_apart(format, mark.color, @background))
    if differing >= @min_pixels { return false }
  }

  true
}

fn Distinctness.looks_by_face(self, format: Format, symbol: Symbol) -> List<Look> {
  claim @are_looks_of(format, result, symbol)

  symbol.faces.map(face => @look(format, face.picture))
}

fn Distinctness.look(self, format: Format, picture: Picture) -> Look {
  claim @is_look_of(format, result, picture)

  all = @marks(format, picture)
  var marks = all.filter(mark => @is_bold(format, mark))
  bold_count = marks.size
  marks.append(all.filter(mark => not @is_bold(format, mark)))
  Look { picture, marks, bold_count, canvas: @canvas(format, picture) }
}

fn Distinctness.is_bold(self, format: Format, mark: Mark) -> Bool {
  @tells_apart(format, mark.color, @background)
}

fn Distinctness.marks(self, format: Format, picture: Picture) -> List<Mark> {
  // Each pixel that isn't the background is there, just once.
  claim result.size == picture.pixels.count(color => color != @background)
  claim every mark in result {
    mark.color != @background
      and mark.color == @color_at(picture, mark.x, mark.y)
      and mark.shown == spread(format.shown(mark.color))
  }

  claim every x: Int, y: Int {
    marks_at(result, x, y) == Int(@color_at(picture, x, y) != @background)
  }

  claim every index in 1..result.size {
    result[index - 1].place_in(picture) < result[index].place_in(picture)
  }

  var marks = List<Mark>()
  for at, color in picture.pixels {
    invariant every x: Int, y: Int {
      marks_at(marks, x, y)
        == Int(@color_at(picture, x, y) != @background and y * picture.width + x < at)
    }

    if color == @background { continue }
    marks.push(Mark {
      x: u16(at % picture.width),
      y: u16(at / picture.width),
      color,
      shown: spread(format.shown(color)),
    })
  }

  marks
}

// Beyond a picture's edges there's only the background.
fn Distinctness.color_at(self, picture: Picture, x: Int, y: Int) -> Color {
  spec is_inside = Rect(0, 0, picture.width, picture.height).has(x, y)
  claim result == if is_inside { picture.pixels[y * picture.width + x] } else { @background }

  if 0 <= x < picture.width and 0 <= y < picture.height { picture.at(x, y) } else { @background }
}

spec fn marks_at(marks: [Mark], x: Int, y: Int) -> Int {
  marks.count(mark => mark.x == x and mark.y == y)
}

spec fn Mark.place_in(self, picture: Picture) -> Int { @y * picture.width + @x }

spec fn Distinctness.are_looks_of(self, format: Format, looks: [Look], symbol: Symbol) -> Bool {
  looks.size == symbol.faces.size
    and every index, face in symbol.faces { @is_look_of(format, looks[index], face.picture) }
}

spec fn Distinctness.is_look_of(self, format: Format, look: Look, picture: Picture) -> Bool {
  bold = @marks(format, picture).filter(mark => @is_bold(format, mark))
  faint = @marks(format, picture).filter(mark => not @is_bold(format, mark))
  look.picture == picture
    and look.marks == bold + faint
    and look.bold_count == bold.size
    and @is_canvas_of(format, look.canvas, picture)
}

// Enough pixels clearly differ wherever one picture lies within the other, or up to 2 pixels from
// there.
spec fn Distinctness.differ_everywhere(self, format: Format, a: Picture, b: Picture) -> Bool {
  opaque

  rows = a.height - b.height
  every down in min(rows, 0) - 2..=max(rows, 0) + 2 { @differ_along_row(format, a, b, down) }
}

spec fn Distinctness.differ_along_row(
  self,
  format: Format,
  a: Picture,
  b: Picture,
  down: Offset,
) -> Bool {
  columns = a.width - b.width
  every right in min(columns, 0) - 2..=max(columns, 0) + 2 {
    @differences(format, a, b, right, down) >= @min_pixels
  }
}

spec fn Distinctness.differences(
  self,
  format: Format,
  a: Picture,
  b: Picture,
  right: Offset,
  down: Offset,
) -> Int {
  opaque

  @differences_at(format, a, @marks(format, a), b, @marks(format, b), right, down)
}

// How many pixels clearly differ: those where a has a mark, and then those where only b has.
spec fn Distinctness.differences_at(
  self,
  format: Format,
  a: Picture,
  a_marks: [Mark],
  b: Picture,
  b_marks: [Mark],
  right: Offset,
  down: Offset,
) -> Int {
  on_a = a_marks.count(
    mark => @tells_apart(format, mark.color, @color_at(b, mark.x - right, mark.y - down))
  )
  off_a = b_marks.count(mark => {
    @color_at(a, mark.x + right, mark.y + down) == @background
      and @tells_apart(format, mark.color, @background)
  })

  on_a + off_a
}
