// Compares two pictures, which may differ only by a margin or a small shift that can't be seen.
//
// One picture slides over the other, as far as the narrower stays within the wider's columns, and
// the shorter within the taller's rows, and then `max_shift` further each way. `right` and `down`
// lead from a's corner to b's.

part of likeness

// Longer shifts aren't compared, so that a symbol can show its state by position.
const max_shift = 2

// The smallest picture can lie past the far edge of the largest, which a Coordinate can't reach.
type Offset = Int where -65_536 <= it <= 65_536

// A pixel of a picture that isn't the background.
data Mark { x: u16, y: u16, color: Color }

fn Distinctness.look_alike(
  self,
  format: Format,
  a: Picture,
  a_marks: [Mark],
  b: Picture,
  b_marks: [Mark],
) -> Bool {
  proved require a_marks == @marks(a), b_marks == @marks(b)
  claim if a == b { result }
  claim result == not @differ_everywhere(format, a, b)

  prove if a == b { @differences_at(format, a, a_marks, b, b_marks, 0, 0) == 0 }

  (columns, rows) = (a.width - b.width, a.height - b.height)
  for down in min(rows, 0) - max_shift..max(rows, 0) + max_shift + 1 {
    invariant every above in min(rows, 0) - 2..down { @differ_along_row(format, a, b, above) }

    for right in min(columns, 0) - max_shift..max(columns, 0) + max_shift + 1 {
      if @look_alike_at(format, a, a_marks, b, b_marks, right, down) { return true }
    }
  }

  false
}

fn Distinctness.look_alike_at(
  self,
  format: Format,
  a: Picture,
  a_marks: [Mark],
  b: Picture,
  b_marks: [Mark],
  right: Offset,
  down: Offset,
) -> Bool {
  claim result == (@differences_at(format, a, a_marks, b, b_marks, right, down) < @min_pixels)

  var differing = 0
  for index, mark in a_marks {
    invariant differing == @differences_at(format, a, a_marks[..index], b, [], right, down)

    differing += Int(@tells_apart(format, mark.color, @color_at(b, mark.x - right, mark.y - down)))
    if differing >= @min_pixels { return false }
  }

  for index, mark in b_marks {
    invariant differing == @differences_at(format, a, a_marks, b, b_marks[..index], right, down)
    invariant differing < @min_pixels

    if @color_at(a, mark.x + right, mark.y + down) != @background { continue }
    differing += Int(@tells_apart(format, mark.color, @background))
    if differing >= @min_pixels { return false }
  }

  true
}

fn Distinctness.marks_by_face(self, symbol: Symbol) -> List<List<Mark>> {
  claim @are_marks_of(result, symbol)

  symbol.faces.map(face => @marks(face.picture))
}

fn Distinctness.marks(self, picture: Picture) -> List<Mark> {
  // Each pixel that isn't the background is there, just once.
  claim result.size == picture.pixels.count(color => color != @background)
  claim every mark in result {
    mark.color != @background and mark.color == @color_at(picture, mark.x, mark.y)
  }

  claim every index in 1..result.size {
    result[index - 1].place_in(picture) < result[index].place_in(picture)
  }

  var marks = List<Mark>()
  for at, color in picture.pixels {
    if color == @background { continue }
    marks.push(Mark { x: u16(at % picture.width), y: u16(at / picture.width), color })
  }

  marks
}

// Beyond a picture's edges there's only the background.
fn Distinctness.color_at(self, picture: Picture, x: Int, y: Int) -> Color {
  spec is_inside = Rect(0, 0, picture.width, picture.height).has(x, y)
  claim result == if is_inside { picture.pixels[y * picture.width + x] } else { @background }

  if 0 <= x < picture.width and 0 <= y < picture.height { picture.at(x, y) } else { @background }
}

spec fn Mark.place_in(self, picture: Picture) -> Int { @y * picture.width + @x }

spec fn Distinctness.are_marks_of(self, marks: [List<Mark>], symbol: Symbol) -> Bool {
  marks.size == symbol.faces.size
    and every index, face in symbol.faces { marks[index] == @marks(face.picture) }
}

// Enough pixels clearly differ wherever one picture lies within the other, or up to 2 pixels from
// there.
spec fn Distinctness.differ_everywhere(self, format: Format, a: Picture, b: Picture) -> Bool {
  rows = a.height - b.height
  every down in min(rows, 0) - 2..=max(rows, 0) + 2 { @differ_along_row(format, a, b, down) }
}

spec fn Distinctness.differ_along_row(
  self,
  format: Format,
  a: Picture,
  b: Picture,
  down: Offset,
) -> Bool {
  columns = a.width - b.width
  every right in min(columns, 0) - 2..=max(columns, 0) + 2 {
    @differences_at(format, a, @marks(a), b, @marks(b), right, down) >= @min_pixels
  }
}

// How many pixels clearly differ: those where a has a mark, and then those where only b has.
spec fn Distinctness.differences_at(
  self,
  format: Format,
  a: Picture,
  a_marks: [Mark],
  b: Picture,
  b_marks: [Mark],
  right: Offset,
  down: Offset,
) -> Int {
  on_a = a_marks.count(
    mark => @tells_apart(format, mark.color, @color_at(b, mark.x - right, mark.y - down))
  )
  off_a = b_marks.count(mark => {
    @color_at(a, mark.x + right, mark.y + down) == @background
      and @tells_apart(format, mark.color, @background)
  })

  on_a + off_a
}
