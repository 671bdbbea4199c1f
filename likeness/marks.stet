// A picture's marks are its pixels that aren't the background. Two pictures can only differ where
// one of them has a mark, so comparing them reads no other pixels.

part of likeness

// `shown` is the color as the lanes read it.
data Mark { x: u16, y: u16, color: Color, shown: Spread }

fn Distinctness.marks(self, format: Format, picture: Picture) -> List<Mark> {
  // Each pixel that isn't the background is there, just once.
  claim result.size == picture.pixels.count(color => color != @background)
  claim every mark in result {
    mark.color != @background
      and mark.color == @color_at(picture, mark.x, mark.y)
      and mark.shown == spread(format.shown(mark.color))
  }

  claim every x: Int, y: Int {
    marks_at(result, x, y) == Int(@color_at(picture, x, y) != @background)
  }

  claim every index in 1..result.size {
    result[index - 1].place_in(picture) < result[index].place_in(picture)
  }

  var marks = List<Mark>()
  for at, color in picture.pixels {
    invariant every x: Int, y: Int {
      marks_at(marks, x, y)
        == Int(@color_at(picture, x, y) != @background and y * picture.width + x < at)
    }

    if color == @background { continue }
    marks.push(Mark {
      x: u16(at % picture.width),
      y: u16(at / picture.width),
      color,
      shown: spread(format.shown(color)),
    })
  }

  marks
}

// Beyond a picture's edges there's only the background.
fn Distinctness.color_at(self, picture: Picture, x: Int, y: Int) -> Color {
  spec is_inside = Rect(0, 0, picture.width, picture.height).has(x, y)
  claim result == if is_inside { picture.pixels[y * picture.width + x] } else { @background }

  if 0 <= x < picture.width and 0 <= y < picture.height { picture.at(x, y) } else { @background }
}

spec fn marks_at(marks: [Mark], x: Int, y: Int) -> Int {
  marks.count(mark => mark.x == x and mark.y == y)
}

spec fn Mark.place_in(self, picture: Picture) -> Int { @y * picture.width + @x }

// A picture that's ready to be compared. A mark is bold if it clearly differs from the background,
// and otherwise faint. The bold ones come first, since they're the ones that usually count.
type Prepared { picture: read Picture, marks: List<Mark>, bold_count: Size, canvas: Canvas }
  where bold_count <= marks.size <= u32.max_value()

fn Prepared.bold(self) -> [Mark] { @marks[..@bold_count] }

fn Distinctness.is_bold(self, format: Format, mark: Mark) -> Bool {
  @tells_apart(format, mark.color, @background)
}

fn Distinctness.prepare(self, format: Format, picture: Picture) -> Prepared {
  claim @is_prepared_from(format, result, picture)

  all = @marks(format, picture)
  var marks = all.filter(mark => @is_bold(format, mark))
  bold_count = marks.size
  marks.append(all.filter(mark => not @is_bold(format, mark)))
  Prepared { picture, marks, bold_count, canvas: @canvas(format, picture) }
}

fn Distinctness.prepare_faces(self, format: Format, symbol: Symbol) -> List<Prepared> {
  claim @are_prepared_from(format, result, symbol)

  symbol.faces.map(face => @prepare(format, face.picture))
}

spec fn Distinctness.is_prepared_from(
  self,
  format: Format,
  prepared: Prepared,
  picture: Picture,
) -> Bool {
  bold = @marks(format, picture).filter(mark => @is_bold(format, mark))
  faint = @marks(format, picture).filter(mark => not @is_bold(format, mark))
  prepared.picture == picture
    and prepared.marks == bold + faint
    and prepared.bold_count == bold.size
    and @is_canvas_of(format, prepared.canvas, picture)
}

spec fn Distinctness.are_prepared_from(
  self,
  format: Format,
  prepared: [Prepared],
  symbol: Symbol,
) -> Bool {
  prepared.size == symbol.faces.size and every index, face in symbol.faces {
    @is_prepared_from(format, prepared[index], face.picture)
  }
}
