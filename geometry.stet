// Rectangles of pixels. x grows to the right, and y grows downward.

// Display modes give their sizes in 16 bits.
pub const max_extent = 65_535

pub type Extent = Int where 1 <= it <= max_extent
pub type Coordinate = Int where -max_extent <= it <= max_extent

pub data Rect { x: Coordinate, y: Coordinate, width: Extent, height: Extent }

pub fn Rect.new(x: Coordinate, y: Coordinate, width: Extent, height: Extent) -> Rect {
  Rect { x, y, width, height }
}

// The first column that's past the rectangle.
pub fn Rect.right(self) -> Int { @x + @width }

// The first row that's below the rectangle.
pub fn Rect.bottom(self) -> Int { @y + @height }

pub fn Rect.has(self, x: Int, y: Int) -> Bool {
  claim result == (0 <= x - @x < @width and 0 <= y - @y < @height)

  @x <= x < @right() and @y <= y < @bottom()
}

pub fn Rect.contains(self, other: Rect) -> Bool {
  claim result
    == (@x <= other.x
      and other.x + other.width <= @x + @width
      and @y <= other.y
      and other.y + other.height <= @y + @height)

  @has(other.x, other.y) and @has(other.right() - 1, other.bottom() - 1)
}

pub fn Rect.overlaps(self, other: Rect) -> Bool {
  claim result or every x: Int, y: Int { not (@has(x, y) and other.has(x, y)) }

  // If they do overlap, they share this pixel.
  spec left = max(@x, other.x)
  spec top = max(@y, other.y)
  claim if result { @has(left, top) and other.has(left, top) }

  @x < other.right() and other.x < @right() and @y < other.bottom() and other.y < @bottom()
}

pub fn Rect.intersection(self, other: Rect) -> Rect? {
  claim every x: Int, y: Int {
    (result is some(common) and common.has(x, y)) == (@has(x, y) and other.has(x, y))
  }

  if not @overlaps(other) { return none }
  left = max(@x, other.x)
  top = max(@y, other.y)
  Rect(left, top, min(@right(), other.right()) - left, min(@bottom(), other.bottom()) - top)
}

// What's left when a hole is cut out: the parts above it, to its left, to its right and below it.
pub fn Rect.without(self, hole: Rect) -> List<Rect> {
  require @right() <= max_extent, @bottom() <= max_extent
  claim every part in result { @contains(part) }
  claim every x: Int, y: Int {
    (any part in result { part.has(x, y) }) == (@has(x, y) and not hole.has(x, y))
  }

  cut = @intersection(hole) else return [self]
  var parts = List<Rect>()
  if @y < cut.y { parts.push(Rect { ..self, height: cut.y - @y }) }
  if @x < cut.x { parts.push(Rect { ..cut, x: @x, width: cut.x - @x }) }
  if cut.right() < @right() {
    parts.push(Rect { ..cut, x: cut.right(), width: @right() - cut.right() })
  }

  if cut.bottom() < @bottom() {
    parts.push(Rect { ..self, y: cut.bottom(), height: @bottom() - cut.bottom() })
  }

  parts
}

expect Rect(0, 0, 4, 4).intersection(Rect(-2, 3, 5, 9)) == Rect(0, 3, 3, 1)
expect not Rect(0, 0, 4, 4).overlaps(Rect(4, 0, 4, 4))
expect Rect(0, 0, 4, 4).contains(Rect(1, 1, 3, 3))
expect not Rect(0, 0, 4, 4).contains(Rect(1, 1, 3, 4))
expect Rect(0, 0, 4, 4).without(Rect(4, 0, 4, 4)) == [Rect(0, 0, 4, 4)]
expect Rect(0, 0, 4, 4).without(Rect(-1, 0, 9, 4)) == []

expect Rect(0, 0, 4, 4).without(Rect(1, 2, 2, 1))
  == [Rect(0, 0, 4, 2), Rect(0, 2, 1, 1), Rect(3, 2, 1, 1), Rect(0, 3, 4, 1)]
