// The shape of a framebuffer. The bytes themselves, called a frame, always belong to the caller.

import ./colors { Color, Format }
import ./geometry { Extent, Rect }

// Rows go from the top down. `padding` is the number of unused bytes after each one.
pub data Screen { width: Extent, height: Extent, format: Format = :xrgb8888, padding: u16 = 0 }

pub fn Screen.area(self) -> Rect {
  claim every x: Int, y: Int { result.has(x, y) == (0 <= x < @width and 0 <= y < @height) }

  Rect(0, 0, @width, @height)
}

// The number of bytes from the start of one row to the start of the next.
pub fn Screen.stride(self) -> Size { @width * @format.pixel_bytes + @padding }

pub fn Screen.frame_size(self) -> Size {
  claim result == @address(0, @height)

  @stride() * @height
}

// Returns a black frame.
pub fn Screen.new_frame(self) -> List<u8> { List.filled(@frame_size(), u8(0)) }

// What claims mean by a pixel's place in a frame. It's `offset`, for any x and y.
pub spec fn Screen.address(self, x: Int, y: Int) -> Int {
  y * (@width * @format.pixel_bytes + @padding) + x * @format.pixel_bytes
}

pub spec fn Screen.shows(self, frame: [u8], x: Int, y: Int, color: Color) -> Bool {
  @format.stores(frame, @address(x, y), color)
}

// The position in a frame of a pixel's first byte.
pub fn Screen.offset(self, x: Int, y: Int) -> Size {
  require @area().has(x, y)
  claim result == @address(x, y) and result + @format.pixel_bytes <= @frame_size()

  y * @stride() + x * @format.pixel_bytes
}

pub fn Screen.pixel(self, frame: [u8], x: Int, y: Int) -> Color {
  require frame.size == @frame_size(), @area().has(x, y)
  claim every color: Color {
    @shows(frame, x, y, color) == (result == @format.shown(color))
  }

  at = @offset(x, y)
  @format.decode(u32(frame[at..at + @format.pixel_bytes].load_le64_padded()))
}

pub fn Screen.set_pixel(self, edit frame: [u8], x: Int, y: Int, color: Color) {
  require frame.size == @frame_size(), @area().has(x, y)
  claim @shows(frame, x, y, color)
  claim every at in 0..frame.size {
    0 <= at - @address(x, y) < @format.pixel_bytes or frame[at] == (old frame)[at]
  }

  at = @offset(x, y)
  bytes = @format.encode(color).le_bytes()
  for k in 0..@format.pixel_bytes { frame[at + k] = bytes[k] }
}

// Fills the part of an area that's on the screen.
pub fn Screen.fill(self, edit frame: [u8], area: Rect, color: Color) {
  require frame.size == @frame_size()

  visible = area.intersection(@area()) else return
  for x in visible.x..visible.right() { @set_pixel(edit frame, x, visible.y, color) }

  first_row = @offset(visible.x, visible.y)
  for y in visible.y + 1..visible.bottom() {
    frame.copy_items(first_row, @offset(visible.x, y), visible.width * @format.pixel_bytes)
  }
}
