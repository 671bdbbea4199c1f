// The shape of a framebuffer. The bytes themselves, called a frame, always belong to the caller.

import ./colors { Color, Format }
import ./geometry { Extent, Rect }

// Rows go from the top down. `padding` is the number of unused bytes after each one.
pub data Screen { width: Extent, height: Extent, format: Format = :xrgb8888, padding: u16 = 0 }

pub fn Screen.area(self) -> Rect { Rect(0, 0, @width, @height) }

// The number of bytes from the start of one row to the start of the next.
pub fn Screen.stride(self) -> Size { @width * @format.pixel_bytes + @padding }

pub fn Screen.frame_size(self) -> Size { @stride() * @height }

// Returns a black frame.
pub fn Screen.new_frame(self) -> List<u8> { List.filled(@frame_size(), u8(0)) }

// The position in a frame of a pixel's first byte.
pub fn Screen.offset(self, x: Int, y: Int) -> Size {
  require @area().has(x, y)

  y * @stride() + x * @format.pixel_bytes
}

pub fn Screen.pixel(self, frame: [u8], x: Int, y: Int) -> Color {
  require frame.size == @frame_size(), @area().has(x, y)

  at = @offset(x, y)
  @format.decode(u32(frame[at..at + @format.pixel_bytes].load_le64_padded()))
}

pub fn Screen.set_pixel(self, edit frame: [u8], x: Int, y: Int, color: Color) {
  require frame.size == @frame_size(), @area().has(x, y)

  at = @offset(x, y)
  bytes = @format.encode(color).le_bytes()
  for k in 0..@format.pixel_bytes { frame[at + k] = bytes[k] }
}

// Fills the part of an area that's on the screen.
pub fn Screen.fill(self, edit frame: [u8], area: Rect, color: Color) {
  require frame.size == @frame_size()

  visible = area.intersection(@area()) else return
  for x in visible.x..visible.right() { @set_pixel(edit frame, x, visible.y, color) }

  first_row = @offset(visible.x, visible.y)
  for y in visible.y + 1..visible.bottom() {
    frame.copy_items(first_row, @offset(visible.x, y), visible.width * @format.pixel_bytes)
  }
}
