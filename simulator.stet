// A screen in memory, into which tests and demos can inject faults.

import ./colors { Color }
import ./geometry { Coordinate, Rect }
import ./pictures { Picture }
import ./screens { Screen }

// Each fault affects the part of its area that's on the screen.
pub type Fault =
  // Something is drawn on top.
  | covered(Rect, Color)
  // The area still shows the last frame that was presented.
  | stale(Rect)
  // The area's pixels land this far to the right and down, and leave black behind.
  | moved(Rect, Coordinate, Coordinate)
  // These bits are inverted in each pixel, as the screen's format stores it.
  | flipped_bits(Rect, u32)

// Draw in `frame`, inject faults, check it, and then call `present`.
pub type SimulatedScreen {
  pub readonly screen: Screen,
  pub frame: List<u8>,
  pub readonly presented: List<u8>,
}

pub fn SimulatedScreen.new(screen: Screen) -> SimulatedScreen {
  SimulatedScreen { screen, frame: screen.new_frame(), presented: screen.new_frame() }
}

// Shows the frame to the operator.
pub fn SimulatedScreen.present(edit self) { @presented.copy_from(@frame) }

pub fn SimulatedScreen.inject(edit self, fault: Fault) {
  match fault {
    :covered(area, color) => @screen.fill(edit @frame, area, color)
    :stale(area) => @restore(area)
    :moved(area, right, down) => @move(area, right, down)
    :flipped_bits(area, bits) => @flip(area, bits)
  }
}

fn SimulatedScreen.restore(edit self, area: Rect) {
  visible = area.intersection(@screen.area()) else return
  row_size = visible.width * @screen.format.pixel_bytes
  for y in visible.y..visible.bottom() {
    at = @screen.offset(visible.x, y)
    @frame[at..][..row_size].copy_from(@presented[at..][..row_size])
  }
}

fn SimulatedScreen.move(edit self, area: Rect, right: Coordinate, down: Coordinate) {
  from = area.intersection(@screen.area()) else return
  lifted = Picture(from.width, from.height, (x, y) => @screen.pixel(@frame, from.x + x, from.y + y))
  @screen.fill(edit @frame, from, Color(0, 0, 0))
  for at, color in lifted.pixels {
    (x, y) = (from.x + right + at % from.width, from.y + down + at / from.width)
    if @screen.area().has(x, y) { @screen.set_pixel(edit @frame, x, y, color) }
  }
}

fn SimulatedScreen.flip(edit self, area: Rect, bits: u32) {
  visible = area.intersection(@screen.area()) else return
  bytes = bits.le_bytes()
  for y in visible.y..visible.bottom() {
    for x in visible.x..visible.right() {
      for k in 0..@screen.format.pixel_bytes { @frame[@screen.offset(x, y) + k] ^= bytes[k] }
    }
  }
}

// Returns the last frame that was presented, as the contents of a PPM image file.
pub fn SimulatedScreen.screenshot(self) -> List<u8> {
  var file = concat(["P6\n{@screen.width} {@screen.height}\n255\n"])
  for y in 0..@screen.height {
    for x in 0..@screen.width {
      color = @screen.pixel(@presented, x, y)
      file.extend([color.red, color.green, color.blue])
    }
  }

  file
}
