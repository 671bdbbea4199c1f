// What the checker's rules mean, in pixels. Only claims use this, and it knows nothing of masks.

import ./pictures { Picture }
import ./screens { Screen }
import ./symbol_set { Symbol }

// Every essential pixel is the picture's, for a symbol whose corner is at `left` and `top`.
pub spec fn shows_picture(
  screen: Screen,
  frame: [u8],
  left: Int,
  top: Int,
  symbol: Symbol,
  picture: Picture,
) -> Bool {
  picture.width == symbol.width
    and picture.height == symbol.height
    and every y in 0..symbol.height {
      every x in 0..symbol.width {
        if symbol.is_essential(screen.format, x, y) {
          screen.shows(frame, left + x, top + y, picture.at(x, y))
        }
      }
    }
}
