// What the checker's rules mean, in pixels. Only claims use this, and it knows nothing of masks.

import ./geometry { Rect }
import ./layout { Diagram }
import ./pictures { Picture, unknown_color }
import ./screens { Screen }
import ./signaling { State }
import ./symbol_set { Symbol }

// The element's own place in the frame has the essential pixels of its symbol's picture for a
// state.
pub spec fn shows_state(diagram: Diagram, frame: [u8], element: Int, state: State) -> Bool {
  require 0 <= element < diagram.placements.size

  placed = diagram.placements[element]
  symbol = diagram.symbols[placed.symbol_index]
  any face in symbol.faces {
    face.state == state
      and shows_picture(diagram.screen, frame, placed.area.x, placed.area.y, symbol, face.picture)
  }
}

pub spec fn has_picture(diagram: Diagram, element: Int, state: State) -> Bool {
  require 0 <= element < diagram.placements.size

  any face in diagram.symbols[diagram.placements[element].symbol_index].faces {
    face.state == state
  }
}

// Every essential pixel is the picture's, for a symbol whose corner is at `left` and `top`.
pub spec fn shows_picture(
  screen: Screen,
  frame: [u8],
  left: Int,
  top: Int,
  symbol: Symbol,
  picture: Picture,
) -> Bool {
  picture.width == symbol.width
    and picture.height == symbol.height
    and every y in 0..symbol.height {
      every x in 0..symbol.width {
        if symbol.is_essential(screen.format, x, y) {
          screen.shows(frame, left + x, top + y, picture.at(x, y))
        }
      }
    }
}

// Every pixel of the area has the unknown pattern.
pub spec fn is_covered(screen: Screen, frame: [u8], area: Rect) -> Bool {
  every y in 0..area.height {
    every x in 0..area.width {
      screen.shows(frame, area.x + x, area.y + y, unknown_color(x, y))
    }
  }
}

// The byte at this position in a frame belongs to one of the area's pixels.
pub spec fn is_in_area(screen: Screen, at: Int, area: Rect) -> Bool {
  any y in area.y..area.bottom() {
    screen.address(area.x, y) <= at < screen.address(area.right(), y)
  }
}
