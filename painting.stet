// Draws a diagram. Nothing here is trusted: the checker doesn't import this module, and sees only
// the pixels that it leaves in the frame.

import ./colors { Color, Format }
import ./geometry { Rect }
import ./layout { Diagram, FrameError, Placement, check_sizes }
import ./pictures { Picture, unknown_color }
import ./screens { Screen }
import ./signaling { State }
import ./symbol_set { Symbol }

// A picture that's already in the screen's format, with no padding.
type Sprite { state: State, bytes: List<u8> }
type SpriteSheet { sprites: List<Sprite>, unknown: List<u8> }

pub type Painter {
  screen: Screen,
  background: Color,
  sheets: List<SpriteSheet>,
  placements: List<Placement>,
}

pub fn Painter.new(diagram: Diagram) -> Painter {
  // On any other color, two states that setup accepted could look the same.
  claim result.background == diagram.distinctness.background

  background = diagram.distinctness.background
  sheets = diagram.symbols.map(symbol => SpriteSheet(symbol, diagram.screen.format))
  Painter { screen: diagram.screen, background, sheets, placements: diagram.placements }
}

// Draws the background and every symbol. The states are in the order of the layout's elements.
pub fn Painter.draw(self, edit frame: [u8], states: [State]) fails FrameError {
  claim never allocates

  check_sizes(@screen, @placements.size, frame, states)
  @screen.fill(edit frame, @screen.area(), @background)
  for index, placed in @placements {
    blit(@screen, edit frame, placed.area, @sheets[placed.symbol_index].bytes_for(states[index]))
  }
}

fn SpriteSheet.new(symbol: Symbol, format: Format) -> SpriteSheet {
  SpriteSheet {
    sprites: symbol.faces.map(face => Sprite {
      state: face.state,
      bytes: pack(face.picture, format),
    }),
    unknown: pack(Picture(symbol.width, symbol.height, unknown_color), format),
  }
}

fn SpriteSheet.bytes_for(self, state: State) -> [u8] {
  sprite = @sprites.first_where(candidate => candidate.state == state) else return @unknown
  sprite.bytes
}

fn pack(picture: Picture, format: Format) -> List<u8> {
  var bytes = List<u8>()
  for color in picture.pixels {
    bytes.extend(format.encode(color).le_bytes()[..format.pixel_bytes])
  }

  bytes
}

fn blit(screen: Screen, edit frame: [u8], area: Rect, bytes: [u8]) {
  row_size = area.width * screen.format.pixel_bytes
  (origin, stride) = (screen.offset(area.x, area.y), screen.stride())
  for y in 0..area.height {
    frame[origin + y * stride..][..row_size].copy_from(bytes[y * row_size..][..row_size])
  }
}
