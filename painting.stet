// Draws a diagram. Nothing here is trusted: the checker doesn't import this module, and sees only
// the pixels that it leaves in the frame.

import ./colors { Color, Format }
import ./geometry { Extent, Rect }
import ./layout { Diagram, FrameError, Placement, check_sizes }
import ./pictures { Picture, unknown_color, unknown_period }
import ./screens { Screen }
import ./signaling { State }
import ./symbol_set { Symbol }

// A picture that's already in the screen's format, with no padding.
type Sprite { state: State, bytes: List<u8> }
type SpriteSheet { width: Extent, sprites: List<Sprite> }

pub type Painter {
  screen: Screen,
  background: Color,
  sheets: List<SpriteSheet>,
  placements: List<Placement>,
  // Rows of the unknown pattern as wide as the screen, up to where it repeats.
  unknown: List<u8>,
}

pub fn Painter.new(diagram: Diagram) -> Painter {
  // On any other color, two states that setup accepted could look the same.
  claim result.background == diagram.distinctness.background

  (screen, background) = (diagram.screen, diagram.distinctness.background)
  sheets = diagram.symbols.map(symbol => SpriteSheet(symbol, screen.format))
  unknown = pack(Picture(screen.width, unknown_period, unknown_color), screen.format)
  Painter { screen, background, sheets, placements: diagram.placements, unknown }
}

// Draws the background and every element. The states are in the layout's order.
pub fn Painter.draw(self, edit frame: [u8], states: [State]) fails FrameError {
  claim never allocates

  check_sizes(@screen, @placements.size, frame, states)
  @screen.fill(edit frame, @screen.area(), @background)
  for index, placed in @placements {
    (sheet, state) = (@sheets[placed.symbol_index], states[index])
    if placed.cells is none {
      @draw_sprite(edit frame, placed.area, sheet, state)
    } else if placed.cells is some(cells)
        and state is :text(text)
        and sheet.can_spell(text, cells) {
      @draw_text(edit frame, placed.area, sheet, text)
    } else {
      @draw_unknown(edit frame, placed.area)
    }
  }
}

fn Painter.draw_text(self, edit frame: [u8], area: Rect, sheet: SpriteSheet, text: Str) {
  var characters = text.chars
  for x in area.x..area.right() by sheet.width {
    state: State = if characters.next() is some(character) {
      :character(character)
    } else {
      :unused
    }

    @draw_sprite(edit frame, Rect { ..area, x, width: sheet.width }, sheet, state)
  }
}

fn Painter.draw_sprite(self, edit frame: [u8], area: Rect, sheet: SpriteSheet, state: State) {
  match sheet.sprite_for(state) {
    some(sprite) => blit(@screen, edit frame, area, sprite.bytes)
    none => @draw_unknown(edit frame, area)
  }
}

fn Painter.draw_unknown(self, edit frame: [u8], area: Rect) {
  row_size = @screen.width * @screen.format.pixel_bytes
  for y in 0..area.height {
    row = Rect { ..area, y: area.y + y, height: 1 }
    blit(@screen, edit frame, row, @unknown[y % unknown_period * row_size..])
  }
}

fn SpriteSheet.new(symbol: Symbol, format: Format) -> SpriteSheet {
  SpriteSheet {
    width: symbol.width,
    sprites: symbol.faces.map(face => Sprite {
      state: face.state,
      bytes: pack(face.picture, format),
    }),
  }
}

fn SpriteSheet.sprite_for(self, state: State) -> read Sprite? {
  @sprites.first_where(candidate => candidate.state == state)
}

fn SpriteSheet.can_spell(self, text: Str, cells: Int) -> Bool {
  text.char_count() <= cells
    and text.chars.all(character => @sprite_for(:character(character)) is not none)
}

fn pack(picture: Picture, format: Format) -> List<u8> {
  var bytes = List<u8>()
  for color in picture.pixels {
    bytes.extend(format.encode(color).le_bytes()[..format.pixel_bytes])
  }

  bytes
}

fn blit(screen: Screen, edit frame: [u8], area: Rect, bytes: [u8]) {
  row_size = area.width * screen.format.pixel_bytes
  (origin, stride) = (screen.offset(area.x, area.y), screen.stride())
  for y in 0..area.height {
    frame[origin + y * stride..][..row_size].copy_from(bytes[y * row_size..][..row_size])
  }
}
