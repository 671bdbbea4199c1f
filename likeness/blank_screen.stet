// No state of a symbol may pass where its place is blank, or a symbol that had vanished would raise
// no alarm.

part of likeness

// The color of a new frame, or a dead screen.
const never_drawn = Color(0, 0, 0)

spec fn Distinctness.separates_from_blank(self, format: Format, symbol: Symbol) -> Bool {
  symbol.is_font or every face in symbol.faces {
    differs_from_color(format, symbol, face.picture, never_drawn)
      and differs_from_color(format, symbol, face.picture, @background)
  }
}

// Some essential pixel of the picture is stored differently from this color.
pub spec fn differs_from_color(
  format: Format,
  symbol: Symbol,
  picture: Picture,
  color: Color,
) -> Bool {
  picture.width == symbol.width and picture.height == symbol.height and any y in 0..symbol.height {
    any x in 0..symbol.width {
      symbol.is_essential(format, x, y) and format.encode(picture.at(x, y)) != format.encode(color)
    }
  }
}

fn Distinctness.check_against_blank(self, essentials: Essentials) fails TooAlike {
  claim succeeds == @separates_from_blank(essentials.format, essentials.symbol)

  // A space or an unused cell may be blank.
  symbol = essentials.symbol
  if symbol.is_font { return }
  for face in symbol.faces {
    if passes_on(essentials, face.picture, never_drawn)
        or passes_on(essentials, face.picture, @background) {
      fail :blank_screen(SymbolState { symbol: symbol.name, state: face.state })
    }
  }
}

// Whether the checker would take a place that's all of one color for this picture.
fn passes_on(essentials: Essentials, picture: Picture, color: Color) -> Bool {
  require essentials.fits(picture)
  claim result == not differs_from_color(essentials.format, essentials.symbol, picture, color)

  format = essentials.format
  for y in 0..picture.height {
    for x in 0..picture.width {
      invariant every done in 0..x {
        not essentials.symbol.is_essential(format, done, y)
          or format.encode(picture.at(done, y)) == format.encode(color)
      }

      if not essentials.has(x, y) { continue }
      if format.encode(picture.at(x, y)) != format.encode(color) { return false }
    }
  }

  true
}
