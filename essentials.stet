// Which of a symbol's pixels are essential, as setup and the checker's masks both need to know.

import ./colors { Format }
import ./pictures { Picture }
import ./symbol_set { Symbol }

// Finding one pixel's answer can take a look at every face, so all of them are found just once.
pub type Essentials {
  pub readonly symbol: read Symbol,
  pub readonly format: Format,
  rows: List<List<Bool>>,
}
  claim @rows.size == @symbol.height and every y, row in @rows {
    row.size == @symbol.width
      and every x in 0..@symbol.width { row[x] == @symbol.is_essential(@format, x, y) }
  }

pub fn Essentials.new(symbol: Symbol, format: Format) -> Essentials {
  claim result.symbol == symbol and result.format == format

  rows = List.filled_by(symbol.height, y => {
    List.filled_by(symbol.width, x => symbol.is_essential(format, x, y))
  })

  Essentials { symbol, format, rows }
}

pub inline fn Essentials.has(self, x: Int, y: Int) -> Bool {
  require 0 <= x < @symbol.width, 0 <= y < @symbol.height
  claim result == @symbol.is_essential(@format, x, y)

  @rows[y][x]
}

// Whether a picture has the symbol's size, as each of its faces does.
pub fn Essentials.fits(self, picture: Picture) -> Bool {
  picture.width == @symbol.width and picture.height == @symbol.height
}
