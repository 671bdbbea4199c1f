// How a checker's fields stand for its diagram, and the lemmas that its proofs need.

part of checking

spec fn are_sites_of(sites: [Site], diagram: Diagram) -> Bool {
  sites.size == diagram.placements.size and every index, placed in diagram.placements {
    sites[index].symbol_index == placed.symbol_index
      and sites[index].area == placed.area
      and sites[index].cells == placed.cells
      and sites[index].cell_bytes
        == diagram.symbols[placed.symbol_index].width * diagram.screen.format.pixel_bytes
      and sites[index].origin == diagram.screen.address(placed.area.x, placed.area.y)
      and sites[index].origin <= diagram.screen.frame_size()
  }
}

spec fn are_parts_of(parts: [Rect], diagram: Diagram, margin: Int, element: Int) -> Bool {
  (every part in parts { diagram.screen.area().contains(part) }) and every x: Int, y: Int {
    (any part in parts { part.has(x, y) }) == is_under_cover(diagram, margin, element, x, y)
  }
}

spec fn are_masks_of(masks: [StateMask], screen: Screen, symbol: Symbol) -> Bool {
  masks.size == symbol.faces.size and every index, face in symbol.faces {
    masks[index].state_number == face.state.number()
      and (symbol.width > screen.width or every bytes: List<u8> {
        masks[index].mask.accepts(bytes) == shows_picture(screen, bytes, 0, 0, symbol, face.picture)
      })
  }
}

proof fn cell_is_inside(diagram: Diagram, element: Int, cell: Int) {
  require 0 <= element < diagram.placements.size
  require 0 <= cell < (diagram.placements[element].cells else 1)

  spec area = diagram.placements[element].area
  spec width = diagram.symbols[diagram.placements[element].symbol_index].width
  claim 0 <= cell * width and cell * width + width <= area.width
  claim 0 <= diagram.screen.address(area.x + cell * width, area.y) <= diagram.screen.frame_size()
}

// A symbol at some corner is at 0, 0 in the part of the frame that starts there.
proof fn corner_moves(
  screen: Screen,
  frame: [u8],
  left: Int,
  top: Int,
  symbol: Symbol,
  picture: Picture,
) {
  spec origin = screen.address(left, top)

  require 0 <= origin <= frame.size

  claim shows_picture(screen, frame[origin..], 0, 0, symbol, picture)
    == shows_picture(screen, frame, left, top, symbol, picture)
}

spec fn is_unknown_strip(rows: [List<u8>], screen: Screen) -> Bool {
  rows.size == unknown_period and every y, row in rows {
    is_unknown_row(row, screen.format, y, screen.width + unknown_period)
  }
}

spec fn is_unknown_row(bytes: [u8], format: Format, y: Int, width: Int) -> Bool {
  bytes.size == width * format.pixel_bytes and every x in 0..width {
    format.stores(bytes, x * format.pixel_bytes, unknown_color(x, y))
  }
}

// Pixels are stored in the order that they're read, and a row ends before the next one starts.
proof fn addresses_rise(screen: Screen, x: Int, y: Int, later_x: Int, later_y: Int) {
  claim if (y == later_y and x <= later_x) or (y < later_y and x <= screen.width and 0 <= later_x) {
    screen.address(x, y) <= screen.address(later_x, later_y)
  }

  claim screen.address(x + 1, y) == screen.address(x, y) + screen.format.pixel_bytes
}

// In `after`, the parts have the squares that start at the area's corner, and nothing else changed.
spec fn covers_just_parts(
  screen: Screen,
  area: Rect,
  parts: [Rect],
  before: [u8],
  after: [u8],
) -> Bool {
  is_padding_kept(screen, before, after) and every y in 0..screen.height {
    every x in 0..screen.width {
      if any part in parts { part.has(x, y) } {
        screen.shows(after, x, y, cover_color(area, x, y))
      } else {
        is_pixel_kept(screen, before, after, x, y)
      }
    }
  }
}

// The same, for the first `count` rows of one part.
spec fn covers_just_rows(
  count: Int,
  screen: Screen,
  area: Rect,
  part: Rect,
  before: [u8],
  after: [u8],
) -> Bool {
  is_padding_kept(screen, before, after) and every y in 0..screen.height {
    every x in 0..screen.width {
      if part.has(x, y) and y < part.y + count {
        screen.shows(after, x, y, cover_color(area, x, y))
      } else {
        is_pixel_kept(screen, before, after, x, y)
      }
    }
  }
}

// Copying from a row of the strip covers one row of the part, and touches nothing else.
proof fn one_more_row(
  row: Int,
  screen: Screen,
  pattern_row: [u8],
  area: Rect,
  part: Rect,
  first: [u8],
  before: [u8],
  after: [u8],
) {
  spec start = screen.address(part.x, part.y + row)
  spec source = (part.x - area.x).floor_mod(unknown_period) * screen.format.pixel_bytes
  spec size = part.width * screen.format.pixel_bytes
  spec pattern_y = (part.y + row - area.y).floor_mod(unknown_period)

  require 0 <= row < part.height, screen.area().contains(part)
  require is_unknown_row(pattern_row, screen.format, pattern_y, screen.width + unknown_period)
  require covers_just_rows(row, screen, area, part, first, before)
  require after.size == before.size, 0 <= start, start + size <= after.size
  require every at in 0..after.size {
    after[at]
      == if start <= at < start + size {
        byte_at(pattern_row, source + at - start)
      } else {
        before[at]
      }
  }

  claim covers_just_rows(row + 1, screen, area, part, first, after)

  prove every x in 0..part.width {
    screen.shows(after, part.x + x, part.y + row, cover_color(area, part.x + x, part.y + row))
  } by {
    spec column = (part.x - area.x).floor_mod(unknown_period) + x
    prove screen.format.stores(
      pattern_row,
      column * screen.format.pixel_bytes,
      unknown_color(column, pattern_y),
    )
  }

  prove every y in 0..screen.height {
    every x in 0..screen.width {
      if not (part.has(x, y) and y == part.y + row) { is_pixel_kept(screen, before, after, x, y) }
    }
  } by {
    addresses_rise(screen, x + 1, y, part.x, part.y + row)
    addresses_rise(screen, part.right(), part.y + row, x, y)
  }

  prove every y in 0..screen.height {
    screen.address(0, y + 1) <= start or start + size <= screen.address(screen.width, y)
  } by {
    addresses_rise(screen, part.right(), part.y + row, screen.width, y)
  }
}

// No cover takes in another element, so the next one leaves the earlier elements covered.
proof fn one_more_cover(
  diagram: Diagram,
  margin: Int,
  elements: [Int],
  index: Int,
  parts: [Rect],
  first: [u8],
  before: [u8],
  after: [u8],
) {
  require 0 <= index < elements.size, 0 <= elements[index] < diagram.placements.size, margin >= 0
  require are_parts_of(parts, diagram, margin, elements[index])
  require covers_just_parts(
    diagram.screen,
    diagram.placements[elements[index]].area,
    parts,
    before,
    after,
  )
  require covers_just(diagram, margin, elements[..index], first, before)
  claim covers_just(diagram, margin, elements[..index + 1], first, after)
}

// An element with no alarm looks after the covers as it did before.
proof fn covers_spare(
  diagram: Diagram,
  margin: Int,
  failed: [Int],
  before: [u8],
  after: [u8],
  element: Int,
  state: State,
) {
  require 0 <= element < diagram.placements.size,
    covers_just(diagram, margin, failed, before, after)
  require every other in failed { other != element }
  claim is_area_kept(diagram.screen, before, after, diagram.placements[element].area)
  claim shows_state(diagram, after, element, state) == shows_state(diagram, before, element, state)

  prove every cell in 0..(diagram.placements[element].cells else 1) {
    every shown: State {
      cell_shows(diagram, after, element, cell, shown)
        == cell_shows(diagram, before, element, cell, shown)
    }
  } by {
    cell_is_kept(diagram, before, after, element, cell, shown)
  }
}

proof fn cell_is_kept(
  diagram: Diagram,
  before: [u8],
  after: [u8],
  element: Int,
  cell: Int,
  state: State,
) {
  require 0 <= element < diagram.placements.size
  require 0 <= cell < (diagram.placements[element].cells else 1)
  require is_area_kept(diagram.screen, before, after, diagram.placements[element].area)
  claim cell_shows(diagram, after, element, cell, state)
    == cell_shows(diagram, before, element, cell, state)

  spec screen = diagram.screen
  spec area = diagram.placements[element].area
  spec symbol = diagram.symbols[diagram.placements[element].symbol_index]
  spec left = area.x + cell * symbol.width
  prove every face in symbol.faces {
    every y in 0..symbol.height {
      every x in 0..symbol.width {
        screen.shows(after, left + x, area.y + y, face.picture.at(x, y))
          == screen.shows(before, left + x, area.y + y, face.picture.at(x, y))
      }
    }
  }
}

proof fn cover_shows_no_state(diagram: Diagram, frame: [u8], element: Int, state: State) {
  require 0 <= element < diagram.placements.size
  require is_covered(diagram.screen, frame, diagram.placements[element].area)
  claim not shows_state(diagram, frame, element, state)

  cover_shows_no_cell(diagram, frame, element, 0, state)
  if state is :text(text) {
    // One wrong cell is enough to fail a field.
    cover_shows_no_cell(diagram, frame, element, 0, cell_state(text, 0))
  }
}

// Setup saw that each picture has an essential pixel which isn't the cover's, in whichever cell.
pub proof fn cover_shows_no_cell(
  diagram: Diagram,
  frame: [u8],
  element: Int,
  cell: Int,
  state: State,
) {
  require 0 <= element < diagram.placements.size
  require 0 <= cell < (diagram.placements[element].cells else 1)
  require is_covered(diagram.screen, frame, diagram.placements[element].area)
  claim not cell_shows(diagram, frame, element, cell, state)

  spec screen = diagram.screen
  spec area = diagram.placements[element].area
  spec symbol = diagram.symbols[diagram.placements[element].symbol_index]
  spec left = cell * symbol.width
  cell_is_inside(diagram, element, cell)
  prove every face in symbol.faces {
    not shows_picture(screen, frame, area.x + left, area.y, symbol, face.picture)
  } by {
    prove essentials_mismatch_cover(screen.format, symbol, face.picture)
    cover_shows_no_picture(screen, frame, area, left, symbol, face.picture)
  }
}

proof fn cover_shows_no_picture(
  screen: Screen,
  frame: [u8],
  area: Rect,
  left: Int,
  symbol: Symbol,
  picture: Picture,
) {
  require 0 <= left, left + symbol.width <= area.width, symbol.height == area.height
  require is_covered(screen, frame, area)
  require essentials_mismatch_cover_at(screen.format, symbol, picture, left % unknown_period)
  claim not shows_picture(screen, frame, area.x + left, area.y, symbol, picture)

  prove every y in 0..symbol.height {
    every x in 0..symbol.width {
      screen.shows(
        frame,
        area.x + left + x,
        area.y + y,
        unknown_color(left % unknown_period + x, y),
      )
    }
  }
}
