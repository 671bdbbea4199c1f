// How a checker's fields stand for its diagram, and the lemmas that its proofs need.

part of checking

spec fn are_sites_of(sites: [Site], diagram: Diagram) -> Bool {
  sites.size == diagram.placements.size and every index, placed in diagram.placements {
    sites[index].symbol_index == placed.symbol_index
      and sites[index].area == placed.area
      and sites[index].cells == placed.cells
      and sites[index].cell_bytes
        == diagram.symbols[placed.symbol_index].width * diagram.screen.format.pixel_bytes
      and sites[index].origin == diagram.screen.address(placed.area.x, placed.area.y)
      and sites[index].origin <= diagram.screen.frame_size()
  }
}

spec fn are_masks_of(masks: [StateMask], screen: Screen, symbol: Symbol) -> Bool {
  masks.size == symbol.faces.size and every index, face in symbol.faces {
    masks[index].state_number == face.state.number()
      and (symbol.width > screen.width or every bytes: List<u8> {
        masks[index].mask.accepts(bytes) == shows_picture(screen, bytes, 0, 0, symbol, face.picture)
      })
  }
}

proof fn cell_is_inside(diagram: Diagram, element: Int, cell: Int) {
  require 0 <= element < diagram.placements.size
  require 0 <= cell < (diagram.placements[element].cells else 1)

  spec area = diagram.placements[element].area
  spec width = diagram.symbols[diagram.placements[element].symbol_index].width
  claim 0 <= cell * width and cell * width + width <= area.width
  claim 0 <= diagram.screen.address(area.x + cell * width, area.y) <= diagram.screen.frame_size()
}

// A symbol at some corner is at 0, 0 in the part of the frame that starts there.
proof fn corner_moves(
  screen: Screen,
  frame: [u8],
  left: Int,
  top: Int,
  symbol: Symbol,
  picture: Picture,
) {
  spec origin = screen.address(left, top)

  require 0 <= origin <= frame.size

  claim shows_picture(screen, frame[origin..], 0, 0, symbol, picture)
    == shows_picture(screen, frame, left, top, symbol, picture)
}

spec fn is_unknown_strip(bytes: [u8], screen: Screen) -> Bool {
  is_unknown_up_to(0, unknown_period, bytes, screen)
}

spec fn is_unknown_up_to(column: Int, row: Int, bytes: [u8], screen: Screen) -> Bool {
  bytes.size == unknown_period * screen.stride() and every y in 0..unknown_period {
    every x in 0..screen.width {
      if y < row or (y == row and x < column) { screen.shows(bytes, x, y, unknown_color(x, y)) }
    }
  }
}

// Pixels are stored in the order that they're read, and a row ends before the next one starts.
proof fn addresses_rise(screen: Screen, x: Int, y: Int, later_x: Int, later_y: Int) {
  claim if (y == later_y and x <= later_x) or (y < later_y and x <= screen.width and 0 <= later_x) {
    screen.address(x, y) <= screen.address(later_x, later_y)
  }

  claim screen.address(x + 1, y) == screen.address(x, y) + screen.format.pixel_bytes
}

spec fn are_rows_covered(count: Int, screen: Screen, frame: [u8], area: Rect) -> Bool {
  every y in 0..area.height {
    every x in 0..area.width {
      if y < count {
        screen.shows(frame, area.x + x, area.y + y, unknown_color(x, y))
      }
    }
  }
}

spec fn differ_only_in(area: Rect, screen: Screen, before: [u8], after: [u8]) -> Bool {
  after.size == before.size
    and every at in 0..after.size { after[at] == before[at] or is_in_area(screen, at, area) }
}

// Copying a row of the strip covers that row of the area, and leaves the rows above it covered.
proof fn one_more_row(
  row: Int,
  screen: Screen,
  pattern: [u8],
  before: [u8],
  after: [u8],
  area: Rect,
) {
  spec start = screen.address(area.x, area.y + row)
  spec source = screen.address(0, row % unknown_period)
  spec size = area.width * screen.format.pixel_bytes

  require 0 <= row < area.height, screen.area().contains(area), is_unknown_strip(pattern, screen)
  require are_rows_covered(row, screen, before, area)
  require after.size == before.size, 0 <= start, start + size <= after.size
  require every at in 0..after.size {
    after[at]
      == if start <= at < start + size { byte_at(pattern, source + at - start) } else { before[at] }
  }

  claim are_rows_covered(row + 1, screen, after, area)
  claim differ_only_in(area, screen, before, after)

  prove every y in 0..row {
    every x in 0..area.width {
      screen.shows(after, area.x + x, area.y + y, unknown_color(x, y))
    }
  } by {
    addresses_rise(screen, area.x + x + 1, area.y + y, area.x, area.y + row)
  }

  prove every x in 0..area.width {
    screen.shows(after, area.x + x, area.y + row, unknown_color(x, row))
  }
}

// A pixel that's outside an area shares no byte with it.
proof fn bytes_are_apart(screen: Screen, area: Rect, x: Int, y: Int) {
  require screen.area().contains(area), 0 <= x < screen.width, not area.has(x, y)
  claim every at in screen.address(x, y)..screen.address(x, y) + screen.format.pixel_bytes {
    not is_in_area(screen, at, area)
  }

  prove every row in area.y..area.bottom() {
    screen.address(x, y) + screen.format.pixel_bytes <= screen.address(area.x, row)
      or screen.address(area.right(), row) <= screen.address(x, y)
  }
}

// The two frames have the same bytes for a pixel.
spec fn is_pixel_kept(screen: Screen, before: [u8], after: [u8], x: Int, y: Int) -> Bool {
  every at in screen.address(x, y)..screen.address(x, y) + screen.format.pixel_bytes {
    byte_at(after, at) == byte_at(before, at)
  }
}

// Symbols don't overlap, so covering the next one leaves the earlier covers whole.
proof fn one_more_cover(
  diagram: Diagram,
  alarms: [Alarm],
  index: Int,
  first: [u8],
  before: [u8],
  after: [u8],
) {
  require 0 <= index < alarms.size, alarms[index].element < diagram.placements.size
  require covers_just(diagram, alarms[..index], first, before)
  require is_covered(diagram.screen, after, diagram.placements[alarms[index].element].area)
  require differ_only_in(
    diagram.placements[alarms[index].element].area,
    diagram.screen,
    before,
    after,
  )
  claim covers_just(diagram, alarms[..index + 1], first, after)

  prove every alarm in alarms[..index] {
    is_covered(diagram.screen, after, diagram.placements[alarm.element].area)
  } by {
    if alarm.element != alarms[index].element {
      cover_is_kept(
        diagram.screen,
        diagram.placements[alarm.element].area,
        diagram.placements[alarms[index].element].area,
        before,
        after,
      )
    }
  }
}

proof fn cover_is_kept(screen: Screen, area: Rect, other: Rect, before: [u8], after: [u8]) {
  require screen.area().contains(area), screen.area().contains(other), not area.overlaps(other)
  require is_covered(screen, before, area), differ_only_in(other, screen, before, after)
  claim is_covered(screen, after, area)

  prove every y in 0..area.height {
    every x in 0..area.width {
      screen.shows(after, area.x + x, area.y + y, unknown_color(x, y))
    }
  } by {
    bytes_are_apart(screen, other, area.x + x, area.y + y)
  }
}

// An element with no alarm looks after the covers as it did before.
proof fn covers_spare(
  diagram: Diagram,
  alarms: [Alarm],
  before: [u8],
  after: [u8],
  element: Int,
  state: State,
) {
  require 0 <= element < diagram.placements.size, covers_just(diagram, alarms, before, after)
  require every alarm in alarms { alarm.element != element }
  claim shows_state(diagram, after, element, state) == shows_state(diagram, before, element, state)

  spec screen = diagram.screen
  spec area = diagram.placements[element].area
  prove every y in 0..area.height {
    every x in 0..area.width { is_pixel_kept(screen, before, after, area.x + x, area.y + y) }
  } by {
    prove every alarm in alarms {
      every at in screen.address(area.x + x, area.y + y)
          ..screen.address(area.x + x, area.y + y) + screen.format.pixel_bytes {
        not is_in_area(screen, at, diagram.placements[alarm.element].area)
      }
    } by {
      bytes_are_apart(screen, diagram.placements[alarm.element].area, area.x + x, area.y + y)
    }
  }

  prove every cell in 0..(diagram.placements[element].cells else 1) {
    every shown: State {
      cell_shows(diagram, after, element, cell, shown)
        == cell_shows(diagram, before, element, cell, shown)
    }
  } by {
    cell_is_kept(diagram, before, after, element, cell, shown)
  }
}

spec fn is_area_kept(screen: Screen, before: [u8], after: [u8], area: Rect) -> Bool {
  every y in 0..area.height {
    every x in 0..area.width { is_pixel_kept(screen, before, after, area.x + x, area.y + y) }
  }
}

proof fn cell_is_kept(
  diagram: Diagram,
  before: [u8],
  after: [u8],
  element: Int,
  cell: Int,
  state: State,
) {
  require 0 <= element < diagram.placements.size
  require 0 <= cell < (diagram.placements[element].cells else 1)
  require is_area_kept(diagram.screen, before, after, diagram.placements[element].area)
  claim cell_shows(diagram, after, element, cell, state)
    == cell_shows(diagram, before, element, cell, state)

  spec screen = diagram.screen
  spec area = diagram.placements[element].area
  spec symbol = diagram.symbols[diagram.placements[element].symbol_index]
  spec left = area.x + cell * symbol.width
  prove every face in symbol.faces {
    every y in 0..symbol.height {
      every x in 0..symbol.width {
        screen.shows(after, left + x, area.y + y, face.picture.at(x, y))
          == screen.shows(before, left + x, area.y + y, face.picture.at(x, y))
      }
    }
  }
}

proof fn cover_shows_no_state(diagram: Diagram, frame: [u8], element: Int, state: State) {
  require 0 <= element < diagram.placements.size
  require is_covered(diagram.screen, frame, diagram.placements[element].area)
  claim not shows_state(diagram, frame, element, state)

  cover_shows_no_cell(diagram, frame, element, 0, state)
  if state is :text(text) {
    // One wrong cell is enough to fail a field.
    cover_shows_no_cell(diagram, frame, element, 0, cell_state(text, 0))
  }
}

// Setup saw that each picture has an essential pixel which isn't the cover's, in whichever cell.
pub proof fn cover_shows_no_cell(
  diagram: Diagram,
  frame: [u8],
  element: Int,
  cell: Int,
  state: State,
) {
  require 0 <= element < diagram.placements.size
  require 0 <= cell < (diagram.placements[element].cells else 1)
  require is_covered(diagram.screen, frame, diagram.placements[element].area)
  claim not cell_shows(diagram, frame, element, cell, state)

  spec screen = diagram.screen
  spec area = diagram.placements[element].area
  spec symbol = diagram.symbols[diagram.placements[element].symbol_index]
  spec left = cell * symbol.width
  cell_is_inside(diagram, element, cell)
  prove every face in symbol.faces {
    not shows_picture(screen, frame, area.x + left, area.y, symbol, face.picture)
  } by {
    prove differs_from_covers(screen.format, symbol, face.picture)
    cover_shows_no_picture(screen, frame, area, left, symbol, face.picture)
  }
}

proof fn cover_shows_no_picture(
  screen: Screen,
  frame: [u8],
  area: Rect,
  left: Int,
  symbol: Symbol,
  picture: Picture,
) {
  require 0 <= left, left + symbol.width <= area.width, symbol.height == area.height
  require is_covered(screen, frame, area)
  require differs_from_unknown(screen.format, symbol, picture, left % unknown_period)
  claim not shows_picture(screen, frame, area.x + left, area.y, symbol, picture)

  prove every y in 0..symbol.height {
    every x in 0..symbol.width {
      screen.shows(
        frame,
        area.x + left + x,
        area.y + y,
        unknown_color(left % unknown_period + x, y),
      )
    }
  }
}
