// What the checker's rules mean in pixels, and what follows from them. Only claims use this, and it
// knows nothing of masks. It spells out the 8 of the unknown pattern, as a check on
// `unknown_period` and `patch_side`.

part proofs/rules

import unicode
import ./alarms { Alarm }
import ./colors { Color, byte_at }
import ./geometry { Rect }
import ./layout { Diagram }
import ./likeness { differing_pixel_exists, differs_from_color, patch_pixel_differs }
import ./pictures { Picture, unknown_color }
import ./screens { Screen }
import ./signaling { State }
import ./symbol_set { Face, Symbol }

// A symbol shows its picture for the state, or a field shows a whole text and nothing after it.
pub spec fn shows_state(diagram: Diagram, frame: [u8], element: Int, state: State) -> Bool {
  require 0 <= element < diagram.placements.size

  cells =
    diagram.placements[element].cells else return cell_shows(diagram, frame, element, 0, state)
  state is :text(text) and characters_of(text).size <= cells and every cell in 0..cells {
    cell_shows(diagram, frame, element, cell, cell_state(text, cell))
  }
}

pub spec fn has_picture(diagram: Diagram, element: Int, state: State) -> Bool {
  require 0 <= element < diagram.placements.size

  cells = diagram.placements[element].cells else return has_face(diagram, element, state)
  state is :text(text)
    and characters_of(text).size <= cells
    and every cell in 0..cells { has_face(diagram, element, cell_state(text, cell)) }
}

// A text's Unicode code points.
pub spec fn characters_of(text: Str) -> List<Char> { text.chars.remaining() }

// Characters fill the cells from the left, and any that are left over are unused.
pub spec fn cell_state(text: Str, cell: Int) -> State {
  characters = characters_of(text)
  if 0 <= cell < characters.size { :character(characters[cell]) } else { :unused }
}

// The cell's own place in the frame has the essential pixels of the picture for a state. An element
// that isn't a field has only cell 0.
pub spec fn cell_shows(
  diagram: Diagram,
  frame: [u8],
  element: Int,
  cell: Int,
  state: State,
) -> Bool {
  require 0 <= element < diagram.placements.size

  placed = diagram.placements[element]
  symbol = diagram.symbols[placed.symbol_index]
  left = placed.area.x + cell * symbol.width
  any face in symbol.faces {
    face.state == state
      and shows_picture(diagram.screen, frame, left, placed.area.y, symbol, face.picture)
  }
}

pub spec fn has_face(diagram: Diagram, element: Int, state: State) -> Bool {
  require 0 <= element < diagram.placements.size

  any face in diagram.symbols[diagram.placements[element].symbol_index].faces {
    face.state == state
  }
}

// Every essential pixel is the picture's, for a symbol or a cell whose corner is at `left` and
// `top`.
pub spec fn shows_picture(
  screen: Screen,
  frame: [u8],
  left: Int,
  top: Int,
  symbol: Symbol,
  picture: Picture,
) -> Bool {
  picture.width == symbol.width
    and picture.height == symbol.height
    and every y in 0..symbol.height {
      every x in 0..symbol.width {
        if symbol.is_essential(screen.format, x, y) {
          screen.shows(frame, left + x, top + y, picture.at(x, y))
        }
      }
    }
}

// Every pixel of the area has the unknown pattern.
pub spec fn is_covered(screen: Screen, frame: [u8], area: Rect) -> Bool {
  every y in 0..area.height {
    every x in 0..area.width {
      screen.shows(frame, area.x + x, area.y + y, unknown_color(x, y))
    }
  }
}

// Every pixel of the area has this color.
pub spec fn is_filled(screen: Screen, frame: [u8], area: Rect, color: Color) -> Bool {
  every y in 0..area.height {
    every x in 0..area.width { screen.shows(frame, area.x + x, area.y + y, color) }
  }
}

// The pixel is no further from the area than the margin, across or down.
pub spec fn is_near(area: Rect, margin: Int, x: Int, y: Int) -> Bool {
  -margin <= x - area.x < area.width + margin and -margin <= y - area.y < area.height + margin
}

// An element's cover takes each pixel of the screen that's near it, and isn't another element's.
pub spec fn is_under_cover(diagram: Diagram, margin: Int, element: Int, x: Int, y: Int) -> Bool {
  0 <= element < diagram.placements.size
    and 0 <= x < diagram.screen.width
    and 0 <= y < diagram.screen.height
    and is_near(diagram.placements[element].area, margin, x, y)
    and every other, placed in diagram.placements { other == element or not placed.area.has(x, y) }
}

// The squares over an element carry on outward in every direction.
pub spec fn cover_color(area: Rect, x: Int, y: Int) -> Color {
  unknown_color((x - area.x).floor_mod(8), (y - area.y).floor_mod(8))
}

// The two frames have the same bytes for a pixel.
pub spec fn is_pixel_kept(screen: Screen, before: [u8], after: [u8], x: Int, y: Int) -> Bool {
  every at in screen.address(x, y)..screen.address(x, y) + screen.format.pixel_bytes {
    byte_at(after, at) == byte_at(before, at)
  }
}

pub spec fn is_area_kept(screen: Screen, before: [u8], after: [u8], area: Rect) -> Bool {
  every y in 0..area.height {
    every x in 0..area.width { is_pixel_kept(screen, before, after, area.x + x, area.y + y) }
  }
}

// The two frames have the same size, and the same bytes between the end of each row and the next.
pub spec fn is_padding_kept(screen: Screen, before: [u8], after: [u8]) -> Bool {
  after.size == before.size and every y in 0..screen.height {
    every at in screen.address(screen.width, y)..screen.address(0, y + 1) {
      byte_at(after, at) == byte_at(before, at)
    }
  }
}

// In `after`, each of these elements is covered. A pixel that's under any of their covers has the
// squares of the last one, and every other pixel is as it was. So is each row's padding.
pub spec fn covers_just(
  diagram: Diagram,
  margin: Int,
  elements: [Int],
  before: [u8],
  after: [u8],
) -> Bool {
  screen = diagram.screen
  is_padding_kept(screen, before, after)
    and (every element in elements {
      0 <= element < diagram.placements.size
        and is_covered(screen, after, diagram.placements[element].area)
    })
    and (every y in 0..screen.height {
      every x in 0..screen.width {
        is_pixel_kept(screen, before, after, x, y)
          or any element in elements { is_under_cover(diagram, margin, element, x, y) }
      }
    })
    and every index, element in elements {
      every x: Int, y: Int {
        if is_under_cover(diagram, margin, element, x, y) {
          screen.shows(after, x, y, cover_color(diagram.placements[element].area, x, y))
            or any later in index + 1..elements.size {
              is_under_cover(diagram, margin, elements[later], x, y)
            }
        }
      }
    }
}

// Of the first `count` elements, each one that doesn't show its state has one alarm, in the
// layout's order, and no other has any.
pub spec fn lists_failures(
  diagram: Diagram,
  alarms: [Alarm],
  count: Int,
  frame: [u8],
  states: [State],
) -> Bool {
  count <= diagram.placements.size
    and count <= states.size
    and (every alarm in alarms {
      alarm.element < count
        and not shows_state(diagram, frame, alarm.element, states[alarm.element])
        and (alarm.reason is :wrong_pixels)
          == has_picture(diagram, alarm.element, states[alarm.element])
    })
    and (every element in 0..count {
      shows_state(diagram, frame, element, states[element])
        or any alarm in alarms { alarm.element == element }
    })
    and every index in 1..alarms.size { alarms[index - 1].element < alarms[index].element }
}

pub spec fn elements_of(alarms: [Alarm]) -> List<Int> { alarms.map(alarm => Int(alarm.element)) }

// A symbol that has vanished always fails: it passes for no state where its whole place is black,
// or is the background. A field may, since a font can have a blank picture.
pub proof fn blank_shows_no_state(diagram: Diagram, frame: [u8], element: Int, state: State) {
  require 0 <= element < diagram.placements.size, diagram.placements[element].cells is none

  spec area = diagram.placements[element].area
  claim if is_filled(diagram.screen, frame, area, Color(0, 0, 0))
      or is_filled(diagram.screen, frame, area, diagram.distinctness.background) {
    not shows_state(diagram, frame, element, state)
  }

  fill_shows_no_state(diagram, frame, element, state, Color(0, 0, 0))
  fill_shows_no_state(diagram, frame, element, state, diagram.distinctness.background)
}

// No picture of a diagram holds an 8 by 8 patch of the unknown pattern, whatever surrounds it. The
// patch's corner is at `left` and `top`, and the squares are shifted by `right` and `down`.
pub proof fn holds_no_unknown_patch(diagram: Diagram, symbol: Symbol, face: Face) {
  require diagram.symbols.has(symbol), symbol.faces.has(face)

  spec format = diagram.screen.format
  spec picture = face.picture
  claim every left: Size, top: Size, right: u16, down: u16 {
    if left + 8 <= picture.width and top + 8 <= picture.height {
      any y in 0..8 {
        any x in 0..8 {
          format.encode(picture.at(left + x, top + y))
            != format.encode(unknown_color(x + right, y + down))
        }
      }
    }
  } by {
    patch_pixel_differs(diagram.distinctness, format, picture, left, top, right, down)
  }
}

// No frame passes for two states of one element, or two texts of one field. So one that still shows
// an earlier state, or that was drawn in the wrong one, always fails.
pub proof fn shows_one_state(diagram: Diagram, frame: [u8], element: Int, a: State, b: State) {
  require 0 <= element < diagram.placements.size, a != b
  claim not (shows_state(diagram, frame, element, a) and shows_state(diagram, frame, element, b))

  cell_shows_one_state(diagram, frame, element, 0, a, b)
  if a is :text(first) and b is :text(second) {
    texts_differ_in_a_cell(first, second)
    prove every cell in 0..(diagram.placements[element].cells else 0) {
      if cell_shows(diagram, frame, element, cell, cell_state(first, cell))
          and cell_shows(diagram, frame, element, cell, cell_state(second, cell)) {
        cell_state(first, cell) == cell_state(second, cell)
      }
    } by {
      cell_shows_one_state(
        diagram,
        frame,
        element,
        cell,
        cell_state(first, cell),
        cell_state(second, cell),
      )
    }
  }
}

// `check` and `inspect` both claim `lists_failures`, which has no margin in it, and only one list
// meets it. So a frame gets the same alarms, whatever the margin.
pub proof fn alarms_ignore_margin(
  diagram: Diagram,
  a: [Alarm],
  b: [Alarm],
  count: Int,
  frame: [u8],
  states: [State],
) {
  require 0 <= count
  require lists_failures(diagram, a, count, frame, states)
  require lists_failures(diagram, b, count, frame, states)
  decreases count
  claim a == b

  if count > 0 {
    if shows_state(diagram, frame, count - 1, states[count - 1]) {
      alarms_ignore_margin(diagram, a, b, count - 1, frame, states)
    } else {
      alarms_ignore_margin(diagram, a[..a.size - 1], b[..b.size - 1], count - 1, frame, states)
    }
  }
}
