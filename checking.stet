// Reads a finished frame back, and covers each element that doesn't show its current state. An
// element is a symbol or a field, and rules.stet says what the claims here mean in pixels.
//
// The masks come from the Diagram and never from the painter, so that a mistake in drawing isn't
// repeated in checking.

part proofs/checking

import ./alarms { Alarm, Reason }
import ./colors { Color, Format, byte_at }
import ./covers { Margin, cover_parts }
import ./essentials { Essentials }
import ./geometry { Rect }
import ./layout { CellCount, Diagram, FrameError, check_sizes }
import ./likeness { essentials_mismatch_cover, essentials_mismatch_cover_at }
import ./pictures { Picture, unknown_color, unknown_period }
import ./rules {
  cell_shows, cell_state, characters_of, cover_color, covers_just, elements_of, has_face,
  has_picture, is_area_kept, is_covered, is_near, is_padding_kept, is_pixel_kept, is_under_cover,
  lists_failures, shows_picture, shows_state,
}
import ./screens { Screen }
import ./signaling { State, numbers_differ }
import ./symbol_set { Symbol }
import ./word_masks { Mask }

type StateMask { state_number: Int, mask: Mask }

// Where an element belongs. `origin` is the byte at which its top left pixel starts,
// and each cell of a field starts `cell_bytes` after the one before.
type Site { symbol_index: Size, origin: Size, area: Rect, cells: CellCount?, cell_bytes: Size }

// A checker remembers nothing about earlier frames, so no verdict can go stale.
pub type Checker {
  pub readonly diagram: ProofOnly<Diagram>,
  pub readonly margin: Margin,
  screen: Screen,
  masks: List<List<StateMask>>,
  sites: List<Site>,
  // The rectangles that make up each element's cover.
  covers: List<List<Rect>>,
  pattern: List<List<u8>>,
}
  claim @screen == @diagram.screen
  claim is_unknown_strip(@pattern, @screen)
  claim are_sites_of(@sites, @diagram)
  claim @covers.size == @diagram.placements.size
    and every element, parts in @covers { are_parts_of(parts, @diagram, @margin, element) }
  claim @masks.size == @diagram.symbols.size
    and every index, symbol in @diagram.symbols { are_masks_of(@masks[index], @screen, symbol) }

// Each cover reaches `margin` pixels past its element, but never onto another element.
pub fn Checker.new(diagram: Diagram, margin: Margin = 0) -> Checker {
  claim never panics
  claim result.diagram == diagram and result.margin == margin

  screen = diagram.screen
  sites = diagram.placements.map(placed => Site {
    symbol_index: placed.symbol_index,
    origin: screen.offset(placed.area.x, placed.area.y),
    area: placed.area,
    cells: placed.cells,
    cell_bytes: diagram.symbols[placed.symbol_index].width * screen.format.pixel_bytes,
  })

  masks = diagram.symbols.map(symbol => masks_of(screen, symbol))
  covers = List.filled_by(sites.size, element => cover_parts(diagram, margin, element))
  pattern = List.filled_by(unknown_period, y => unknown_row(screen, y))
  Checker { diagram: proof_only(diagram), margin, screen, masks, sites, covers, pattern }
}

fn masks_of(screen: Screen, symbol: Symbol) -> List<StateMask> {
  claim are_masks_of(result, screen, symbol)

  essentials = Essentials(symbol, screen.format)
  symbol.faces.map(face => StateMask {
    state_number: face.state.number(),
    mask: Mask(screen, essentials, face.picture),
  })
}

// A row of the unknown pattern, long enough to cross the screen from any column of its squares.
fn unknown_row(screen: Screen, y: Size) -> List<u8> {
  claim is_unknown_row(result, screen.format, y, screen.width + unknown_period)

  format = screen.format
  var bytes = List<u8>()
  for x in 0..screen.width + unknown_period {
    bytes.extend(format.encode(unknown_color(x, y)).le_bytes()[..format.pixel_bytes])
  }

  bytes
}

// Checks every element, covers those that fail with the unknown pattern, and returns an alarm for
// each of them, in the layout's order. Call it after all other drawing, just before the frame is
// shown. With the wrong number of states, it covers every element and then fails. A frame of the
// wrong size is neither checked nor covered, so don't show that one.
pub fn Checker.check(self, edit frame: [u8], states: [State]) -> List<Alarm> fails FrameError {
  claim never panics
  claim terminates
  claim succeeds
    == (frame.size == @diagram.screen.frame_size() and states.size == @diagram.placements.size)
  claim if succeeds {
    lists_failures(@diagram, result, states.size, old frame, states)
  }

  claim if frame.size != @diagram.screen.frame_size() or (succeeds and result.is_empty()) {
    frame == old frame
  }

  // With the wrong number of states, every element is covered, and no other byte changes.
  claim if fails and frame.size == @diagram.screen.frame_size() {
    covers_just(@diagram, @margin, range_list(0, @diagram.placements.size), old frame, frame)
  }

  // Even a caller who ignores a failure shows no element that hasn't been checked.
  claim if frame.size == @diagram.screen.frame_size() {
    every element, placed in @diagram.placements {
      is_covered(@diagram.screen, frame, placed.area)
        or (succeeds and shows_state(@diagram, frame, element, states[element]))
    }
  }

  // Each element that fails is wholly covered, with its margin, and no other byte changes.
  claim if succeeds {
    covers_just(@diagram, @margin, elements_of(result), old frame, frame)
  }

  // So a check changes no padding, and no pixel that's beyond the margin of all that it covers.
  claim if frame.size == @diagram.screen.frame_size() {
    is_padding_kept(@diagram.screen, old frame, frame) and every y in 0..@diagram.screen.height {
      every x in 0..@diagram.screen.width {
        is_pixel_kept(@diagram.screen, old frame, frame, x, y)
          or any element, placed in @diagram.placements {
            is_near(placed.area, @margin, x, y)
              and (fails or not shows_state(@diagram, old frame, element, states[element]))
          }
      }
    }
  }

  // No cover touches any pixel of an element that passed, so it still passes.
  claim if succeeds {
    every element, state in states {
      if shows_state(@diagram, old frame, element, state) {
        is_area_kept(@diagram.screen, old frame, frame, @diagram.placements[element].area)
          and shows_state(@diagram, frame, element, state)
      }
    }
  }

  // And an element that's covered passes for no state at all.
  claim if succeeds {
    every alarm in result {
      every state: State { not shows_state(@diagram, frame, alarm.element, state) }
    }
  }

  alarms = @inspect(frame, states) catch e {
    // There's no telling which element each state is for, so none can pass.
    if e is :wrong_state_count(_, _) {
      @cover_each(edit frame, List.filled_by(@sites.size, element => Int(element)))
    }

    fail e
  }

  failed = alarms.map(alarm => Int(alarm.element))
  @cover_each(edit frame, failed)

  prove every element, state in states {
    if shows_state(@diagram, old frame, element, state) {
      is_area_kept(@diagram.screen, old frame, frame, @diagram.placements[element].area)
        and shows_state(@diagram, frame, element, state)
    }
  } by {
    covers_spare(@diagram, @margin, failed, old frame, frame, element, state)
  }

  prove every alarm in alarms {
    every state: State { not shows_state(@diagram, frame, alarm.element, state) }
  } by {
    cover_shows_no_state(@diagram, frame, alarm.element, state)
  }

  alarms
}

// Returns the alarms that `check` would, but covers nothing. It's for a frame that can only be
// read.
pub fn Checker.inspect(self, frame: [u8], states: [State]) -> List<Alarm> fails FrameError {
  claim never panics
  claim terminates
  claim succeeds
    == (frame.size == @diagram.screen.frame_size() and states.size == @diagram.placements.size)
  claim if succeeds { lists_failures(@diagram, result, states.size, frame, states) }
  claim (fails :wrong_frame_size(_, _)) == (frame.size != @diagram.screen.frame_size())

  check_sizes(@screen, @sites.size, frame, states)

  var alarms = List<Alarm>()
  for element, state in states {
    if @failure(element, frame, state) is some(reason) { alarms.push(Alarm { element, reason }) }
  }

  alarms
}

fn Checker.failure(self, element: Size, frame: [u8], state: State) -> Reason? {
  proved require element < @sites.size, frame.size == @screen.frame_size()
  claim (result is none) == shows_state(@diagram, frame, element, state)
  claim (result == :no_picture) == not has_picture(@diagram, element, state)

  cells = @sites[element].cells else return @cell_failure(element, 0, frame, state)
  :text(text) = state else return :no_picture
  if text.char_count() > cells { return :no_picture }
  @text_failure(element, cells, frame, text)
}

fn Checker.text_failure(self, element: Size, cells: CellCount, frame: [u8], text: Str) -> Reason? {
  proved require element < @sites.size, frame.size == @screen.frame_size()
  proved require @sites[element].cells == cells
  claim (result is none) == every cell in 0..cells {
    cell_shows(@diagram, frame, element, cell, cell_state(text, cell))
  }

  claim (result != :no_picture)
    == every cell in 0..cells { has_face(@diagram, element, cell_state(text, cell)) }

  spec spelling = characters_of(text)

  // A wrong cell doesn't end the loop, since a later character may be missing from the font.
  var characters = text.chars, is_right = true
  for cell in 0..cells {
    invariant characters.remaining() == spelling[min(cell, spelling.size)..]
    invariant is_right == every done in 0..cell {
      cell_shows(@diagram, frame, element, done, cell_state(text, done))
    }

    wanted: State = if characters.next() is some(character) {
      :character(character)
    } else {
      :unused
    }

    prove wanted == cell_state(text, cell)
    reason = @cell_failure(element, cell, frame, wanted) else continue
    if reason is :no_picture { return reason }
    is_right = false
  }

  if is_right { none } else { :wrong_pixels }
}

inline fn Checker.cell_failure(
  self,
  element: Size,
  cell: Size,
  frame: [u8],
  state: State,
) -> Reason? {
  proved require element < @sites.size, frame.size == @screen.frame_size()
  proved require cell < (@sites[element].cells else 1)
  claim (result is none) == cell_shows(@diagram, frame, element, cell, state)
  claim (result == :no_picture) == not has_face(@diagram, element, state)

  proof cell_is_inside(@diagram, element, cell)
  site = @sites[element]
  origin = site.origin + cell * site.cell_bytes
  spec symbol = @diagram.symbols[site.symbol_index]
  spec left = site.area.x + cell * symbol.width
  prove origin == @screen.address(left, site.area.y)
  prove symbol.width <= @screen.width and are_masks_of(@masks[site.symbol_index], @screen, symbol)
  prove every face in symbol.faces {
    (face.state.number() == state.number()) == (face.state == state)
  } by {
    numbers_differ(face.state, state)
  }

  number = state.number()
  wanted = @masks[site.symbol_index].first_where(candidate => candidate.state_number == number)
    else return :no_picture
  prove every index, face in symbol.faces {
    @masks[site.symbol_index][index].mask.accepts(frame[origin..])
      == shows_picture(@screen, frame, left, site.area.y, symbol, face.picture)
  } by {
    corner_moves(@screen, frame, left, site.area.y, symbol, face.picture)
  }

  if wanted.mask.matches(frame, origin) { none } else { :wrong_pixels }
}

fn Checker.cover_each(self, edit frame: [u8], elements: [Int]) {
  proved require frame.size == @screen.frame_size()
  proved require every element in elements { 0 <= element < @sites.size }
  claim covers_just(@diagram, @margin, elements, old frame, frame)
  claim if elements.is_empty() { frame == old frame }

  for index, element in elements {
    // The elements before this one are covered, and nothing else has been touched.
    invariant covers_just(@diagram, @margin, elements[..index], old frame, frame)

    spec before = frame
    @cover(edit frame, element)
    proof one_more_cover(
      @diagram,
      @margin,
      elements,
      index,
      @covers[element],
      old frame,
      before,
      frame,
    )
  }
}

fn Checker.cover(self, edit frame: [u8], element: Size) {
  proved require element < @sites.size, frame.size == @screen.frame_size()
  claim covers_just_parts(@screen, @sites[element].area, @covers[element], old frame, frame)

  (area, parts) = (@sites[element].area, @covers[element])
  for index, part in parts {
    invariant covers_just_parts(@screen, area, parts[..index], old frame, frame)

    @cover_part(edit frame, area, part)
  }
}

// The squares start at the corner of `area`, which is the element's, wherever the part is.
fn Checker.cover_part(self, edit frame: [u8], area: Rect, part: Rect) {
  proved require frame.size == @screen.frame_size(), @screen.area().contains(part)
  claim covers_just_rows(part.height, @screen, area, part, old frame, frame)

  (origin, stride) = (@screen.offset(part.x, part.y), @screen.stride())
  row_size = part.width * @screen.format.pixel_bytes
  skipped = (part.x - area.x).floor_mod(unknown_period) * @screen.format.pixel_bytes
  for y in 0..part.height {
    // The rows above are covered, and nothing else has been touched.
    invariant covers_just_rows(y, @screen, area, part, old frame, frame)

    // The row is inside the frame. Without this step, the prover doesn't always find that.
    prove origin + y * stride + row_size <= frame.size by {
      addresses_rise(@screen, part.right(), part.y + y, 0, @screen.height)
    }

    spec before = frame
    pattern_row = @pattern[(part.y + y - area.y).floor_mod(unknown_period)]
    frame[origin + y * stride..][..row_size].copy_from(pattern_row[skipped..][..row_size])
    proof one_more_row(y, @screen, pattern_row, area, part, old frame, before, frame)
  }
}
