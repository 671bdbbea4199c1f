// Reads a finished frame back, and covers each symbol that doesn't show its current state.
//
// The masks come from the Diagram and never from the painter, so that a mistake in drawing isn't
// repeated in checking.

part proofs/checking

import ./colors { Color, Format, byte_at }
import ./geometry { Rect }
import ./layout { CellCount, Diagram, FrameError, check_sizes }
import ./likeness { differs_from_covers, differs_from_unknown }
import ./pictures { Picture, unknown_color, unknown_period }
import ./rules {
  cell_shows, cell_state, characters_of, has_face, has_picture, is_covered, is_in_area,
  shows_picture, shows_state,
}
import ./screens { Screen }
import ./signaling { State, numbers_differ }
import ./symbol_set { Symbol }
import ./word_masks { Mask }

// `no_picture` means that the element can't show the state that was given. A field can only show a
// text that fits, and whose characters are all in its font.
pub type Reason = wrong_pixels | no_picture

// `element` is a position in the layout.
pub data Alarm { element: Size, reason: Reason }

type StateMask { state_number: Int, mask: Mask }

// Where an element's symbol belongs. `origin` is the byte at which its top left pixel starts,
// and each cell of a field starts `cell_bytes` after the one before.
type Site { symbol_index: Size, origin: Size, area: Rect, cells: CellCount?, cell_bytes: Size }

// A checker remembers nothing about earlier frames, so no verdict can go stale.
pub type Checker {
  pub readonly diagram: ProofOnly<Diagram>,
  screen: Screen,
  masks: List<List<StateMask>>,
  sites: List<Site>,
  pattern: List<u8>,
}
  claim @screen == @diagram.screen
  claim is_unknown_strip(@pattern, @screen)
  claim are_sites_of(@sites, @diagram)
  claim @masks.size == @diagram.symbols.size
    and every index, symbol in @diagram.symbols { are_masks_of(@masks[index], @screen, symbol) }

pub fn Checker.new(diagram: Diagram) -> Checker {
  claim never panics
  claim result.diagram == diagram

  screen = diagram.screen
  sites = diagram.placements.map(placed => Site {
    symbol_index: placed.symbol_index,
    origin: screen.offset(placed.area.x, placed.area.y),
    area: placed.area,
    cells: placed.cells,
    cell_bytes: diagram.symbols[placed.symbol_index].width * screen.format.pixel_bytes,
  })

  masks = diagram.symbols.map(symbol => masks_of(screen, symbol))
  Checker { diagram: proof_only(diagram), screen, masks, sites, pattern: unknown_strip(screen) }
}

fn masks_of(screen: Screen, symbol: Symbol) -> List<StateMask> {
  claim are_masks_of(result, screen, symbol)

  symbol.faces.map(face => StateMask {
    state_number: face.state.number(),
    mask: Mask(screen, symbol, face.picture),
  })
}

// Rows of the screen that are filled with the unknown pattern, up to where it repeats.
fn unknown_strip(screen: Screen) -> List<u8> {
  claim is_unknown_strip(result, screen)

  strip = Screen { ..screen, height: unknown_period }
  var bytes = strip.new_frame()
  for y in 0..strip.height {
    invariant is_unknown_up_to(0, y, bytes, screen)

    for x in 0..strip.width {
      invariant is_unknown_up_to(x, y, bytes, screen)

      strip.set_pixel(edit bytes, x, y, unknown_color(x, y))
    }
  }

  bytes
}

// Checks every element, covers those that fail with the unknown pattern, and returns an alarm for
// each of them, in the layout's order. Call it after all other drawing, just before the frame is
// shown. With the wrong number of states, it covers every symbol and then fails. A frame of the
// wrong size is neither checked nor covered, so don't show that one.
pub fn Checker.check(self, edit frame: [u8], states: [State]) -> List<Alarm> fails FrameError {
  claim never panics
  claim terminates
  claim succeeds
    == (frame.size == @diagram.screen.frame_size() and states.size == @diagram.placements.size)
  claim if succeeds {
    lists_failures(@diagram, result, states.size, old frame, states)
  }

  claim if frame.size != @diagram.screen.frame_size() or (succeeds and result.is_empty()) {
    frame == old frame
  }

  // With the wrong number of states, every symbol is covered, and no other byte changes.
  claim if fails and frame.size == @diagram.screen.frame_size() {
    covers_first(@diagram, @diagram.placements.size, old frame, frame)
  }

  // Even a caller who ignores a failure shows no symbol that hasn't been checked.
  claim if frame.size == @diagram.screen.frame_size() {
    every element, placed in @diagram.placements {
      is_covered(@diagram.screen, frame, placed.area)
        or (succeeds and shows_state(@diagram, frame, element, states[element]))
    }
  }

  // Each symbol that fails is wholly covered, and no other byte of the frame changes.
  claim if succeeds { covers_just(@diagram, result, old frame, frame) }

  // So no cover spoils a symbol that passed.
  claim if succeeds {
    every element, state in states {
      if shows_state(@diagram, old frame, element, state) {
        shows_state(@diagram, frame, element, state)
      }
    }
  }

  // And a symbol that's covered passes for no state at all.
  claim if succeeds {
    every alarm in result {
      every state: State { not shows_state(@diagram, frame, alarm.element, state) }
    }
  }

  // `inspect` is about to refuse these states, and there's no telling which element each is for.
  if frame.size == @screen.frame_size() and states.size != @sites.size { @cover_all(edit frame) }

  alarms = @inspect(frame, states)
  for index, alarm in alarms {
    invariant covers_just(@diagram, alarms[..index], old frame, frame)

    spec before = frame
    @cover(edit frame, @sites[alarm.element])
    proof one_more_cover(@diagram, alarms, index, old frame, before, frame)
  }

  prove every element, state in states {
    if shows_state(@diagram, old frame, element, state) {
      shows_state(@diagram, frame, element, state)
    }
  } by {
    covers_spare(@diagram, alarms, old frame, frame, element, state)
  }

  prove every alarm in alarms {
    every state: State { not shows_state(@diagram, frame, alarm.element, state) }
  } by {
    cover_shows_no_state(@diagram, frame, alarm.element, state)
  }

  alarms
}

// Returns the alarms that `check` would, but covers nothing. It's for a frame that can only be
// read.
pub fn Checker.inspect(self, frame: [u8], states: [State]) -> List<Alarm> fails FrameError {
  claim never panics
  claim terminates
  claim succeeds
    == (frame.size == @diagram.screen.frame_size() and states.size == @diagram.placements.size)
  claim if succeeds { lists_failures(@diagram, result, states.size, frame, states) }

  check_sizes(@screen, @sites.size, frame, states)

  var alarms = List<Alarm>()
  for element, state in states {
    if @failure(element, frame, state) is some(reason) { alarms.push(Alarm { element, reason }) }
  }

  alarms
}

fn Checker.failure(self, element: Size, frame: [u8], state: State) -> Reason? {
  proved require element < @sites.size, frame.size == @screen.frame_size()
  claim (result is none) == shows_state(@diagram, frame, element, state)
  claim (result == :no_picture) == not has_picture(@diagram, element, state)

  cells = @sites[element].cells else return @cell_failure(element, 0, frame, state)
  :text(text) = state else return :no_picture
  if text.char_count() > cells { return :no_picture }
  @text_failure(element, cells, frame, text)
}

fn Checker.text_failure(self, element: Size, cells: CellCount, frame: [u8], text: Str) -> Reason? {
  proved require element < @sites.size, frame.size == @screen.frame_size()
  proved require @sites[element].cells == cells
  claim (result is none) == every cell in 0..cells {
    cell_shows(@diagram, frame, element, cell, cell_state(text, cell))
  }

  claim (result != :no_picture)
    == every cell in 0..cells { has_face(@diagram, element, cell_state(text, cell)) }

  spec spelling = characters_of(text)

  // A wrong cell doesn't end the loop, since a later character may be missing from the font.
  var characters = text.chars, is_right = true
  for cell in 0..cells {
    invariant characters.remaining() == spelling[min(cell, spelling.size)..]
    invariant is_right == every done in 0..cell {
      cell_shows(@diagram, frame, element, done, cell_state(text, done))
    }

    wanted: State = if characters.next() is some(character) {
      :character(character)
    } else {
      :unused
    }

    prove wanted == cell_state(text, cell)
    reason = @cell_failure(element, cell, frame, wanted) else continue
    if reason is :no_picture { return reason }
    is_right = false
  }

  if is_right { none } else { :wrong_pixels }
}

inline fn Checker.cell_failure(
  self,
  element: Size,
  cell: Size,
  frame: [u8],
  state: State,
) -> Reason? {
  proved require element < @sites.size, frame.size == @screen.frame_size()
  proved require cell < (@sites[element].cells else 1)
  claim (result is none) == cell_shows(@diagram, frame, element, cell, state)
  claim (result == :no_picture) == not has_face(@diagram, element, state)

  proof cell_is_inside(@diagram, element, cell)
  site = @sites[element]
  origin = site.origin + cell * site.cell_bytes
  spec symbol = @diagram.symbols[site.symbol_index]
  spec left = site.area.x + cell * symbol.width
  prove origin == @screen.address(left, site.area.y)
  prove symbol.width <= @screen.width and are_masks_of(@masks[site.symbol_index], @screen, symbol)
  prove every face in symbol.faces {
    (face.state.number() == state.number()) == (face.state == state)
  } by {
    numbers_differ(face.state, state)
  }

  number = state.number()
  wanted = @masks[site.symbol_index].first_where(candidate => candidate.state_number == number)
    else return :no_picture
  prove every index, face in symbol.faces {
    @masks[site.symbol_index][index].mask.accepts(frame[origin..])
      == shows_picture(@screen, frame, left, site.area.y, symbol, face.picture)
  } by {
    corner_moves(@screen, frame, left, site.area.y, symbol, face.picture)
  }

  if wanted.mask.matches(frame, origin) { none } else { :wrong_pixels }
}

fn Checker.cover_all(self, edit frame: [u8]) {
  proved require frame.size == @screen.frame_size()
  claim covers_first(@diagram, @sites.size, old frame, frame)

  for element, site in @sites {
    invariant covers_first(@diagram, element, old frame, frame)

    spec before = frame
    @cover(edit frame, site)
    prove every placed in @diagram.placements[..element] {
      is_covered(@screen, frame, placed.area)
    } by {
      cover_is_kept(@screen, placed.area, site.area, before, frame)
    }
  }
}

fn Checker.cover(self, edit frame: [u8], site: Site) {
  proved require frame.size == @screen.frame_size(), @screen.area().contains(site.area)
  proved require site.origin == @screen.address(site.area.x, site.area.y)
  claim is_covered(@screen, frame, site.area)
  claim differ_only_in(site.area, @screen, old frame, frame)

  (stride, row_size) = (@screen.stride(), site.area.width * @screen.format.pixel_bytes)
  for y in 0..site.area.height {
    // The rows above are covered.
    invariant are_rows_covered(y, @screen, frame, site.area)

    // Nothing outside the symbol has been touched.
    invariant differ_only_in(site.area, @screen, old frame, frame)

    // The row is inside the frame. Without this step, the prover doesn't always find that.
    prove site.origin + y * stride + row_size <= frame.size by {
      addresses_rise(@screen, site.area.right(), site.area.y + y, 0, @screen.height)
    }

    spec before = frame
    pattern_row = @pattern[y % unknown_period * stride..][..row_size]
    frame[site.origin + y * stride..][..row_size].copy_from(pattern_row)
    proof one_more_row(y, @screen, @pattern, before, frame, site.area)
  }
}

// Each alarm's symbol is covered in `after`, and every byte outside those is as it was.
spec fn covers_just(diagram: Diagram, alarms: [Alarm], before: [u8], after: [u8]) -> Bool {
  after.size == before.size
    and (every alarm in alarms {
      alarm.element < diagram.placements.size
        and is_covered(diagram.screen, after, diagram.placements[alarm.element].area)
    })
    and every at in 0..after.size {
      after[at] == before[at] or any alarm in alarms {
        is_in_area(diagram.screen, at, diagram.placements[alarm.element].area)
      }
    }
}

// The first `count` elements are covered in `after`, and every byte outside those is as it was.
spec fn covers_first(diagram: Diagram, count: Int, before: [u8], after: [u8]) -> Bool {
  require 0 <= count <= diagram.placements.size

  after.size == before.size
    and (every element in 0..count {
      is_covered(diagram.screen, after, diagram.placements[element].area)
    })
    and every at in 0..after.size {
      after[at] == before[at] or any element in 0..count {
        is_in_area(diagram.screen, at, diagram.placements[element].area)
      }
    }
}

// Of the first `count` elements, each one that doesn't show its state has one alarm, in the
// layout's order, and no other has any.
spec fn lists_failures(
  diagram: Diagram,
  alarms: [Alarm],
  count: Int,
  frame: [u8],
  states: [State],
) -> Bool {
  count <= diagram.placements.size
    and count <= states.size
    and (every alarm in alarms {
      alarm.element < count
        and not shows_state(diagram, frame, alarm.element, states[alarm.element])
        and (alarm.reason is :wrong_pixels)
          == has_picture(diagram, alarm.element, states[alarm.element])
    })
    and (every element in 0..count {
      shows_state(diagram, frame, element, states[element])
        or any alarm in alarms { alarm.element == element }
    })
    and every index in 1..alarms.size { alarms[index - 1].element < alarms[index].element }
}
