// Reads a finished frame back, and covers each symbol that doesn't show its current state.
//
// The masks come from the Diagram and never from the painter, so that a mistake in drawing isn't
// repeated in checking.

import ./geometry { Rect }
import ./layout { Diagram, FrameError, check_sizes }
import ./pictures { unknown_color, unknown_period }
import ./screens { Screen }
import ./signaling { State }
import ./symbol_set { Symbol }
import ./word_masks { Mask }

// `no_picture` means that the element's symbol has no picture for the state that was given.
pub type Reason = wrong_pixels | no_picture

// `element` is a position in the layout.
pub data Alarm { element: Size, reason: Reason }

type StateMask { state: State, mask: Mask }

// Where an element's symbol belongs. `origin` is the byte at which its top left pixel starts.
type Site { symbol_index: Size, origin: Size, area: Rect }

// A checker remembers nothing about earlier frames, so no verdict can go stale.
pub type Checker {
  screen: Screen,
  masks: List<List<StateMask>>,
  sites: List<Site>,
  pattern: List<u8>,
}

pub fn Checker.new(diagram: Diagram) -> Checker {
  claim result.sites.size == diagram.placements.size

  screen = diagram.screen
  sites = diagram.placements.map(placed => Site {
    symbol_index: placed.symbol_index,
    origin: screen.offset(placed.area.x, placed.area.y),
    area: placed.area,
  })

  masks = diagram.symbols.map(symbol => masks_of(screen, symbol))
  Checker { screen, masks, sites, pattern: unknown_strip(screen) }
}

fn masks_of(screen: Screen, symbol: Symbol) -> List<StateMask> {
  symbol.faces.map(face => StateMask {
    state: face.state,
    mask: Mask(screen, symbol, face.picture),
  })
}

// Rows of the screen that are filled with the unknown pattern, up to where it repeats.
fn unknown_strip(screen: Screen) -> List<u8> {
  strip = Screen { ..screen, height: unknown_period }
  var bytes = strip.new_frame()
  for y in 0..strip.height {
    for x in 0..strip.width { strip.set_pixel(edit bytes, x, y, unknown_color(x, y)) }
  }

  bytes
}

// Checks every symbol, covers those that fail with the unknown pattern, and returns an alarm for
// each of them, in the layout's order. Call it after all other drawing, just before the frame is
// shown.
pub fn Checker.check(self, edit frame: [u8], states: [State]) -> List<Alarm> fails FrameError {
  claim succeeds == (frame.size == @screen.frame_size() and states.size == @sites.size)
  claim if succeeds { @lists_failures(result, @sites.size, old frame, states) }
  claim if fails or result.is_empty() { frame == old frame }

  alarms = @inspect(frame, states)
  for alarm in alarms { @cover(edit frame, @sites[alarm.element]) }
  alarms
}

// Returns the alarms that `check` would, but covers nothing. It's for a frame that can only be
// read.
pub fn Checker.inspect(self, frame: [u8], states: [State]) -> List<Alarm> fails FrameError {
  claim succeeds == (frame.size == @screen.frame_size() and states.size == @sites.size)
  claim if succeeds { @lists_failures(result, @sites.size, frame, states) }

  check_sizes(@screen, @sites.size, frame, states)

  var alarms = List<Alarm>()
  for element, site in @sites {
    if @failure(site, frame, states[element]) is some(reason) {
      alarms.push(Alarm { element, reason })
    }
  }

  alarms
}

fn Checker.failure(self, site: Site, frame: [u8], state: State) -> Reason? {
  wanted = @masks[site.symbol_index].first_where(candidate => candidate.state == state)
    else return :no_picture
  if wanted.mask.matches(frame, site.origin) { none } else { :wrong_pixels }
}

fn Checker.cover(self, edit frame: [u8], site: Site) {
  (stride, row_size) = (@screen.stride(), site.area.width * @screen.format.pixel_bytes)
  for y in 0..site.area.height {
    pattern_row = @pattern[y % unknown_period * stride..][..row_size]
    frame[site.origin + y * stride..][..row_size].copy_from(pattern_row)
  }
}

// Of the first `count` elements, each one that fails has an alarm, and no other has.
spec fn Checker.lists_failures(
  self,
  alarms: [Alarm],
  count: Int,
  frame: [u8],
  states: [State],
) -> Bool {
  count <= @sites.size
    and count <= states.size
    and (every alarm in alarms {
      alarm.element < count
        and @failure(@sites[alarm.element], frame, states[alarm.element]) == alarm.reason
    })
    and every element in 0..count {
      @failure(@sites[element], frame, states[element]) is none
        or any alarm in alarms { alarm.element == element }
    }
}
