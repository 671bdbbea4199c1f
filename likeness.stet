// Refuses symbol sets in which an operator could take one state for another, for the unknown
// pattern or for a blank screen. A font counts as a symbol here.
//
// This file has the measure, and the order in which the rules are checked. Each rule has a file in
// likeness/, with its spec first and then its code:
// - state_pairs: a picture against those of other states, by way of sliding, marks and lanes
// - pattern_essentials: its essential pixels against the cover that would lie over them
// - pattern_whole: all of it against the unknown pattern
// - pattern_patches: each 8 by 8 patch of it against the unknown pattern
// - blank_screen: its essential pixels against black, and against the background

part likeness/errors, likeness/state_pairs, likeness/blank_screen
part likeness/pattern_essentials, likeness/pattern_whole, likeness/pattern_patches
part likeness/sliding, likeness/marks, likeness/lanes
part proofs/likeness, proofs/sliding, proofs/pattern_patches

import ./colors { Color, Format }
import ./essentials { Essentials }
import ./geometry { Extent, Rect, max_extent }
import ./pictures { Picture, is_magenta, magenta, unknown_color, unknown_period, white }
import ./signaling { State }
import ./symbol_set { Face, Symbol }

pub type PixelCount = Int where it >= 1
pub type Contrast = Int where 1 <= it <= 255

// Two pictures are distinct if at least `min_pixels` of their pixels differ by at least
// `min_contrast` in red, green or blue. Neither can be 0, so equal pictures are always refused.
// `background` is the color around the elements. Setup judges them on it, and the painter draws it.
pub data Distinctness {
  min_pixels: PixelCount = 16,
  min_contrast: Contrast = 64,
  background: Color = Color { red: 0, green: 0, blue: 0 },
}

// Whether two colors clearly differ, as the screen shows them.
fn Distinctness.tells_apart(self, format: Format, a: Color, b: Color) -> Bool {
  claim result == (format.shown(a).contrast(format.shown(b)) >= @min_contrast)

  // Whatever counts as a difference to the eye is one to the checker too.
  claim if result { format.encode(a) != format.encode(b) }

  a != b and format.shown(a).contrast(format.shown(b)) >= @min_contrast
}

// The set meets every rule.
pub spec fn Distinctness.is_met_by(self, format: Format, symbols: [Symbol]) -> Bool {
  opaque

  every symbol in symbols {
    @separates_essentials_and_whole(format, symbol)
      and @separates_patches(format, symbol)
      and @separates_from_blank(format, symbol)
      and every other in symbols { @separates(format, symbol, other) }
  }
}

spec fn Distinctness.separates_essentials_and_whole(self, format: Format, symbol: Symbol) -> Bool {
  every face in symbol.faces {
    @essentials_are_unlike_cover(format, symbol, face.picture)
      and essentials_mismatch_cover(format, symbol, face.picture)
      and @whole_is_unlike_pattern(format, face.picture)
  }
}

// Fails with the first fault that it finds. It goes through the symbols twice, because a patch of
// the pattern or a blank state is only reported if no symbol has any other likeness.
pub fn Distinctness.check(self, format: Format, symbols: [Symbol]) fails TooAlike {
  claim succeeds == @is_met_by(format, symbols)

  // Each picture is compared with every other, so it's prepared just once.
  prepared = symbols.map(symbol => @prepare_faces(format, symbol))
  var essentials = List<Essentials>()
  for index, symbol in symbols {
    invariant essentials.size == index and every done, found in essentials {
      found.symbol == symbols[done] and found.format == format
    }

    invariant every done in 0..index {
      @separates_essentials_and_whole(format, symbols[done])
        and every other in done..symbols.size { @separates(format, symbols[done], symbols[other]) }
    }

    // One symbol's stop mustn't look like another symbol's proceed, any more than like its own.
    for other in index..symbols.size {
      @check_pair(format, symbol, prepared[index], symbols[other], prepared[other], other == index)
    }

    essentials.push(Essentials(symbol, format))
    @check_essentials_and_whole(essentials[index])
  }

  prove every a in symbols {
    every b in symbols { @separates(format, a, b) }
  } by {
    separation_is_mutual(self, format, a, b)
  }

  for index, symbol in symbols {
    @check_patches(format, symbol)
    @check_against_blank(essentials[index])
  }
}

// These two rules go face by face together, so the error names the first face that breaks either.
fn Distinctness.check_essentials_and_whole(self, essentials: Essentials) fails TooAlike {
  claim succeeds == @separates_essentials_and_whole(essentials.format, essentials.symbol)

  (symbol, format) = (essentials.symbol, essentials.format)
  for face in symbol.faces {
    if @essentials_resemble_cover(essentials, face.picture)
        or @whole_resembles_pattern(format, face.picture) {
      fail :unknown_pattern(SymbolState { symbol: symbol.name, state: face.state })
    }
  }
}
