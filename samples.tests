// Samples that the tests of several modules share.

import ./colors { Color }
import ./pictures { Picture }
import ./signaling { Aspect }
import ./symbol_set { Face }

pub const black = Color(0, 0, 0)
pub const red = Color(255, 0, 0)
pub const green = Color(0, 255, 0)

// An 8 by 8 face that's black, apart from its first `count` pixels.
pub fn lit(aspect: Aspect, count: Int, color: Color = red) -> Face {
  picture = Picture(8, 8, (x, y) => if y * 8 + x < count { color } else { black })
  Face { state: :signal(aspect), picture }
}
