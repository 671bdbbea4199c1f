import ./colors { Format }
import ./test/samples { black, green, red, signal_of }

// Each # is essential. They include the first pixel and the last, and a run longer than a block.
const shape: List<Text> = [
  "#..#...............#",
  "....................",
  ".###################",
]

fn shaped(is_red: Bool) -> Picture {
  Picture(20, 3, (x, y) => if shape[y][x] != '#' { black } else if is_red { red } else { green })
}

test "flipping one bit of the frame matters exactly when it's a visible bit of an essential pixel" {
  screen = Screen { width: 23, height: 4, format: each(Format.all), padding: each(0, 5) }
  (left, top) = each((0, 0), (1, 0), (3, 1))
  symbol = signal_of("a", shaped(true), shaped(false))

  var frame = screen.new_frame(), essential_bytes = Set<Int>()
  for y in 0..3 {
    for x in 0..20 {
      if shape[y][x] != '#' { continue }
      screen.set_pixel(edit frame, left + x, top + y, red)
      for k in 0..min(screen.format.pixel_bytes, 3) {
        essential_bytes.add(screen.offset(left + x, top + y) + k)
      }
    }
  }

  essentials = Essentials(symbol, screen.format)
  origin = screen.offset(left, top)
  mask = Mask(screen, essentials, shaped(true))
  expect mask.matches(frame, origin)
  expect not Mask(screen, essentials, shaped(false)).matches(frame, origin)
  for at in 0..frame.size {
    for bit in 0..8 {
      frame[at] ^= u8(1) << bit
      expect mask.matches(frame, origin) == not essential_bytes.has(at)
      frame[at] ^= u8(1) << bit
    }
  }
}
