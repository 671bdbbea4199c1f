// Compares a symbol's essential pixels with a frame, several words at a time.

import ./pictures { Picture }
import ./screens { Screen }
import ./symbol_set { Symbol }

const block_words = 4
const block_bytes = 8 * block_words

// A run of the frame, `offset` bytes after the symbol's top left pixel. `essential` has a 1 for
// each visible bit of an essential pixel, and `expected` has those bits' values.
type Block { offset: Size, essential: [u64; block_words], expected: [u64; block_words] }

// What one state of one symbol has to look like, wherever it is on a screen. There are blocks only
// where there are essential pixels, and `reach` is where the furthest block ends.
pub type Mask { blocks: List<Block>, reach: Size }

pub fn Mask.new(screen: Screen, symbol: Symbol, picture: Picture) -> Mask {
  require picture.width == symbol.width, picture.height == symbol.height

  format = screen.format
  visible = format.visible_bits.le_bytes()
  var mask = Mask { blocks: [], reach: 0 }
  for y in 0..symbol.height {
    for x in 0..symbol.width {
      if not symbol.is_essential(format, x, y) { continue }
      offset = y * screen.stride() + x * format.pixel_bytes
      expected = format.encode(picture.at(x, y)).le_bytes()
      for k in 0..format.pixel_bytes { mask.add_byte(offset + k, visible[k], expected[k]) }
    }
  }

  mask
}

fn Mask.add_byte(edit self, offset: Size, essential: u8, expected: u8) {
  if not (@blocks.last() is some(last) and 0 <= offset - last.offset < block_bytes) {
    @blocks.push(Block { offset, essential: [0; block_words], expected: [0; block_words] })
    @reach = max(@reach, offset + block_bytes)
  }

  edit block = @blocks[@blocks.size - 1]
  at = offset - block.offset
  block.essential[at / 8] |= u64(essential) << (at % 8 * 8)
  block.expected[at / 8] |= u64(expected) << (at % 8 * 8)
}

// Whether every essential pixel is right, for a symbol whose top left pixel is at byte `origin`.
pub fn Mask.matches(self, frame: [u8], origin: Size) -> Bool {
  rest = frame[origin..]
  if @reach <= rest.size { @matches_whole_blocks(rest) } else { @matches_near_end(rest) }
}

simd fn Mask.matches_whole_blocks(self, bytes: [u8]) -> Bool {
  require @reach <= bytes.size

  var wrong = [u64(0); block_words]
  for block in @blocks {
    run = bytes[block.offset..][..block_bytes]
    for k in 0..block_words {
      wrong[k] |= (run.load_le64(8 * k) ^ block.expected[k]) & block.essential[k]
    }
  }

  wrong == [u64(0); block_words]
}

// In the screen's last corner, a block can hang over the frame's end. That part is never essential.
fn Mask.matches_near_end(self, bytes: [u8]) -> Bool {
  for block in @blocks {
    for k in 0..block_words {
      word = bytes[min(block.offset + 8 * k, bytes.size)..].load_le64_padded()
      if ((word ^ block.expected[k]) & block.essential[k]) != 0 { return false }
    }
  }

  true
}
