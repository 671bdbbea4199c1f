// Compares a symbol's essential pixels with a frame, several words at a time.

import hint
import ./pictures { Picture }
import ./screens { Screen }
import ./symbol_set { Symbol }

const block_words = 4
const block_bytes = 8 * block_words

// A run of the frame, `offset` bytes after the symbol's top left pixel. `essential` has a 1 for
// each visible bit of an essential pixel, and `expected` has those bits' values.
type Block { offset: Size, essential: [u64; block_words], expected: [u64; block_words] }

// What one state of one symbol has to look like, wherever it is on a screen. There are blocks only
// where there are essential pixels.
pub type Mask { blocks: List<Block> }

pub fn Mask.new(screen: Screen, symbol: Symbol, picture: Picture) -> Mask {
  require picture.width == symbol.width, picture.height == symbol.height

  format = screen.format
  visible = format.visible_bits.le_bytes()
  var mask = Mask { blocks: [] }
  for y in 0..symbol.height {
    for x in 0..symbol.width {
      if not symbol.is_essential(format, x, y) { continue }
      offset = y * screen.stride() + x * format.pixel_bytes
      expected = format.encode(picture.at(x, y)).le_bytes()
      for k in 0..format.pixel_bytes { mask.add_byte(offset + k, visible[k], expected[k]) }
    }
  }

  mask
}

fn Mask.add_byte(edit self, offset: Size, essential: u8, expected: u8) {
  if not (@blocks.last() is some(last) and 0 <= offset - last.offset < block_bytes) {
    @blocks.push(Block { offset, essential: [0; block_words], expected: [0; block_words] })
  }

  edit block = @blocks[@blocks.size - 1]
  at = offset - block.offset
  block.essential[at / 8] |= u64(essential) << (at % 8 * 8)
  block.expected[at / 8] |= u64(expected) << (at % 8 * 8)
}

// Whether every essential pixel is right, for a symbol whose top left pixel is at byte `origin`.
pub simd fn Mask.matches(self, frame: [u8], origin: Size) -> Bool {
  var wrong = [u64(0); block_words]
  for block in @blocks {
    words = load_block(frame, origin + block.offset)
    for k in 0..block_words {
      wrong[k] |= (words[k] ^ block.expected[k]) & block.essential[k]
    }
  }

  wrong == [u64(0); block_words]
}

inline fn load_block(frame: [u8], at: Size) -> [u64; block_words] {
  var words = [u64(0); block_words]
  if at + block_bytes <= frame.size {
    for k in 0..block_words { words[k] = frame.load_le64(at + 8 * k) }
  } else {
    // In the screen's last corner, a block can hang over the end. That part is never essential.
    hint.cold_path()
    for k in 0..block_words {
      words[k] = frame[min(at + 8 * k, frame.size)..].load_le64_padded()
    }
  }

  words
}
