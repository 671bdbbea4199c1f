// Compares a symbol's essential pixels with a frame, several words at a time. Each cell of a field
// counts as a symbol here.

part proofs/word_masks

import ./colors { Color, Format, byte_at }
import ./essentials { Essentials }
import ./pictures { Picture }
import ./rules { shows_picture }
import ./screens { Screen }
import ./symbol_set { Symbol }

const block_words = 4
const block_bytes = 8 * block_words

// A run of the frame, `offset` bytes after the symbol's top left pixel. `essential` has a 1 for
// each visible bit of an essential pixel, and `expected` has those bits' values.
type Block { offset: Size, essential: [u64; block_words], expected: [u64; block_words] }

// What one state of one symbol has to look like, wherever it is on a screen. There are blocks only
// where there are essential pixels, and `reach` is where the furthest block ends.
pub type Mask { blocks: List<Block>, reach: Size }
  claim every block in @blocks { block.offset + block_bytes <= @reach }

// The bytes, from the symbol's corner on, have the bits that the mask expects.
pub spec fn Mask.accepts(self, bytes: [u8]) -> Bool {
  every block in @blocks { block.accepts(bytes) }
}

pub fn Mask.new(screen: Screen, essentials: Essentials, picture: Picture) -> Mask {
  require essentials.format == screen.format, essentials.fits(picture)

  // The rows of a wider symbol would run into each other, but no layout can use one.
  spec fits = essentials.symbol.width <= screen.width
  claim if fits {
    every bytes: List<u8> {
      result.accepts(bytes) == shows_picture(screen, bytes, 0, 0, essentials.symbol, picture)
    }
  }

  (symbol, format) = (essentials.symbol, screen.format)
  var mask = Mask { blocks: [], reach: 0 }
  for y in 0..symbol.height {
    invariant if fits { mask.is_built_up_to(0, y, screen, symbol, picture) }

    for x in 0..symbol.width {
      invariant if fits { mask.is_built_up_to(x, y, screen, symbol, picture) }

      if not essentials.has(x, y) { continue }
      mask.add_pixel(y * screen.stride() + x * format.pixel_bytes, format, picture.at(x, y))
    }
  }

  mask
}

fn Mask.add_pixel(edit self, offset: Size, format: Format, color: Color) {
  claim if (old self).ends_by(offset) { @ends_by(offset + format.pixel_bytes) }
  claim if (old self).ends_by(offset) {
    every bytes: List<u8> {
      @accepts(bytes) == ((old self).accepts(bytes) and format.stores(bytes, offset, color))
    }
  }

  (visible, expected) = (format.visible_bits.le_bytes(), format.encode(color).le_bytes())
  for k in 0..format.pixel_bytes {
    invariant if (old self).ends_by(offset) { @ends_by(offset + k) }
    invariant if (old self).ends_by(offset) {
      every bytes: List<u8> {
        @accepts(bytes)
          == ((old self).accepts(bytes)
            and every j in 0..k { agree(byte_at(bytes, offset + j), visible[j], expected[j]) })
      }
    }

    @add_byte(offset + k, visible[k], expected[k])
  }

  prove every bytes: List<u8> {
    format.stores(bytes, offset, color) == every j in 0..format.pixel_bytes {
      agree(byte_at(bytes, offset + j), visible[j], expected[j])
    }
  } by {
    stored_bytes_agree(format, bytes, offset, color)
  }
}

fn Mask.add_byte(edit self, offset: Size, essential: u8, expected: u8) {
  claim if (old self).ends_by(offset) { @ends_by(offset + 1) }
  claim if (old self).ends_by(offset) {
    every bytes: List<u8> {
      @accepts(bytes)
        == ((old self).accepts(bytes) and agree(byte_at(bytes, offset), essential, expected))
    }
  }

  if not (@blocks.last() is some(last) and 0 <= offset - last.offset < block_bytes) {
    @blocks.push(Block { offset, essential: [0; block_words], expected: [0; block_words] })
    @reach = max(@reach, offset + block_bytes)
  }

  @blocks[@blocks.size - 1].add_byte(offset, essential, expected)
}

fn Block.add_byte(edit self, offset: Size, essential: u8, expected: u8) {
  require 0 <= offset - @offset < block_bytes
  claim @offset == old @offset
  claim if (old self).ends_by(offset) { @ends_by(offset + 1) }
  claim if (old self).ends_by(offset) {
    every bytes: List<u8> {
      @accepts(bytes)
        == ((old self).accepts(bytes) and agree(byte_at(bytes, offset), essential, expected))
    }
  }

  at = offset - @offset
  add_to_words(edit @essential, at, essential)
  add_to_words(edit @expected, at, expected)
}

fn add_to_words(edit words: [u64; block_words], at: Size, byte: u8) {
  require at < block_bytes
  claim every k in 0..block_bytes {
    byte_in(words, k) == if k == at { byte_in(old words, k) | byte } else { byte_in(old words, k) }
  }

  words[at / 8] |= u64(byte) << (at % 8 * 8)
}

// Whether every essential pixel is right, for a symbol whose top left pixel is at byte `origin`.
pub fn Mask.matches(self, frame: [u8], origin: Size) -> Bool {
  require origin <= frame.size
  claim result == @accepts(frame[origin..])

  rest = frame[origin..]
  if @reach <= rest.size { @matches_whole_blocks(rest) } else { @matches_near_end(rest) }
}

simd fn Mask.matches_whole_blocks(self, bytes: [u8]) -> Bool {
  require @reach <= bytes.size
  claim result == @accepts(bytes)

  var wrong = [u64(0); block_words]
  for index, block in @blocks {
    // A wrong bit in any block so far is still set in `wrong`.
    invariant (wrong == [u64(0); block_words]) == every k in 0..index { @blocks[k].accepts(bytes) }

    run = bytes[block.offset..block.offset + block_bytes]
    spec before = wrong
    for k in 0..block_words {
      invariant every j in 0..block_words {
        (wrong[j] == 0) == (before[j] == 0 and (j >= k or block.accepts_word(bytes, j)))
      }

      proof word_tests_its_bytes(block, bytes, k, run.load_le64(8 * k))
      wrong[k] |= (run.load_le64(8 * k) ^ block.expected[k]) & block.essential[k]
    }

    proof words_make_a_block(block, bytes)
  }

  wrong == [u64(0); block_words]
}

// In the screen's last corner, a block can hang over the frame's end. That part is never essential.
fn Mask.matches_near_end(self, bytes: [u8]) -> Bool {
  claim result == @accepts(bytes)

  for block in @blocks {
    for k in 0..block_words {
      invariant every j in 0..k { block.accepts_word(bytes, j) }

      word = bytes[min(block.offset + 8 * k, bytes.size)..].load_le64_padded()
      proof word_tests_its_bytes(block, bytes, k, word)
      if ((word ^ block.expected[k]) & block.essential[k]) != 0 { return false }
    }
  }

  true
}
