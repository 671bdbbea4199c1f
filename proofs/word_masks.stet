// What blocks mean, a byte at a time, for the proofs about masks.

part of word_masks

spec fn agree(byte: u8, essential: u8, expected: u8) -> Bool {
  ((byte ^ expected) & essential) == 0
}

spec fn byte_in(words: [u64; block_words], at: Int) -> u8 {
  require 0 <= at < block_bytes

  byte_of(words[at / 8], at % 8)
}

spec fn Block.accepts(self, bytes: [u8]) -> Bool {
  every at in 0..block_bytes {
    agree(byte_at(bytes, @offset + at), byte_in(@essential, at), byte_in(@expected, at))
  }
}

// Nothing has been added at this offset or beyond, so a byte can be.
spec fn Block.ends_by(self, offset: Int) -> Bool {
  every at in 0..block_bytes {
    if @offset + at >= offset { byte_in(@essential, at) == 0 and byte_in(@expected, at) == 0 }
  }
}

spec fn Mask.ends_by(self, offset: Int) -> Bool {
  @blocks.size == 0 or @blocks[@blocks.size - 1].ends_by(offset)
}

// The mask tests just the essential pixels that come before this one.
spec fn Mask.is_built_up_to(
  self,
  column: Int,
  row: Int,
  screen: Screen,
  symbol: Symbol,
  picture: Picture,
) -> Bool {
  require picture.width == symbol.width, picture.height == symbol.height

  @ends_by(screen.address(column, row)) and every bytes: List<u8> {
    @accepts(bytes) == shows_up_to(column, row, screen, bytes, symbol, picture)
  }
}

spec fn shows_up_to(
  column: Int,
  row: Int,
  screen: Screen,
  bytes: [u8],
  symbol: Symbol,
  picture: Picture,
) -> Bool {
  require picture.width == symbol.width, picture.height == symbol.height

  every y in 0..symbol.height {
    every x in 0..symbol.width {
      if (y < row or (y == row and x < column)) and symbol.is_essential(screen.format, x, y) {
        screen.shows(bytes, x, y, picture.at(x, y))
      }
    }
  }
}

proof fn stored_bytes_agree(format: Format, bytes: [u8], offset: Int, color: Color) {
  spec visible = format.visible_bits.le_bytes()
  spec expected = format.encode(color).le_bytes()
  claim format.stores(bytes, offset, color) == every j in 0..format.pixel_bytes {
    agree(byte_at(bytes, offset + j), visible[j], expected[j])
  }

  // In every format, the first two bytes are wholly visible.
  prove agree(byte_at(bytes, offset), visible[0], expected[0])
    == (byte_at(bytes, offset) == expected[0])
  prove agree(byte_at(bytes, offset + 1), visible[1], expected[1])
    == (byte_at(bytes, offset + 1) == expected[1])
}

spec fn Block.accepts_word(self, bytes: [u8], k: Int) -> Bool {
  require 0 <= k < block_words

  every j in 0..8 {
    agree(byte_at(bytes, @offset + 8 * k + j), byte_of(@essential[k], j), byte_of(@expected[k], j))
  }
}

proof fn words_make_a_block(block: Block, bytes: [u8]) {
  claim block.accepts(bytes) == every k in 0..block_words { block.accepts_word(bytes, k) }
}

proof fn word_tests_its_bytes(block: Block, bytes: [u8], k: Int, word: u64) {
  require 0 <= k < block_words
  require every j in 0..8 { byte_of(word, j) == byte_at(bytes, block.offset + 8 * k + j) }
  claim (((word ^ block.expected[k]) & block.essential[k]) == 0) == block.accepts_word(bytes, k)
}
