// Colors, and how a framebuffer stores them.

pub data Color { red: u8, green: u8, blue: u8 }

pub fn Color.new(red: u8, green: u8, blue: u8) -> Color { Color { red, green, blue } }

// The largest difference between the two colors in any one channel.
pub fn Color.contrast(self, other: Color) -> Int {
  spec gaps = [@red - other.red, @green - other.green, @blue - other.blue]
  claim every gap in gaps { -result <= gap <= result }
  claim result >= 0 and any gap in gaps { gap == result or gap == -result }

  red = (Int(@red) - other.red).abs()
  green = (Int(@green) - other.green).abs()
  blue = (Int(@blue) - other.blue).abs()
  max(red, max(green, blue))
}

// A pixel is a little-endian number with blue in its low bits. Only `visible_bits` affect its
// color.
pub table Format | pixel_bytes: Size | visible_bits: u32 {
  rgb565         | 2                 | 0xffff
  rgb888         | 3                 | 0xff_ffff
  xrgb8888       | 4                 | 0xff_ffff
}

// What claims mean by a pixel having a color. It's written without `encode`, to be a check on that.
pub spec fn Format.stores(self, bytes: [u8], at: Int, color: Color) -> Bool {
  match self {
    :rgb565 => byte_at(bytes, at) == color.green / 4 % 8 * 32 + color.blue / 8
      and byte_at(bytes, at + 1) == color.red / 8 * 8 + color.green / 32
    :rgb888 | :xrgb8888 => byte_at(bytes, at) == color.blue
      and byte_at(bytes, at + 1) == color.green
      and byte_at(bytes, at + 2) == color.red
  }
}

pub spec fn byte_at(bytes: [u8], at: Int) -> u8 {
  if 0 <= at < bytes.size { bytes[at] } else { 0 }
}

pub fn Format.encode(self, color: Color) -> u32 {
  claim @stores(result.le_bytes(), 0, color) and (result & ~@visible_bits) == 0

  (red, green, blue) = (u32(color.red), u32(color.green), u32(color.blue))
  match self {
    :rgb565 => ((red >> 3) << 11) | ((green >> 2) << 5) | (blue >> 3)
    :rgb888 | :xrgb8888 => (red << 16) | (green << 8) | blue
  }
}

pub fn Format.decode(self, pixel: u32) -> Color {
  claim @encode(result) == (pixel & @visible_bits)

  match self {
    :rgb565 => Color(widen(pixel >> 11, 5), widen(pixel >> 5, 6), widen(pixel, 5))
    :rgb888 | :xrgb8888 => Color(u8.wrap(pixel >> 16), u8.wrap(pixel >> 8), u8.wrap(pixel))
  }
}

// The color that appears when this one is drawn, which differs if the format has too few bits.
pub fn Format.shown(self, color: Color) -> Color {
  claim if self is not :rgb565 { result == color }
  claim if self is :rgb565 {
    result.red == Int(color.red) / 8 * 33 / 4
      and result.green == Int(color.green) / 4 * 65 / 16
      and result.blue == Int(color.blue) / 8 * 33 / 4
  }

  claim result.contrast(color) <= 7

  @decode(@encode(color))
}

// Stretches the low `count` bits to eight by repeating them, so that all ones becomes 255.
fn widen(bits: u32, count: Int) -> u8 {
  require 4 <= count <= 7

  high = u8.wrap(bits) <<% (8 - count)
  high | (high >> count)
}

expect Color(10, 200, 0).contrast(Color(40, 100, 90)) == 100
expect Format.rgb565.shown(Color(255, 255, 255)) == Color(255, 255, 255)
expect Format.rgb565.shown(Color(7, 4, 128)) == Color(0, 4, 132)
