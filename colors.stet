// Colors, and how a framebuffer stores them.

pub data Color { red: u8, green: u8, blue: u8 }

pub fn Color.new(red: u8, green: u8, blue: u8) -> Color { Color { red, green, blue } }

// The largest difference between the two colors in any one channel.
pub fn Color.contrast(self, other: Color) -> Int {
  red = (Int(@red) - other.red).abs()
  green = (Int(@green) - other.green).abs()
  blue = (Int(@blue) - other.blue).abs()
  max(red, max(green, blue))
}

// A pixel is a little-endian number with blue in its low bits. Only `visible_bits` affect its
// color.
pub table Format | pixel_bytes: Size | visible_bits: u32 {
  rgb565         | 2                 | 0xffff
  rgb888         | 3                 | 0xff_ffff
  xrgb8888       | 4                 | 0xff_ffff
}

pub fn Format.encode(self, color: Color) -> u32 {
  (red, green, blue) = (u32(color.red), u32(color.green), u32(color.blue))
  match self {
    :rgb565 => ((red >> 3) << 11) | ((green >> 2) << 5) | (blue >> 3)
    :rgb888 | :xrgb8888 => (red << 16) | (green << 8) | blue
  }
}

pub fn Format.decode(self, pixel: u32) -> Color {
  claim @encode(result) == (pixel & @visible_bits)

  match self {
    :rgb565 => Color(widen(pixel >> 11, 5), widen(pixel >> 5, 6), widen(pixel, 5))
    :rgb888 | :xrgb8888 => Color(u8.wrap(pixel >> 16), u8.wrap(pixel >> 8), u8.wrap(pixel))
  }
}

// The color that appears when this one is drawn, which differs if the format has too few bits.
pub fn Format.shown(self, color: Color) -> Color { @decode(@encode(color)) }

// Stretches the low `count` bits to eight by repeating them, so that all ones becomes 255.
fn widen(bits: u32, count: Int) -> u8 {
  require 4 <= count <= 7

  high = u8.wrap(bits) <<% (8 - count)
  high | (high >> count)
}

expect Color(10, 200, 0).contrast(Color(40, 100, 90)) == 100
expect Format.rgb565.shown(Color(255, 255, 255)) == Color(255, 255, 255)
expect Format.rgb565.shown(Color(7, 4, 128)) == Color(0, 4, 132)
