import ./test/samples { black }

fn last_pixel_set(format: Format, padding: u16) -> List<u8> {
  screen = Screen { width: 1, height: 2, format, padding }
  var frame = screen.new_frame()
  screen.set_pixel(edit frame, 0, 1, Color(0xf8, 0x44, 0x18))
  frame
}

test last_pixel_set {
  :rgb565, 0   => [0, 0, 0x23, 0xfa]
  :rgb888, 1   => [0, 0, 0, 0, 0x18, 0x44, 0xf8, 0]
  :xrgb8888, 0 => [0, 0, 0, 0, 0x18, 0x44, 0xf8, 0]
}

type Near = Int where -4 <= it <= 8
type Small = Int where 1 <= it <= 12

test "a fill colors just the part of its area that's on the screen" (
  format: Format,
  padding: u8,
  corner: (Near, Near),
  size: (Small, Small),
  color: Color,
) {
  screen = Screen { width: 7, height: 5, format, padding }
  area = Rect(corner.0, corner.1, size.0, size.1)
  var frame = screen.new_frame()
  screen.fill(edit frame, area, color)
  for y in 0..5 {
    for x in 0..7 {
      expected = if area.has(x, y) { format.shown(color) } else { black }
      expect screen.pixel(frame, x, y) == expected
    }
  }
}

test "a fill leaves each row's padding as it was" {
  screen = Screen { width: 1, height: 3, format: :rgb565, padding: 1 }
  var frame: List<u8> = [9, 9, 1, 9, 9, 2, 9, 9, 3]
  screen.fill(edit frame, screen.area(), black)
  expect frame == [0, 0, 1, 0, 0, 2, 0, 0, 3]
}
