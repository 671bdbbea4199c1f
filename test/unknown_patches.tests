// Pictures that hold a patch of the unknown pattern, or of squares like it, as a caller sees them.

import ./samples { black, green, verdict }
import ../trackcheck { Color, Face, Font, Format, Glyph, Picture, Rect, Symbol }

const magenta = Color(255, 0, 255)
const white = Color(255, 255, 255)
const gray = Color(128, 128, 128)
const unknown = "signal(stop) of symbol mine looks too like the unknown pattern"

// The cover's squares have a size of 4.
fn squares(size: Int, x: Int, y: Int) -> Color {
  if (x / size + y / size) % 2 == 0 { magenta } else { white }
}

// A picture that has `inside` in one area, counting from its corner, and `around` elsewhere.
fn framed(
  width: Int,
  height: Int,
  area: Rect,
  around: Color,
  inside: fn(Int, Int) -> Color,
) -> Picture {
  Picture(width, height, (x, y) => {
    if area.has(x, y) { inside(x - area.x, y - area.y) } else { around }
  })
}

// The standard symbols, and one whose stop is `stop_at` in an area, where its proceed is green.
fn with_mine(
  width: Int,
  height: Int,
  area: Rect,
  around: Color,
  stop_at: fn(Int, Int) -> Color,
) -> List<Symbol> {
  mine = Symbol("mine", [
    Face { state: :signal(:stop), picture: framed(width, height, area, around, stop_at) },
    Face {
      state: :signal(:proceed),
      picture: framed(width, height, area, around, (_, _) => green),
    },
  ])

  trackcheck.standard_symbols() + [mine]
}

test "the cover's checkerboard is refused under a blank row, or inside a blank border" {
  set_time_limit(120s)
  (width, height, area, background) = each(
    (48, 17, Rect(0, 1, 48, 16), black),
    (50, 18, Rect(1, 1, 48, 16), black),
    (48, 17, Rect(0, 1, 48, 16), gray),
  )

  symbols = with_mine(width, height, area, background, (x, y) => squares(4, x, y))
  expect verdict([], symbols, each(Format.all), background) == unknown
}

test "a character that's the cover's checkerboard under a blank row is refused" {
  area = Rect(0, 1, 16, 24)
  glyph = Glyph { character: '?', picture: framed(16, 25, area, black, (x, y) => squares(4, x, y)) }
  font = Font("mine", [glyph], framed(16, 25, area, black, (_, _) => green))
  expect verdict([font], trackcheck.standard_symbols())
    == `"?" of font mine looks too like the unknown pattern`
}

fn verdict_on_stop(stop_at: fn(Int, Int) -> Color) -> Text {
  verdict([], with_mine(48, 16, Rect(0, 0, 48, 16), black, stop_at))
}

test "magenta and white squares of 3, 5 or 8 pixels are refused" {
  size = each(3, 5, 8)
  expect verdict_on_stop((x, y) => squares(size, x, y)) == unknown
}

test "squares of 2 pixels are accepted, and so is plain white or magenta" {
  set_time_limit(120s)
  expect verdict_on_stop((x, y) => squares(2, x, y)) == "accepted"
  expect verdict_on_stop((_, _) => white) == "accepted"
  expect verdict_on_stop((_, _) => magenta) == "accepted"
}

test "a patch has to differ from the pattern in 16 pixels" {
  (count, expected) = each((15, unknown), (16, "accepted"))
  stop = framed(16, 16, Rect(4, 4, 8, 8), black, (x, y) => {
    if y * 8 + x < count { black } else { squares(4, x, y) }
  })

  mine = Symbol("mine", [
    Face { state: :signal(:stop), picture: stop },
    Face { state: :signal(:proceed), picture: Picture(16, 16, (_, _) => green) },
  ])

  expect verdict([], trackcheck.standard_symbols() + [mine]) == expected
}
