// Pictures that hold a patch of the unknown pattern, or of squares like it, as a caller sees them.

import ./samples {
  black, checkerboard, framed, gray, green, magenta, plain, signal_of, verdict, white,
}
import ../trackcheck { Color, Font, Format, Glyph, Rect, Symbol }

const unknown = "signal(stop) of symbol mine looks too like the unknown pattern"

// The standard symbols, and one whose stop is `stop_at` in an area, where its proceed is green.
fn with_mine(
  width: Int,
  height: Int,
  area: Rect,
  ground: Color,
  stop_at: fn(Int, Int) -> Color,
) -> List<Symbol> {
  stop = framed(width, height, area, ground, stop_at)
  proceed = framed(width, height, area, ground, (_, _) => green)
  trackcheck.standard_symbols() + [signal_of("mine", stop, proceed)]
}

test "the cover's checkerboard is refused under a blank row, or inside a blank border" {
  set_time_limit(120s)
  (width, height, area, background) = each(
    (48, 17, Rect(0, 1, 48, 16), black),
    (50, 18, Rect(1, 1, 48, 16), black),
    (48, 17, Rect(0, 1, 48, 16), gray),
  )

  symbols = with_mine(width, height, area, background, (x, y) => checkerboard(x, y))
  expect verdict([], symbols, each(Format.all), background) == unknown
}

test "a character that's the cover's checkerboard under a blank row is refused" {
  area = Rect(0, 1, 16, 24)
  glyph = Glyph {
    character: '?',
    picture: framed(16, 25, area, black, (x, y) => checkerboard(x, y)),
  }

  font = Font("mine", [glyph], framed(16, 25, area, black, (_, _) => green))
  expect verdict([font], trackcheck.standard_symbols())
    == `"?" of font mine looks too like the unknown pattern`
}

fn verdict_on_stop(stop_at: fn(Int, Int) -> Color) -> Text {
  verdict([], with_mine(48, 16, Rect(0, 0, 48, 16), black, stop_at))
}

test "magenta and white squares of 3, 5 or 8 pixels are refused" {
  size = each(3, 5, 8)
  expect verdict_on_stop((x, y) => checkerboard(x, y, size)) == unknown
}

test "squares of 2 pixels are accepted, and so is plain white or magenta" {
  set_time_limit(120s)
  expect verdict_on_stop((x, y) => checkerboard(x, y, 2)) == "accepted"
  expect verdict_on_stop((_, _) => white) == "accepted"
  expect verdict_on_stop((_, _) => magenta) == "accepted"
}

test "a patch has to differ from the pattern in 16 pixels" {
  (count, expected) = each((15, unknown), (16, "accepted"))
  stop = framed(16, 16, Rect(4, 4, 8, 8), black, (x, y) => {
    if y * 8 + x < count { black } else { checkerboard(x, y) }
  })

  mine = signal_of("mine", stop, plain(16, 16, green))
  expect verdict([], trackcheck.standard_symbols() + [mine]) == expected
}
