import ./geometry { Extent, Rect }
import ./test/samples {
  black, blue, framed, green, lit, plain, red, solid, square, square_glyph, square_font, verdict,
}
import ./signaling { Aspect }
import ./symbol_set { Font, Glyph }

fn check_faces(faces: [Face], format: Format = :xrgb8888, rule: Distinctness = Distinctness {}) {
  rule.check(format, [Symbol("a", faces)])
}

// It's black, apart from one faint pixel that keeps it from being a blank screen.
fn unlit(aspect: Aspect) -> Face { lit(aspect, 1, Color(1, 1, 1)) }

test "two states have to differ in 16 pixels" {
  expect check_faces([lit(:stop, 16), lit(:proceed, 1, green)]) succeeds
  expect check_faces([lit(:stop, 15), lit(:proceed, 1, green)]) fails TooAlike.states(_, _)
  expect check_faces([lit(:stop, 20), lit(:proceed, 5)]) fails TooAlike.states(_, _)
}

test "a pixel only counts if a channel differs by 64" {
  (enough, faint) = each(
    (Color(64, 0, 0), Color(63, 63, 63)),
    (Color(0, 64, 0), Color(0, 63, 0)),
    (Color(0, 0, 64), Color(0, 0, 63)),
  )
  expect check_faces([lit(:stop, 64, enough), unlit(:proceed)]) succeeds
  expect check_faces([lit(:stop, 64, faint), lit(:proceed, 0)]) fails TooAlike.states(_, _)
}

test "colors are compared as the screen shows them" {
  rule = Distinctness { min_pixels: 1, min_contrast: 1 }
  faces = [lit(:stop, 1, Color(7, 3, 7)), unlit(:proceed)]
  expect check_faces(faces, :xrgb8888, rule) succeeds
  expect check_faces(faces, :rgb565, rule) fails TooAlike.states(_, _)
}

test "the refusal names the two states, even if they aren't next to each other" {
  symbol = Symbol("home", [lit(:stop, 30), lit(:caution, 0), lit(:proceed, 31)])
  var message = ""
  Distinctness {}.check(:rgb888, [symbol]) catch e { message = "{e}" }
  expect message == "signal(stop) of symbol home looks too like signal(proceed) of symbol home"
}

test "two symbols may share a picture only if it means the same in both" {
  usual = Symbol("usual", [lit(:stop, 30, red), lit(:proceed, 30, green)])
  same = Symbol("same", usual.faces)
  swapped = Symbol("swapped", [lit(:stop, 30, green), lit(:proceed, 30, red)])
  expect Distinctness {}.check(:rgb888, [usual, same]) succeeds
  expect Distinctness {}.check(:rgb888, [usual, same, swapped]) fails :states(_, _)
}

// A face with the unknown pattern in its top half, apart from the first `count` pixels.
fn half_unknown(count: Int) -> Face {
  picture = Picture(8, 8, (x, y) => {
    if y * 8 + x < count { green } else if y < 4 { unknown_color(x, y) } else { black }
  })

  Face { state: :signal(:proceed), picture }
}

test "a state has to differ from the unknown pattern in 16 essential pixels" {
  expect check_faces([unlit(:stop), half_unknown(16)]) succeeds
  expect check_faces([unlit(:stop), half_unknown(15)]) fails TooAlike.unknown_pattern(_)
}

test "the refusal names the state that looks like the unknown pattern" {
  var message = ""
  check_faces([lit(:stop, 0), half_unknown(15)]) catch e { message = "{e}" }
  expect message == "signal(proceed) of symbol a looks too like the unknown pattern"
}

test "a state that's the unknown pattern is refused, even if it starts with white" {
  picture = Picture(8, 8, unknown_color).mirrored()
  expect check_faces([
    lit(:stop, 32),
    Face { state: :signal(:proceed), picture },
  ]) fails TooAlike.unknown_pattern(_)
}

test "a state may be partly black and partly the background, but not wholly either" {
  on_blue = Distinctness { background: blue }
  stop = lit(:stop, 32)
  expect check_faces([stop, lit(:proceed, each(1, 31), blue)], rule: on_blue) succeeds
  expect check_faces([stop, lit(:proceed, each(0, 32), blue)], rule: on_blue) fails :blank_screen(_)
}

// Its right half is essential. In its left half, the first `count` pixels of the pattern are
// `color`.
fn beside_patch(count: Int, color: Color) -> List<Face> {
  [solid(:stop, red, 16, 8), solid(:proceed, green, 16, 8)].map(face => {
    picture = Picture(16, 8, (x, y) => {
      if x >= 8 {
        face.picture.at(x, y)
      } else if y * 8 + x < count {
        color
      } else {
        unknown_color(x, y)
      }
    })

    Face { ..face, picture }
  })
}

test "a patch needs 16 pixels that differ, whatever the measure asks for, and essential or not" {
  rule = Distinctness { min_pixels: each(1, 16, 40) }
  expect check_faces(beside_patch(16, black), rule: rule) succeeds
  expect check_faces(beside_patch(15, black), rule: rule) fails :unknown_pattern(_)
}

test "a patch is judged by the measure's contrast, as the screen shows it" {
  // This is 63 from white, but rgb565 shows it as 60.
  faces = beside_patch(16, Color(255, 192, 255))
  lower = Distinctness { min_contrast: 63 }
  expect check_faces(faces, :xrgb8888) fails :unknown_pattern(_)
  expect check_faces(faces, :xrgb8888, lower) succeeds
  expect check_faces(faces, :rgb565, lower) fails :unknown_pattern(_)
}

// A face with one more row of black at the bottom.
fn taller(face: Face) -> Face {
  Face { ..face, picture: framed(8, 9, Rect(0, 0, 8, 8), black, (x, y) => face.picture.at(x, y)) }
}

test "one symbol's stop can't be another's proceed with a blank row added" {
  usual = Symbol("usual", [lit(:stop, 30, red), lit(:proceed, 30, green)])
  same = Symbol("same", usual.faces.map(taller))
  swapped = Symbol("swapped", [lit(:stop, 30, green), lit(:proceed, 30, red)].map(taller))
  expect Distinctness {}.check(:rgb888, [usual, same]) succeeds
  expect Distinctness {}.check(:rgb888, [usual, swapped]) fails :states(_, _)
}

test "a wide border only makes a difference if it shows against the background" {
  usual = Symbol("usual", [lit(:stop, 30, red), lit(:proceed, 30, green)])
  swapped = Symbol("swapped", [lit(:stop, 30, green), lit(:proceed, 30, red)].map(face => {
    picture = framed(16, 8, Rect(8, 0, 8, 8), black, (x, y) => face.picture.at(x, y))
    Face { ..face, picture }
  }))

  expect Distinctness {}.check(:rgb888, [usual, swapped]) fails :states(_, _)
  expect Distinctness { background: Color(0, 0, 64) }.check(:rgb888, [usual, swapped]) succeeds
}

// A black face that's 16 pixels wide, with an 8 by 8 lamp whose corner is at `left` and `top`.
fn lamp_face(aspect: Aspect, color: Color, left: Int, top: Int, height: Int = 16) -> Face {
  picture = framed(16, height, Rect(left, top, 8, 8), black, (_, _) => color)
  Face { state: :signal(aspect), picture }
}

test "one symbol's stop can't be another's proceed, moved by a pixel" {
  height = each(16, 17)
  a = Symbol("a", [lamp_face(:stop, red, 4, 4), lamp_face(:proceed, green, 4, 4)])
  b = Symbol("b", [lamp_face(:stop, green, 5, 4, height), lamp_face(:proceed, red, 5, 4, height)])
  expect Distinctness {}.check(:xrgb8888, [a, b]) fails :states(_, _)
}

test "a lamp can show its state by position, but only if it moves more than 2 pixels" {
  stop = lamp_face(:stop, red, 4, 4)
  expect check_faces([stop, lamp_face(:proceed, red, 6, 2)]) fails TooAlike.states(_, _)

  // At the nearest shift, exactly 16 pixels differ.
  faces = [stop, lamp_face(:proceed, red, 7, 4)]
  expect check_faces(faces) succeeds
  expect check_faces(faces, rule: Distinctness { min_pixels: 17 }) fails TooAlike.states(_, _)
}

test "a picture can be compared past either end of the longest one that there can be" {
  (width, height) = each((65_535, 1), (1, 65_535))
  long = Symbol("long", [solid(:stop, red, width, height), solid(:proceed, green, width, height)])
  dot = Symbol("dot", [solid(:stop, red, 1, 1), solid(:proceed, green, 1, 1)])
  expect Distinctness { min_pixels: 1 }.check(:xrgb8888, [long, dot]) succeeds
}

// It's the picture of "0", with the first `count` pixels of its square made green.
fn font_with_b(count: Int) -> Font {
  var picture = square(red)
  for at in 0..count { picture.pixels[(2 + at / 6) * 10 + 2 + at % 6] = green }
  glyphs = [square_glyph('0', red), square_glyph('É', green), Glyph { character: 'B', picture }]
  Font("mine", glyphs, square(blue))
}

test "two characters have to differ in 16 pixels" {
  expect verdict([font_with_b(15)]) == `"0" of font mine looks too like "B" of font mine`
  expect verdict([font_with_b(16)]) == "accepted"
}

test "a character can't look like an unused cell" {
  expect verdict([square_font("f", zero: blue)])
    == `"0" of font f looks too like the unused picture of font f`
}

test "two fonts may share a picture only if it's for the same character" {
  expect verdict([square_font("a"), square_font("b")]) == "accepted"
  expect verdict([square_font("a"), square_font("b", green, red)])
    == `"0" of font a looks too like "É" of font b`
}

test "a character can't look like a symbol's state" {
  lamp = Symbol("lamp", [solid(:stop, red, 6, 6), solid(:caution, Color(255, 255, 0), 6, 6)])
  expect verdict([], [lamp]) == "accepted"
  expect verdict([square_font("f")], [lamp])
    == `signal(stop) of symbol lamp looks too like "0" of font f`
}

test "neither a character nor an unused cell can look like the unknown pattern" {
  checkered = Picture(10, 10, (x, y) => unknown_color(x + 1, y + 3))
  expect verdict([Font("f", [Glyph { character: '#', picture: checkered }], square(blue))])
    == `"#" of font f looks too like the unknown pattern`
  expect verdict([Font("f", [square_glyph('0', red)], checkered)])
    == "the unused picture of font f looks too like the unknown pattern"
}

// Only the top half is essential, and in "#" it's the unknown pattern from column `left` on.
fn half_checkered_font(width: Extent, left: Int) -> Font {
  picture = Picture(width, 8, (x, y) => if y < 4 { unknown_color(left + x, y) } else { black })
  Font("f", [Glyph { character: '#', picture }], plain(width, 8, black))
}

test "no cell of a field's cover can pass for a character" {
  (width, left) = each((16, 0), (20, 4), (18, 6), (17, 7))
  expect verdict([half_checkered_font(width, left)])
    == `"#" of font f looks too like the unknown pattern`
}

test "essential pixels aren't compared with a part of the pattern that can't cover them" {
  expect verdict([half_checkered_font(16, 4)]) == "accepted"

  faces = half_checkered_font(20, 4).symbol.faces
  stop = Face { ..faces[0], state: :signal(:stop) }
  dark = Picture(20, 8, (_, y) => if y < 4 { Color(1, 1, 1) } else { black })
  expect check_faces([stop, Face { state: :signal(:proceed), picture: dark }]) succeeds
}
