import ./colors { Format }
import ./likeness { Distinctness }
import ./signaling { State }
import ./standard

const letters = font().symbol

fn picture_of(state: State) -> Picture {
  face = letters.faces.first_where(candidate => candidate.state == state) else panic("no such face")
  face.picture
}

test "the font has the digits and the capitals, white on black, in cells of 16 by 24" {
  characters =
    "0123456789ABCDEFGHIJKLMNOPQRSTUVWXYZ".chars.map(character => State.character(character))
  expect (letters.name, letters.width, letters.height) == ("standard", 16, 24)
  expect letters.faces.map(face => face.state) == characters + [:unused]
  for state in characters {
    expect Set.of(picture_of(state).pixels) == Set.of([black, white])
  }
}

test "an unused cell is a small gray dot" {
  expect picture_of(:unused).pixels.filter(color => color != black)
    == List.filled(16, Color(136, 136, 136))
}

test "no picture reaches the edge of its cell, so neighbors don't touch" {
  for face in letters.faces {
    for at, color in face.picture.pixels {
      expect color == black or Rect(1, 1, 14, 22).has(at % 16, at / 16)
    }
  }
}

test "the font is accepted with the standard symbols in every format" {
  set_time_limit(120s)
  expect Distinctness {}.check(each(Format.all), standard.symbols() + [letters]) succeeds
}

test "characters that are often confused differ in twice as many pixels as they have to" {
  glyphs = each("0O", "1I", "2Z", "5S", "8B").chars.map(character => {
    Glyph { character, picture: picture_of(:character(character)) }
  })

  pair = Font("pair", glyphs, picture_of(:unused))
  expect Distinctness { min_pixels: 32 }.check(:rgb565, [pair.symbol]) succeeds
}
