// Fonts, which have a picture for each character that a field can show.

part of symbol_set

pub data Glyph { character: Char, picture: Picture }

// A font is the symbol of one cell, whose states are its characters and `unused`. So it's held to
// the same rules of likeness as any symbol, and has its essential pixels by the same rule.
pub type Font { pub readonly symbol: Symbol }
  claim @symbol.is_font

// Each case starts with the font's name.
pub type FontError = no_characters(Text) | repeated_character(Text, Char) | mixed_sizes(Text)

FontError is Shown {
  fn text(self) -> Text {
    match self {
      :no_characters(name) => "font {name} needs at least one character"
      :repeated_character(name, character) => "font {name} has two pictures for \"{character}\""
      :mixed_sizes(name) => "the pictures of font {name} aren't all the same size"
    }
  }
}

// `unused` is shown in each cell that's left over after a field's text.
pub fn Font.new(name: Str, glyphs: [Glyph], unused: Picture) -> Font fails FontError {
  claim succeeds
    == (glyphs.size >= 1 and every index, glyph in glyphs {
      glyph.picture.width == unused.width
        and glyph.picture.height == unused.height
        and every earlier in 0..index { glyphs[earlier].character != glyph.character }
    })

  claim if succeeds {
    result.symbol.name == name
      and result.symbol.faces.size == glyphs.size + 1
      and result.symbol.faces[glyphs.size] == Face { state: :unused, picture: unused }
      and every index, glyph in glyphs {
        result.symbol.faces[index].state == :character(glyph.character)
          and result.symbol.faces[index].picture == glyph.picture
      }
  }

  if glyphs.is_empty() { fail :no_characters(name) }

  (width, height) = (unused.width, unused.height)
  for index, glyph in glyphs {
    if glyph.picture.width != width or glyph.picture.height != height { fail :mixed_sizes(name) }
    if glyphs[..index].any(earlier => earlier.character == glyph.character) {
      fail :repeated_character(name, glyph.character)
    }
  }

  var faces =
    glyphs.map(glyph => Face { state: :character(glyph.character), picture: glyph.picture })
  faces.push(Face { state: :unused, picture: unused })
  Font { symbol: Symbol { name, width, height, faces, is_font: true } }
}
