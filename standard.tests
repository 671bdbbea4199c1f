import ./colors { Format }
import ./likeness { Distinctness }

test "the standard set is distinct in every format, with room to spare" {
  expect Distinctness { min_pixels: 48 }.check(each(Format.all), symbols()) succeeds
}

test "no flat color can pass for a state" {
  for symbol in symbols() {
    for face in symbol.faces {
      var essential_colors = Set<u32>()
      for at, color in face.picture.pixels {
        if symbol.is_essential(:rgb565, at % symbol.width, at / symbol.width) {
          essential_colors.add(Format.rgb565.encode(color))
        }
      }

      expect essential_colors.size >= 2
    }
  }
}
