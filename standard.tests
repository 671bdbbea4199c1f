import ./colors { Format }
import ./likeness { Distinctness }
import ./signaling { State }

test "the standard set is distinct in every format, with room to spare" {
  expect Distinctness { min_pixels: 48 }.check(each(Format.all), symbols()) succeeds
}

test "no flat color can pass for a state" {
  for symbol in symbols() {
    for face in symbol.faces {
      var essential_colors = Set<u32>()
      for at, color in face.picture.pixels {
        if symbol.is_essential(:rgb565, at % symbol.width, at / symbol.width) {
          essential_colors.add(Format.rgb565.encode(color))
        }
      }

      expect essential_colors.size >= 2
    }
  }
}

fn picture_of(name: Str, state: State) -> Picture {
  all = symbols()
  symbol = all.first_where(candidate => candidate.name == name) else panic("no such symbol")
  face = symbol.faces.first_where(candidate => candidate.state == state) else panic("no such face")
  face.picture
}

fn lamps(aspect: Aspect) -> List<Color> {
  picture = picture_of("signal_right", :signal(aspect))
  [13, 23, 33, 43].map(x => picture.at(x, 8))
}

test lamps {
  :stop                => [red, dark_gray, dark_gray, dark_gray]
  :caution             => [dark_gray, yellow, dark_gray, dark_gray]
  :preliminary_caution => [dark_gray, yellow, dark_gray, yellow]
  :proceed             => [dark_gray, dark_gray, green, dark_gray]
}

// The colors just past the fork, on the straight leg and on the branch.
fn legs(position: Position) -> (Color, Color) {
  picture = picture_of("switch_right_down", :switch(position, :route_set))
  (picture.at(24, 16), picture.at(15, 23))
}

test legs {
  :normal     => (white, black)
  :reversed   => (black, white)
  :undetected => (black, black)
}

test "no stub shows through the middle of an occupied leg" {
  expect picture_of("switch_right_down", :switch(:normal, :occupied)).at(40, 16) == black
  expect picture_of("switch_right_down", :switch(:reversed, :occupied)).at(20, 28) == black
}
