// A ready-made font of digits and capital letters.

import ./colors { Color }
import ./geometry { Rect }
import ./pictures { Picture }
import ./symbol_set { Font, Glyph }

const black = Color(0, 0, 0)
const gray = Color(136, 136, 136)
const white = Color(255, 255, 255)

// A character is 5 by 7 dots. So that none is taken for another, 0 is slashed, 1 has a flag where I
// has bars, Z is crossed, 5 is square where S slopes, and B has a small top and a flat back.
const sheets: List<(Text, List<Text>)> = [
  (
    "0123456789AB",
    [
      ".###.  ..#..  .###.  ####.  #..#.  #####  ..##.  #####  .###.  .###.  ..#..  ###..",
      "#..##  .##..  #...#  ....#  #..#.  #....  .#...  ....#  #...#  #...#  .#.#.  #..#.",
      "#..##  #.#..  ....#  ....#  #..#.  #....  #....  ...#.  #...#  #...#  #...#  #..#.",
      "#.#.#  ..#..  ...#.  .###.  #..#.  ####.  ####.  ..#..  .###.  .####  #...#  ####.",
      "##..#  ..#..  ..#..  ....#  #####  ....#  #...#  .#...  #...#  ....#  #####  #...#",
      "##..#  ..#..  .#...  ....#  ...#.  ....#  #...#  .#...  #...#  ...#.  #...#  #...#",
      ".###.  ..#..  #####  ####.  ...#.  ####.  .###.  .#...  .###.  .##..  #...#  ####.",
    ],
  ),
  (
    "CDEFGHIJKLMN",
    [
      ".####  ###..  #####  #####  .###.  #...#  #####  ....#  #...#  #....  #...#  #...#",
      "#....  #..#.  #....  #....  #....  #...#  ..#..  ....#  #..#.  #....  ##.##  ##..#",
      "#....  #...#  #....  #....  #....  #...#  ..#..  ....#  #.#..  #....  #.#.#  ##..#",
      "#....  #...#  ####.  ####.  #.###  #####  ..#..  ....#  ##...  #....  #.#.#  #.#.#",
      "#....  #...#  #....  #....  #...#  #...#  ..#..  #...#  #.#..  #....  #...#  #..##",
      "#....  #..#.  #....  #....  #...#  #...#  ..#..  #...#  #..#.  #....  #...#  #..##",
      ".####  ###..  #####  #....  .####  #...#  #####  .###.  #...#  #####  #...#  #...#",
    ],
  ),
  (
    "OPQRSTUVWXYZ",
    [
      ".###.  ####.  .###.  ####.  .###.  #####  #...#  #...#  #...#  #...#  #...#  #####",
      "#...#  #...#  #...#  #...#  #...#  ..#..  #...#  #...#  #...#  #...#  #...#  ....#",
      "#...#  #...#  #...#  #...#  .#...  ..#..  #...#  #...#  #...#  .#.#.  .#.#.  ...#.",
      "#...#  ####.  #...#  ####.  ..#..  ..#..  #...#  #...#  #.#.#  ..#..  ..#..  #####",
      "#...#  #....  #.#.#  #.#..  ...#.  ..#..  #...#  .#.#.  #.#.#  .#.#.  ..#..  .#...",
      "#...#  #....  #..#.  #..#.  #...#  ..#..  #...#  .#.#.  #.#.#  #...#  ..#..  #....",
      ".###.  #....  .##.#  #...#  .###.  ..#..  .###.  ..#..  .#.#.  #...#  ..#..  #####",
    ],
  ),
]

// The columns from one character of a sheet to the next.
const sheet_pitch = 7

// The part of a cell that the dots are stretched over, which makes each stroke 3 pixels thick. The
// rest keeps neighbors apart.
const body = Rect(1, 1, 13, 21)

// An empty field has to differ from a dead screen.
const unused_dot = Rect(6, 10, 4, 4)

pub fn font() -> Font {
  var glyphs = List<Glyph>()
  for (characters, rows) in sheets {
    for index, character in characters.char_list() {
      picture = cell(white, (x, y) => is_inked(rows, index, x, y))
      glyphs.push(Glyph { character, picture })
    }
  }

  unused = cell(gray, (x, y) => unused_dot.has(x, y))
  Font("standard", glyphs, unused) catch _ { panic("the sheets have each character once") }
}

fn cell(ink: Color, is_on: fn(Int, Int) -> Bool) -> Picture {
  Picture(16, 24, (x, y) => if is_on(x, y) { ink } else { black })
}

// Whether the middle of a cell's pixel falls on a dot of the sheet's character at `index`.
fn is_inked(rows: [Text], index: Int, x: Int, y: Int) -> Bool {
  if not body.has(x, y) { return false }
  column = (2 * (x - body.x) + 1) * 5 / (2 * body.width)
  row = (2 * (y - body.y) + 1) * 7 / (2 * body.height)
  rows[row][index * sheet_pitch + column] == '#'
}
