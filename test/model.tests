// A slow, plain version of the rules, which works a pixel at a time. It reads the package's data,
// but calls none of its functions, so that one mistake can't be in both.

import ../trackcheck {
  Color, Diagram, Distinctness, Element, Format, Picture, Screen, State, Symbol,
}

// What's left of a color in a format, as red, green and blue from 0 to 255.
fn seen(format: Format, color: Color) -> [Int; 3] {
  (r, g, b) = (Int(color.red), Int(color.green), Int(color.blue))
  if format is :rgb565 { [r / 8 * 33 / 4, g / 4 * 65 / 16, b / 8 * 33 / 4] } else { [r, g, b] }
}

// The bytes that store a color, without the unused one of xrgb8888.
fn stored(format: Format, color: Color) -> List<u8> {
  if format is not :rgb565 { return [color.blue, color.green, color.red] }
  [color.green / 4 % 8 * 32 + color.blue / 8, color.red / 8 * 8 + color.green / 32]
}

pub fn address(screen: Screen, x: Int, y: Int) -> Int {
  size = match screen.format {
    :rgb565 => 2
    :rgb888 => 3
    :xrgb8888 => 4
  }

  (y * screen.width + x) * size + y * screen.padding
}

pub fn is_essential(format: Format, symbol: Symbol, at: Int) -> Bool {
  Set.of(symbol.faces.map(face => seen(format, face.picture.pixels[at]))).size > 1
}

fn essential_pixels(format: Format, symbol: Symbol) -> List<Int> {
  List
    .filled_by(symbol.width * symbol.height, at => Int(at))
    .filter(at => is_essential(format, symbol, at))
}

// The pattern can be shifted in 64 ways. A cover isn't shifted, except by the cells to its left.
fn pattern(symbol: Symbol, at: Int, shift: Int = 0) -> Color {
  (x, y) = (at % symbol.width + shift % 8, at / symbol.width + shift / 8)
  is_magenta = (x % 8 < 4) == (y % 8 < 4)
  Color { red: 255, green: if is_magenta { 0 } else { 255 }, blue: 255 }
}

// The pictures that an element has to show, from left to right, or none if it can't show the state.
pub fn pictures(element: Element, symbol: Symbol, state: State) -> List<Picture>? {
  var wanted: List<State> = [state]
  if element.cells is some(cells) {
    :text(text) = state else return none
    wanted = text.char_list().map(character => State.character(character))
    if wanted.size > cells { return none }
    wanted.grow_to(cells, :unused)
  }

  found = wanted.filter_map(one => symbol.faces.first_where(face => face.state == one)?.picture)
  if found.size == wanted.size { found } else { none }
}

pub fn passes(screen: Screen, frame: [u8], element: Element, symbol: Symbol, state: State) -> Bool {
  wanted = pictures(element, symbol, state) else return false
  for cell, picture in wanted {
    left = element.x + cell * symbol.width
    for at, color in picture.pixels {
      start = address(screen, left + at % symbol.width, element.y + at / symbol.width)
      is_right = frame[start..].starts_with(stored(screen.format, color))
      if not is_right and is_essential(screen.format, symbol, at) { return false }
    }
  }

  true
}

// Covers the elements at these positions in the layout. No margin is drawn on another element.
pub fn cover(
  screen: Screen,
  edit frame: [u8],
  elements: [Element],
  symbols: [Symbol],
  failed: [Size],
  margin: Int,
) {
  var owners = List<Size?>.filled(screen.width * screen.height, none)
  for index, element in elements {
    for (x, y) in pixels_near(screen, element, symbol_of(element, symbols), 0) {
      owners[y * screen.width + x] = index
    }
  }

  for index in failed {
    element = elements[index]
    for (x, y) in pixels_near(screen, element, symbol_of(element, symbols), margin) {
      if owners[y * screen.width + x] is some(owner) and owner != index { continue }
      is_magenta = ((x - element.x).floor_div(4) + (y - element.y).floor_div(4)) % 2 == 0
      color = Color { red: 255, green: if is_magenta { 0 } else { 255 }, blue: 255 }
      start = address(screen, x, y)
      for k, byte in stored(screen.format, color) { frame[start + k] = byte }
      if screen.format is :xrgb8888 { frame[start + 3] = 0 }
    }
  }
}

// A copy of the frame, with every element covered.
pub fn all_covered(
  diagram: Diagram,
  elements: [Element],
  frame: [u8],
  margin: Int = 0,
) -> List<u8> {
  var covered = copy frame
  all = List.filled_by(elements.size, index => Size(index))
  cover(diagram.screen, edit covered, elements, diagram.symbols, all, margin)
  covered
}

pub fn symbol_of(element: Element, symbols: [Symbol]) -> read Symbol {
  symbols.first_where(symbol => symbol.name == element.symbol) else panic("no such symbol")
}

// The screen's pixels that are in an element, or within a margin of it.
fn pixels_near(screen: Screen, element: Element, symbol: Symbol, margin: Int) -> List<(Int, Int)> {
  var pixels = List<(Int, Int)>()
  for y in element.y - margin..element.y + symbol.height + margin {
    for x in element.x - margin..element.x + (element.cells else 1) * symbol.width + margin {
      if 0 <= x < screen.width and 0 <= y < screen.height { pixels.push((x, y)) }
    }
  }

  pixels
}

fn differ_enough(format: Format, rule: Distinctness, pairs: [(Color, Color)]) -> Bool {
  clear = pairs.count(((a, b)) => {
    [0, 1, 2].any(k => (seen(format, a)[k] - seen(format, b)[k]).abs() >= rule.min_contrast)
  })

  clear >= rule.min_pixels
}

// How far from the start of one length another may start. The shorter lies anywhere within the
// longer, and then it's moved by up to 2 pixels.
fn offsets(first: Int, second: Int) -> Set<Int> {
  longer = max(first, second)
  var found = Set<Int>()
  for first_start in 0..=longer - first {
    for second_start in 0..=longer - second {
      for moved in [-2, -1, 0, 1, 2] { found.add(second_start + moved - first_start) }
    }
  }

  found
}

// The pixels of a screen that has just this picture on its background.
fn screen_with(
  picture: Picture,
  left: Int,
  top: Int,
  width: Int,
  height: Int,
  background: Color,
) -> List<Color> {
  var pixels = List.filled(width * height, background)
  for at, color in picture.pixels {
    pixels[(top + at / picture.width) * width + left + at % picture.width] = color
  }

  pixels
}

fn are_distinct(format: Format, rule: Distinctness, a: Picture, b: Picture) -> Bool {
  for down in offsets(a.height, b.height) {
    for right in offsets(a.width, b.width) {
      (left, top) = (max(-right, 0), max(-down, 0))
      (width, height) = (left + max(a.width, right + b.width), top + max(a.height, down + b.height))
      with_a = screen_with(a, left, top, width, height, rule.background)
      with_b = screen_with(b, left + right, top + down, width, height, rule.background)
      pairs = List.filled_by(width * height, at => (with_a[at], with_b[at]))
      if not differ_enough(format, rule, pairs) { return false }
    }
  }

  true
}

fn has_unknown_patch(format: Format, rule: Distinctness, symbol: Symbol, picture: Picture) -> Bool {
  for top in 0..=picture.height - 8 {
    for left in 0..=picture.width - 8 {
      patch = List.filled_by(64, k => (top + k / 8) * picture.width + left + k % 8)
      for shift in 0..64 {
        pairs = patch.map(at => (picture.pixels[at], pattern(symbol, at, shift)))
        if not differ_enough(format, Distinctness { ..rule, min_pixels: 16 }, pairs) { return true }
      }
    }
  }

  false
}

pub fn accepts(format: Format, rule: Distinctness, symbols: [Symbol]) -> Bool {
  all_faces = symbols.flat_map(symbol => copy symbol.faces)
  for symbol in symbols {
    essential = essential_pixels(format, symbol)
    for face in symbol.faces {
      for cell in 0..if symbol.is_font { 32 } else { 1 } {
        shift = cell * symbol.width % 8
        beside_cover = essential.map(at => (face.picture.pixels[at], pattern(symbol, at, shift)))
        if not differ_enough(format, rule, beside_cover) { return false }
      }

      for blank in [Color { red: 0, green: 0, blue: 0 }, rule.background] {
        is_blank =
          essential.all(at => stored(format, face.picture.pixels[at]) == stored(format, blank))
        if is_blank and not symbol.is_font { return false }
      }

      for shift in 0..64 {
        pixels = face.picture.pixels
        pairs = List.filled_by(pixels.size, at => (pixels[at], pattern(symbol, at, shift)))
        if not differ_enough(format, rule, pairs) { return false }
      }

      if has_unknown_patch(format, rule, symbol, face.picture) { return false }

      for other in all_faces {
        if other.state == face.state { continue }
        if not are_distinct(format, rule, face.picture, other.picture) { return false }
      }
    }
  }

  true
}
