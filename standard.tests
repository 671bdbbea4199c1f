import ./colors { Format }
import ./likeness { Distinctness }
import ./signaling { State }

const standard_set = symbols()

test "the standard set is distinct in every format, with room to spare" {
  expect Distinctness { min_pixels: 48 }.check(each(Format.all), symbols()) succeeds
}

test "no flat color can pass for a state" {
  for symbol in symbols() {
    for face in symbol.faces {
      var essential_colors = Set<u32>()
      for at, color in face.picture.pixels {
        if symbol.is_essential(:rgb565, at % symbol.width, at / symbol.width) {
          essential_colors.add(Format.rgb565.encode(color))
        }
      }

      expect essential_colors.size >= 2
    }
  }
}

fn picture_of(name: Str, state: State) -> Picture {
  symbol =
    standard_set.first_where(candidate => candidate.name == name) else panic("no such symbol")
  face = symbol.faces.first_where(candidate => candidate.state == state) else panic("no such face")
  face.picture
}

test "the set has README's symbols, at their sizes, with a picture for each state of their kind" {
  expect standard_set.map(each => "{each.name} {each.width}x{each.height} {each.faces.size}") == [
    "track 32x32 3",
    "diagonal_down 48x32 3",
    "diagonal_up 48x32 3",
    "bend_right_down 48x32 3",
    "bend_right_up 48x32 3",
    "bend_left_down 48x32 3",
    "bend_left_up 48x32 3",
    "switch_right_down 48x32 9",
    "switch_right_up 48x32 9",
    "switch_left_down 48x32 9",
    "switch_left_up 48x32 9",
    "signal_right 48x16 4",
    "signal_left 48x16 4",
  ]
}

fn lamps(aspect: Aspect) -> List<Color> {
  picture = picture_of("signal_right", :signal(aspect))
  [13, 23, 33, 43].map(x => picture.at(x, 8))
}

test lamps {
  :stop                => [red, dark_gray, dark_gray, dark_gray]
  :caution             => [dark_gray, yellow, dark_gray, dark_gray]
  :preliminary_caution => [dark_gray, yellow, dark_gray, yellow]
  :proceed             => [dark_gray, dark_gray, green, dark_gray]
}

test "a signal's post is behind its lamps, which come in the same order whichever way it faces" {
  aspect = each(Aspect.all)
  rightward = picture_of("signal_right", :signal(aspect))
  leftward = picture_of("signal_left", :signal(aspect))
  expect [rightward.at(0, 0), rightward.at(47, 0)] == [gray, black]
  expect [leftward.at(0, 0), leftward.at(47, 0)] == [black, gray]
  expect [34, 24, 14, 4].map(x => leftward.at(x, 8)) == lamps(aspect)
}

type Edge = left | right | top | bottom

// An edge that a line meets, and how far along that edge the line's middle is.
type End = (Edge, Int)

fn pixels_on(edge: Edge, picture: Picture) -> List<(Int, Int)> {
  match edge {
    :left => List.filled_by(picture.height, y => (0, Int(y)))
    :right => List.filled_by(picture.height, y => (picture.width - 1, Int(y)))
    :top => List.filled_by(picture.width, x => (Int(x), 0))
    :bottom => List.filled_by(picture.width, x => (Int(x), picture.height - 1))
  }
}

// Follows the line that comes in at an edge, as an operator's eye would, and returns its pixels.
fn follow(picture: Picture, entry: Edge) -> Set<(Int, Int)> {
  var line = Set<(Int, Int)>(), waiting = pixels_on(entry, picture)
  while waiting.pop() is some((x, y)) {
    if not (0 <= x < picture.width and 0 <= y < picture.height) { continue }
    if picture.at(x, y) == black or line.has((x, y)) { continue }
    line.add((x, y))
    waiting.extend([(x - 1, y), (x + 1, y), (x, y - 1), (x, y + 1)])
  }

  line
}

// An occupied line is red and hollow, and a set route is wider than a clear line.
table look(occupancy: Occupancy) -> (Color, Str) {
  :clear     => (Color(136, 136, 136), "....####....")
  :route_set => (Color(255, 255, 255), "...######...")
  :occupied  => (Color(255, 32, 32), ".####..####.")
}

// Expects an unbroken line, in its occupancy's color, from the first end to the others and no more.
fn expect_line(picture: Picture, occupancy: Occupancy, ends: [End]) {
  line = follow(picture, ends[0].0)
  expect line.all(((x, y)) => picture.at(x, y) == look(occupancy).0)
  for edge in Edge.all {
    is_lit = pixels_on(edge, picture).map(pixel => line.has(pixel))
    (_, middle) = ends.first_where(end => end.0 == edge) else {
      expect not is_lit.has(true)
      continue
    }

    first = is_lit.find(true) else panic("the line doesn't reach the {edge} edge")
    last = is_lit.find_last_where(lit => lit) else first
    expect (first + last).ceil_div(2) == middle
    if edge is :left | :right {
      expect is_lit[10..22].map(lit => if lit { "#" } else { "." }).join("") == look(occupancy).1
    }
  }
}

test "a track or a diagonal runs between the edges that README gives" {
  occupancy = each(Occupancy.all)
  expect_line(picture_of("track", :track(occupancy)), occupancy, [(:left, 16), (:right, 16)])
  expect_line(picture_of("diagonal_down", :track(occupancy)), occupancy, [(:top, 8), (:bottom, 39)])
  expect_line(picture_of("diagonal_up", :track(occupancy)), occupancy, [(:bottom, 8), (:top, 39)])
}

table Way    | entry: End   | straight: End | branch: End {
  right_down | (:left, 16)  | (:right, 16)  | (:bottom, 23)
  right_up   | (:left, 16)  | (:right, 16)  | (:top, 23)
  left_down  | (:right, 16) | (:left, 16)   | (:bottom, 24)
  left_up    | (:right, 16) | (:left, 16)   | (:top, 24)
}

test "a bend turns the way that its name says" {
  (way, occupancy) = (each(Way.all), each(Occupancy.all))
  expect_line(picture_of("bend_{way.name}", :track(occupancy)), occupancy, [way.entry, way.branch])
}

test "a switch leads to the leg that it's set for, and nowhere if it's undetected" {
  (way, position, occupancy) = (each(Way.all), each(Position.all), each(Occupancy.all))
  picture = picture_of("switch_{way.name}", :switch(position, occupancy))
  match position {
    :normal => expect_line(picture, occupancy, [way.entry, way.straight])
    :reversed => expect_line(picture, occupancy, [way.entry, way.branch])
    :undetected => expect_line(picture, occupancy, [way.entry])
  }

  // A leg that it isn't set for is a stub. That looks clear only if a train can't be on it.
  stub = if position is :undetected { occupancy } else { :clear }
  if position is not :normal { expect_line(picture, stub, [way.straight]) }
  if position is not :reversed { expect_line(picture, stub, [way.branch]) }
}

// The colors just past the fork, on the straight leg and on the branch.
fn legs(position: Position) -> (Color, Color) {
  picture = picture_of("switch_right_down", :switch(position, :route_set))
  (picture.at(24, 16), picture.at(15, 23))
}

test legs {
  :normal     => (white, black)
  :reversed   => (black, white)
  :undetected => (black, black)
}

test "no stub shows through the middle of an occupied leg" {
  expect picture_of("switch_right_down", :switch(:normal, :occupied)).at(40, 16) == black
  expect picture_of("switch_right_down", :switch(:reversed, :occupied)).at(20, 28) == black
}
