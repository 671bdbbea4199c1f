// A ready-made symbol set. README.md lists the symbols, and says where their lines meet.
//
// States differ in shape or position as well as in color. That helps operators who see color
// poorly, and it means that no overlay of one flat color can pass for a state.

import ./colors { Color }
import ./geometry { Extent }
import ./pictures { Picture }
import ./signaling { Aspect, Occupancy, Position }
import ./symbol_set { Face, Symbol }

const black = Color(0, 0, 0)
const dark_gray = Color(56, 56, 56)
const gray = Color(136, 136, 136)
const white = Color(255, 255, 255)
const red = Color(255, 32, 32)
const yellow = Color(255, 208, 0)
const green = Color(0, 224, 96)

// A line's widths are in pixels, and `hollow` is that of the black stripe along its middle.
data Line { color: Color, width: Int, hollow: Int = 0 }

table line_for(occupancy: Occupancy) -> Line {
  :clear     => Line { color: gray, width: 4 }
  :route_set => Line { color: white, width: 6 }
  :occupied  => Line { color: red, width: 10, hollow: 2 }
}

pub fn symbols() -> List<Symbol> {
  diagonal = track_symbol("diagonal_down", 48, (line, x, y) => line.has_sloping(x - y - 8))
  bend = track_symbol("bend_right_down", 48, (line, x, y) => line.has_bent(x, y))
  signal = signal_symbol("signal_right")

  var all: List<Symbol> = [track_symbol("track", 32, (line, _, y) => line.has_level(y))]
  all.extend([diagonal, diagonal.flipped("diagonal_up")])
  all.append(four_ways("bend", bend))
  all.append(four_ways("switch", switch_symbol("switch_right_down")))
  all.extend([signal, signal.mirrored("signal_left")])
  all
}

fn four_ways(kind: Str, right_down: Symbol) -> List<Symbol> {
  left_down = right_down.mirrored("{kind}_left_down")
  [
    right_down,
    right_down.flipped("{kind}_right_up"),
    left_down,
    left_down.flipped("{kind}_left_up"),
  ]
}

fn well_formed(name: Str, take faces: List<Face>) -> Symbol {
  Symbol(name, faces) catch _ { panic("a standard symbol has one picture for each state") }
}

// Whether a row is part of the line that runs across the middle of a symbol 32 pixels high.
fn Line.has_level(self, y: Int) -> Bool { @hollow < (2 * y - 31).abs() < @width }

// Whether a pixel is part of a line at 45 degrees, if it's `columns` to the side of its middle.
// Half of such a line spans 7/10 of its width in columns.
fn Line.has_sloping(self, columns: Int) -> Bool { 7 * @hollow <= 10 * columns.abs() <= 7 * @width }

// The line comes in level from the left, turns at (8, 16), and leaves by the bottom at x = 24.
fn Line.has_bent(self, x: Int, y: Int) -> Bool {
  is_before_turn = 12 * (x - 8) + 5 * (y - 16) < 0
  if is_before_turn { @has_level(y) } else { @has_sloping(x - y + 8) }
}

fn track_symbol(name: Str, width: Extent, is_on: fn(Line, Int, Int) -> Bool) -> Symbol {
  well_formed(name, Occupancy.all.map(occupancy => {
    line = line_for(occupancy)
    picture = Picture(width, 32, (x, y) => if is_on(line, x, y) { line.color } else { black })
    Face { state: :track(occupancy), picture }
  }))
}

fn switch_symbol(name: Str) -> Symbol {
  var faces = List<Face>()
  for position in Position.all {
    for occupancy in Occupancy.all {
      picture = Picture(48, 32, (x, y) => switch_color(position, line_for(occupancy), x, y))
      faces.push(Face { state: :switch(position, occupancy), picture })
    }
  }

  well_formed(name, faces)
}

// The leg that the switch is set for is unbroken, and any other is only a stub.
fn switch_color(position: Position, line: Line, x: Int, y: Int) -> Color {
  is_on_path = match position {
    :normal => line.has_level(y)
    :reversed => line.has_bent(x, y)
    :undetected => x < 4 and line.has_level(y)
  }

  if is_on_path { return line.color }

  // With no detection, a train could be on either leg.
  stub = if position is :undetected { line } else { line_for(:clear) }
  is_on_level_stub = position is not :normal and x >= 32 and stub.has_level(y)
  is_on_bent_stub = position is not :reversed and y >= 25 and stub.has_bent(x, y)
  if is_on_level_stub or is_on_bent_stub { stub.color } else { black }
}

fn signal_symbol(name: Str) -> Symbol {
  well_formed(name, Aspect.all.map(aspect => {
    Face { state: :signal(aspect), picture: Picture(48, 16, (x, y) => signal_color(aspect, x, y)) }
  }))
}

// A post lies on its side, with a head of four lamps that each take 10 pixels.
fn signal_color(aspect: Aspect, x: Int, y: Int) -> Color {
  if x < 8 {
    return if x < 2 or 7 <= y <= 8 { gray } else { black }
  }

  // These are in half pixels, from the middle of the nearest lamp.
  (across, down) = (2 * ((x - 8) % 10) - 9, 2 * y - 15)
  if across * across + down * down <= 100 { lamp_color(aspect, (x - 8) / 10) } else { black }
}

table lamp_color(aspect: Aspect, lamp: Int) -> Color {
  :stop                | 0      => red
  :caution             | 1      => yellow
  :preliminary_caution | 1 or 3 => yellow
  :proceed             | 2      => green
  _                    | _      => dark_gray
}
