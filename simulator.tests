import ./colors { Format }
import ./test/samples { green, red, sketch }

// The last frame was all green, and this one has a red square in its top left corner.
fn sketch_with(fault: Fault) -> Text {
  screen = Screen { width: 4, height: 3, padding: 2 }
  var display = SimulatedScreen(screen)
  screen.fill(edit display.frame, screen.area(), green)
  display.present()
  screen.fill(edit display.frame, Rect(0, 0, 2, 2), red)
  display.inject(fault)
  sketch(screen, display.frame).replace("\n", " ")
}

test sketch_with {
  :covered(Rect(3, -1, 9, 3), red)           => "RRGR RRGR GGGG"
  :stale(Rect(1, 1, 9, 9))                   => "RRGG RGGG GGGG"
  :stale(Rect(4, 0, 9, 9))                   => "RRGG RRGG GGGG"
  :moved(Rect(0, 0, 2, 2), 1, 1)             => "..GG .RRG GRRG"
  :moved(Rect(-1, -1, 3, 3), 3, -1)          => "..GR ..GG GGGG"
  :flipped_bits(Rect(1, 1, 2, 1), 0xff_00ff) => "RRGG RbWG GGGG"
}

test "a fault reaches every byte of its pixel and no other, in each format" {
  format = each(Format.all)
  var display = SimulatedScreen(Screen { width: 3, height: 1, format })
  display.frame.fill(0xff)
  middle = Rect(1, 0, 1, 1)
  display.inject(
    each(Fault.stale(middle), :moved(middle, 0, 1), :flipped_bits(middle, 0xffff_ffff))
  )
  for at, byte in display.frame {
    expect byte == if at / format.pixel_bytes == 1 { 0 } else { 0xff }
  }
}

test "a screenshot has what was last presented" {
  var display = SimulatedScreen(Screen { width: 2, height: 1 })
  display.inject(:covered(Rect(1, 0, 1, 1), Color(1, 2, 3)))
  display.present()
  display.inject(:covered(Rect(0, 0, 2, 1), red))
  expect display.screenshot() == concat(["P6\n2 1\n255\n", [0, 0, 0, 1, 2, 3]])
}
