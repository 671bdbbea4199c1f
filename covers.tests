import ./layout { Element }
import ./test/samples { lamp, lamp_at }
import ./screens { Screen }

// The first lamp's cover, as how many of its parts have each pixel.
fn sketch_cover(margin: Margin, lamps: [Element]) -> Text {
  screen = Screen { width: 22, height: 12 }
  parts = cover_parts(Diagram(screen, [lamp()], lamps), margin, 0)
  expect parts.all(part => screen.area().contains(part))
  rows = List.filled_by(screen.height, y => {
    List.filled_by(screen.width, x => "{parts.count(part => part.has(x, y))}").join("")
  })

  rows.join("\n").replace("0", ".")
}

test "with no margin, a cover is just its element" {
  diagram = Diagram(Screen { width: 22, height: 12 }, [lamp()], [lamp_at(1, 0), lamp_at(9, 1)])
  expect cover_parts(diagram, 0, 1) == [Rect(9, 1, 8, 8)]
}

test "a margin stops at the screen's edges, goes around a neighbor, and carries on beyond it" {
  expect sketch_cover(10, [lamp_at(1, 0), lamp_at(9, 2)]) == """
    1111111111111111111...
    1111111111111111111...
    111111111........11...
    111111111........11...
    111111111........11...
    111111111........11...
    111111111........11...
    111111111........11...
    111111111........11...
    111111111........11...
    1111111111111111111...
    1111111111111111111...
    """
}
