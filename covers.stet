// The shape of a cover: an element, and a margin that goes around any other element in its way.

import ./geometry { Rect, max_extent }
import ./layout { Diagram }
import ./rules { is_under_cover }

// How many pixels a cover reaches beyond each side of its element.
pub type Margin = Int where 0 <= it <= 16

// The rectangles that make up an element's cover.
pub fn cover_parts(diagram: Diagram, margin: Margin, element: Size) -> List<Rect> {
  require element < diagram.placements.size
  claim every part in result { diagram.screen.area().contains(part) }
  claim every x: Int, y: Int {
    (any part in result { part.has(x, y) }) == is_under_cover(diagram, margin, element, x, y)
  }

  (screen, area) = (diagram.screen, diagram.placements[element].area)

  // Elements don't overlap, so there's no need to look for any in the way.
  if margin == 0 { return [area] }

  (left, right) = (max(area.x - margin, 0), min(area.right() + margin, screen.width))
  (top, bottom) = (max(area.y - margin, 0), min(area.bottom() + margin, screen.height))
  reach = Rect(left, top, right - left, bottom - top)

  // A margin would spoil a neighbor that passed. On one that failed, its shifted squares could
  // pass for a state, since setup compared the states only with their own cover.
  var parts: List<Rect> = [reach]
  for other, placed in diagram.placements {
    invariant every x: Int, y: Int {
      (any part in parts { part.has(x, y) })
        == (reach.has(x, y) and every done in 0..other {
          done == element or not diagram.placements[done].area.has(x, y)
        })
    }

    if other != element and placed.area.overlaps(reach) { parts = cut_out(placed.area, parts) }
  }

  parts
}

fn cut_out(hole: Rect, parts: [Rect]) -> List<Rect> {
  proved require every part in parts { part.right() <= max_extent and part.bottom() <= max_extent }
  claim every piece in result {
    any part in parts { part.contains(piece) }
  }

  claim every x: Int, y: Int {
    (any piece in result { piece.has(x, y) })
      == (not hole.has(x, y) and any part in parts { part.has(x, y) })
  }

  var pieces = List<Rect>()
  for part in parts { pieces.append(part.without(hole)) }

  pieces
}
