// How a checker's fields stand for its diagram, and the lemmas that its proofs need.

part of checking

spec fn are_sites_of(sites: [Site], diagram: Diagram) -> Bool {
  sites.size == diagram.placements.size and every index, placed in diagram.placements {
    sites[index].symbol_index == placed.symbol_index
      and sites[index].area == placed.area
      and sites[index].origin == diagram.screen.address(placed.area.x, placed.area.y)
      and sites[index].origin <= diagram.screen.frame_size()
  }
}

spec fn are_masks_of(masks: [StateMask], screen: Screen, symbol: Symbol) -> Bool {
  masks.size == symbol.faces.size and every index, face in symbol.faces {
    masks[index].state == face.state
      and (symbol.width > screen.width or every bytes: List<u8> {
        masks[index].mask.accepts(bytes) == shows_picture(screen, bytes, 0, 0, symbol, face.picture)
      })
  }
}

// A symbol at some corner is at 0, 0 in the part of the frame that starts there.
proof fn corner_moves(
  screen: Screen,
  frame: [u8],
  left: Int,
  top: Int,
  symbol: Symbol,
  picture: Picture,
) {
  spec origin = screen.address(left, top)

  require 0 <= origin <= frame.size

  claim shows_picture(screen, frame[origin..], 0, 0, symbol, picture)
    == shows_picture(screen, frame, left, top, symbol, picture)

  if picture.width == symbol.width and picture.height == symbol.height {
    prove every y in 0..symbol.height {
      every x in 0..symbol.width {
        screen.shows(frame[origin..], x, y, picture.at(x, y))
          == screen.shows(frame, left + x, top + y, picture.at(x, y))
      }
    } by {
      prove screen.address(left + x, top + y) == origin + screen.address(x, y)
      prove screen.address(x, y) >= 0
    }
  }
}
