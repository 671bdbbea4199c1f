// Symbols, which have a picture for each state that they can show.

part fonts

import ./colors { Format }
import ./geometry { Extent }
import ./pictures { Picture }
import ./signaling { State }

pub data Face { state: State, picture: Picture }

pub type Symbol {
  pub readonly name: Text,
  pub readonly width: Extent,
  pub readonly height: Extent,
  pub readonly faces: List<Face>,
  // Whether it's a font's, and so is drawn in each cell of a field.
  pub readonly is_font: Bool,
}
  claim @faces.size >= 2
  claim every face in @faces {
    face.picture.width == @width and face.picture.height == @height
  }
  claim has_one_face_per_state(@faces)
  claim every face in @faces { face.state is not :text(_) }

// Each case starts with the symbol's name.
pub type SymbolError =
  | too_few_states(Text)
  | repeated_state(Text, State)
  | mixed_sizes(Text)
  | shows_text(Text)

SymbolError is Shown {
  fn text(self) -> Text {
    match self {
      :too_few_states(name) => "symbol {name} needs at least two states"
      :repeated_state(name, state) => "symbol {name} has two pictures for {state}"
      :mixed_sizes(name) => "the pictures of symbol {name} aren't all the same size"
      :shows_text(name) => "symbol {name} has a picture for text, which only a field can show"
    }
  }
}

pub fn Symbol.new(name: Str, take faces: List<Face>) -> Symbol fails SymbolError {
  claim succeeds
    == (old faces.size >= 2
      and have_one_size(old faces)
      and has_one_face_per_state(old faces)
      and every face in old faces { not face.state.is_for_fields() })
  claim if succeeds {
    result.name == name and result.faces == old faces and not result.is_font
  }

  // With only one state, no pixel would be essential, and the symbol could never fail.
  if faces.size < 2 { fail :too_few_states(name) }
  if faces.any(face => face.state.is_for_fields()) { fail :shows_text(name) }

  (width, height) = (faces[0].picture.width, faces[0].picture.height)
  if faces.any(face => face.picture.width != width or face.picture.height != height) {
    fail :mixed_sizes(name)
  }

  for index, face in faces {
    if faces[..index].any(earlier => earlier.state == face.state) {
      fail :repeated_state(name, face.state)
    }
  }

  Symbol { name, width, height, faces, is_font: false }
}

// Returns a copy under a new name, with left and right swapped.
pub fn Symbol.mirrored(self, name: Str) -> Symbol {
  Symbol {
    ..self,
    name,
    faces: @faces.map(face => Face { ..face, picture: face.picture.mirrored() }),
  }
}

// Returns a copy under a new name, with top and bottom swapped.
pub fn Symbol.flipped(self, name: Str) -> Symbol {
  Symbol {
    ..self,
    name,
    faces: @faces.map(face => Face { ..face, picture: face.picture.flipped() }),
  }
}

// A pixel is essential if the screen shows it differently in any two of the symbol's states.
pub fn Symbol.is_essential(self, format: Format, x: Int, y: Int) -> Bool {
  require 0 <= x < @width, 0 <= y < @height
  claim result == @faces_differ_at(format, x, y)

  first = format.encode(@faces[0].picture.at(x, y))
  @faces.any(face => format.encode(face.picture.at(x, y)) != first)
}

// What `is_essential` means. A spec has to use this one inside a `count` or a `sum`, where the
// prover can't show that `is_essential` returns, and would have every claim about a Diagram assume
// it.
pub spec fn Symbol.faces_differ_at(self, format: Format, x: Int, y: Int) -> Bool {
  require 0 <= x < @width, 0 <= y < @height

  any a in @faces {
    any b in @faces {
      format.encode(a.picture.at(x, y)) != format.encode(b.picture.at(x, y))
    }
  }
}

spec fn has_one_face_per_state(faces: [Face]) -> Bool {
  every index, face in faces {
    every earlier in 0..index { faces[earlier].state != face.state }
  }
}

spec fn have_one_size(faces: [Face]) -> Bool {
  every face in faces {
    face.picture.width == faces[0].picture.width and face.picture.height == faces[0].picture.height
  }
}
