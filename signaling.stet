// The states that a diagram can show.

pub type Occupancy = clear | route_set | occupied

// A switch is `undetected` while it moves, or if it isn't locked in either position.
pub type Position = normal | reversed | undetected

pub type Aspect = stop | caution | preliminary_caution | proceed

// `no_data` is for an element that hasn't reported. It's shown by the unknown pattern, like any
// state that the element has no picture for.
pub type State =
  | track(Occupancy)
  | switch(Position, Occupancy)
  | signal(Aspect)
  | no_data
  // A field's state. The empty text means that there's no train.
  | text(Text)
  // These two are what a font's pictures stand for. They're the states of a cell, not of an
  // element.
  | character(Char)
  | unused

pub fn State.is_for_fields(self) -> Bool { self is :text(_) | :character(_) | :unused }

// Each state that a picture can stand for has its own number, which is quicker to compare.
pub fn State.number(self) -> Int {
  match self {
    :track(occupancy) => Int(occupancy)
    :switch(position, occupancy) => 3 + 3 * Int(position) + Int(occupancy)
    :signal(aspect) => 12 + Int(aspect)
    :no_data => 16
    :text(_) => 17
    :unused => 18
    :character(character) => 19 + Int(character)
  }
}

pub proof fn numbers_differ(a: State, b: State) {
  require a is not :text(_)
  claim (a.number() == b.number()) == (a == b)
}
