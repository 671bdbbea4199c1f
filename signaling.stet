// The states that a diagram can show.

pub type Occupancy = clear | route_set | occupied

// A switch is `undetected` while it moves, or if it isn't locked in either position.
pub type Position = normal | reversed | undetected

pub type Aspect = stop | caution | preliminary_caution | proceed

pub type State = track(Occupancy) | switch(Position, Occupancy) | signal(Aspect)
