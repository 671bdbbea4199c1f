// Why a set was refused, and which of its states are at fault.

part of likeness

// `symbol` names a font if the state is a character or `unused`.
pub data SymbolState { symbol: Text, state: State }

fn SymbolState.description(self) -> Text {
  match @state {
    :character(character) => "\"{character}\" of font {@symbol}"
    :unused => "the unused picture of font {@symbol}"
    else => "{@state} of symbol {@symbol}"
  }
}

pub type TooAlike =
  | states(SymbolState, SymbolState)
  | unknown_pattern(SymbolState)
  | blank_screen(SymbolState)

TooAlike is Shown {
  fn text(self) -> Text {
    match self {
      :states(a, b) => "{a.description()} looks too like {b.description()}"
      :unknown_pattern(a) => "{a.description()} looks too like the unknown pattern"
      :blank_screen(a) => "{a.description()} looks too like a blank screen"
    }
  }
}
