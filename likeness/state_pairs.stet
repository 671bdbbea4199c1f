// Any two pictures for different states have to be distinct, whether they're of one symbol or two.

part of likeness

spec fn Distinctness.separates(self, format: Format, first: Symbol, second: Symbol) -> Bool {
  every a in first.faces {
    every b in second.faces {
      a.state == b.state or @differ_everywhere(format, a.picture, b.picture)
    }
  }
}

fn Distinctness.check_pair(
  self,
  format: Format,
  first: Symbol,
  first_prepared: [Prepared],
  second: Symbol,
  second_prepared: [Prepared],
  is_one_symbol: Bool,
) fails TooAlike {
  proved require @are_prepared_from(format, first_prepared, first),
    @are_prepared_from(format, second_prepared, second)
  proved require if is_one_symbol { first == second }
  claim succeeds == @separates(format, first, second)

  for a_index, a in first.faces {
    invariant every i in 0..a_index {
      every j, b in second.faces {
        (is_one_symbol and j <= i)
          or first.faces[i].state == b.state
          or @differ_everywhere(format, first.faces[i].picture, b.picture)
      }
    }

    // Likeness goes both ways, so each two faces are compared once.
    for b_index in (if is_one_symbol { a_index + 1 } else { 0 })..second.faces.size {
      b = second.faces[b_index]
      if a.state == b.state { continue }
      if @are_alike(format, first_prepared[a_index], second_prepared[b_index]) {
        fail :states(
          SymbolState { symbol: first.name, state: a.state },
          SymbolState { symbol: second.name, state: b.state },
        )
      }
    }
  }

  prove every a in first.faces {
    every b in second.faces {
      a.state == b.state or @differ_everywhere(format, a.picture, b.picture)
    }
  } by {
    distinctness_is_mutual(self, format, a.picture, b.picture)
  }
}
