// Times each step on screens that are packed with standard symbols in random states, and on one
// that's packed with fields that show random texts.

import random
import trackcheck { Checker, Diagram, Element, Font, Painter, Screen, State, Symbol }
import extra/timing

fn packed_layout(screen: Screen, symbols: [Symbol], edit rng: random.Rng) -> List<Element> {
  var elements = List<Element>()
  for y in 0..=screen.height - 32 by 32 {
    for x in 0..=screen.width - 48 by 48 {
      elements.push(Element {
        name: "{x},{y}",
        symbol: symbols[rng.below(symbols.size)].name,
        x,
        y,
      })
    }
  }

  elements
}

fn measure_symbols(screen: Screen) {
  var rng = random.new(1)
  symbols = trackcheck.standard_symbols()
  elements = packed_layout(screen, symbols, edit rng)
  states = elements.map(element => {
    symbol = symbols.first_where(each => each.name == element.symbol) else panic("no such symbol")
    symbol.faces[rng.below(symbol.faces.size)].state
  })

  measure("symbols", screen, [], elements, states)
}

fn measure_fields(screen: Screen) {
  characters = "0123456789ABCDEFGHIJKLMNOPQRSTUVWXYZ".char_list()
  var rng = random.new(1), elements = List<Element>(), states = List<State>()
  for y in 0..=screen.height - 24 by 24 {
    for x in 0..=screen.width - 64 by 64 {
      var text = ""
      for _ in 0..4 { text.push_char(characters[rng.below(characters.size)]) }
      elements.push(Element.field("{x},{y}", "standard", x, y, 4))
      states.push(:text(text))
    }
  }

  measure("four-cell fields", screen, [trackcheck.standard_font()], elements, states)
}

fn measure(kind: Str, screen: Screen, fonts: [Font], elements: [Element], take shown: List<State>) {
  symbols = trackcheck.standard_symbols()
  start = Clock.monotonic()
  diagram = Diagram(screen, symbols, elements, fonts: fonts)
  (painter, checker) = (Painter(diagram), Checker(diagram))
  setup = Clock.monotonic() - start
  Console.print(
    "{screen.width} by {screen.height}, {elements.size} {kind}, set up in {setup.ms()} ms"
  )

  wide = Checker(diagram, margin: 16)
  states = timing.inputs([shown])
  var drawn = screen.new_frame(), never_drawn = screen.new_frame()
  report = timing.run((edit bench) => {
    bench.time("draw", states, current => painter.draw(edit drawn, current))
    bench.time("check, all pass", states, current => checker.check(edit drawn, current))
    bench.time("check, all fail", states, current => checker.check(edit never_drawn, current))
    bench.time("the same, margin 16", states, current => wide.check(edit never_drawn, current))
  })

  Console.print(report.text())
}

fn main() {
  measure_symbols(Screen { width: 1920, height: 1080 })
  measure_symbols(Screen { width: 3840, height: 2160 })
  measure_fields(Screen { width: 1920, height: 1080 })
}
