// Times each step on screens that are packed with standard symbols in random states.

import random
import trackcheck { Checker, Diagram, Element, Painter, Screen, Symbol }
import extra/timing

fn packed_layout(screen: Screen, symbols: [Symbol], edit rng: random.Rng) -> List<Element> {
  var elements = List<Element>()
  for y in 0..=screen.height - 32 by 32 {
    for x in 0..=screen.width - 48 by 48 {
      elements.push(Element {
        name: "{x},{y}",
        symbol: symbols[rng.below(symbols.size)].name,
        x,
        y,
      })
    }
  }

  elements
}

fn measure(screen: Screen) {
  var rng = random.new(1)
  symbols = trackcheck.standard_symbols()
  elements = packed_layout(screen, symbols, edit rng)

  start = Clock.monotonic()
  diagram = Diagram(screen, symbols, elements)
  (painter, checker) = (Painter(diagram), Checker(diagram))
  setup = Clock.monotonic() - start
  Console.print(
    "{screen.width} by {screen.height}, {elements.size} symbols, set up in {setup.ms()} ms"
  )

  states = timing.inputs([
    diagram.placements.map(placed => {
      faces = symbols[placed.symbol_index].faces
      faces[rng.below(faces.size)].state
    }),
  ])

  var drawn = screen.new_frame(), never_drawn = screen.new_frame()
  report = timing.run((edit bench) => {
    bench.time("draw", states, current => painter.draw(edit drawn, current))
    bench.time("check, all pass", states, current => checker.check(edit drawn, current))
    bench.time("check, all fail", states, current => checker.check(edit never_drawn, current))
  })

  Console.print(report.text())
}

fn main() {
  measure(Screen { width: 1920, height: 1080 })
  measure(Screen { width: 3840, height: 2160 })
}
