// Runs a small junction for a few frames, with a different mishap in each. It prints the alarms,
// and if it's given a folder, saves each frame there as an image.

import io
import trackcheck {
  Checker, Color, Coordinate, Diagram, Element, Fault, Painter, Rect, Screen, SimulatedScreen,
  State,
}

// An element, with its state while a route is set over the crossover, and once a train has taken
// it.
data Part { element: Element, route_set: State, train_passing: State }

fn placed(name: Str, symbol: Str, x: Coordinate, y: Coordinate, states: [State; 2]) -> Part {
  Part { element: Element { name, symbol, x, y }, route_set: states[0], train_passing: states[1] }
}

fn tracks(name: Str, x: Coordinate, y: Coordinate, count: Size, states: [State; 2]) -> List<Part> {
  List.filled_by(count, n => placed("{name}{n + 1}", "track", x + 32 * n, y, states))
}

// A name is a field whose text never changes.
fn label(name: Str, x: Coordinate, y: Coordinate) -> Part {
  element = Element.field("name of {name}", "standard", x, y, name.char_count())
  Part { element, route_set: :text(name), train_passing: :text(name) }
}

const idle_track: [State; 2] = [:track(:clear), :track(:clear)]
const idle_switch: [State; 2] = [:switch(:normal, :clear), :switch(:normal, :clear)]
const crossing_over: [State; 2] = [:switch(:reversed, :route_set), :switch(:reversed, :occupied)]

fn junction() -> List<Part> {
  var parts: List<Part> = [
    placed("S1", "signal_right", 96, 32, [:signal(:proceed), :signal(:stop)]),
    placed("S2", "signal_right", 416, 144, [:signal(:preliminary_caution), :signal(:proceed)]),
    placed("S3", "signal_left", 336, 80, [:signal(:stop), :signal(:stop)]),
    placed("W1", "switch_right_down", 144, 48, crossing_over),
    placed("X", "diagonal_down", 160, 80, [:track(:route_set), :track(:occupied)]),
    placed("W2", "switch_left_up", 176, 112, crossing_over),
    placed("W3", "switch_right_up", 288, 48, idle_switch),
    placed("E0", "bend_left_down", 288, 16, idle_track),
    label("S1", 106, 6),
    label("S2", 380, 144),
    label("S3", 388, 80),
    label("W1", 160, 24),
    label("W2", 184, 144),
    label("W3", 256, 24),
  ]

  parts.append(tracks("A", 16, 48, 4, [:track(:occupied), :track(:clear)]))
  parts.append(tracks("B", 192, 48, 3, idle_track))
  parts.append(tracks("C", 336, 48, 4, idle_track))
  parts.append(tracks("D", 16, 112, 5, idle_track))
  parts.append(tracks("E", 336, 16, 3, idle_track))
  parts.append(tracks("F", 224, 112, 7, [:track(:route_set), :track(:route_set)]))
  parts
}

// The train's number is shown by track A while it waits, and then by the crossover.
const berths: List<Element> = [
  Element.field("number at A", "standard", 64, 80, 4),
  Element.field("number at X", "standard", 208, 80, 4),
]

data Scene {
  name: Text,
  train: Text = "1A23",
  is_train_passing: Bool = false,
  faults: List<Fault> = [],
}

// The states of the parts, and then of the berths.
fn Scene.states(self, parts: [Part]) -> List<State> {
  if @is_train_passing {
    parts.map(each => each.train_passing) + [:text(""), :text(@train)]
  } else {
    parts.map(each => each.route_set) + [:text(@train), :text("")]
  }
}

const window_blue = Color(40, 90, 170)

const scenes: List<Scene> = [
  Scene { name: "clean" },
  Scene { name: "harmless-overlay", faults: [:covered(Rect(40, 24, 62, 30), window_blue)] },
  Scene { name: "covered", faults: [:covered(Rect(280, 76, 90, 30), window_blue)] },
  Scene { name: "stale", is_train_passing: true, faults: [:stale(Rect(0, 0, 480, 48))] },
  Scene {
    name: "misplaced",
    is_train_passing: true,
    faults: [:moved(Rect(416, 144, 48, 16), -1, 0)],
  },
  Scene {
    name: "flipped-bit",
    is_train_passing: true,
    faults: [:flipped_bits(Rect(170, 64, 1, 1), 1)],
  },
  // The train has been renumbered, and the screen still shows its old number.
  Scene {
    name: "stale-number",
    train: "1A28",
    is_train_passing: true,
    faults: [:stale(Rect(208, 80, 64, 24))],
  },
  Scene { name: "recovered", train: "1A28", is_train_passing: true },
]

fn main() {
  folder = Env.args().first()
  parts = junction()
  screen = Screen { width: 480, height: 176 }
  layout = parts.map(each => each.element) + berths
  fonts = [trackcheck.standard_font()]
  diagram = Diagram(screen, trackcheck.standard_symbols(), layout, fonts: fonts)
  (painter, checker) = (Painter(diagram), Checker(diagram))

  var display = SimulatedScreen(screen)
  for number, scene in scenes {
    states = scene.states(parts)
    painter.draw(edit display.frame, states)
    for fault in scene.faults { display.inject(fault) }
    alarms = checker.check(edit display.frame, states)
    display.present()

    names = alarms.map(alarm => layout[alarm.element].name).join(", ")
    Console.print("{scene.name}: {if alarms.is_empty() { "all pass" } else { "{names} unknown" }}")
    if folder is some(path) {
      io.make_folders("{path}")
      io.save("{path}/{number}-{scene.name}.ppm", display.screenshot())
    }
  }
}
