# trackcheck

A Stet package that draws a railway diagram and independently checks the finished pixels. A symbol that's covered, stale, misplaced or corrupted is replaced by a magenta and white checkerboard, so the operator sees "unknown" and not a wrong state.

A symbol's *essential* pixels are those at which any two of its states differ. It passes only if all of them match its current state. No other pixel matters.

## Using it
Add it with `stet add PATH/TO/THIS/FOLDER rail/trackcheck`.

```stet
import rail/trackcheck { Checker, Color, Diagram, Element, Painter, Rect, Screen, State }

fn main() {
  // Set up once. This fails if two states look too much alike, or the layout is unsound.
  screen = Screen { width: 640, height: 480, format: :xrgb8888 }
  layout = [
    Element { name: "T1", symbol: "track", x: 16, y: 32 },
    Element { name: "W1", symbol: "switch_right_down", x: 48, y: 32 },
    Element { name: "S1", symbol: "signal_right", x: 0, y: 16 },
  ]
  diagram = Diagram(screen, trackcheck.standard_symbols(), layout)
  (painter, checker) = (Painter(diagram), Checker(diagram))
  var frame = screen.new_frame()  // Or use your own bytes.

  // For each frame: draw, add your overlays, and check last. There's a state for each element.
  states: List<State> = [:track(:occupied), :switch(:normal, :clear), :signal(:stop)]
  painter.draw(edit frame, states)
  screen.fill(edit frame, Rect(10, 10, 20, 12), Color(40, 90, 170))
  for alarm in checker.check(edit frame, states) {
    Console.print("{layout[alarm.element].name}: {alarm.reason}")  // S1: wrong_pixels
  }
}
```

| Name | What it's for |
|-|-|
| `Screen` | A framebuffer's size, row padding and format: `:rgb565`, `:rgb888` or `:xrgb8888`, all little-endian. |
| `State` | `:track(occupancy)`, `:switch(position, occupancy)`, `:signal(aspect)` or `:no_data`. See signaling.stet. |
| `Symbol(name, faces)` | Your own symbol. Each `Face` has a state and a `Picture(width, height, (x, y) => color)`. |
| `Distinctness` | An optional last argument of `Diagram`. By default, two states must differ in 16 pixels, each by 64 of 255 in some channel. |
| `checker.inspect(frame, states)` | Returns the same alarms as `check`, but covers nothing. |
| `SimulatedScreen` | A screen in memory. `inject` takes a `Fault`: `:covered`, `:stale`, `:moved` or `:flipped_bits`. |

The checker makes its masks from the diagram, and uses nothing of the painter's, so it can check your own renderer too. The two do share the pictures, the layout and the code for a pixel's color and address. The check ends at the frame that you pass: it can't see a frozen monitor, or states that were already wrong. Report alarms by a second route too, since faulty memory may not hold the cover.

### Standard symbols
| Name | Size | Where its lines end |
|-|-|-|
| `track` | 32 × 32 | The middle of the left and right edges |
| `bend_right_down`, `_right_up`, `_left_down`, `_left_up` | 48 × 32 | `right_down` comes in heading right, and leaves by the middle of the bottom edge |
| `switch_right_down`, and the same three others | 48 × 32 | Straight across when normal, and as that bend when reversed |
| `diagonal_down`, `diagonal_up` | 48 × 32 | The top and bottom edges, 8 pixels in from opposite corners |
| `signal_right`, `signal_left` | 48 × 16 | |

## Demo and speed
    stet run demo/main.stet -- tmp/frames
    stet build bench/main.stet -o tmp/bench && tmp/bench

The demo runs a junction through each kind of fault, prints the alarms, and saves the frames as PPM images. The benchmark packs a screen with symbols. These times are from one core with AVX2:

| Screen | Symbols | Setup | Draw | Check, all pass | Check and cover, all fail |
|-|-|-|-|-|-|
| 1920 × 1080 | 1,320 | 3 ms | 0.4 ms | 0.12 ms | 0.4 ms |
| 3840 × 2160 | 5,360 | 10 ms | 4 ms | 2 ms | 4.5 ms |

Setup compares every pair of elements, so its time grows with the square of their number.

## What's proved
- Setup never accepts two pictures of one size that stand for different states and differ in too few pixels. The measure of contrast between two colors is only tested.
- In a diagram, every symbol is wholly on the screen, and no two overlap.
- A check skips no element. It raises an alarm for exactly those whose mask doesn't match the frame, or that have no mask for their state.
- A check that raises no alarm leaves the frame as it was, and a check is refused only if the frame or the list of states is the wrong size.
- Drawing a frame allocates no memory.

These cover calls that return. Indexes and arithmetic that the compiler couldn't prove safe are checked at run time.

## What's only tested
- That each element gets the right masks and place, and that a mask matches exactly when its essential pixels are right. One test flips every bit of a frame in turn, in each format.
- That a failed symbol is wholly covered, that this harms no other, and that a covered symbol passes for no state.
- That a state which looks like the unknown pattern is refused, and that a sound set and layout are accepted.
- Drawing, the standard symbols and the simulated faults.

Refusals, alarms and covers are compared with a plain model (model.tests), on random symbols, layouts, states and faults.
