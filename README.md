# trackcheck

A Stet package that draws a railway diagram and independently checks the finished pixels. A symbol that's covered, stale, misplaced or corrupted is replaced by a magenta and white checkerboard, so the operator sees "unknown" and not a wrong state.

A symbol's *essential* pixels are those at which any two of its states differ. It passes only if all of them match its current state. No other pixel matters.

## Using it
Add it with `stet add PATH/TO/THIS/FOLDER rail/trackcheck`.

```stet
import rail/trackcheck { Checker, Color, Diagram, Element, Painter, Rect, Screen, State }

fn main() {
  // Set up once. This fails if two states look too much alike, or the layout is unsound.
  screen = Screen { width: 640, height: 480, format: :xrgb8888 }
  layout = [
    Element { name: "T1", symbol: "track", x: 16, y: 32 },
    Element { name: "W1", symbol: "switch_right_down", x: 48, y: 32 },
    Element { name: "S1", symbol: "signal_right", x: 0, y: 16 },
  ]
  diagram = Diagram(screen, trackcheck.standard_symbols(), layout)
  (painter, checker) = (Painter(diagram), Checker(diagram))
  var frame = screen.new_frame()  // Or use your own bytes.

  // For each frame: draw, add your overlays, and check last. There's a state for each element.
  states: List<State> = [:track(:occupied), :switch(:normal, :clear), :signal(:stop)]
  painter.draw(edit frame, states)
  screen.fill(edit frame, Rect(10, 10, 20, 12), Color(40, 90, 170))
  for alarm in checker.check(edit frame, states) {
    Console.print("{layout[alarm.element].name}: {alarm.reason}")  // S1: wrong_pixels
  }
}
```

| Name | What it's for |
|-|-|
| `Screen` | A framebuffer's size, row padding and format: `:rgb565`, `:rgb888` or `:xrgb8888`, all little-endian. |
| `State` | `:track(occupancy)`, `:switch(position, occupancy)`, `:signal(aspect)` or `:no_data`. See signaling.stet. |
| `Symbol(name, faces)` | Your own symbol. Each `Face` has a state and a `Picture(width, height, (x, y) => color)`. |
| `Distinctness` | An optional last argument of `Diagram`. By default, two states must differ in 16 pixels, each by 64 of 255 in some channel. It also holds the background, which is black by default: `Distinctness { background: Color(128, 128, 128) }`. |
| `Painter(diagram)` | Always draws on the background that the set was judged on. A renderer of your own has to use that color too, which is `diagram.distinctness.background`. |
| `checker.inspect(frame, states)` | Returns the same alarms as `check`, but covers nothing. |
| `SimulatedScreen` | A screen in memory. `inject` takes a `Fault`: `:covered`, `:stale`, `:moved` or `:flipped_bits`. |

The checker makes its masks from the diagram, and uses nothing of the painter's, so it can check your own renderer too. The two do share the pictures, the layout and the code for a pixel's color and address. With the wrong number of states, `check` covers every symbol and then fails. A frame of the wrong size is neither checked nor covered, so don't show that one. The check ends at the frame that you pass: it can't see a frozen monitor, or states that were already wrong. Report alarms by a second route too, since faulty memory may not hold the cover.

### Standard symbols
| Name | Size | Where its lines end |
|-|-|-|
| `track` | 32 × 32 | The middle of the left and right edges |
| `bend_right_down`, `_right_up`, `_left_down`, `_left_up` | 48 × 32 | `right_down` comes in heading right, and leaves by the middle of the bottom edge |
| `switch_right_down`, and the same three others | 48 × 32 | Straight across when normal, and as that bend when reversed |
| `diagonal_down`, `diagonal_up` | 48 × 32 | The top and bottom edges, 8 pixels in from opposite corners |
| `signal_right`, `signal_left` | 48 × 16 | |

## Limits
- Two pictures are distinct if at least 16 pixels differ by at least 64 of 255 in red, green or blue, as the screen's format shows them. That's no model of eyesight: 16 dark blue pixels are enough to separate two 99 × 99 pictures. An installation may choose its own numbers in `Distinctness`.
- Two states have to stay distinct when one is shifted by up to 2 pixels each way. Longer shifts aren't compared, so a symbol can show its state by position: an 8 × 8 lamp that moves 3 pixels is accepted.
- A small white lamp, such as a 5 × 5 one on black, is refused as too like the unknown pattern, since about half of it lies under white squares.
- Only essential pixels are checked, so a stray copy of a symbol raises no alarm, unless it spoils another symbol. A misplaced symbol is covered where it belongs, and whatever landed elsewhere stays on the screen.
- For the same reason, a standard switch may pass for the track or bend that belongs there, if its line runs the same way with the same occupancy. Nor does the checker notice if your own renderer or an overlay changes the background.
- There's no smallest symbol, so the cover of one that's 4 × 4 or less is plain magenta.

## Demo and speed
    stet run demo/main.stet -- tmp/frames
    stet build bench/main.stet -o tmp/bench && tmp/bench

The demo runs a junction through each kind of fault, prints the alarms, and saves the frames as PPM images. The benchmark packs a screen with symbols. These times are from one core:

| Screen | Symbols | Setup | Draw | Check, all pass | Check and cover, all fail |
|-|-|-|-|-|-|
| 1920 × 1080 | 1,320 | 35 ms | 1 ms | 0.28 ms | 0.8 ms |
| 3840 × 2160 | 5,360 | 40 ms | 6 ms | 1.2 ms | 4.5 ms |

Setup compares every pair of elements, so its time grows with the square of their number. It also slides pictures over each other, which can take seconds if their sizes differ by hundreds of pixels.

## What's proved
These hold for every screen, symbol set, layout and frame. rules.stet says what they mean in pixels, and `stet prove --list-claims` lists the claims.

**Checking a frame**
- A symbol passes exactly when all of its essential pixels, at its element's place, show its picture for the current state. So no other pixel can raise an alarm.
- No element is skipped. Each one that fails gets one alarm, in the layout's order, with the right reason.
- No frame passes for two states of one element, so a symbol that still shows an earlier state always fails.
- `check` covers every pixel of each failed symbol with the checkerboard, and changes no other byte of the frame.
- After that, a symbol that passed still passes, and a covered one passes for no state.
- A check always finishes, and never panics. It's refused exactly if the frame or the list of states is the wrong size.
- A frame of the wrong size is left as it was. If only the number of states is wrong, `check` covers every symbol, and changes no other byte.
- So after `check` on a frame of the right size, whether it succeeds or fails, each symbol has either passed or is wholly covered.

**Setup**
- A diagram has the screen and the symbols that you gave, and each element has its own position and the symbol that it names. A checker judges by the diagram that it was made from.
- `Diagram` refuses a set or a layout exactly when one of these is true:
  - Two pictures stand for different states, and differ clearly in too few pixels. They're compared in each position where the narrower is within the wider's columns and the shorter within the taller's rows, and also moved from there by up to 2 pixels across, up to 2 up or down, or both. Every pixel of either picture counts, and beyond a picture's edges is the background.
  - A picture differs clearly from its cover in too few essential pixels.
  - A whole picture differs clearly in too few pixels from the checkerboard, shifted by any amount.
  - Two symbols share a name, or an element names one that's missing.
  - An element isn't wholly on the screen, or overlaps another.
- `Symbol` accepts just those lists that have two or more pictures, of one size, for different states.
- Making a `Diagram` or a `Checker` never panics.

**Drawing** a frame allocates no memory, and a painter is made with the background that its set was judged on. Nothing else is proved about it, since the checker doesn't trust it.

### Where the proofs stop
- They take the pictures as given. Nothing proves that a picture looks like its state, or that the measure of likeness matches an operator's eyes.
- They take each format's bytes and a pixel's address from `Format.stores`, the table `Format` and `Screen.address`. Those have to match your display.
- They don't cover running out of memory. A check allocates its list of alarms.
- They end at the frame's bytes, and assume that nothing else writes those during the call.

## What's only tested
- That the standard symbols look right. Tests follow each line from edge to edge, and read each signal's lamps, in every state and direction.
- That the painter draws each symbol in its place and state, so that a frame with no fault passes, and fills the rest with its background.
- That `Picture` keeps the colors that it's given, and that `mirrored` and `flipped` turn them the right way.
- The defaults of 16 pixels, 64 of 255 and a black background, and which error a refusal gives.
- `Screen.fill`, the simulated faults and screenshots.

Refusals, alarms and covers are also compared with a plain model (model.tests), which shares no code with the package. It runs on random symbols of up to 80 × 46 pixels and 17 states, on an HD screen that's packed with standard symbols, and on symbols 65,535 pixels wide or high. Another test spoils each pixel of each standard picture in turn.

## What's checked at run time
`Screen.pixel`, `set_pixel`, `Picture.at` and the like panic if they're given a position that's out of range, or a frame of the wrong size. In the code that's only tested, so does an index or a sum that the compiler couldn't prove safe.
