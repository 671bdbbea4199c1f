# trackcheck

A Stet package that draws a railway diagram and independently checks the finished pixels. A symbol or a text field that's covered, stale, misplaced or corrupted is replaced by a magenta and white checkerboard, so the operator sees "unknown" and not a wrong state.

A symbol's *essential* pixels are those at which any two of its states differ. It passes only if all of them match its current state. No other pixel matters.

## Using it
Add it with `stet add PATH/TO/THIS/FOLDER rail/trackcheck`.

```stet
import rail/trackcheck { Checker, Color, Diagram, Element, Painter, Rect, Screen, State }

fn main() {
  // Set up once. This fails if a state could be misread, or the layout is unsound.
  screen = Screen { width: 640, height: 480, format: :xrgb8888 }
  layout = [
    Element { name: "T1", symbol: "track", x: 16, y: 32 },
    Element { name: "W1", symbol: "switch_right_down", x: 48, y: 32 },
    Element { name: "S1", symbol: "signal_right", x: 0, y: 16 },
  ]
  diagram = Diagram(screen, trackcheck.standard_symbols(), layout)
  (painter, checker) = (Painter(diagram), Checker(diagram))
  var frame = screen.new_frame()  // Or use your own bytes.

  // For each frame: draw, add your overlays, and check last. There's a state for each element.
  states: List<State> = [:track(:occupied), :switch(:normal, :clear), :signal(:stop)]
  painter.draw(edit frame, states)
  screen.fill(edit frame, Rect(10, 10, 20, 12), Color(40, 90, 170))
  for alarm in checker.check(edit frame, states) {
    Console.print("{layout[alarm.element].name}: {alarm.reason}")  // S1: wrong_pixels
  }
}
```

| Name | What it's for |
|-|-|
| `Screen` | A framebuffer's size, row padding and format: `:rgb565`, `:rgb888` or `:xrgb8888`, all little-endian. |
| `State` | `:track(occupancy)`, `:switch(position, occupancy)`, `:signal(aspect)`, `:text(text)` or `:no_data`. See signaling.stet. |
| `Symbol(name, faces)` | Your own symbol. Each `Face` has a state and a `Picture(width, height, (x, y) => color)`. |
| `Distinctness` | An optional fourth argument of `Diagram`. By default, two states must differ in 16 pixels, each by 64 of 255 in some channel. It also holds the background, which is black by default: `Distinctness { background: Color(128, 128, 128) }`. |
| `Painter(diagram)` | Always draws on the background that the set was judged on. A renderer of your own has to use that color too, which is `diagram.distinctness.background`. |
| `Margin` | An optional second argument of `Checker`: how far a cover reaches past its element, from 0 to 16 pixels. |
| `checker.inspect(frame, states)` | Returns the same alarms as `check`, but covers nothing. |
| `SimulatedScreen` | A screen in memory. `inject` takes a `Fault`: `:covered`, `:stale`, `:moved` or `:flipped_bits`. |

The checker makes its masks from the diagram, and uses nothing of the painter's, so it can check your own renderer too. The two do share the pictures, the layout and the code for a pixel's color and address. With the wrong number of states, `check` covers every element and then fails. A frame of the wrong size is neither checked nor covered, so don't show that one. The check ends at the frame that you pass: it can't see a frozen monitor, or states that were already wrong. Report alarms by a second route too, since faulty memory may not hold the cover.

### Standard symbols
| Name | Size | Where its lines end |
|-|-|-|
| `track` | 32 × 32 | The middle of the left and right edges |
| `bend_right_down`, `_right_up`, `_left_down`, `_left_up` | 48 × 32 | `right_down` comes in heading right, and leaves by the middle of the bottom edge |
| `switch_right_down`, and the same three others | 48 × 32 | Straight across when normal, and as that bend when reversed |
| `diagonal_down`, `diagonal_up` | 48 × 32 | The top and bottom edges, 8 pixels in from opposite corners |
| `signal_right`, `signal_left` | 48 × 16 | |

### Text fields
A field shows a train's number, or a name, in a row of 1 to 32 cells. Its state is a text.

```stet
import rail/trackcheck { Checker, Diagram, Element, Painter, Screen }

fn main() {
  screen = Screen { width: 640, height: 480 }
  layout = [
    Element { name: "S3", symbol: "signal_right", x: 0, y: 24 },
    Element.field("name of S3", font: "standard", x: 8, y: 0, cells: 2),
    Element.field("train at S3", font: "standard", x: 64, y: 20, cells: 4),
  ]
  fonts = [trackcheck.standard_font()]
  diagram = Diagram(screen, trackcheck.standard_symbols(), layout, fonts: fonts)
  (painter, checker) = (Painter(diagram), Checker(diagram))
  var frame = screen.new_frame()

  // The frame still shows 1A23 when the train has become 1A28.
  painter.draw(edit frame, [:signal(:stop), :text("S3"), :text("1A23")])
  for alarm in checker.check(edit frame, [:signal(:stop), :text("S3"), :text("1A28")]) {
    Console.print("{layout[alarm.element].name}: {alarm.reason}")  // train at S3: wrong_pixels
  }
}
```

- Characters fill the cells from the left, and any other cell shows the font's "unused" picture. `:text("")` means that there's no train.
- A cell's pixel is essential if any two of the font's pictures differ there, counting the unused one. If one is wrong, the field gets one `wrong_pixels` alarm, and one checkerboard covers all of it.
- A text is never shortened or changed. If it's too long, or has a character that the font lacks, the field is drawn as unknown and gets a `no_picture` alarm. So does a field whose state isn't a text, and a symbol that's given one.
- `standard_font()` is named "standard". It has 0–9 and A–Z, with no space or lower case, white on black in cells of 16 × 24. An unused cell is a small gray dot.
- `Font(name, glyphs, unused)` makes your own, from a `Glyph { character, picture }` for each character and the unused picture, all of one size. A character is one Unicode code point, matched exactly. A font can't share its name with another, or with a symbol.
- For likeness, each character counts as a state, and so does "unused". So two fonts may draw "A" alike, but it can't look like any "B", or like any symbol.

### A margin around each cover
Part of a misplaced symbol can stick out from under its cover. Give the checker a margin of 0 to 16 pixels, and each cover reaches that far beyond all four sides of its element, corners included. The default is 0.

```stet
import rail/trackcheck { Checker, Diagram, Element, Painter, Rect, Screen, SimulatedScreen, State }

fn main() {
  screen = Screen { width: 200, height: 100 }
  layout = [Element { name: "S1", symbol: "signal_right", x: 40, y: 40 }]
  diagram = Diagram(screen, trackcheck.standard_symbols(), layout)
  checker = Checker(diagram, margin: 8)

  // The signal lands 8 pixels too far right. Its cover is 64 by 32, and hides both yellow lamps.
  states: List<State> = [:signal(:preliminary_caution)]
  var display = SimulatedScreen(screen)
  Painter(diagram).draw(edit display.frame, states)
  display.inject(:moved(Rect(40, 40, 48, 16), 8, 0))
  for alarm in checker.check(edit display.frame, states) {
    Console.print("{layout[alarm.element].name}: {alarm.reason}")  // S1: wrong_pixels
  }
}
```

- Every cover that `check` makes has the margin: for a symbol or a field, for either reason, and for the wrong number of states. It changes no alarm, and nothing that the painter draws.
- It's one checkerboard, whose squares start at the element's corner and carry on outward. Where two margins cross, the one whose element is later in the layout shows.
- A margin stops at the screen's edges, and goes around every other element's rectangle. So a neighbor that passed is left as it was, and one that failed has its own squares.
- A `Margin` can't hold any other number. For one that comes from a setting, use `Margin.of(number)`, which is none if it's out of range. Passing such a number straight to `Checker` panics.

## Limits
- Two pictures are distinct if at least 16 pixels differ by at least 64 of 255 in red, green or blue, as the screen's format shows them. That's no model of eyesight: 16 dark blue pixels are enough to separate two 99 × 99 pictures. An installation may choose its own numbers in `Distinctness`.
- Two states have to stay distinct when one is shifted by up to 2 pixels each way. Longer shifts aren't compared, so a symbol can show its state by position: an 8 × 8 lamp that moves 3 pixels is accepted.
- A small white lamp, such as a 5 × 5 one on black, is refused as too like the unknown pattern, since about half of it lies under white squares.
- A picture is also refused if any 8 × 8 patch wholly inside it has fewer than 16 pixels that clearly differ from the unknown pattern, wherever its squares start. That goes by your contrast, but the 16 is fixed. It catches magenta and white squares of 3, 5 or 8 pixels, but misses other likenesses, such as squares of 2 pixels.
- A symbol is refused if a state's essential pixels are all black, or all the background's color, since it would pass on a blank screen. So draw an unlit lamp in dark gray. But a state whose essential pixels are all of any other one color is accepted, and passes under an overlay of that color.
- A font may have blank pictures. An empty field passes on a dead screen if its font's unused picture is blank.
- In a small font, a character from outside it can pass, as "E" does for "F" in a font of only "F" and "P".
- Only essential pixels are checked, so a stray copy of a symbol raises no alarm, unless it spoils another symbol. A misplaced symbol is covered where it belongs and as far as the margin, which is at most 16 pixels. Whatever landed further away stays on the screen.
- For the same reason, a standard switch may pass for the track or bend that belongs there, if its line runs the same way with the same occupancy. Nor does the checker notice if your own renderer or an overlay changes the background.
- A margin never covers another element. So a stray part stays on the screen if it lands on a neighbor and misses that one's essential pixels. To rule that out, leave a gap as wide as the margin around each signal.
- A margin hides whatever else is there, including your overlays.
- Part of an old cover can stay around an element that passes, if only its essential pixels were drawn again.
- There's no smallest symbol, so with no margin, the cover of one that's 4 × 4 or less is plain magenta.

## Demo and speed
    stet run demo/main.stet -- tmp/frames
    stet build bench/main.stet -o tmp/bench && tmp/bench
    stet build bench/setup.stet -o tmp/setup && tmp/setup

The demo runs a junction through each kind of fault, including a stale train number, prints the alarms, and saves the frames as PPM images. The first benchmark packs a screen with symbols or with fields. These times are from one core:

| Screen | Elements | Setup | Draw | Check, all pass | Check and cover, all fail |
|-|-|-|-|-|-|
| 1920 × 1080 | 1,320 symbols | 15 ms | 1.4 ms | 0.27 ms | 0.9 ms |
| 3840 × 2160 | 5,360 symbols | 30 ms | 8.5 ms | 1.9 ms | 5.2 ms |
| 1920 × 1080 | 1,350 four-cell fields | 30 ms | 2 ms | 0.6 ms | 1.4 ms |

Those are with no margin. With one of 16, checking and covering these packed screens takes up to a quarter longer.

Setup compares every pair of elements, so its time grows with the square of their number. A checker with a margin compares them again, which adds about 55 ms for 5,360. Setup also slides every two pictures over each other, so its time grows with the square of a font's characters, and with how much the pictures' sizes differ. The second benchmark times that, on one core with AVX2:

| The standard symbols, and | Setup |
|-|-|
| The standard font, and a lamp on a 200 × 200 panel that's black or dark gray | 0.1 s |
| The standard font, and a copy in cells of 64 × 96, on black or gray 30 | 0.15 s |
| A font of 2,136 characters in cells of 24 × 24, white on black | 2.5 s |
| As many black characters in white cells | 5 s |

Looking for patches of the unknown pattern takes about 0.1 s for each million pixels of the pictures.

## What's proved
These hold for every screen, symbol set, font, layout, margin and frame. rules.stet says what they mean in pixels, and `stet prove --list-claims` lists the claims.

**Checking a frame**
- A symbol passes exactly when all of its essential pixels, at its element's place, show its picture for the current state. So no other pixel can raise an alarm.
- A field passes exactly when its state is a text that fits, its font has each character, and every essential pixel of every cell is right, including the unused cells.
- No element is skipped. Each one that fails gets one alarm, in the layout's order, with the right reason.
- No frame passes for two states of one element, or for two texts of one field. So an element that still shows an earlier, different state always fails.
- No symbol passes, in any state, where its whole place is black, or its whole place is the background. That doesn't go for a field.
- A frame gets the same alarms, whatever the margin.
- A check always finishes, and never panics. It gives an error exactly when the frame's size or the number of states is wrong.

**Covering**
- After `check` on a frame of the right size, each element has either passed or is wholly covered. With the wrong number of states, all of them are covered. A frame of the wrong size is left as it was.
- A cover is one checkerboard over the element's place in the layout and its margin. It stops at the screen's edges, and goes around every other element. Where two margins cross, the later element's shows.
- No pixel outside the covers changes, and nor does a row's padding. An element that passed keeps every pixel, and still passes.
- A covered element passes for no state. No cell of a covered field passes for a character, or as unused.

**Setup**
- A diagram has the screen, symbols, fonts and `Distinctness` that you gave, and each element has its own position, its cells, and the symbol or font that it names. A checker judges by the diagram that it was made from, and has the margin that you gave.
- `Diagram` refuses a set or a layout exactly when one of these is true. Each character counts as a state, and so does "unused". "Too alike" is measured by your `Distinctness`, as Limits explains.
  - Two pictures for different states are too alike, even if they belong to different symbols. They're compared in every position where they overlap as much as they can, and up to 2 pixels each way from there. Whatever lies beyond a picture's edges counts as background.
  - A picture and its cover are too alike in the essential pixels. For a font, that's in any cell that a field can have.
  - A whole picture and the checkerboard are too alike, wherever the squares start.
  - An 8 × 8 patch of a picture has fewer than 16 pixels that clearly differ from the checkerboard, wherever the squares start.
  - A symbol has a state whose essential pixels are all stored as black, or all as the background. Fonts are exempt.
  - Two of the symbols and fonts share a name, a field's font is missing, or another element's symbol is.
  - A field doesn't have 1 to 32 cells.
  - An element isn't wholly on the screen, or overlaps another.
- No picture of an accepted symbol or font holds an 8 × 8 patch of the unknown pattern, whatever surrounds it.
- `Symbol` succeeds exactly when it's given two or more pictures of one size, each for a different state, and none for a text, a character or "unused".
- `Font` succeeds exactly when it's given at least one character, none twice, and pictures of one size. It keeps each picture for the character that it was given for.
- Making a `Diagram`, or a `Checker` with any `Margin`, never panics.

**Drawing** a frame allocates no memory, and a painter is made with the background that its set was judged on. Nothing else is proved about it, since the checker doesn't trust it.

### Where the proofs stop
- They take the pictures as given. Nothing proves that a picture looks like its state, or that the measure of likeness matches an operator's eyes.
- They take each format's bytes and a pixel's address from `Format.stores`, the table `Format` and `Screen.address`. Those have to match your display.
- They don't cover how long setup or a check takes, or running out of memory. A check allocates its list of alarms.
- They end at the frame's bytes, and assume that nothing else writes those during the call.
- An element that passes can still look wrong, since only its essential pixels are checked. Anything may be drawn on the rest of it or beside it, even a stray lamp.

## What's only tested
- That the standard symbols look right. Tests follow each line from edge to edge, and read each signal's lamps, in every state and direction.
- That the ready-made font has its characters, colors and margins, is accepted with the standard symbols in every format, and keeps 0 and O, 1 and I, 2 and Z, 5 and S, and 8 and B at least 32 pixels apart. That each picture reads as its character was checked only by eye.
- That the painter draws each symbol and field in its place and state, so that a frame with no fault passes, and fills the rest with its background.
- That `Picture` keeps the colors that it's given, and that `mirrored` and `flipped` turn them the right way.
- The defaults of 16 pixels, 64 of 255, a black background and no margin, that a `Margin` goes from 0 to 16, and which error a refusal gives.
- That dark pictures set up about as fast as black ones, and a font of 2,136 characters in seconds. test/setup_times.sh times them.
- `Screen.fill`, the simulated faults and screenshots.

Refusals, alarms and covers are also compared with a plain model (test/model.tests), which shares no code with the package. It runs on random symbols of up to 80 × 46 pixels and 17 states, on an HD screen that's packed with standard symbols, and on symbols 65,535 pixels wide or high. It also runs on random fonts, in fields of up to 32 cells. Each of those frames is checked with no margin and with a random one, and scattered symbols with every margin. Other tests spoil each pixel of each standard symbol in turn, and each pixel of a field.

## What's checked at run time
`Screen.pixel`, `set_pixel`, `Picture.at` and the like panic if they're given a position that's out of range, or a frame of the wrong size. In the code that's only tested, so does an index or a sum that the compiler couldn't prove safe.
