# trackcheck

A signaling display can mislead its operator even when the data behind it is right, because a symbol on the screen may be covered, stale, misplaced or corrupted. This Stet package draws a railway diagram into a framebuffer, and then independently checks the finished pixels. It covers whatever is wrong with a magenta and white checkerboard, called the *unknown pattern*, so the operator sees "unknown" and not a wrong state.

A diagram is made of *elements*. Each one is either a *symbol*, such as a track, a switch or a signal, or a text *field*. A symbol has a picture for each of its states, and its *essential* pixels are those at which any two of them differ. It passes only if all of those pixels match its current state, and no other pixel matters.

## Drawing and checking a frame
Add the package to your project with `stet add PATH/TO/THIS/FOLDER rail/trackcheck`. This program draws three elements, lets a window spoil the signal, and checks the frame. It prints `S1: wrong_pixels`, and leaves the signal covered.

```stet
import rail/trackcheck { Checker, Color, Diagram, Element, Painter, Rect, Screen, State }

fn main() {
  // Set up once. This fails if a state could be misread, or the layout is unsound.
  screen = Screen { width: 640, height: 480, format: :xrgb8888 }
  layout = [
    Element { name: "T1", symbol: "track", x: 16, y: 32 },
    Element { name: "W1", symbol: "switch_right_down", x: 48, y: 32 },
    Element { name: "S1", symbol: "signal_right", x: 0, y: 16 },
  ]
  diagram = Diagram(screen, trackcheck.standard_symbols(), layout)
  (painter, checker) = (Painter(diagram), Checker(diagram))
  var frame = screen.new_frame()  // Or use your own bytes.

  // For each frame: draw, add your overlays, and check last. There's a state for each element.
  states: List<State> = [:track(:occupied), :switch(:normal, :clear), :signal(:stop)]
  painter.draw(edit frame, states)
  screen.fill(edit frame, Rect(10, 10, 20, 12), Color(40, 90, 170))
  for alarm in checker.check(edit frame, states) {
    Console.print("{layout[alarm.element].name}: {alarm.reason}")  // S1: wrong_pixels
  }
}
```

`check` covers each element that fails, and returns an alarm for it. The alarm's reason is `wrong_pixels` if an essential pixel is wrong, or `no_picture` if the element can't show the state that you gave. With the wrong number of states, `check` covers every element and then fails. With a frame of the wrong size, it fails and covers nothing, so don't show that frame.

The checker makes its masks from the diagram, and uses nothing of the painter's, so it can check your own renderer too. The two do share the pictures, the layout and the code for a pixel's color and address.

| Name | What it's for |
|-|-|
| `Screen` | It gives a framebuffer's size, row padding and format. The formats are `:rgb565`, `:rgb888` and `:xrgb8888`, all little-endian. |
| `State` | It's one of `:track(occupancy)`, `:switch(position, occupancy)`, `:signal(aspect)`, `:text(text)` and `:no_data`. signaling.stet lists their values. |
| `Symbol(name, faces)` | It makes a symbol of your own. Each `Face` has a state and a `Picture(width, height, (x, y) => color)`. |
| `Distinctness` | This optional fourth argument of `Diagram` holds the background, and the measure that's described under "What setup refuses". The background is black unless you give another, as in `Distinctness { background: Color(128, 128, 128) }`. |
| `Painter(diagram)` | It always draws on the background that the set was judged on. A renderer of your own has to use that color too, which is `diagram.distinctness.background`. |
| `Margin` | This optional second argument of `Checker` says how far a cover reaches past its element. |
| `checker.inspect(frame, states)` | It returns the same alarms as `check`, but covers nothing. |
| `SimulatedScreen` | It's a screen in memory. Its `inject` takes a `Fault`, which is `:covered`, `:stale`, `:moved` or `:flipped_bits`. |

### Standard symbols
`standard_symbols()` returns these.

| Name | Size | Where its lines end |
|-|-|-|
| `track` | 32 × 32 | The middle of the left and right edges |
| `bend_right_down`, `_right_up`, `_left_down`, `_left_up` | 48 × 32 | `right_down` comes in heading right, and leaves by the middle of the bottom edge |
| `switch_right_down`, and the same three others | 48 × 32 | Straight across when normal, and as that bend when reversed |
| `diagonal_down`, `diagonal_up` | 48 × 32 | The top and bottom edges, 8 pixels in from opposite corners |
| `signal_right`, `signal_left` | 48 × 16 | |

### Text fields
A field shows a train's number, or a name, in a row of cells. Its state is a text.

```stet
import rail/trackcheck { Checker, Diagram, Element, Painter, Screen }

fn main() {
  screen = Screen { width: 640, height: 480 }
  layout = [
    Element { name: "S3", symbol: "signal_right", x: 0, y: 24 },
    Element.field("name of S3", font: "standard", x: 8, y: 0, cells: 2),
    Element.field("train at S3", font: "standard", x: 64, y: 20, cells: 4),
  ]
  fonts = [trackcheck.standard_font()]
  diagram = Diagram(screen, trackcheck.standard_symbols(), layout, fonts: fonts)
  (painter, checker) = (Painter(diagram), Checker(diagram))
  var frame = screen.new_frame()

  // The frame still shows 1A23 when the train has become 1A28.
  painter.draw(edit frame, [:signal(:stop), :text("S3"), :text("1A23")])
  for alarm in checker.check(edit frame, [:signal(:stop), :text("S3"), :text("1A28")]) {
    Console.print("{layout[alarm.element].name}: {alarm.reason}")  // train at S3: wrong_pixels
  }
}
```

- Characters fill the cells from the left, and any other cell shows the font's "unused" picture. `:text("")` means that there's no train.
- A cell's pixel is essential if any two of the font's pictures differ there, counting the unused one. If one is wrong, the field gets one `wrong_pixels` alarm, and one checkerboard covers all of it.
- A text is never shortened or changed. If it's too long, or has a character that the font lacks, the field is drawn as unknown and gets a `no_picture` alarm. So does a field whose state isn't a text, and a symbol that's given one.
- `standard_font()` is named "standard". It has 0–9 and A–Z, with no space or lower case, white on black in cells of 16 × 24. An unused cell is a small gray dot.
- `Font(name, glyphs, unused)` makes your own, from a `Glyph { character, picture }` for each character, and the unused picture. A character is one Unicode code point, matched exactly.

### A margin around each cover
Part of a misplaced symbol can stick out from under its cover. Give the checker a margin of 0 to 16 pixels, and each cover reaches that far beyond all four sides of its element, corners included. The default is 0.

```stet
import rail/trackcheck { Checker, Diagram, Element, Painter, Rect, Screen, SimulatedScreen, State }

fn main() {
  screen = Screen { width: 200, height: 100 }
  layout = [Element { name: "S1", symbol: "signal_right", x: 40, y: 40 }]
  diagram = Diagram(screen, trackcheck.standard_symbols(), layout)
  checker = Checker(diagram, margin: 8)

  // The signal lands 8 pixels too far right. Its cover is 64 by 32, and hides both yellow lamps.
  states: List<State> = [:signal(:preliminary_caution)]
  var display = SimulatedScreen(screen)
  Painter(diagram).draw(edit display.frame, states)
  display.inject(:moved(Rect(40, 40, 48, 16), 8, 0))
  for alarm in checker.check(edit display.frame, states) {
    Console.print("{layout[alarm.element].name}: {alarm.reason}")  // S1: wrong_pixels
  }
}
```

- Every cover that `check` makes has the margin: for a symbol or a field, for either reason, and for the wrong number of states. It changes no alarm, and nothing that the painter draws.
- It's one checkerboard, whose squares start at the element's corner and carry on outward. Where two margins cross, the one whose element is later in the layout shows.
- A margin stops at the screen's edges, and goes around every other element's rectangle. So a neighbor that passed is left as it was, and one that failed has its own squares.
- A `Margin` can't hold any other number. For one that comes from a setting, use `Margin.of(number)`, which is none if it's out of range. Passing such a number straight to `Checker` panics.

## What setup refuses
Setup fails with an error that names what's at fault if any of these is true.

**A symbol or a font is badly formed.**
- `Symbol` refuses fewer than two pictures, pictures of different sizes, two for the same state, and one for a text, a character or "unused".
- `Font` refuses an empty list of characters, a character that's given twice, and pictures of different sizes.

**A picture could be misread.** `Diagram` judges every symbol and font that you give it, even those that the layout doesn't use. Each of a font's characters counts as a state, and so does "unused". A pixel *clearly differs* from another if their red, green or blue differs by at least 64 of 255, as the screen's format shows them. Two pictures are *too alike* if fewer than 16 pixels clearly differ. You can choose your own numbers, as `min_contrast` and `min_pixels` in `Distinctness`.
- Two pictures for different states are too alike, even if they belong to different symbols or fonts. So two fonts may draw "A" alike, but it can't look like any "B", or like any symbol. The pictures are compared in every position where they overlap as much as they can, and up to 2 pixels each way from there. Whatever lies beyond a picture's edges counts as background.
- A picture's essential pixels are too like the cover that would lie over them. For a font, that's in any cell that a field can have. This refuses a small white lamp, such as a 5 × 5 one on black, since about half of it lies under white squares.
- A whole picture is too like the unknown pattern, wherever the squares start.
- An 8 × 8 patch that's wholly inside a picture has fewer than 16 pixels that clearly differ from the unknown pattern, wherever the squares start. That goes by your contrast, but this 16 is fixed. It also catches magenta and white squares of 3, 5 or 8 pixels.
- A symbol has a state whose essential pixels are all stored as black, or all as the background's color, so that it would pass on a blank screen. Draw an unlit lamp in dark gray instead. Fonts are exempt from this rule.

**The layout is unsound.** `Diagram` refuses these too.
- Two of the symbols and fonts share a name.
- A field's font is missing, or another element's symbol is.
- A field doesn't have 1 to 32 cells.
- An element isn't wholly on the screen, or overlaps another.

## Limits
Each of these can still mislead an operator.

**Setup accepts some pictures that are easy to misread.**
- Its measure is no model of eyesight. By default, 16 dark blue pixels are enough to separate two 99 × 99 pictures.
- Shifts of more than 2 pixels aren't compared, so that a symbol can show its state by position. An 8 × 8 lamp that moves 3 pixels is accepted.
- Some likenesses to the unknown pattern are missed, such as magenta and white squares of 2 pixels.

**A wrong screen can pass, since only essential pixels are checked.**
- A state whose essential pixels are all of one color passes under an overlay of that color. Setup only refuses that for black and the background.
- A font may have blank pictures. An empty field passes on a dead screen if its font's unused picture is blank.
- In a small font, a character from outside it can pass, as "E" does for "F" in a font of only "F" and "P".
- A stray copy of a symbol raises no alarm, unless it spoils another element.
- A standard switch may pass for the track or bend that belongs there, if its line runs the same way with the same occupancy.
- The checker doesn't notice if your own renderer or an overlay changes the background.
- Part of an old cover can stay around an element that passes, if only its essential pixels were drawn again.

**A cover can hide too little, or too much.**
- A misplaced symbol is covered where it belongs and as far as the margin, which is at most 16 pixels. Whatever landed further away stays on the screen.
- A margin never covers another element. So a stray part stays on the screen if it lands on a neighbor and misses that one's essential pixels. To rule that out, leave a gap as wide as the margin around each signal.
- A margin hides whatever else is there, including your overlays.
- There's no smallest symbol, so with no margin, the cover of one that's 4 × 4 or less is plain magenta.

**The check ends at the frame that you pass.**
- It can't see a frozen monitor, or states that were already wrong.
- A frame of the wrong size is neither checked nor covered, so it may still show a stale state.
- Faulty memory may not hold the cover, so report alarms by a second route too.

## Demo and speed
    stet run demo/main.stet -- tmp/frames
    stet build bench/main.stet -o tmp/bench && tmp/bench
    stet build bench/setup.stet -o tmp/setup && tmp/setup

The demo runs a junction through each kind of fault, including a stale train number, prints the alarms, and saves the frames as PPM images. The first benchmark packs a screen with symbols or with fields. These times are from one core:

| Screen | Elements | Setup | Draw | Check, all pass | Check and cover, all fail |
|-|-|-|-|-|-|
| 1920 × 1080 | 1,320 symbols | 15 ms | 1.4 ms | 0.27 ms | 0.9 ms |
| 3840 × 2160 | 5,360 symbols | 30 ms | 8.5 ms | 1.9 ms | 5.2 ms |
| 1920 × 1080 | 1,350 four-cell fields | 30 ms | 2 ms | 0.6 ms | 1.4 ms |

Those are with no margin. With one of 16, checking and covering these packed screens takes up to a quarter longer.

Setup compares every pair of elements, so its time grows with the square of their number. A checker with a margin compares them again, which adds about 55 ms for 5,360. Setup also slides every two pictures over each other, so its time grows with the square of a font's characters, and with how much the pictures' sizes differ. The second benchmark times that, on one core with AVX2:

| The standard symbols, and | Setup |
|-|-|
| The standard font, and a lamp on a 200 × 200 panel that's black or dark gray | 0.1 s |
| The standard font, and a copy in cells of 64 × 96, on black or gray 30 | 0.15 s |
| A font of 2,136 characters in cells of 24 × 24, white on black | 2.5 s |
| As many black characters in white cells | 5 s |

Looking for patches of the unknown pattern takes about 0.1 s for each million pixels of the pictures.

## What's proved
These hold for every screen, symbol set, font, layout, margin and frame. rules.stet says what a check's claims mean in pixels, likeness.stet leads to the rules about pictures, and `stet prove --list-claims` lists the claims.

**Checking a frame**
- A symbol passes exactly when all of its essential pixels, at its element's place, show its picture for the current state. So no other pixel can raise an alarm.
- A field passes exactly when its state is a text that fits, its font has each character, and every essential pixel of every cell is right, including the unused cells.
- No element is skipped. Each one that fails gets one alarm, in the layout's order, with the right reason.
- No frame passes for two states of one element, or for two texts of one field. So an element that still shows an earlier, different state always fails.
- No symbol passes, in any state, where its whole place is black, or its whole place is the background. That doesn't go for a field.
- A frame gets the same alarms, whatever the margin.
- A check always finishes, and never panics. It gives an error exactly when the frame's size or the number of states is wrong.

**Covering**
- After `check` on a frame of the right size, each element has either passed or is wholly covered. With the wrong number of states, all of them are covered. A frame of the wrong size is left as it was.
- A cover is one checkerboard over the element's place in the layout and its margin. It stops at the screen's edges, and goes around every other element. Where two margins cross, the later element's shows.
- No pixel outside the covers changes, and nor does a row's padding. An element that passed keeps every pixel, and still passes.
- A covered element passes for no state. No cell of a covered field passes for a character, or as unused.

**Setup**
- A diagram has the screen, symbols, fonts and `Distinctness` that you gave, and each element has its own position, its cells, and the symbol or font that it names. A checker judges by the diagram that it was made from, and has the margin that you gave.
- `Symbol`, `Font` and `Diagram` fail exactly when one of the conditions under "What setup refuses" is true, by the measure in your `Distinctness`. The proofs are about those conditions, and not the examples beside them.
- No picture of an accepted symbol or font holds an 8 × 8 patch of the unknown pattern, whatever surrounds it.
- A font keeps each picture for the character that it was given for.
- Making a `Diagram`, or a `Checker` with any `Margin`, never panics.

**Drawing** a frame allocates no memory, and a painter is made with the background that its set was judged on. Nothing else is proved about it, since the checker doesn't trust it.

### Where the proofs stop
- They take the pictures as given. Nothing proves that a picture looks like its state, or that the measure of likeness matches an operator's eyes.
- They take each format's bytes and a pixel's address from `Format.stores`, the table `Format` and `Screen.address`. Those have to match your display.
- They don't cover how long setup or a check takes, or running out of memory. A check allocates memory for its alarms, and for the list of elements to cover.
- They end at the frame's bytes, and assume that nothing else writes those during the call.
- An element that passes can still look wrong, since only its essential pixels are checked. Anything may be drawn on the rest of it or beside it, even a stray lamp.

## What's only tested
Tests show each of these on examples or on random inputs, and nothing proves them.

- The standard symbols look right. Tests follow each line from edge to edge, and read each signal's lamps, in every state and direction.
- The ready-made font has its characters, colors and blank borders, is accepted with the standard symbols in every format, and keeps 0 and O, 1 and I, 2 and Z, 5 and S, and 8 and B at least 32 pixels apart. That each picture reads as its character was checked only by eye.
- The painter draws each symbol and field in its place and state, so that a frame with no fault passes, and fills the rest with its background.
- `Picture` keeps the colors that it's given, and `mirrored` and `flipped` turn them the right way.
- The defaults are 16 pixels, 64 of 255, a black background and no margin, and a `Margin` goes from 0 to 16.
- A refusal gives the right error, and names what's at fault.
- Dark pictures set up about as fast as black ones, and a font of 2,136 characters sets up in seconds. test/setup_times.sh times them.
- `Screen.fill`, the simulated faults and screenshots change or show the right pixels.

Refusals, alarms and covers are also compared with a plain model (test/model.tests), which shares no code with the package. It runs on random symbols of up to 80 × 46 pixels and 17 states, on an HD screen that's packed with standard symbols, and on symbols 65,535 pixels wide or high. It also runs on random fonts, in fields of up to 32 cells. Each of those frames is checked with no margin and with a random one, and scattered symbols with every margin. Other tests spoil each pixel of each standard symbol in turn, and each pixel of a field.

## What's checked at run time
`Screen.pixel`, `set_pixel`, `Picture.at` and the like panic if they're given a position that's out of range, or a frame of the wrong size. In the code that's only tested, so does an index or a sum that the compiler couldn't prove safe.
