# Reviews

## 2027-01-08, at 5887632
One bug, in the time that setup takes. I saw no wrong alarm, drawing or cover.

### Bug: one dark symbol makes setup take minutes
**Input.** The standard symbols and font, and one more symbol: a lamp on a 200 × 200 dark gray panel. The gray is that of the standard signals' unlit lamps.

```stet
import rail/trackcheck { Color, Diagram, Element, Face, Picture, Rect, Screen, Symbol }

fn lit(lamp: Color) -> Picture {
  Picture(200, 200, (x, y) => if Rect(84, 84, 32, 32).has(x, y) { lamp } else { Color(56, 56, 56) })
}

fn main() {
  var symbols = trackcheck.standard_symbols()
  symbols.push(Symbol("repeater", [
    Face { state: :signal(:stop), picture: lit(Color(255, 0, 0)) },
    Face { state: :signal(:proceed), picture: lit(Color(0, 255, 0)) },
  ]))

  screen = Screen { width: 1920, height: 1080 }
  layout = [Element { name: "R", symbol: "repeater", x: 0, y: 0 }]
  _ = Diagram(screen, symbols, layout, fonts: [trackcheck.standard_font()])
}
```

**Right answer.** It's accepted in seconds. README says that setup "can take seconds" if pictures' sizes differ by hundreds of pixels, and the same set takes under 3 s with a panel that's black, or a shade lighter.

**What it did.** `Diagram` accepted it after 11½ minutes, and a display would wait that long at every start. A black panel on a nearly black background is slow too. These are single runs of a `stet build` program, with two or three running at once on four cores. Each color is a level of gray.

| Symbol | Panel | Background | `Diagram` takes |
|-|-|-|-|
| 200 × 200 | 0 | 0 | 2.8 s |
| 200 × 200 | 64 | 0 | 2.7 s |
| 200 × 200 | 56 | 0 | **689 s** |
| 128 × 128 | 0 | 0 | 0.9 s |
| 128 × 128 | 56 | 0 | **89 s**, or 51 s with no font |
| 128 × 128 | 0 | 20 | **89 s** |

Fonts show it as well. The standard symbols and font, with a copy of the font scaled to 64 × 96, take 4.6 s on black and 39 s on a background of 30.

### For the owner to decide
These follow from the spec, or from limits that README or NOTES gives. I saw each, and each could mislead an operator.

1. **A neighbor can keep the very lamp that the margin is meant to hide.** Take the margin ticket's case 2 (`signal_right` at (40, 40), preliminary caution, moved 8 right, margin 8), and add a clear `diagonal_up` at (88, 32). Only the signal fails, and 68 of a lamp's 80 yellow pixels stay lit beside the cover, which reads as caution. A `track` at (88, 42) does the same. This is NOTES's open question. README advises a gap around each signal, but its first example and the demo leave none.
2. **A lamp can land beyond the widest margin.** Move that signal 26 right, with no neighbor and a margin of 16. Just one whole yellow lamp is left.
3. **A stray copy gets no alarm.** A copy of a signal at proceed, directly above the real one at stop, stays green. A red bar over the top 11 rows of a clear track stays too. A switch also passes for the track or bend that it's set as, with the same occupancy.
4. **A frame of the wrong size isn't covered.** With one byte too many, `check` fails and leaves a stale proceed showing. The caller has to withhold the frame.
5. **Setup accepts states that an operator could hardly tell apart.** Stop and proceed can be the same 8 × 8 green lamp, 3 pixels apart. They can also be 99 × 99 pictures that differ only in 16 pixels, black in one and (0, 0, 64) in the other.
6. **A dead screen can pass for a caller's own state.** A symbol whose stop is all black is accepted, and passes on a frame that was never drawn. One whose stop is a plain red square passes under a red overlay. README's Limits doesn't warn of this.
7. **A 4 × 4 symbol's cover is plain magenta** if there's no margin, so it looks like one more lamp.

### What I tried
All of it but the demo and the benchmark ran in separate projects that import the package.
- 2,550 frames of random layouts, with stale states, against a new pixel-by-pixel model of drawing, alarms and covers. They had every format and margin, row padding, random backgrounds, and texts that were empty, too long, lower case or accented, or had a space, a newline or a NUL. Checking each frame a second time changed nothing.
- Every standard picture in every standard symbol's place, against each state. Only the switches in 3 passed wrongly. I also looked at each picture, the font and the demo's frames.
- Packed screens 65,535 pixels wide or high, 65,535 bytes of padding, and 43,200 signals at 7680 × 4320, which took 10 s to set up with a margin of 16.
- Margins of -1, 16 and 17, a `min_pixels` of 0, cell counts at both ends of `Int`, no states, a fault at the limits of the coordinates, and building a `Diagram` or a `Font` without its setup.
- README's three examples, the demo and the benchmark.

## 2027-01-08, second review, at 3d0ed6d
One new bug, in what setup accepts. The code hasn't changed since the review above, so its bug stands too.

### Bug: with one blank row, a state can be the unknown pattern itself
**Input.** A symbol whose stop is the cover's own checkerboard, 48 × 16, under one row of the background. The measure is the default.

```stet
import rail/trackcheck { Checker, Color, Diagram, Element, Face, Painter, Picture, Screen, Symbol }

const blank_rows = 1

fn lamp(color_at: fn(Int, Int) -> Color) -> Picture {
  Picture(48, blank_rows + 16, (x, y) => {
    if y < blank_rows { Color(0, 0, 0) } else { color_at(x, y - blank_rows) }
  })
}

fn checkered(x: Int, y: Int) -> Color {
  Color(255, if (x / 4 + y / 4) % 2 == 0 { 0 } else { 255 }, 255)
}

fn main() {
  var symbols = trackcheck.standard_symbols()
  symbols.push(Symbol("mine", [
    Face { state: :signal(:stop), picture: lamp(checkered) },
    Face { state: :signal(:proceed), picture: lamp((_, _) => Color(0, 255, 0)) },
  ]))

  screen = Screen { width: 200, height: 100 }
  var healthy = screen.new_frame(), failed = screen.new_frame()

  a = Diagram(screen, symbols, [Element { name: "A", symbol: "mine", x: 40, y: 39 }])
  Painter(a).draw(edit healthy, [:signal(:stop)])
  Console.print("alarms: {Checker(a).check(edit healthy, [:signal(:stop)]).size}")  // 0

  b = Diagram(screen, symbols, [Element { name: "B", symbol: "signal_right", x: 40, y: 40 }])
  Painter(b).draw(edit failed, [:signal(:proceed)])
  Console.print("alarms: {Checker(b).check(edit failed, [:signal(:stop)]).size}")  // 1

  Console.print("same frame: {healthy == failed}")  // true
}
```

**Right answer.** `Diagram` fails with "signal(stop) of symbol mine looks too like the unknown pattern", as it does with `blank_rows = 0`. A black row on black can't be seen. SPEC.md calls the pattern unmistakable, and NOTES's rule 5 says that it's never mistaken for a state. NOTES also wants each state "as distinct from the unknown pattern as from another state", and a blank row doesn't separate two states.

**What it did.** It accepted the set. A healthy stop, with no alarm, and a failed, covered `signal_right` then gave the same frame, byte for byte. The alarms are right, but an operator can't tell the two apart. It takes a caller's own picture, so the standard set alone isn't affected.

I saw the same in all three formats, with a gray row on a gray background, and with a black border of one pixel. A font does it too: with such a 16 × 25 picture for "?", the text "????" passes, in the very frame that a failed standard field gives.

### For the owner to decide
These are in addition to the seven above.

1. **A checkerboard with other squares is accepted as a state.** I tried the cover's magenta and white in squares of 3, 5 and 8 pixels. That meets the measure, but an operator could well read it as unknown.
2. **A font of thousands of characters takes minutes to set up.** README speaks only of hundreds. With the standard symbols and random strokes in 24 × 24 cells, white on black, `Diagram` took 2.4 s for 250 characters, 57 s for 2,136 (as many as the everyday kanji), and 136 s for 3,755. Those are single runs, two at a time.
3. **In a small font, a character from outside it can pass.** With only the standard "F" and "P" in a field's font, a standard "E" in its cell passes for "F", since the bottom bar isn't essential.
4. **An old cover can stay around an element that passes.** Cover a `track` with a margin of 16, and leave all but its ten middle rows stale on the next frame. There's no alarm, and 54 of the cover's 64 rows are still there.

### What I tried
All of it ran in separate projects that import the package.
- 3,000 random setups against a new model, with every format, odd measures and backgrounds, fonts and bad layouts. About half were refused, and each message gave a true reason and named the right things.
- 10,000 simulated faults of all four kinds against a new model, comparing the frame and the screenshot after each. They had every format, row padding, and areas partly or wholly off the screen.
- Every standard picture and character, moved by each offset up to 48 across and 32 down, against each state of its symbol or font. Of 643,110 frames, only the unmoved ones passed, each for its own state.
- 40 tasks that share one painter and one checker. Their frames were slices of larger buffers, at each offset from 0 to 39 bytes, with a field in the last corner. Alarms and frames matched those of whole buffers, and no byte outside a slice changed.
- The standard set and font on 14 backgrounds, which were all accepted in under 5 s, and under 10 other measures.
- A real typeface with smoothed edges, in several sizes and colors. Three sizes together took 13 s to set up, and one of 128 × 192 took 23 s. A black 800 × 600 symbol took 28 s. A blank space beside a blank unused picture is refused, and so is a Cyrillic "А" beside a Latin "A", as the rules say.
