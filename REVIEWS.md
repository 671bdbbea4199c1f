# Reviews

## 2027-01-08, at 5887632
One bug, in the time that setup takes. I saw no wrong alarm, drawing or cover.

### Bug: one dark symbol makes setup take minutes
**Input.** The standard symbols and font, and one more symbol: a lamp on a 200 × 200 dark gray panel. The gray is that of the standard signals' unlit lamps.

```stet
import rail/trackcheck { Color, Diagram, Element, Face, Picture, Rect, Screen, Symbol }

fn lit(lamp: Color) -> Picture {
  Picture(200, 200, (x, y) => if Rect(84, 84, 32, 32).has(x, y) { lamp } else { Color(56, 56, 56) })
}

fn main() {
  var symbols = trackcheck.standard_symbols()
  symbols.push(Symbol("repeater", [
    Face { state: :signal(:stop), picture: lit(Color(255, 0, 0)) },
    Face { state: :signal(:proceed), picture: lit(Color(0, 255, 0)) },
  ]))

  screen = Screen { width: 1920, height: 1080 }
  layout = [Element { name: "R", symbol: "repeater", x: 0, y: 0 }]
  _ = Diagram(screen, symbols, layout, fonts: [trackcheck.standard_font()])
}
```

**Right answer.** It's accepted in seconds. README says that setup "can take seconds" if pictures' sizes differ by hundreds of pixels, and the same set takes under 3 s with a panel that's black, or a shade lighter.

**What it did.** `Diagram` accepted it after 11½ minutes, and a display would wait that long at every start. A black panel on a nearly black background is slow too. These are single runs of a `stet build` program, with two or three running at once on four cores. Each color is a level of gray.

| Symbol | Panel | Background | `Diagram` takes |
|-|-|-|-|
| 200 × 200 | 0 | 0 | 2.8 s |
| 200 × 200 | 64 | 0 | 2.7 s |
| 200 × 200 | 56 | 0 | **689 s** |
| 128 × 128 | 0 | 0 | 0.9 s |
| 128 × 128 | 56 | 0 | **89 s**, or 51 s with no font |
| 128 × 128 | 0 | 20 | **89 s** |

Fonts show it as well. The standard symbols and font, with a copy of the font scaled to 64 × 96, take 4.6 s on black and 39 s on a background of 30.

### For the owner to decide
These follow from the spec, or from limits that README or NOTES gives. I saw each, and each could mislead an operator.

1. **A neighbor can keep the very lamp that the margin is meant to hide.** Take the margin ticket's case 2 (`signal_right` at (40, 40), preliminary caution, moved 8 right, margin 8), and add a clear `diagonal_up` at (88, 32). Only the signal fails, and 68 of a lamp's 80 yellow pixels stay lit beside the cover, which reads as caution. A `track` at (88, 42) does the same. This is NOTES's open question. README advises a gap around each signal, but its first example and the demo leave none.
2. **A lamp can land beyond the widest margin.** Move that signal 26 right, with no neighbor and a margin of 16. Just one whole yellow lamp is left.
3. **A stray copy gets no alarm.** A copy of a signal at proceed, directly above the real one at stop, stays green. A red bar over the top 11 rows of a clear track stays too. A switch also passes for the track or bend that it's set as, with the same occupancy.
4. **A frame of the wrong size isn't covered.** With one byte too many, `check` fails and leaves a stale proceed showing. The caller has to withhold the frame.
5. **Setup accepts states that an operator could hardly tell apart.** Stop and proceed can be the same 8 × 8 green lamp, 3 pixels apart. They can also be 99 × 99 pictures that differ only in 16 pixels, black in one and (0, 0, 64) in the other.
6. **A dead screen can pass for a caller's own state.** A symbol whose stop is all black is accepted, and passes on a frame that was never drawn. One whose stop is a plain red square passes under a red overlay. README's Limits doesn't warn of this.
7. **A 4 × 4 symbol's cover is plain magenta** if there's no margin, so it looks like one more lamp.

### What I tried
All of it but the demo and the benchmark ran in separate projects that import the package.
- 2,550 frames of random layouts, with stale states, against a new pixel-by-pixel model of drawing, alarms and covers. They had every format and margin, row padding, random backgrounds, and texts that were empty, too long, lower case or accented, or had a space, a newline or a NUL. Checking each frame a second time changed nothing.
- Every standard picture in every standard symbol's place, against each state. Only the switches in 3 passed wrongly. I also looked at each picture, the font and the demo's frames.
- Packed screens 65,535 pixels wide or high, 65,535 bytes of padding, and 43,200 signals at 7680 × 4320, which took 10 s to set up with a margin of 16.
- Margins of -1, 16 and 17, a `min_pixels` of 0, cell counts at both ends of `Int`, no states, a fault at the limits of the coordinates, and building a `Diagram` or a `Font` without its setup.
- README's three examples, the demo and the benchmark.
