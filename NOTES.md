# Notes

## Open questions
None.

## Rules that must always hold
Rules 1 to 7 hold for a text field as they do for a symbol. In rules 5 and 6, each of a font's characters counts as a state, and so does "unused".

1. A symbol passes only if every one of its essential pixels shows its current state.
2. A change outside the essential pixels never raises an alarm.
3. Every symbol is checked on every frame, whatever happened to other symbols or on earlier frames.
4. A symbol that fails is covered with the unknown pattern, and covering it harms no other symbol, whatever the margin.
5. The unknown pattern is never mistaken for a state.
6. No diagram is made from a set in which two states look too alike, in place or within 2 pixels, on the background that it's painted on.
7. After `check` on a frame of the right size, whether it succeeds or fails, each symbol has either passed or is wholly covered. A field has passed only if every cell has, including the unused ones.
8. No frame passes for two different texts of one field.
9. A text is never shortened, and no character is replaced. A field that can't show all of its text is drawn as unknown.
10. A frame gets the same alarms, whatever the margin.
11. A check changes no pixel that's further than the margin, across or down, from every element that it covers, and never changes a row's padding.
12. No symbol passes, in any state, where its whole place is black or is the background. A field may.
13. No accepted picture holds an 8 × 8 patch of the unknown pattern, whatever surrounds it.

## Other rules
- An essential pixel has to match exactly, so dimming or dithering before the check fails it. The unused byte of xrgb8888 and a row's padding are ignored.
- Only pixels are judged. A stale or shifted symbol whose essential pixels happen to be right passes.
- A state that an element's symbol has no picture for, as `no_data` usually is, is drawn as unknown and raises a `no_picture` alarm. The rest of the frame is still checked.
- The same goes for a text that's too long or has a character that the font lacks, whatever the field's pixels are, for a field whose state isn't a text, and for a symbol that's given a text. So no symbol can be made with a picture for a text, a character or "unused".
- With the wrong number of states, `check` covers every element and then fails, while `draw` fails and changes nothing. If the frame's size is wrong too, that's the error, and nothing is covered.
- An alarm isn't latched. A symbol passes again on the first frame in which it's right.
- A symbol is an opaque rectangle, and its cover fills all of it, including any overlay there. Its margin hides overlays too, and carries on beyond a neighbor that's in the way.
- A symbol needs at least two states, with one picture each, all of one size. The names of symbols and fonts have to be unique among them all, and elements' names needn't be.
- A field that names a symbol is refused as missing its font, and any other element that names a font as missing its symbol.
- States of different symbols are compared for likeness too, whatever their sizes, and even if the layout doesn't use them.
- Each state has to be as distinct from the unknown pattern as from another state: both in its essential pixels, and as a whole against every shift of the pattern. So by default an all-white picture of 5 × 5 or less is refused.
- A symbol's or font's picture is also too like the unknown pattern if any 8 × 8 patch wholly inside it has fewer than 16 pixels that clearly differ from the pattern, wherever the squares start. That's by the diagram's contrast, but the 16 is fixed, and the pixels needn't be essential. A picture that's under 8 pixels wide or high has no such patch.
- A symbol is refused if, in some state, its essential pixels are all black, or all the background's color, as the screen's format stores them. A state that has some of each is accepted. Fonts are exempt.
- A set that breaks several rules gets one error. A patch of the pattern or a blank state is only reported if no other likeness is found.
- A field's cover starts at the field's corner, so its cells can get different parts of the pattern. A font's pictures have to be distinct in their essential pixels from each part that a cell could get.
- Widths and heights go up to 65,535, as a display mode's do. Coordinates go that far either side of 0, and a row's padding up to that many bytes.
