# Notes

## Open questions
None.

## Rules that must always hold
An element is a symbol or a text field. In rules 5 and 6, each of a font's characters counts as a state, and so does "unused".

1. An element passes only if every one of its essential pixels shows its current state. For a field, that's in every cell, including the unused ones.
2. A change outside the essential pixels never raises an alarm, and a frame gets the same alarms whatever the margin.
3. Every element is checked on every frame, whatever happened to other elements or on earlier frames. After `check` on a frame of the right size, whether it succeeds or fails, each element has either passed or is wholly covered with the unknown pattern.
4. A cover harms no other element, whatever the margin. A check changes no pixel that's further than the margin, across or down, from every element that it covers, and never changes a row's padding.
5. The unknown pattern is never mistaken for a state, and no accepted picture holds an 8 × 8 patch of it, whatever surrounds the patch.
6. No diagram is made from a set in which two states look too alike, in place or within 2 pixels, on the background that it's painted on.
7. No symbol passes, in any state, where its whole place is black or is the background. A field may.
8. No frame passes for two different texts of one field.
9. A text is never shortened, and no character is replaced. A field that can't show all of its text is drawn as unknown.

## Other rules
- An essential pixel has to match exactly, so dimming or dithering before the check fails it. The unused byte of xrgb8888 and a row's padding are ignored.
- Only pixels are judged. A stale or shifted symbol whose essential pixels happen to be right passes.
- A state that a symbol has no picture for, as `no_data` usually is, is drawn as unknown. A `no_picture` alarm is raised whatever the element's pixels are.
- An alarm isn't latched. An element passes again on the first frame in which it's right.
- With the wrong number of states, `draw` fails and changes nothing. If the frame's size is wrong too, that's the error that `draw` and `check` give.
- A symbol is an opaque rectangle, and its cover fills all of it, including any overlay there.
- Elements' names needn't be unique.
- A field that names a symbol is refused as missing its font, and any other element that names a font as missing its symbol.
- A symbol's state whose essential pixels are partly black and partly the background is accepted.
- The pixels that tell a patch from the unknown pattern needn't be essential. A picture that's under 8 pixels wide or high has no patch.
- A setup that breaks several rules gets one error. A repeated name comes first, then a likeness, and then the first element in the layout that's at fault. A patch of the pattern or a blank state is only reported if no other likeness is found.
- Widths and heights go up to 65,535, as a display mode's do. Coordinates go that far either side of 0, and a row's padding up to that many bytes.
