# Notes

## Open questions
- **How alike is "too much alike"?** The spec gives no measure. Two pictures are distinct here if at least 16 pixels differ by at least 64 of 255 in red, green or blue, as the screen's format shows them. A caller can set both numbers. This is no model of eyesight, so a real installation should choose its own.
- **Should a stray copy of a symbol raise an alarm?** The spec says that changes outside the essential pixels never do. So a misplaced symbol is caught and covered where it belongs, and whatever landed elsewhere stays on the screen, unless it spoils another symbol.

## Rules that must always hold
1. A symbol passes only if every one of its essential pixels shows its current state.
2. A change outside the essential pixels never raises an alarm.
3. Every symbol is checked on every frame, whatever happened to other symbols or on earlier frames.
4. A symbol that fails is covered with the unknown pattern, and covering it harms no other symbol.
5. The unknown pattern is never mistaken for a state.
6. A symbol set in which two states look too much alike is refused at setup.
