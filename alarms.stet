// What a check reports for each element that fails.

// `no_picture` means that the element can't show the state that was given. A field can only show a
// text that fits, and whose characters are all in its font.
pub type Reason = wrong_pixels | no_picture

// `element` is a position in the layout.
pub data Alarm { element: Size, reason: Reason }
