// Draws a railway diagram, and independently checks the finished pixels.
//
// Set up a Diagram once, and make a Painter and a Checker from it. Then for each frame, call
// `painter.draw`, add any overlays, and call `checker.check` last. README.md has an example.

pub module

import ./alarms
import ./checking
import ./colors
import ./covers
import ./geometry
import ./layout
import ./lettering
import ./likeness
import ./painting
import ./pictures
import ./screens
import ./signaling
import ./simulator
import ./standard
import ./symbol_set

pub type Extent = geometry.Extent
pub type Coordinate = geometry.Coordinate
pub type Rect = geometry.Rect
pub type Color = colors.Color
pub type Format = colors.Format
pub type Screen = screens.Screen

pub type Occupancy = signaling.Occupancy
pub type Position = signaling.Position
pub type Aspect = signaling.Aspect
pub type State = signaling.State

pub type Picture = pictures.Picture
pub type Face = symbol_set.Face
pub type Symbol = symbol_set.Symbol
pub type SymbolError = symbol_set.SymbolError
pub type Glyph = symbol_set.Glyph
pub type Font = symbol_set.Font
pub type FontError = symbol_set.FontError

pub type Distinctness = likeness.Distinctness
pub type PixelCount = likeness.PixelCount
pub type Contrast = likeness.Contrast
pub type SymbolState = likeness.SymbolState
pub type TooAlike = likeness.TooAlike

pub type Element = layout.Element
pub type CellCount = layout.CellCount
pub type Placement = layout.Placement
pub type Diagram = layout.Diagram
pub type LayoutError = layout.LayoutError
pub type FrameError = layout.FrameError

pub type Painter = painting.Painter
pub type Checker = checking.Checker
pub type Margin = covers.Margin
pub type Alarm = alarms.Alarm
pub type Reason = alarms.Reason

pub type SimulatedScreen = simulator.SimulatedScreen
pub type Fault = simulator.Fault

// Tracks, diagonals, bends, switches and four-aspect signals, facing each way.
pub fn standard_symbols() -> List<Symbol> { standard.symbols() }

// The font "standard": 0 to 9 and A to Z, white on black, in cells of 16 by 24 pixels.
pub fn standard_font() -> Font { lettering.font() }
