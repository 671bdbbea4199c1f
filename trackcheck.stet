// Draws a railway diagram, and independently checks the finished pixels.

pub module

import ./colors
import ./geometry
import ./screens

pub type Extent = geometry.Extent
pub type Coordinate = geometry.Coordinate
pub type Rect = geometry.Rect
pub type Color = colors.Color
pub type Format = colors.Format
pub type Screen = screens.Screen
